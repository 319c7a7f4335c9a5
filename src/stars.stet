// The stars that a building earns in a street.
import ./session { Session }

pub type Star = solved | unaided | thrifty

pub fn earned(ended: Session) -> List<Star> {
  proved require ended.is_over()

  if not ended.game.is_won { return [] }
  var stars: List<Star> = [:solved]
  if not ended.is_hinted { stars.push(:unaided) }
  if ended.duets_used() <= ended.par() { stars.push(:thrifty) }
  stars
}

pub fn sentence(stars: [Star]) -> Text {
  if stars.is_empty() { return "Stars: none." }
  "Stars: {stars.map(star => "{star.name}").join(", ")}."
}
