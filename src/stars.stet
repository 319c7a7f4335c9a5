// The stars that a building earns in a street.
part proofs/stars

import ./forecast
import ./notebook { Notebook }
import ./plumbing { ShowerCount }
import ./session { Session }

pub type Star = solved | unaided | thrifty

pub fn earned(ended: Session) -> List<Star> {
  proved require ended.is_over()

  spec game = ended.game
  claim result.has(:solved) == game.is_won
  claim result.has(:unaided) == (game.is_won and not ended.is_hinted)
  claim result.has(:thrifty)
    == (game.is_won
      and game.choir.allowance - game.choir.duets_left() <= game.rehearse().notes.duets.size)

  // No star is counted twice, and they come in order.
  claim every at in 1..result.size { Int(result[at - 1]) < Int(result[at]) }

  if not ended.game.is_won { return [] }
  var stars: List<Star> = [:solved]
  if not ended.is_hinted { stars.push(:unaided) }
  if ended.duets_used() <= ended.par() { stars.push(:thrifty) }
  stars
}

// The stars that the player isn't known to have lost. Ada's true count would say something about
// the pipes, so this is given only what the player knows.
pub fn in_reach(notes: Notebook, showers: ShowerCount, is_hinted: Bool) -> List<Star> {
  claim result.has(:solved)
  claim result.has(:unaided) == not is_hinted
  claim if forecast.most_duets(notes, showers) returns most {
    result.has(:thrifty) == (notes.duets.size <= most)
  }

  claim every at in 1..result.size { Int(result[at - 1]) < Int(result[at]) }

  var stars: List<Star> = [:solved]
  if not is_hinted { stars.push(:unaided) }

  // The forecast is slowest with few notes, which is when it isn't needed.
  used = notes.duets.size
  if used <= forecast.fewest_duets(showers) or used <= forecast.most_duets(notes, showers) {
    stars.push(:thrifty)
  }

  stars
}

pub fn names(stars: [Star]) -> Text { stars.map(star => "{star.name}").join(", ") }

pub fn sentence(stars: [Star]) -> Text {
  if stars.is_empty() { return "Stars: none." }
  "Stars: {names(stars)}."
}
