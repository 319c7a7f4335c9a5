// How three measurements locate a junction.
import ./plumbing { Pipe, Shower, feeds, path_beats }

// A note that leaves one place for two others goes one way as far as a junction. The two delays
// count that stretch twice, and the rest of them makes up the delay between the two others.
pub fn beats_to_junction(to_one: Int, to_other: Int, between: Int) -> Int {
  (to_one + to_other - between) / 2
}

// Adds up the pipes that are on both the path from `a` to `b` and the path from `a` to `c`.
pub spec fn beats_together(pipe: Pipe, a: Shower, b: Shower, c: Shower) -> Int {
  is_on_both = feeds(pipe, a) != feeds(pipe, b) and feeds(pipe, a) != feeds(pipe, c)
  own = if is_on_both { pipe.beats } else { 0 }
  :junction(left, right) = pipe.end else return own
  own + beats_together(left, a, b, c) + beats_together(right, a, b, c)
}

pub proof fn counts_twice(pipe: Pipe, a: Shower, b: Shower, c: Shower) {
  claim path_beats(pipe, a, b) + path_beats(pipe, a, c) - path_beats(pipe, b, c)
    == 2 * beats_together(pipe, a, b, c)
}

// The sum gives exactly the distance from `a` to where its paths to `b` and `c` part.
pub proof fn locates_the_junction(building: plumbing.Plumbing, a: Shower, b: Shower, c: Shower) {
  claim beats_to_junction(building.delay(a, b), building.delay(a, c), building.delay(b, c))
    == beats_together(building.trunk, a, b, c)

  counts_twice(building.trunk, a, b, c)
}

expect beats_to_junction(8, 9, 7) == 5
