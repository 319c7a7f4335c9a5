// A building's plumbing: a tree with a shower at each tip, and three pipes at each junction.
//
// The tree hangs from the first shower, so each pipe has a top, toward that shower, and an end.
// Junctions have no names here.

pub const max_showers = 26  // Each neighbor's name begins with a different letter.

pub type Shower = Int where 0 <= it < max_showers
pub type ShowerCount = Int where 3 <= it <= max_showers
pub type Beats = Int where it >= 1

pub const first_shower: Shower = 0

pub data Pipe { beats: Beats, end: End }
pub type End = shower(Shower) | junction(Pipe, Pipe)

pub type Plumbing { pub readonly showers: ShowerCount, pub readonly trunk: Pipe }
  claim joins(@trunk, @showers)

// Whether the shower is at the end of this pipe, or anywhere below it.
pub spec fn feeds(pipe: Pipe, shower: Shower) -> Bool {
  match pipe.end {
    :shower(here) => here == shower
    :junction(left, right) => feeds(left, shower) or feeds(right, shower)
  }
}

// Whether there's just one way down to each shower.
pub spec fn is_tree(pipe: Pipe) -> Bool {
  :junction(left, right) = pipe.end else return true
  is_tree(left)
    and is_tree(right)
    and every shower: Shower { not (feeds(left, shower) and feeds(right, shower)) }
}

// Whether the trunk joins the first shower to the others below `count`, by one path each.
pub spec fn joins(trunk: Pipe, count: Int) -> Bool {
  is_tree(trunk)
    and every shower: Shower { feeds(trunk, shower) == (first_shower < shower < count) }
}

// Adds up the pipes on the path between two showers. In a tree, those are the pipes that would
// part the two if they were cut.
pub spec fn path_beats(pipe: Pipe, a: Shower, b: Shower) -> Int {
  own = if feeds(pipe, a) != feeds(pipe, b) { pipe.beats } else { 0 }
  :junction(left, right) = pipe.end else return own
  own + path_beats(left, a, b) + path_beats(right, a, b)
}

pub proof fn path_is_two_way(pipe: Pipe, a: Shower, b: Shower) {
  claim path_beats(pipe, a, b) == path_beats(pipe, b, a)
}

// Adds up the pipes that feed both showers, which is how far down the ways to them fork. For a
// shower and itself, that's the whole way down to it.
pub spec fn fork_depth(pipe: Pipe, a: Shower, b: Shower) -> Int {
  claim if feeds(pipe, a) and feeds(pipe, b) { result >= pipe.beats } else { result == 0 }

  own = if feeds(pipe, a) and feeds(pipe, b) { pipe.beats } else { 0 }
  :junction(left, right) = pipe.end else return own
  own + fork_depth(left, a, b) + fork_depth(right, a, b)
}

// A path goes up from one shower to the fork, and down to the other.
pub proof fn path_passes_fork(pipe: Pipe, a: Shower, b: Shower) {
  claim path_beats(pipe, a, b)
    == fork_depth(pipe, a, a) + fork_depth(pipe, b, b) - 2 * fork_depth(pipe, a, b)
}

pub fn Pipe.reaches(self, shower: Shower) -> Bool {
  claim result == feeds(self, shower)

  match @end {
    :shower(here) => here == shower
    :junction(left, right) => left.reaches(shower) or right.reaches(shower)
  }
}

fn Pipe.has_no_loop(self) -> Bool {
  claim result == is_tree(self)

  :junction(left, right) = @end else return true
  for shower in 0..max_showers {
    if left.reaches(shower) and right.reaches(shower) { return false }
  }

  left.has_no_loop() and right.has_no_loop()
}

// The beats that the ways down to `a` and to `b` have in common.
fn Pipe.common_beats(self, a: Shower, b: Shower) -> Int {
  claim result == fork_depth(self, a, b)

  if not (@reaches(a) and @reaches(b)) { return 0 }
  :junction(left, right) = @end else return @beats
  @beats + left.common_beats(a, b) + right.common_beats(a, b)
}

// Returns none unless the trunk leads to each shower but the first, exactly once.
pub fn Plumbing.of(showers: ShowerCount, take trunk: Pipe) -> Plumbing? {
  claim (result is not none) == joins(old trunk, showers)
  claim if result is some(made) { made.showers == showers and made.trunk == old trunk }

  for shower in 0..max_showers {
    if trunk.reaches(shower) != (first_shower < shower < showers) { return none }
  }

  if trunk.has_no_loop() { Plumbing { showers, trunk } } else { none }
}

// How many beats a note takes from one shower to another.
pub fn Plumbing.delay(self, a: Shower, b: Shower) -> Int {
  claim result == path_beats(@trunk, a, b)

  proof path_passes_fork(@trunk, a, b)
  fork = @trunk.common_beats(a, b)
  (@trunk.common_beats(a, a) - fork) + (@trunk.common_beats(b, b) - fork)
}
