// When two plumbings are the same. It's enough to compare their delays.
part proofs/layout

import ./plumbing { Pipe, Plumbing, Shower, feeds, first_shower, fork_depth, is_tree, path_beats }

// The same pipes, of the same lengths, lead to the same showers. Which branch of a junction comes
// first doesn't matter.
pub spec fn is_same_layout(one: Pipe, other: Pipe) -> Bool {
  one.beats == other.beats and match (one.end, other.end) {
    (:shower(a), :shower(b)) => a == b
    (:junction(a, b), :junction(c, d)) => (is_same_layout(a, c) and is_same_layout(b, d))
      or (is_same_layout(a, d) and is_same_layout(b, c))
    else => false
  }
}

pub spec fn has_same_delays(one: Pipe, other: Pipe) -> Bool {
  every a: Shower, b: Shower { path_beats(one, a, b) == path_beats(other, a, b) }
}

pub proof fn delays_fix_the_layout(one: Plumbing, other: Plumbing) {
  claim has_same_delays(one.trunk, other.trunk) == is_same_layout(one.trunk, other.trunk)

  if is_same_layout(one.trunk, other.trunk) {
    layout_fixes_delays(one.trunk, other.trunk)
  } else if has_same_delays(one.trunk, other.trunk) {
    prove every a: Shower, b: Shower {
      fork_depth(one.trunk, a, b) == fork_depth(other.trunk, a, b)
    } by {
      delays_fix_forks(one.trunk, a, b)
      delays_fix_forks(other.trunk, a, b)  // The same delays give the same forks.
    }

    forks_fix_layout(one.trunk, other.trunk)
  }
}

// Finds two showers whose duet would tell these plumbings apart.
pub fn first_difference(one: Plumbing, other: Plumbing) -> (Shower, Shower)? {
  require one.showers == other.showers
  claim (result is none) == is_same_layout(one.trunk, other.trunk)
  claim if result is some((a, b)) {
    a < b < one.showers and path_beats(one.trunk, a, b) != path_beats(other.trunk, a, b)
  }

  proof delays_fix_the_layout(one, other)
  for b in 0..one.showers {
    for a in 0..b {
      invariant every x: Shower {
        if x < a { path_beats(one.trunk, x, b) == path_beats(other.trunk, x, b) }
      }

      if one.delay(a, b) != other.delay(a, b) { return (a, b) }
    }
  }

  proof pairs_are_enough(one, other)
  none
}
