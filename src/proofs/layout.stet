// Why two plumbings have the same delays just when they have the same layout.
part of layout

proof fn layout_fixes_delays(one: Pipe, other: Pipe) {
  require is_same_layout(one, other)
  claim every a: Shower { feeds(one, a) == feeds(other, a) }
  claim has_same_delays(one, other)

  if one.end is :junction(a, b) and other.end is :junction(c, d) {
    if is_same_layout(a, c) and is_same_layout(b, d) {
      layout_fixes_delays(a, c)
      layout_fixes_delays(b, d)
    } else {
      layout_fixes_delays(a, d)
      layout_fixes_delays(b, c)
    }
  }
}

proof fn delays_fix_forks(trunk: Pipe, a: Shower, b: Shower) {
  require not feeds(trunk, first_shower)
  claim 2 * fork_depth(trunk, a, b)
    == path_beats(trunk, first_shower, a)
      + path_beats(trunk, first_shower, b)
      - path_beats(trunk, a, b)
}

spec fn some_tip(pipe: Pipe) -> Shower {
  claim feeds(pipe, result)

  match pipe.end {
    :shower(here) => here
    :junction(left, _) => some_tip(left)
  }
}

spec fn has_same_forks(one: Pipe, other: Pipe) -> Bool {
  every a: Shower, b: Shower { fork_depth(one, a, b) == fork_depth(other, a, b) }
}

proof fn forks_fix_showers(one: Pipe, other: Pipe) {
  require has_same_forks(one, other)
  claim every a: Shower { feeds(one, a) == feeds(other, a) }
}

// The top pipe ends at the highest fork.
proof fn top_is_no_shorter(one: Pipe, other: Pipe) {
  require is_tree(one), is_tree(other), has_same_forks(one, other)
  claim one.beats >= other.beats
  claim if one.end is :junction(_, _) { other.end is :junction(_, _) }

  forks_fix_showers(one, other)
  if one.end is :junction(left, right) {
    prove fork_depth(other, some_tip(left), some_tip(right)) == one.beats
  }
}

// A branch holds the showers that fork from one of its own further down than the junction.
proof fn branches_match(one: Pipe, other: Pipe, a: Pipe, b: Pipe, c: Pipe, d: Pipe) {
  require is_tree(one), is_tree(other), has_same_forks(one, other), one.beats == other.beats
  require one.end == :junction(a, b), other.end == :junction(c, d) or other.end == :junction(d, c)
  require feeds(c, some_tip(a))
  claim has_same_forks(a, c) and has_same_forks(b, d)

  prove every x: Shower { feeds(a, x) == feeds(c, x) } by {
    prove fork_depth(one, some_tip(a), x) == fork_depth(other, some_tip(a), x)
  }
}

proof fn forks_fix_layout(one: Pipe, other: Pipe) {
  require is_tree(one), is_tree(other), has_same_forks(one, other)
  claim is_same_layout(one, other)

  top_is_no_shorter(one, other)
  top_is_no_shorter(other, one)
  if one.end is :junction(a, b) and other.end is :junction(c, d) {
    if feeds(c, some_tip(a)) {
      branches_match(one, other, a, b, c, d)
      forks_fix_layout(a, c)
      forks_fix_layout(b, d)
    } else {
      branches_match(one, other, a, b, d, c)
      forks_fix_layout(a, d)
      forks_fix_layout(b, c)
    }
  }
}

// No pipe feeds a shower that the building doesn't have, just as none feeds the first.
proof fn unfed_is_like_first(trunk: Pipe, a: Shower, b: Shower) {
  require not feeds(trunk, first_shower)

  spec x = if feeds(trunk, a) { a } else { first_shower }
  spec y = if feeds(trunk, b) { b } else { first_shower }
  claim path_beats(trunk, a, b) == if x == y { 0 } else { path_beats(trunk, min(x, y), max(x, y)) }

  plumbing.path_passes_fork(trunk, a, b)
}

pub proof fn pairs_are_enough(one: Plumbing, other: Plumbing) {
  require one.showers == other.showers
  require every a: Shower, b: Shower {
    if a < b < one.showers { path_beats(one.trunk, a, b) == path_beats(other.trunk, a, b) }
  }

  claim has_same_delays(one.trunk, other.trunk)

  prove every a: Shower, b: Shower {
    path_beats(one.trunk, a, b) == path_beats(other.trunk, a, b)
  } by {
    unfed_is_like_first(one.trunk, a, b)
    unfed_is_like_first(other.trunk, a, b)  // Both come down to the same pair.
  }
}
