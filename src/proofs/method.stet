// Why the method finds the plumbing, and within the allowance. `truth` is the hidden trunk.
part of method

spec fn tips(pipe: Pipe) -> Int {
  claim result >= 1

  :junction(left, right) = pipe.end else return 1
  tips(left) + tips(right)
}

spec fn crowded_tip(pipe: Pipe) -> Shower {
  claim feeds(pipe, result)

  match pipe.end {
    :shower(here) => here
    :junction(left, right) => if tips(left) >= tips(right) {
      crowded_tip(left)
    } else {
      crowded_tip(right)
    }
  }
}

// The most duets that it takes to place this many showers.
pub spec fn worst_case(placed: Int) -> Int {
  if placed <= 2 or placed > plumbing.max_showers { return 1 }
  worst_case(placed - 1) + 1 + most_partners(placed - 2)
}

// Facts about any plumbing.

proof fn from_first_shower(a: Shower) {
  claim every building: Plumbing {
    path_beats(building.trunk, first_shower, a) == fork_depth(building.trunk, a, a)
  } by {
    plumbing.path_passes_fork(building.trunk, first_shower, a)
  }
}

proof fn paths_pass_forks(a: Shower, b: Shower) {
  claim every truth: Pipe {
    path_beats(truth, a, b)
      == fork_depth(truth, a, a) + fork_depth(truth, b, b) - 2 * fork_depth(truth, a, b)
  } by {
    plumbing.path_passes_fork(truth, a, b)
  }
}

proof fn forks_either_way(truth: Pipe, a: Shower, b: Shower) {
  claim fork_depth(truth, a, b) == fork_depth(truth, b, a)
}

proof fn forks_above_both(truth: Pipe, a: Shower, b: Shower) {
  require is_tree(truth), feeds(truth, a), feeds(truth, b), a != b
  claim fork_depth(truth, a, b) < fork_depth(truth, a, a)
    and fork_depth(truth, a, b) < fork_depth(truth, b, b)
}

// One of three showers leaves the other two first. So two of their forks are the same junction, and
// the third is further down.
pub proof fn one_leaves_first(truth: Pipe, a: Shower, b: Shower, c: Shower) {
  require is_tree(truth), feeds(truth, a), feeds(truth, b), feeds(truth, c), a != c

  spec ab = fork_depth(truth, a, b)
  spec ac = fork_depth(truth, a, c)
  spec bc = fork_depth(truth, b, c)
  claim (ab == ac and ab < bc) or (ab == bc and ab < ac) or (ac == bc and ac < ab)

  if truth.end is :junction(left, right) {
    if feeds(left, a) and feeds(left, b) and feeds(left, c) { one_leaves_first(left, a, b, c) }
    if feeds(right, a) and feeds(right, b) and feeds(right, c) { one_leaves_first(right, a, b, c) }
  }
}

// What the method knows as it goes.

// The pipe, hung `top` beats down, has every shower and every fork where the truth has it.
spec fn fits(pipe: Pipe, top: Int, truth: Pipe) -> Bool {
  is_tree(pipe)
    and every a: Shower {
      if feeds(pipe, a) { feeds(truth, a) }
    }
    and every a: Shower, b: Shower {
      if feeds(pipe, a) and feeds(pipe, b) {
        fork_depth(truth, a, b) == top + fork_depth(pipe, a, b)
      }
    }
}

spec fn top_of(newcomer: Shower, depth: Int, truth: Pipe) -> Int {
  fork_depth(truth, newcomer, newcomer) - depth
}

// The newcomer leaves each of the pipe's showers somewhere below the pipe's top.
spec fn belongs_below(pipe: Pipe, newcomer: Shower, depth: Int, truth: Pipe) -> Bool {
  top = top_of(newcomer, depth, truth)
  is_tree(truth)
    and feeds(truth, newcomer)
    and not feeds(pipe, newcomer)
    and tips(pipe) < plumbing.max_showers
    and fits(pipe, top, truth)
    and every a: Shower {
      if feeds(pipe, a) { fork_depth(truth, a, newcomer) > top }
    }
}

spec fn is_grown(grown: Pipe, pipe: Pipe, newcomer: Shower, depth: Int, truth: Pipe) -> Bool {
  fits(grown, top_of(newcomer, depth, truth), truth)
    and tips(grown) == tips(pipe) + 1
    and every a: Shower { feeds(grown, a) == (feeds(pipe, a) or a == newcomer) }
}

spec fn parts_into(pipe: Pipe, one: Pipe, other: Pipe) -> Bool {
  pipe.end == :junction(one, other) or pipe.end == :junction(other, one)
}

// The three things that a duet can show: a new junction, a known one, or neither just yet.

proof fn new_junction_fits(
  pipe: Pipe,
  rest: Pipe,
  branch: Pipe,
  newcomer: Shower,
  depth: Int,
  fork: plumbing.Beats,
  truth: Pipe,
) {
  require belongs_below(pipe, newcomer, depth, truth)
  require fork_depth(truth, crowded_tip(pipe), newcomer) == top_of(newcomer, depth, truth) + fork
  require rest.beats == pipe.beats - fork, rest.end == pipe.end
  require branch.beats == depth - fork, branch.end == :shower(newcomer)
  claim is_grown(Pipe { beats: fork, end: :junction(rest, branch) }, pipe, newcomer, depth, truth)

  spec top = top_of(newcomer, depth, truth)
  prove every a: Shower { feeds(rest, a) == feeds(pipe, a) }
  prove every a: Shower {
    if feeds(pipe, a) {
      fork_depth(truth, a, newcomer) == top + fork and fork_depth(truth, newcomer, a) == top + fork
    }
  } by {
    one_leaves_first(truth, crowded_tip(pipe), a, newcomer)
    forks_either_way(truth, a, newcomer)
  }
}

proof fn branch_fits(pipe: Pipe, one: Pipe, other: Pipe, top: Int, truth: Pipe) {
  require fits(pipe, top, truth), parts_into(pipe, one, other)
  claim fits(one, top + pipe.beats, truth)
  claim every a: Shower, b: Shower {
    if feeds(one, a) and feeds(other, b) {
      fork_depth(truth, a, b) == top + pipe.beats and fork_depth(truth, b, a) == top + pipe.beats
    }
  }
}

proof fn is_down_third_pipe(
  pipe: Pipe,
  one: Pipe,
  other: Pipe,
  newcomer: Shower,
  depth: Int,
  truth: Pipe,
) {
  spec top = top_of(newcomer, depth, truth)

  require belongs_below(pipe, newcomer, depth, truth), parts_into(pipe, one, other)
  require fork_depth(truth, crowded_tip(one), newcomer) == top + pipe.beats

  claim belongs_below(other, newcomer, depth - pipe.beats, truth)

  branch_fits(pipe, other, one, top, truth)
  prove every a: Shower {
    if feeds(other, a) { fork_depth(truth, a, newcomer) > top + pipe.beats }
  } by {
    one_leaves_first(truth, crowded_tip(one), a, newcomer)
  }
}

proof fn is_down_same_branch(
  pipe: Pipe,
  one: Pipe,
  other: Pipe,
  partner: Shower,
  newcomer: Shower,
  depth: Int,
  truth: Pipe,
) {
  spec top = top_of(newcomer, depth, truth)

  require belongs_below(pipe, newcomer, depth, truth), parts_into(pipe, one, other)
  require feeds(one, partner), fork_depth(truth, partner, newcomer) > top + pipe.beats

  claim belongs_below(one, newcomer, depth - pipe.beats, truth)

  branch_fits(pipe, one, other, top, truth)
  prove every a: Shower {
    if feeds(one, a) { fork_depth(truth, a, newcomer) > top + pipe.beats }
  } by {
    one_leaves_first(truth, partner, a, newcomer)
  }
}

// Placing the newcomer in the right branch places it in the whole pipe.
proof fn branch_grows(
  pipe: Pipe,
  one: Pipe,
  other: Pipe,
  grown_one: Pipe,
  newcomer: Shower,
  depth: Int,
  truth: Pipe,
) {
  spec top = top_of(newcomer, depth, truth)

  require belongs_below(pipe, newcomer, depth, truth), parts_into(pipe, one, other)
  require belongs_below(one, newcomer, depth - pipe.beats, truth)
  require is_grown(grown_one, one, newcomer, depth - pipe.beats, truth)

  claim is_grown(Pipe { ..pipe, end: :junction(grown_one, other) }, pipe, newcomer, depth, truth)
  claim is_grown(Pipe { ..pipe, end: :junction(other, grown_one) }, pipe, newcomer, depth, truth)

  branch_fits(pipe, other, one, top, truth)
  prove every a: Shower {
    if feeds(other, a) {
      fork_depth(truth, a, newcomer) == top + pipe.beats
        and fork_depth(truth, newcomer, a) == top + pipe.beats
    }
  } by {
    one_leaves_first(truth, crowded_tip(one), a, newcomer)
  }
}
