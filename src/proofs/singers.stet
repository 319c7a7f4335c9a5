// Why the method is right in every building that its singers may be in.
part of method

// Whether there's such a building. There is for a choir, and for an echo of true notes.
spec fn is_real(singers: any Singers) -> Bool {
  any building: Plumbing { singers.is_true_of(building) }
}

spec fn spent<S: Singers>(before: S, after: S) -> Int {
  before.duets_promised() - after.duets_promised()
}

spec fn is_heard_below(pipe: Pipe, newcomer: Shower, depth: Int, singers: any Singers) -> Bool {
  tips(pipe) < plumbing.max_showers and every building: Plumbing {
    if singers.is_true_of(building) { belongs_below(pipe, newcomer, depth, building.trunk) }
  }
}

// Whether the newcomer also leaves the way to the best partner `fork` beats down.
spec fn is_heard_to_fork(
  pipe: Pipe,
  newcomer: Shower,
  depth: Int,
  fork: Int,
  singers: any Singers,
) -> Bool {
  is_heard_below(pipe, newcomer, depth, singers) and every building: Plumbing {
    truth = building.trunk
    if singers.is_true_of(building) {
      fork_depth(truth, crowded_tip(pipe), newcomer) == top_of(newcomer, depth, truth) + fork
    }
  }
}

// Whether `after` is the pipe with the newcomer in its true place, and `duets` is no more than
// that layout takes.
spec fn is_placed(
  after: Pipe,
  pipe: Pipe,
  newcomer: Shower,
  depth: Int,
  duets: Int,
  singers: any Singers,
) -> Bool {
  tips(after) == tips(pipe) + 1 and every building: Plumbing {
    truth = building.trunk
    if singers.is_true_of(building) {
      is_grown(after, pipe, newcomer, depth, truth)
        and bare(after) == grown(bare(pipe), newcomer, truth)
        and duets <= tries(bare(pipe), newcomer, truth)
    }
  }
}

// The same, for the trunk once the first `count` showers have been placed.
spec fn has_placed(trunk: Pipe, count: Int, duets: Int, singers: any Singers) -> Bool {
  tips(trunk) == count - 1 and duets <= worst_case(count) and every building: Plumbing {
    truth = building.trunk
    if singers.is_true_of(building) {
      joins(trunk, count)
        and fits(trunk, 0, truth)
        and bare(trunk) == layout_of(count, truth)
        and duets <= duets_for(count, truth)
    }
  }
}

// The fork is partway along the pipe, or else says which branch the newcomer is down.
proof fn fork_leads_on(pipe: Pipe, newcomer: Shower, depth: Int, fork: Int, singers: any Singers) {
  require is_heard_to_fork(pipe, newcomer, depth, fork, singers)
  claim every building: Plumbing {
    if singers.is_true_of(building) { leads_on(pipe, newcomer, depth, fork, building.trunk) }
  } by {
    if singers.is_true_of(building) {
      fork_shows_the_way(pipe, newcomer, depth, fork, building.trunk)
    }
  }
}

spec fn leads_on(pipe: Pipe, newcomer: Shower, depth: Int, fork: Int, truth: Pipe) -> Bool {
  1 <= fork < depth and match pipe.end {
    :shower(_) => fork < pipe.beats
    :junction(left, right) => {
      (crowded, other) = if tips(left) >= tips(right) { (left, right) } else { (right, left) }
      below = depth - pipe.beats
      overshoot(bare(crowded), bare(other), newcomer, truth) == fork - pipe.beats
        and (fork != pipe.beats or belongs_below(other, newcomer, below, truth))
        and (fork <= pipe.beats or belongs_below(crowded, newcomer, below, truth))
    }
  }
}

proof fn fork_shows_the_way(pipe: Pipe, newcomer: Shower, depth: Int, fork: Int, truth: Pipe) {
  require belongs_below(pipe, newcomer, depth, truth)
  require fork_depth(truth, crowded_tip(pipe), newcomer) == top_of(newcomer, depth, truth) + fork
  claim leads_on(pipe, newcomer, depth, fork, truth)

  forks_above_both(truth, crowded_tip(pipe), newcomer)  // So the fork is above both showers.
  overshoots_by(pipe, newcomer, depth, fork, truth)
  if pipe.end is :junction(left, right) {
    (crowded, other) = if tips(left) >= tips(right) { (left, right) } else { (right, left) }
    if fork == pipe.beats {
      is_down_third_pipe(pipe, crowded, other, newcomer, depth, truth)
    }

    if fork > pipe.beats {
      is_down_same_branch(pipe, crowded, other, crowded_tip(crowded), newcomer, depth, truth)
    }
  }
}

// Whether `after` has a new junction at the fork, or else the branch that the fork led to has
// grown.
spec fn grows_at_fork(
  after: Pipe,
  pipe: Pipe,
  newcomer: Shower,
  depth: Int,
  fork: Int,
  truth: Pipe,
) -> Bool {
  :junction(first, second) = after.end else return false
  if fork < pipe.beats {
    return after.beats == fork
      and (first.beats == pipe.beats - fork and first.end == pipe.end)
      and (second.beats == depth - fork and second.end == :shower(newcomer))
  }

  :junction(left, right) = pipe.end else return false
  (crowded, other) = if tips(left) >= tips(right) { (left, right) } else { (right, left) }
  below = depth - pipe.beats
  after.beats == pipe.beats
    and if fork == pipe.beats {
      first == crowded and is_grown(second, other, newcomer, below, truth)
    } else {
      second == other and is_grown(first, crowded, newcomer, below, truth)
    }
}

proof fn each_growth_fits(
  after: Pipe,
  pipe: Pipe,
  newcomer: Shower,
  depth: Int,
  fork: Int,
  singers: any Singers,
) {
  require is_heard_to_fork(pipe, newcomer, depth, fork, singers)
  claim every building: Plumbing {
    truth = building.trunk
    if singers.is_true_of(building) and grows_at_fork(after, pipe, newcomer, depth, fork, truth) {
      is_grown(after, pipe, newcomer, depth, truth)
    }
  } by {
    spec trunk = building.trunk
    if singers.is_true_of(building) and grows_at_fork(after, pipe, newcomer, depth, fork, trunk) {
      growth_fits(after, pipe, newcomer, depth, fork, trunk)
    }
  }
}

proof fn growth_fits(
  after: Pipe,
  pipe: Pipe,
  newcomer: Shower,
  depth: Int,
  fork: Int,
  truth: Pipe,
) {
  require belongs_below(pipe, newcomer, depth, truth)
  require fork_depth(truth, crowded_tip(pipe), newcomer) == top_of(newcomer, depth, truth) + fork
  require grows_at_fork(after, pipe, newcomer, depth, fork, truth)
  claim is_grown(after, pipe, newcomer, depth, truth)

  fork_shows_the_way(pipe, newcomer, depth, fork, truth)
  if after.end is :junction(first, second) {
    if fork < pipe.beats {
      new_junction_fits(pipe, first, second, newcomer, depth, fork, truth)
    } else if pipe.end is :junction(left, right) {
      (crowded, other) = if tips(left) >= tips(right) { (left, right) } else { (right, left) }
      if fork == pipe.beats {
        branch_grows(pipe, other, crowded, second, newcomer, depth, truth)
      } else {
        branch_grows(pipe, crowded, other, first, newcomer, depth, truth)
      }
    }
  }
}

proof fn same_forks_give_same_delays(trunk: Pipe, count: Int) {
  claim every truth: Pipe, a: Shower, b: Shower {
    if joins(trunk, count) and joins(truth, count) and fits(trunk, 0, truth) {
      path_beats(trunk, a, b) == path_beats(truth, a, b)
    }
  } by {
    plumbing.path_passes_fork(trunk, a, b)
    plumbing.path_passes_fork(truth, a, b)  // Both paths are the same sum of forks.
  }
}
