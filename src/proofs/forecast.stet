// Why true notes never rule out the building's own layout.
part of forecast

// Whether the ways down to `a` and `b` go on together, after the way to `c` has left them.
spec fn stay_together(truth: Pipe, a: Shower, b: Shower, c: Shower) -> Bool {
  fork_depth(truth, a, c) == fork_depth(truth, b, c)
    and fork_depth(truth, a, c) < fork_depth(truth, a, b)
}

// Whether the newcomer and the layout's showers are the building's, and the newcomer isn't placed.
spec fn is_newcomer(newcomer: Shower, layout: Pipe, truth: Pipe) -> Bool {
  feeds(truth, newcomer) and not feeds(layout, newcomer) and every a: Shower {
    if feeds(layout, a) { feeds(truth, a) }
  }
}

// Each pairing goes down to all three showers, so the pairings differ only in their forks.
proof fn pairings_differ_by_forks(building: Plumbing, a: Shower, b: Shower, c: Shower) {
  spec truth = building.trunk
  claim path_beats(truth, a, b) + path_beats(truth, first_shower, c)
    == fork_depth(truth, a, a)
      + fork_depth(truth, b, b)
      + fork_depth(truth, c, c)
      - 2 * fork_depth(truth, a, b)

  plumbing.path_passes_fork(truth, a, b)
}

// The newcomer joins above a junction, or down one of its two branches.
proof fn goes_one_way(one: Shower, other: Shower, newcomer: Shower) {
  claim every building: Plumbing {
    truth = building.trunk
    beyond = fork_depth(truth, one, newcomer) - fork_depth(truth, one, other)
    if feeds(truth, one) and feeds(truth, other) and feeds(truth, newcomer) and one != newcomer {
      (beyond < 0) == stay_together(truth, one, other, newcomer)
        and (beyond > 0) == stay_together(truth, one, newcomer, other)
        and (beyond == 0) == stay_together(truth, other, newcomer, one)
    }
  } by {
    spec trunk = building.trunk
    if feeds(trunk, one) and feeds(trunk, other) and feeds(trunk, newcomer) and one != newcomer {
      method.one_leaves_first(trunk, one, other, newcomer)
    }
  }
}

// Whether one of the candidates is the one that the method takes in this building.
spec fn has_true_candidate(candidates: [Candidate], placed: Int, truth: Pipe) -> Bool {
  any candidate in candidates {
    candidate.layout == method.layout_of(placed, truth)
      and candidate.duets == method.duets_for(placed, truth)
  }
}

proof fn rest_is_within_worst_case(placed: Int, showers: ShowerCount) {
  require 2 <= placed <= showers
  claim every truth: Pipe {
    method.duets_for(showers, truth) - method.duets_for(placed, truth)
      <= method.worst_case(showers) - method.worst_case(placed)
  }

  decreases showers - placed

  if placed < showers { rest_is_within_worst_case(placed + 1, showers) }
}
