// Why two triples of delays can give one that was never heard.
part of deduction

proof fn forks_nest(pipe: Pipe, a: Shower, b: Shower, c: Shower) {
  require plumbing.is_tree(pipe)

  spec ab = fork_depth(pipe, a, b)
  spec ac = fork_depth(pipe, a, c)
  spec bc = fork_depth(pipe, b, c)
  claim ab >= min(ac, bc) and ac >= min(ab, bc) and bc >= min(ab, ac)

  if pipe.end is :junction(left, right) {
    forks_nest(left, a, b, c)
    forks_nest(right, a, b, c)
  }
}

// Four showers can pair off in three ways. The two ways that take longest take equally long.
proof fn longest_pairings_tie(building: Plumbing, a: Shower, b: Shower, c: Shower, d: Shower) {
  spec trunk = building.trunk
  spec with_b = path_beats(trunk, a, b) + path_beats(trunk, c, d)
  spec with_c = path_beats(trunk, a, c) + path_beats(trunk, b, d)
  spec with_d = path_beats(trunk, a, d) + path_beats(trunk, b, c)
  claim with_c == with_d or with_b == max(with_c, with_d)

  // Each pairing goes down to all four showers, so the three differ only in their forks.
  plumbing.path_passes_fork(trunk, a, b)
  forks_nest(trunk, a, b, c)
  forks_nest(trunk, a, b, d)
  forks_nest(trunk, a, c, d)
  forks_nest(trunk, b, c, d)
}

// Where a shower leaves a path depends only on its delays to the path's ends, and the path's own.
proof fn sums_place_junctions(shower: Shower) {
  claim every building: Plumbing, a: Shower, b: Shower {
    2 * beats_together(building.trunk, a, b, shower)
      == path_beats(building.trunk, a, b)
        + path_beats(building.trunk, a, shower)
        - path_beats(building.trunk, b, shower)
  } by {
    triangle.counts_twice(building.trunk, a, b, shower)
  }
}
