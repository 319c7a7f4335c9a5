// Why a diagram that grows by true taps has only true delays, even those that were never heard.
part of deduction

// Whether the diagram has the building's delay for every two showers that it joins.
spec fn is_true_so_far(plan: Diagram, building: Plumbing) -> Bool {
  every a: Shower, b: Shower { is_true_for(plan, building, a, b) }
}

spec fn is_true_for(plan: Diagram, building: Plumbing, a: Shower, b: Shower) -> Bool {
  not are_joined(plan.links, :shower(a), :shower(b))
    or beats_between(plan.links, :shower(a), :shower(b)) == path_beats(building.trunk, a, b)
}

proof fn one_pipe_is_true(plan: Diagram, duet: Duet, building: Plumbing) {
  require plan.links is [link]
    and link.from == :shower(duet.a)
    and link.to == :shower(duet.b)
    and link.beats == duet.beats
  require duet.beats == path_beats(building.trunk, duet.a, duet.b)
  claim every a: Shower, b: Shower { is_true_for(plan, building, a, b) } by {
    plumbing.path_passes_fork(building.trunk, a, b)
    plumbing.path_is_two_way(building.trunk, a, b)
  }
}

proof fn forks_nest(pipe: Pipe, a: Shower, b: Shower, c: Shower) {
  require plumbing.is_tree(pipe)

  spec ab = fork_depth(pipe, a, b)
  spec ac = fork_depth(pipe, a, c)
  spec bc = fork_depth(pipe, b, c)
  claim ab >= min(ac, bc) and ac >= min(ab, bc) and bc >= min(ab, ac)

  if pipe.end is :junction(left, right) {
    forks_nest(left, a, b, c)
    forks_nest(right, a, b, c)
  }
}

// Four showers can pair off in three ways. The two ways that take longest take equally long.
proof fn longest_pairings_tie(building: Plumbing, a: Shower, b: Shower, c: Shower, d: Shower) {
  spec trunk = building.trunk
  spec with_b = path_beats(trunk, a, b) + path_beats(trunk, c, d)
  spec with_c = path_beats(trunk, a, c) + path_beats(trunk, b, d)
  spec with_d = path_beats(trunk, a, d) + path_beats(trunk, b, c)
  claim with_c == with_d or with_b == max(with_c, with_d)

  // Each pairing goes down to all four showers, so the three differ only in their forks.
  plumbing.path_passes_fork(trunk, a, b)
  forks_nest(trunk, a, b, c)
  forks_nest(trunk, a, b, d)
  forks_nest(trunk, a, c, d)
  forks_nest(trunk, b, c, d)
}

// A junction has only three pipes, so any other shower is on the side of one end of the tapped
// path.
proof fn is_on_one_side(
  plan: Diagram,
  junction: Place,
  a: Shower,
  b: Shower,
  shower: Shower,
  other: Shower,
) {
  spec links = plan.links
  spec to_a = beats_between(links, junction, :shower(a))
  spec to_b = beats_between(links, junction, :shower(b))
  spec to_other = beats_between(links, junction, :shower(other))

  require junction is :junction(_), other != shower, a != shower, b != shower
  require routes.links_at(links, :shower(shower)) is [branch] and branch.to == junction
  require are_joined(links, junction, :shower(a)), are_joined(links, junction, :shower(b))
  require are_joined(links, junction, :shower(other))
  require beats_between(links, :shower(a), :shower(b)) == to_a + to_b

  spec from_a = beats_between(links, :shower(a), :shower(other))
  spec from_b = beats_between(links, :shower(b), :shower(other))
  claim (from_a < to_a + to_other and from_b == to_b + to_other)
    or (from_a == to_a + to_other and from_b < to_b + to_other)

  branch = routes.turned(routes.links_at(links, :shower(shower))[0])
  routes.is_listed(links, branch)
  routes.first_step_is_listed(links, junction, :shower(a))
  routes.first_step_is_listed(links, junction, :shower(b))
  routes.first_step_is_listed(links, junction, :shower(other))
  is_dead_end(plan, branch, :shower(a))
  is_dead_end(plan, branch, :shower(b))
  is_dead_end(plan, branch, :shower(other))
  routes.passes_through(links, junction, :shower(a), :shower(b))
  routes.passes_through(links, junction, :shower(a), :shower(other))
  routes.passes_through(links, junction, :shower(b), :shower(other))
}

// A shower's pipe leads to nothing else, and the shower's routes all begin with it.
proof fn is_dead_end(plan: Diagram, branch: Link, place: Place) {
  spec links = plan.links

  require routes.links_at(links, branch.to) == [routes.turned(branch)], place != branch.to

  claim not routes.leads_to(links, branch, place)
  claim are_joined(links, branch.from, branch.to)
  claim if are_joined(links, branch.to, place) {
    beats_between(links, branch.to, place)
      == branch.beats + beats_between(links, branch.from, place)
  }

  routes.joins_its_ends(links, branch)
  routes.goes_on(links, branch, place)
  routes.first_step_is_listed(links, branch.to, place)
  routes.steps_closer(links, branch.to, place)
}

proof fn newcomer_is_true(
  before: Diagram,
  after: Diagram,
  seen: Sighting,
  building: Plumbing,
  other: Shower,
) {
  require is_true_so_far(before, building), seen.is_true_of(building)
  require diagram.is_tapped(before.links, after.links, seen.tap)
  require other != seen.shower, are_joined(after.links, :shower(seen.shower), :shower(other))
  claim beats_between(after.links, :shower(seen.shower), :shower(other))
    == path_beats(building.trunk, seen.shower, other)

  Sighting { a, b, shower, tap } = seen
  links = after.links
  trunk = building.trunk
  branch = routes.turned(routes.links_at(links, :shower(shower))[0])
  junction = branch.from
  triangle.counts_twice(trunk, a, b, shower)
  triangle.counts_twice(trunk, shower, a, b)
  plumbing.path_is_two_way(trunk, a, shower)
  plumbing.path_is_two_way(trunk, a, other)
  plumbing.path_is_two_way(trunk, b, other)
  plumbing.path_passes_fork(trunk, shower, shower)
  prove a != shower and b != shower
  is_dead_end(after, branch, :shower(other))
  routes.is_two_way(links, :shower(a), junction)
  prove is_true_for(before, building, a, b) and is_true_for(after, building, a, b)
  prove is_true_for(before, building, a, other) and is_true_for(after, building, a, other)
  prove is_true_for(before, building, b, other) and is_true_for(after, building, b, other)
  is_on_one_side(after, junction, a, b, shower, other)
  longest_pairings_tie(building, shower, other, a, b)
}

proof fn tap_keeps_it_true(before: Diagram, after: Diagram, seen: Sighting, building: Plumbing) {
  require is_true_so_far(before, building), seen.is_true_of(building)
  require diagram.is_tapped(before.links, after.links, seen.tap)
  claim every a: Shower, b: Shower { is_true_for(after, building, a, b) } by {
    if a == b {
      routes.stays_put(after.links, :shower(a))
      plumbing.path_passes_fork(building.trunk, a, a)
    } else if are_joined(after.links, :shower(a), :shower(b)) {
      routes.is_two_way(after.links, :shower(a), :shower(b))
      plumbing.path_is_two_way(building.trunk, a, b)
      if a == seen.shower { newcomer_is_true(before, after, seen, building, b) }
      if b == seen.shower { newcomer_is_true(before, after, seen, building, a) }
    }
  }
}
