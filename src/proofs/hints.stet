// Why a hint that says to check is right.
part of hints

// A finished diagram that agrees with a true delay for each pair has the building's delays.
proof fn has_every_delay(plan: Diagram, known: Notebook, building: Plumbing) {
  require answer.is_finished(plan), known.is_true_of(building), plan.agrees_with(known)
  require every a: Shower, b: Shower {
    if a < b < plan.showers { known.has_heard(a, b) }
  }

  claim every a: Shower, b: Shower {
    if a < plan.showers and b < plan.showers {
      routes.beats_between(plan.links, :shower(a), :shower(b)) == path_beats(building.trunk, a, b)
    }
  } by {
    routes.stays_put(plan.links, :shower(a))
    routes.is_two_way(plan.links, :shower(a), :shower(b))
    plumbing.path_passes_fork(building.trunk, a, a)
    plumbing.path_is_two_way(building.trunk, a, b)
  }
}
