// Turns a finished diagram into plumbing, which is where its junctions lose their names, and back.
part proofs/answer

import ./diagram { Diagram, Link, Place }
import ./plumbing { Pipe, Plumbing, Shower, feeds, first_shower, fork_depth, is_tree, path_beats }
import ./routes { are_joined, beats_between, is_laid, junctions_of, leads_to, links_at, pipe_count }

pub data Unfinished { left_out: List<Shower> }

// Whether the diagram joins every shower to the first.
pub spec fn is_finished(plan: Diagram) -> Bool {
  every shower: Shower {
    if shower < plan.showers {
      are_joined(plan.links, :shower(first_shower), :shower(shower))
    }
  }
}

// Whether the diagram's pipes add up to the building's delay, between every two showers.
pub spec fn has_delays_of(plan: Diagram, building: Plumbing) -> Bool {
  every a: Shower, b: Shower {
    if a < plan.showers and b < plan.showers {
      beats_between(plan.links, :shower(a), :shower(b)) == path_beats(building.trunk, a, b)
    }
  }
}

fn pipe_along(plan: Diagram, link: Link) -> Pipe {
  proved require is_laid(plan.links, link), open_sockets(plan, link) == 0
  claim is_tree(result)
  claim feeds_as_drawn(plan.links, link, result)
  claim every place: Place {
    if leads_to(plan.links, link, place) { plan.is_filled(place) }
  }

  claim forks_as_drawn(plan.links, link, result)

  proof branches_out(plan, link)
  proof sockets_add_up(plan, link)
  proof routes.counts_along(plan.links, link)
  if link.to is :shower(shower) { return Pipe { beats: link.beats, end: :shower(shower) } }

  prove onward(plan.links, link).size == 2  // So the next line can't panic.
  [left, right] = plan.links_after(link) else panic("a finished junction has three pipes")
  pipe = Pipe { beats: link.beats, end: :junction(pipe_along(plan, left), pipe_along(plan, right)) }
  proof junction_forks_as_drawn(plan.links, link, left, right, pipe)
  pipe
}

// The showers that the diagram doesn't join to the first one.
pub fn left_out(plan: Diagram) -> List<Shower> {
  claim every shower: Shower {
    result.has(shower)
      == (shower < plan.showers
        and not are_joined(plan.links, :shower(first_shower), :shower(shower)))
  }

  var showers = List<Shower>()
  for shower in 0..plan.showers {
    if plan.delay(first_shower, shower) is none { showers.push(shower) }
  }

  showers
}

// A diagram is finished once every shower is joined. That takes all the junctions that it may have,
// with three pipes each, so there can't be a bend, a stub or a stray piece as well.
pub fn plumbing_of(plan: Diagram) -> Plumbing {
  claim succeeds == is_finished(plan)
  claim if succeeds {
    result.showers == plan.showers and has_delays_of(plan, result)
  }

  claim if succeeds {
    every place: Place {
      if pipe_count(plan.links, place) > 0 {
        are_joined(plan.links, :shower(first_shower), place) and plan.is_filled(place)
      }
    }
  }

  missing = left_out(plan)
  if not missing.is_empty() { fail Unfinished { left_out: missing } }

  proof starts_with_one_pipe(plan)
  prove pipe_count(plan.links, :shower(first_shower)) == 1  // So the next line can't panic.
  [link] = plan.links_from(:shower(first_shower)) else panic("a joined shower has one pipe")
  trunk = pipe_along(plan, link)
  prove plumbing.joins(trunk, plan.showers)  // So the next line can't panic.
  proof forks_give_delays(plan, link, trunk)
  Plumbing.of(plan.showers, trunk) else panic("a diagram has no loops")
}

fn lay_pipe(edit plan: Diagram, from: Place, pipe: Pipe) {
  match pipe.end {
    :shower(shower) => plan.lay(Link { from, to: :shower(shower), beats: pipe.beats })
    :junction(left, right) => {
      junction = plan.spare_junction()
      plan.lay(Link { from, to: junction, beats: pipe.beats })
      lay_pipe(edit plan, junction, left)
      lay_pipe(edit plan, junction, right)
    }
  }
}

pub fn diagram_of(building: Plumbing) -> Diagram {
  var plan = Diagram(building.showers)
  lay_pipe(edit plan, :shower(first_shower), building.trunk) catch _ { panic("plumbing is a tree") }
  plan
}
