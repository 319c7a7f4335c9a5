// Turns a finished diagram into plumbing, which is where its junctions lose their names, and back.
import ./diagram { Diagram, Link, Place }
import ./plumbing { Pipe, Plumbing, Shower, first_shower }

pub data Unfinished { left_out: List<Shower> }

fn pipe_along(plan: Diagram, link: Link) -> Pipe {
  if link.to is :shower(shower) { return Pipe { beats: link.beats, end: :shower(shower) } }

  [left, right] = plan.links_after(link) else panic("a finished junction has three pipes")
  Pipe { beats: link.beats, end: :junction(pipe_along(plan, left), pipe_along(plan, right)) }
}

// The showers that the diagram doesn't join to the first one.
pub fn left_out(plan: Diagram) -> List<Shower> {
  var showers = List<Shower>()
  for shower in 0..plan.showers {
    if plan.delay(first_shower, shower) is none { showers.push(shower) }
  }

  showers
}

// A diagram is finished once every shower is joined. That takes all the junctions that it may have,
// with three pipes each, so there can't be a bend, a stub or a stray piece as well.
pub fn plumbing_of(plan: Diagram) -> Plumbing {
  claim if succeeds { result.showers == plan.showers }

  missing = left_out(plan)
  if not missing.is_empty() { fail Unfinished { left_out: missing } }

  [link] = plan.links_from(:shower(first_shower)) else panic("a joined shower has one pipe")
  Plumbing.of(plan.showers, pipe_along(plan, link)) else panic("a diagram has no loops")
}

fn lay_pipe(edit plan: Diagram, from: Place, pipe: Pipe) {
  match pipe.end {
    :shower(shower) => plan.lay(Link { from, to: :shower(shower), beats: pipe.beats })
    :junction(left, right) => {
      junction = plan.spare_junction()
      plan.lay(Link { from, to: junction, beats: pipe.beats })
      lay_pipe(edit plan, junction, left)
      lay_pipe(edit plan, junction, right)
    }
  }
}

pub fn diagram_of(building: Plumbing) -> Diagram {
  var plan = Diagram(building.showers)
  lay_pipe(edit plan, :shower(first_shower), building.trunk) catch _ { panic("plumbing is a tree") }
  plan
}
