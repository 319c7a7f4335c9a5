// What follows from the duets that the player has heard, in whatever order they chose.
//
// The method in method.stet picks its own duets from the start. This has to make do with any notes,
// and has nothing else to go on.
part proofs/deduction

import ./diagram { Diagram, Link, Place, Tap }
import ./notebook { Duet, Notebook }
import ./plumbing { Pipe, Plumbing, Shower, ShowerCount, fork_depth, path_beats }
import ./routes { are_joined, beats_between, first_step }
import ./triangle { beats_to_junction, beats_together }

// The largest piece of the plumbing that the notes were found to settle.
pub data Settled {
  showers: List<Shower>,
  known: Notebook,  // The duets that were heard, and then the other delays within the piece.
}

// Three showers, and the tap that would join `shower` to the path between the two others.
pub data Sighting { a: Shower, b: Shower, shower: Shower, tap: Tap }

// Whether the tap is just where the building's paths between these three showers part.
pub spec fn Sighting.is_true_of(self, building: Plumbing) -> Bool {
  (@tap.from, @tap.to, @tap.shower) == (Place.shower(@a), Place.shower(@b), @shower)
    and @tap.along == beats_together(building.trunk, @a, @b, @shower)
    and @tap.beats == beats_together(building.trunk, @shower, @a, @b)
}

// Whether two triples of known delays give the one between `x` and `y`. They do if the two showers
// leave some path at different junctions.
spec fn follows(known: Notebook, x: Shower, y: Shower, showers: Int, building: Plumbing) -> Bool {
  any a: Shower, b: Shower {
    b < a < showers
      and known.has_heard(a, b)
      and (known.has_heard(a, x) and known.has_heard(b, x))
      and (known.has_heard(a, y) and known.has_heard(b, y))
      and beats_together(building.trunk, a, b, x) != beats_together(building.trunk, a, b, y)
  }
}

spec fn misses_nothing(known: Notebook, showers: Int, building: Plumbing) -> Bool {
  every x: Shower, y: Shower {
    if x < y < showers and follows(known, x, y, showers, building) { known.has_heard(x, y) }
  }
}

// Returns none unless the notes have all three delays.
pub fn sight(notes: Notebook, a: Shower, b: Shower, shower: Shower) -> Sighting? {
  claim (result is not none)
    == (notes.has_heard(a, b) and notes.has_heard(a, shower) and notes.has_heard(b, shower))
  claim if result is some(seen) { (seen.a, seen.b, seen.shower) == (a, b, shower) }
  claim every building: Plumbing {
    if notes.is_true_of(building) and result is some(seen) { seen.is_true_of(building) }
  } by {
    triangle.counts_twice(building.trunk, a, b, shower)
    plumbing.path_is_two_way(building.trunk, a, shower)
  }

  between = try notes.delay(a, b)
  to_a = try notes.delay(a, shower)
  to_b = try notes.delay(b, shower)
  along = beats_to_junction(between, to_a, to_b)
  tap = Tap { shower, from: :shower(a), to: :shower(b), along, beats: to_a - along }
  Sighting { a, b, shower, tap }
}

// Finds a shower that has no pipe in the diagram yet, and three delays that say where it goes.
pub fn next_sighting(plan: Diagram, notes: Notebook) -> Sighting? {
  claim every building: Plumbing {
    if notes.is_true_of(building) and result is some(seen) { seen.is_true_of(building) }
  }

  for shower in 0..plan.showers {
    if plan.has_pipe(shower) { continue }
    partners = notes.partners(shower)
    for index, b in partners {
      for a in partners[..index] {
        sighting = sight(notes, a, b, shower) else continue
        if plan.refusal(sighting.tap) is none { return sighting }
      }
    }
  }

  none
}

// Starts from one duet's path, and taps showers into it for as long as the notes allow.
fn settle_from(start: Duet, notes: Notebook, showers: ShowerCount) -> Settled {
  proved require notes.duets.has(start)
  claim every building: Plumbing {
    if notes.is_true_of(building) { result.known.is_true_of(building) }
  }

  var plan = Diagram(showers), piece = Settled { showers: [start.a, start.b], known: notes }
  plan.lay(Link { from: :shower(start.a), to: :shower(start.b), beats: start.beats }) catch _ {
    panic("any pipe fits in an empty diagram")
  }

  prove every building: Plumbing {
    if notes.is_true_of(building) { is_true_so_far(plan, building) }
  } by {
    if notes.is_true_of(building) { one_pipe_is_true(plan, start, building) }
  }

  while next_sighting(plan, piece.known) is some(sighting) {
    invariant every building: Plumbing {
      if notes.is_true_of(building) {
        is_true_so_far(plan, building) and piece.known.is_true_of(building)
      }
    }

    spec before = plan
    plan.tap(sighting.tap) catch _ { panic("the tap was tried on a copy") }
    prove every building: Plumbing {
      if notes.is_true_of(building) { is_true_so_far(plan, building) }
    } by {
      if notes.is_true_of(building) { tap_keeps_it_true(before, plan, sighting, building) }
    }

    for a in piece.showers {
      invariant every building: Plumbing {
        if notes.is_true_of(building) { piece.known.is_true_of(building) }
      }

      if piece.known.delay(a, sighting.shower) is not none { continue }
      beats = plan.delay(a, sighting.shower) else panic("the piece is joined up")
      piece.known.duets.push(Duet { a, b: sighting.shower, beats })
    }

    piece.showers.push(sighting.shower)
  }

  piece
}

pub fn settle(notes: Notebook, showers: ShowerCount) -> Settled {
  claim result.known.duets.starts_with(notes.duets)

  // What's deduced is true of every building that the notes could have come from, and no two
  // triples of those delays give another.
  claim every building: Plumbing {
    if notes.is_true_of(building) {
      result.known.is_true_of(building) and misses_nothing(result.known, showers, building)
    }
  }

  var best = Settled { showers: [], known: notes }
  for start in notes.duets {
    if best.showers.has(start.a) and best.showers.has(start.b) { continue }
    piece = settle_from(start, notes, showers)
    if piece.showers.size > best.showers.size { best = piece }
  }

  best
}
