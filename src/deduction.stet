// What follows from the duets that the player has heard, in whatever order they chose.
//
// The method in method.stet picks its own duets from the start. This has to make do with any notes,
// and has nothing else to go on.
part proofs/deduction

import ./diagram { Diagram, Place, Tap }
import ./notebook { Duet, Notebook }
import ./plumbing { Pipe, Plumbing, Shower, ShowerCount, fork_depth, path_beats }
import ./triangle { beats_to_junction, beats_together }

// What the notes were found to settle.
pub data Settled {
  showers: List<Shower>,  // The largest piece that was found to have all its delays known.
  known: Notebook,        // The duets that were heard, and then every delay that was deduced.
}

// Three showers, and the tap that would join `shower` to the path between the two others.
pub data Sighting { a: Shower, b: Shower, shower: Shower, tap: Tap }

// Whether the tap is just where the building's paths between these three showers part.
pub spec fn Sighting.is_true_of(self, building: Plumbing) -> Bool {
  (@tap.from, @tap.to, @tap.shower) == (Place.shower(@a), Place.shower(@b), @shower)
    and @tap.along == beats_together(building.trunk, @a, @b, @shower)
    and @tap.beats == beats_together(building.trunk, @shower, @a, @b)
}

// Whether two triples of known delays give the one between `x` and `y`. They do if the two showers
// leave some path at different junctions.
spec fn follows(known: Notebook, x: Shower, y: Shower, showers: Int, building: Plumbing) -> Bool {
  any a: Shower, b: Shower {
    b < a < showers
      and known.has_heard(a, b)
      and (known.has_heard(a, x) and known.has_heard(b, x))
      and (known.has_heard(a, y) and known.has_heard(b, y))
      and beats_together(building.trunk, a, b, x) != beats_together(building.trunk, a, b, y)
  }
}

spec fn misses_nothing(known: Notebook, showers: Int, building: Plumbing) -> Bool {
  every x: Shower, y: Shower {
    if x < y < showers and follows(known, x, y, showers, building) { known.has_heard(x, y) }
  }
}

// Returns none unless the notes have all three delays.
pub fn sight(notes: Notebook, a: Shower, b: Shower, shower: Shower) -> Sighting? {
  claim (result is not none)
    == (notes.has_heard(a, b) and notes.has_heard(a, shower) and notes.has_heard(b, shower))
  claim if result is some(seen) { (seen.a, seen.b, seen.shower) == (a, b, shower) }
  claim every building: Plumbing {
    if notes.is_true_of(building) and result is some(seen) { seen.is_true_of(building) }
  } by {
    triangle.counts_twice(building.trunk, a, b, shower)
    plumbing.path_is_two_way(building.trunk, a, shower)
  }

  between = try notes.delay(a, b)
  to_a = try notes.delay(a, shower)
  to_b = try notes.delay(b, shower)
  along = beats_to_junction(between, to_a, to_b)
  tap = Tap { shower, from: :shower(a), to: :shower(b), along, beats: to_a - along }
  Sighting { a, b, shower, tap }
}

// Finds a shower that has no pipe in the diagram yet, and three delays that say where it goes.
pub fn next_sighting(plan: Diagram, notes: Notebook) -> Sighting? {
  claim every building: Plumbing {
    if notes.is_true_of(building) and result is some(seen) { seen.is_true_of(building) }
  }

  for shower in 0..plan.showers {
    if plan.has_pipe(shower) { continue }
    partners = notes.partners(shower)
    for index, b in partners {
      for a in partners[..index] {
        sighting = sight(notes, a, b, shower) else continue
        if plan.refusal(sighting.tap) is none { return sighting }
      }
    }
  }

  none
}

// Looks for a path, from `a` to `b`, that `x` and `y` leave at different junctions. Of the two ways
// to pair them with its ends, the longer takes just as long as that path and their own together.
fn implied_delay(known: Notebook, x: Shower, y: Shower, showers: ShowerCount) -> Int? {
  claim every building: Plumbing {
    if known.is_true_of(building) {
      match result {
        some(beats) => beats == path_beats(building.trunk, x, y)
        none => not follows(known, x, y, showers, building)
      }
    }
  }

  // So comparing the two pairings compares the junctions where `x` and `y` leave the path.
  proof sums_place_junctions(x)
  proof sums_place_junctions(y)
  for a in 0..showers {
    (some(a_x), some(a_y)) = (known.delay(a, x), known.delay(a, y)) else continue
    for b in 0..a {
      (some(b_x), some(b_y)) = (known.delay(b, x), known.delay(b, y)) else continue
      if a_x + b_y != a_y + b_x and known.delay(a, b) is some(between) {
        prove every building: Plumbing {
          if known.is_true_of(building) {
            path_beats(building.trunk, x, y) == max(a_x + b_y, a_y + b_x) - between
          }
        } by {
          longest_pairings_tie(building, a, b, x, y)
        }

        return max(a_x + b_y, a_y + b_x) - between
      }
    }
  }

  none
}

// The delays that follow straight from those that are known, and aren't among them yet.
fn new_delays(known: Notebook, showers: ShowerCount) -> List<Duet> {
  claim every building: Plumbing {
    if known.is_true_of(building) {
      every duet in result { duet.beats == path_beats(building.trunk, duet.a, duet.b) }
    }
  }

  claim every building: Plumbing {
    if known.is_true_of(building) and result.is_empty() { misses_nothing(known, showers, building) }
  }

  var found = List<Duet>()
  for b in 0..showers {
    for a in 0..b {
      invariant every building: Plumbing, x: Shower, y: Shower {
        if known.is_true_of(building)
            and found.is_empty()
            and x < y
            and (y < b or (y == b and x < a)) {
          known.has_heard(x, y) or not follows(known, x, y, showers, building)
        }
      }

      if known.delay(a, b) is none and implied_delay(known, a, b, showers) is some(beats) {
        found.push(Duet { a, b, beats })
      }
    }
  }

  found
}

// The duets that were heard, and then each delay that follows from them.
pub fn deduce(notes: Notebook, showers: ShowerCount) -> Notebook {
  claim result.duets.starts_with(notes.duets)
  claim every building: Plumbing {
    if notes.is_true_of(building) {
      result.is_true_of(building) and misses_nothing(result, showers, building)
    }
  }

  var known = notes
  loop {
    found = new_delays(known, showers)
    if found.is_empty() { return known }
    known.duets.append(found)
  }
}

pub spec fn knows_every_pair(known: Notebook, piece: [Shower]) -> Bool {
  every a in piece {
    every b in piece { a == b or known.has_heard(a, b) }
  }
}

// Starts from one duet, and adds each shower whose delays to all those before it are known.
fn piece_from(start: Duet, known: Notebook, showers: ShowerCount) -> List<Shower> {
  proved require known.duets.has(start)
  claim knows_every_pair(known, result)

  var piece: List<Shower> = [start.a, start.b]
  for shower in 0..showers {
    if not piece.has(shower) and piece.all(other => known.delay(other, shower) is not none) {
      piece.push(shower)
    }
  }

  piece
}

pub fn settle(notes: Notebook, showers: ShowerCount) -> Settled {
  claim result.known.duets.starts_with(notes.duets)
  claim knows_every_pair(result.known, result.showers)

  // What's deduced is true of every building that the notes could have come from, and no two
  // triples of those delays give another.
  claim every building: Plumbing {
    if notes.is_true_of(building) {
      result.known.is_true_of(building) and misses_nothing(result.known, showers, building)
    }
  }

  known = deduce(notes, showers)
  var best = List<Shower>()
  for start in notes.duets {
    if best.has(start.a) and best.has(start.b) { continue }
    piece = piece_from(start, known, showers)
    if piece.size > best.size { best = piece }
  }

  Settled { showers: best, known }
}
