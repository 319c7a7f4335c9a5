// Suggests the player's next move, from their notes and diagram alone.
part proofs/hints

import ./answer
import ./deduction { Settled, Sighting }
import ./diagram { Clash, Diagram }
import ./echo
import ./notebook { Duet, Notebook }
import ./plumbing { Plumbing, Shower, ShowerCount, path_beats }
import ./routes
import ./triangle { beats_to_junction }

pub type Hint =
  | mend(Clash)
  | start_with(Duet)
  | locate(Sighting)
  | sing(Shower, Shower)
  | join_up(List<Shower>)
  | check

// How far from `anchor` its paths to `a` and `b` part.
fn beats_to_fork(known: Notebook, anchor: Shower, a: Shower, b: Shower) -> Int {
  (some(to_a), some(to_b)) =
    (known.delay(anchor, a), known.delay(anchor, b)) else panic("the anchor's delays are known")
  between = if a == b { 0 } else { known.delay(a, b) else panic("the pair's delay is known") }
  beats_to_junction(to_a, to_b, between)
}

fn partners_within(piece: Settled, shower: Shower) -> List<Shower> {
  piece.known.partners(shower).filter(partner => piece.showers.has(partner))
}

// Picks who should sing with a shower that isn't in the settled piece yet.
fn next_partner(piece: Settled, newcomer: Shower) -> Shower {
  known = piece.known
  anchor = partners_within(piece, newcomer).first() else return piece.showers[0]

  // Each duet so far led to a known junction. These showers are down the same pipe as the newcomer,
  // since its delay to any other could be deduced.
  candidates = piece.showers.filter(shower => known.delay(shower, newcomer) is none)

  // The best partner leaves the fewest of them to try, if its duet leads to a known junction too.
  candidates.min_by(partner => {
    forks = candidates.map(shower => beats_to_fork(known, anchor, partner, shower))
    forks.map(depth => forks.count(other => other == depth)).max() else panic("the partner is one")
  }) else panic("a junction's third pipe leads to a shower")
}

// The showers that aren't in the settled piece. There are none once the whole building is settled.
fn unsettled(piece: Settled, showers: ShowerCount) -> List<Shower> {
  claim if result.is_empty() {
    every shower: Shower {
      if shower < showers { piece.showers.has(shower) }
    }
  }

  List.filled_by(showers, shower => Shower(shower)).filter(shower => not piece.showers.has(shower))
}

// A duet that builds on any notes, for a player who has strayed from Ada's method.
fn fallback_duet(piece: Settled, outside: [Shower]) -> (Shower, Shower) {
  if piece.showers.is_empty() { return (0, 1) }

  // Go on with whoever has the most known delays to the piece.
  newcomer = outside.min_by(shower => -partners_within(piece, shower).size)
    else panic("a shower is unsettled")
  (next_partner(piece, newcomer), newcomer)
}

pub fn next_move(notes: Notebook, plan: Diagram) -> Hint {
  // A delay or a junction that a hint tells of is true.
  claim every building: Plumbing {
    if notes.is_true_of(building) {
      match result {
        :mend(Clash { heard, drawn }) =>
          heard.beats == path_beats(building.trunk, heard.a, heard.b) and drawn != heard.beats
        :start_with(duet) => duet.beats == path_beats(building.trunk, duet.a, duet.b)
        :locate(sighting) => sighting.is_true_of(building)
        :sing(_, _) | :join_up(_) | :check => true
      }
    }
  }

  // It says to check only if that will win.
  claim every building: Plumbing {
    if notes.is_true_of(building) and result is :check {
      answer.is_finished(plan) and answer.has_delays_of(plan, building)
    }
  }

  piece = deduction.settle(notes, plan.showers)
  if plan.first_clash(piece.known) is some(clash) { return :mend(clash) }
  if plan.links.is_empty() and piece.showers is [a, b, _, ..] {
    return :start_with(Duet {
      a,
      b,
      beats: notes.delay(a, b) else panic("a piece starts from a duet"),
    })
  }

  if deduction.next_sighting(plan, piece.known) is some(sighting) { return :locate(sighting) }
  outside = unsettled(piece, plan.showers)
  if not outside.is_empty() {
    (a, b) = echo.adas_next_duet(notes, plan.showers) else fallback_duet(piece, outside)
    return :sing(a, b)
  }

  missing = answer.left_out(plan)
  prove every building: Plumbing {
    if notes.is_true_of(building) and missing.is_empty() { answer.has_delays_of(plan, building) }
  } by {
    if notes.is_true_of(building) and missing.is_empty() {
      has_every_delay(plan, piece.known, building)
    }
  }

  if missing.is_empty() { :check } else { :join_up(missing) }
}
