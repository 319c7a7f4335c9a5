// The most duets that the program's method can take in a building, for all that the notes show.
//
// Its true count depends on the hidden layout, so it would give some of that away. This has only
// the notes to go on. It places the showers as the method does, in every way that they leave open.
part proofs/forecast

import ./deduction
import ./method { allowance, best_partner, crowded_first }
import ./notebook { Notebook }
import ./plumbing {
  Pipe, Plumbing, Shower, ShowerCount, feeds, first_shower, fork_depth, path_beats,
}

// A layout that the method may come to, and the duets that it takes to get there. Lengths make no
// difference to that, so each pipe here has one beat.
data Candidate { layout: Pipe, duets: Int }

fn tip(shower: Shower) -> Pipe { Pipe { beats: 1, end: :shower(shower) } }

fn junction_of(left: Pipe, right: Pipe) -> Pipe { Pipe { beats: 1, end: :junction(left, right) } }

// How long it takes `a` to sing with `b`, and then `c` with the first shower.
fn pairing(known: Notebook, a: Shower, b: Shower, c: Shower) -> Int? {
  (try known.delay(a, b)) + (try known.delay(first_shower, c))
}

// Whether the ways down to `a` and `b` may go on together, after the way to `c` has left them. If
// they do, theirs is the shortest of the three pairings, and the two others tie.
fn may_stay_together(known: Notebook, a: Shower, b: Shower, c: Shower) -> Bool {
  claim every building: Plumbing {
    if known.is_true_of(building) and stay_together(building.trunk, a, b, c) { result }
  } by {
    pairings_differ_by_forks(building, a, b, c)
  }

  match (pairing(known, a, b, c), pairing(known, a, c, b), pairing(known, b, c, a)) {
    (some(own), some(other), _) | (some(own), _, some(other)) => own < other
    (none, some(one), some(other)) => one == other
    else => true
  }
}

// Each place where the newcomer may join this layout, with the duets that its partners then sing.
fn placings(layout: Pipe, newcomer: Shower, known: Notebook) -> List<Candidate> {
  claim every candidate in result { candidate.duets >= 1 }
  claim every building: Plumbing {
    if known.is_true_of(building) and is_newcomer(newcomer, layout, building.trunk) {
      any candidate in result {
        candidate.layout == method.grown(layout, newcomer, building.trunk)
          and candidate.duets == method.tries(layout, newcomer, building.trunk)
      }
    }
  }

  on_top = Candidate { layout: junction_of(layout, tip(newcomer)), duets: 1 }
  :junction(left, right) = layout.end else return [on_top]
  (crowded, other) = crowded_first(left, right)
  (partner, next_partner) = (best_partner(crowded).0, best_partner(other).0)
  proof goes_one_way(partner, next_partner, newcomer)
  var found = List<Candidate>()
  if may_stay_together(known, partner, next_partner, newcomer) { found.push(on_top) }

  if may_stay_together(known, partner, newcomer, next_partner) {
    found += placings(crowded, newcomer, known).map(below => {
      Candidate { layout: junction_of(below.layout, other), duets: below.duets }
    })
  }

  if may_stay_together(known, next_partner, newcomer, partner) {
    found += placings(other, newcomer, known).map(below => {
      Candidate { layout: junction_of(crowded, below.layout), duets: 1 + below.duets }
    })
  }

  found
}

// In any building, the first pair sings once, and each newcomer at least twice.
pub fn fewest_duets(showers: Int) -> Int { 2 * showers - 3 }

// Layouts multiply with each shower that the notes say little about. Seven showers have 945.
const most_candidates = 1000

pub fn most_duets(notes: Notebook, showers: ShowerCount) -> Int {
  claim result >= fewest_duets(showers)
  claim every building: Plumbing {
    if notes.is_true_of(building) and building.showers == showers {
      result >= method.duets_for(showers, building.trunk)
    }
  }

  known = deduction.deduce(notes, showers)
  var candidates: List<Candidate> = [Candidate { layout: tip(1), duets: 1 }]
  for newcomer in 2..showers {
    invariant every candidate in candidates { candidate.duets >= fewest_duets(newcomer) }
    invariant every building: Plumbing {
      if notes.is_true_of(building) and building.showers == showers {
        has_true_candidate(candidates, newcomer, building.trunk)
      }
    }

    // With too many to follow, allow for the method's worst case from here on.
    if candidates.size > most_candidates {
      proof rest_is_within_worst_case(newcomer, showers)
      return longest(candidates) + allowance(showers) - allowance(newcomer)
    }

    // The newcomer sings with the first shower, and then with its partners.
    candidates = candidates.flat_map(
      candidate => placings(candidate.layout, newcomer, known).map(placed => {
        Candidate { layout: placed.layout, duets: candidate.duets + 1 + placed.duets }
      })
    )
  }

  longest(candidates)
}

fn longest(candidates: [Candidate]) -> Int {
  claim every candidate in candidates { candidate.duets <= result }

  candidates.map(candidate => candidate.duets).max()
    else panic("true notes leave the true layout open")
}
