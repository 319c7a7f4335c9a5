// The program's own method, which learns about the plumbing only by asking the choir for duets.
//
// It places the showers one at a time, in a tree of those that it has placed already. The newcomer
// sings with the first shower, and then with a partner. Those two delays and the partner's own
// locate the junction where the newcomer's pipe leaves the path to the partner. If that's partway
// along a pipe, it's a new junction. If it's a known one, the newcomer is somewhere down its third
// pipe, and tries a partner there.
//
// The partner is always at the end of the more crowded branches, so each try at least halves the
// showers that are left to try. That's what keeps the method within the allowance.
import ./choir { Choir }
import ./plumbing { Pipe, Plumbing, Shower, ShowerCount, first_shower }
import ./triangle { beats_to_junction }

// How many tries it can take to halve this many candidates away.
table most_partners(candidates: Int) -> Int {
  1      => 1
  2..=3  => 2
  4..=7  => 3
  8..=15 => 4
  else   => 5
}

// Enough duets for the method in any building of this size. Since it depends on nothing else, it
// gives nothing away.
pub fn allowance(showers: ShowerCount) -> Size {
  var duets = 1
  for newcomer in 2..showers { duets += 1 + most_partners(newcomer - 1) }
  duets
}

fn tip_count(pipe: Pipe) -> Int {
  :junction(left, right) = pipe.end else return 1
  tip_count(left) + tip_count(right)
}

// Returns the branch that has more showers, and then the other.
fn crowded_first(left: Pipe, right: Pipe) -> (Pipe, Pipe) {
  if tip_count(left) >= tip_count(right) { (left, right) } else { (right, left) }
}

// Follows the more crowded branch at each junction. Returns the shower there, and how far it is.
fn best_partner(pipe: Pipe) -> (Shower, Int) {
  match pipe.end {
    :shower(partner) => (partner, pipe.beats)
    :junction(left, right) => {
      (partner, beats) = best_partner(crowded_first(left, right).0)
      (partner, pipe.beats + beats)
    }
  }
}

// Returns the pipe with the newcomer added, who is known to be `depth` beats below its top.
fn place(pipe: Pipe, newcomer: Shower, depth: Int, edit choir: Choir) -> Pipe {
  (partner, partner_depth) = best_partner(pipe)
  fork = beats_to_junction(depth, partner_depth, choir.sing(partner, newcomer))
  branch_off(pipe, newcomer, depth, fork, edit choir)
}

// The same, once it's known that the newcomer leaves the way to the best partner `fork` beats down.
fn branch_off(pipe: Pipe, newcomer: Shower, depth: Int, fork: Int, edit choir: Choir) -> Pipe {
  if fork < pipe.beats {
    rest = Pipe { beats: pipe.beats - fork, end: pipe.end }
    branch = Pipe { beats: depth - fork, end: :shower(newcomer) }
    return Pipe { beats: fork, end: :junction(rest, branch) }
  }

  :junction(left, right) = pipe.end else panic("no pipe branches off at a shower, or beyond one")
  (crowded, other) = crowded_first(left, right)
  below = depth - pipe.beats
  if fork == pipe.beats {
    grown = place(other, newcomer, below, edit choir)
    Pipe { beats: pipe.beats, end: :junction(crowded, grown) }
  } else {
    grown = branch_off(crowded, newcomer, below, fork - pipe.beats, edit choir)
    Pipe { beats: pipe.beats, end: :junction(grown, other) }
  }
}

// Works out the plumbing. If the duets run out, it fails with the one that it wanted next.
pub fn solve(edit choir: Choir) -> Plumbing {
  var trunk = Pipe { beats: choir.sing(first_shower, 1), end: :shower(1) }
  for newcomer in 2..choir.showers() {
    depth = choir.sing(first_shower, newcomer)
    trunk = place(trunk, newcomer, depth, edit choir)
  }

  Plumbing.of(choir.showers(), trunk) else panic("each shower was placed once")
}
