// The program's own method, which learns about the plumbing only by asking for duets.
//
// It places the showers one at a time, in a tree of those that it has placed already. The newcomer
// sings with the first shower, and then with a partner. Those two delays and the partner's own
// locate the junction where the newcomer's pipe leaves the path to the partner. If that's partway
// along a pipe, it's a new junction. If it's a known one, the newcomer is somewhere down its third
// pipe, and tries a partner there.
//
// The partner is always at the end of the more crowded branches, so each try at least halves the
// showers that are left to try. That's what keeps the method within the allowance.
//
// Its claims are about any building that the singers may be in. A choir is in just one.
part proofs/method, proofs/count, proofs/singers

import ./layout { has_same_delays }
import ./plumbing {
  Pipe, Plumbing, Shower, ShowerCount, feeds, first_shower, fork_depth, is_tree, joins, path_beats,
}
import ./singers { Singers, sound_alike }
import ./triangle { beats_to_junction }

// How many tries it can take to halve this many candidates away.
table most_partners(candidates: Int) -> Int {
  1      => 1
  2..=3  => 2
  4..=7  => 3
  8..=15 => 4
  else   => 5
}

// Enough duets for the method in any building of this size. Since it depends on nothing else, it
// gives nothing away.
pub fn allowance(showers: ShowerCount) -> Size {
  claim result == worst_case(showers)

  var duets = 1
  for newcomer in 2..showers { duets += 1 + most_partners(newcomer - 1) }

  duets
}

fn tip_count(pipe: Pipe) -> Int {
  claim result == tips(pipe)

  :junction(left, right) = pipe.end else return 1
  tip_count(left) + tip_count(right)
}

// Returns the branch that has more showers, and then the other.
pub fn crowded_first(left: Pipe, right: Pipe) -> (read Pipe, read Pipe) {
  if tip_count(left) >= tip_count(right) { (left, right) } else { (right, left) }
}

// Follows the more crowded branch at each junction. Returns the shower there, and how far it is.
pub fn best_partner(pipe: Pipe) -> (Shower, Int) {
  claim result.0 == crowded_tip(pipe)
  claim if is_tree(pipe) { result.1 == fork_depth(pipe, result.0, result.0) }
  decreases tips(pipe)

  match pipe.end {
    :shower(partner) => (partner, pipe.beats)
    :junction(left, right) => {
      (partner, beats) = best_partner(crowded_first(left, right).0)
      (partner, pipe.beats + beats)
    }
  }
}

// Returns the pipe with the newcomer added, who is known to be `depth` beats below its top.
fn place(pipe: Pipe, newcomer: Shower, depth: Int, edit singers: any Singers) -> Pipe {
  proved require is_heard_below(pipe, newcomer, depth, singers)
  claim sound_alike(singers, old singers)
    and spent(old singers, singers) <= most_partners(tips(pipe))
  claim if succeeds {
    is_placed(result, pipe, newcomer, depth, spent(old singers, singers), old singers)
  }

  claim if fails { old singers.duets_promised() < most_partners(tips(pipe)) }
  decreases (tips(pipe), 1)

  (partner, partner_depth) = best_partner(pipe)
  proof paths_pass_forks(partner, newcomer)
  fork = beats_to_junction(depth, partner_depth, singers.sing(partner, newcomer))
  branch_off(pipe, newcomer, depth, fork, edit singers)
}

// The same, once it's known that the newcomer leaves the way to the best partner `fork` beats down.
// Finding that out took one duet, which its claims count.
fn branch_off(
  pipe: Pipe,
  newcomer: Shower,
  depth: Int,
  fork: Int,
  edit singers: any Singers,
) -> Pipe {
  proved require is_heard_to_fork(pipe, newcomer, depth, fork, singers)
  claim sound_alike(singers, old singers)
    and 1 + spent(old singers, singers) <= most_partners(tips(pipe))
  claim if succeeds {
    is_placed(result, pipe, newcomer, depth, 1 + spent(old singers, singers), old singers)
  } by {
    each_growth_fits(result, pipe, newcomer, depth, fork, old singers)
  }

  claim if fails { old singers.duets_promised() < most_partners(tips(pipe)) - 1 }
  decreases (tips(pipe), 0)

  proof fork_leads_on(pipe, newcomer, depth, fork, singers)
  if fork < pipe.beats {
    prove if is_real(singers) { 1 <= fork < depth }  // So both new pipes have a length.
    rest = Pipe { beats: pipe.beats - fork, end: copy pipe.end }
    branch = Pipe { beats: depth - fork, end: :shower(newcomer) }
    return Pipe { beats: fork, end: :junction(rest, branch) }
  }

  prove if is_real(singers) { pipe.end is :junction(_, _) }  // So the next line can't panic.
  :junction(left, right) = pipe.end else panic("no pipe branches off at a shower, or beyond one")
  (crowded, other) = crowded_first(left, right)
  below = depth - pipe.beats
  if fork == pipe.beats {
    branch = place(other, newcomer, below, edit singers)
    Pipe { beats: pipe.beats, end: :junction(copy crowded, branch) }
  } else {
    branch = branch_off(crowded, newcomer, below, fork - pipe.beats, edit singers)
    Pipe { beats: pipe.beats, end: :junction(branch, copy other) }
  }
}

// Works out the plumbing. It fails only if the singers refuse a duet that it wants.
pub fn solve(edit singers: any Singers) -> Plumbing {
  claim terminates
  claim sound_alike(singers, old singers)
  claim if old singers.duets_promised() >= allowance(singers.showers()) { succeeds }
  claim every building: Plumbing {
    if succeeds and singers.is_true_of(building) {
      result.showers == building.showers
        and has_same_delays(result.trunk, building.trunk)
        and spent(old singers, singers) <= duets_for(building.showers, building.trunk)
    }
  }

  var trunk = Pipe { beats: singers.sing(first_shower, 1), end: :shower(1) }
  for newcomer in 2..singers.showers() {
    invariant sound_alike(singers, old singers)
    invariant has_placed(trunk, newcomer, spent(old singers, singers), old singers)

    proof from_first_shower(newcomer)
    depth = singers.sing(first_shower, newcomer)
    trunk = place(trunk, newcomer, depth, edit singers)
  }

  proof same_forks_give_same_delays(trunk, singers.showers())
  prove if is_real(singers) { joins(trunk, singers.showers()) }  // So the next line can't panic.
  Plumbing.of(singers.showers(), trunk) else panic("each shower was placed once")
}
