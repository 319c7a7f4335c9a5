// The program's own method, which learns about the plumbing only by asking the choir for duets.
//
// It places the showers one at a time, in a tree of those that it has placed already. The newcomer
// sings with the first shower, and then with a partner. Those two delays and the partner's own
// locate the junction where the newcomer's pipe leaves the path to the partner. If that's partway
// along a pipe, it's a new junction. If it's a known one, the newcomer is somewhere down its third
// pipe, and tries a partner there.
//
// The partner is always at the end of the more crowded branches, so each try at least halves the
// showers that are left to try. That's what keeps the method within the allowance.
part proofs/method, proofs/count

import ./choir { Choir }
import ./plumbing {
  Pipe, Plumbing, Shower, ShowerCount, feeds, first_shower, fork_depth, is_tree, joins, path_beats,
}
import ./triangle { beats_to_junction }

// How many tries it can take to halve this many candidates away.
table most_partners(candidates: Int) -> Int {
  1      => 1
  2..=3  => 2
  4..=7  => 3
  8..=15 => 4
  else   => 5
}

// Enough duets for the method in any building of this size. Since it depends on nothing else, it
// gives nothing away.
pub fn allowance(showers: ShowerCount) -> Size {
  claim result == most_duets(showers)

  var duets = 1
  for newcomer in 2..showers { duets += 1 + most_partners(newcomer - 1) }

  duets
}

fn tip_count(pipe: Pipe) -> Int {
  claim result == tips(pipe)

  :junction(left, right) = pipe.end else return 1
  tip_count(left) + tip_count(right)
}

// Returns the branch that has more showers, and then the other.
pub fn crowded_first(left: Pipe, right: Pipe) -> (read Pipe, read Pipe) {
  if tip_count(left) >= tip_count(right) { (left, right) } else { (right, left) }
}

// Follows the more crowded branch at each junction. Returns the shower there, and how far it is.
pub fn best_partner(pipe: Pipe) -> (Shower, Int) {
  claim result.0 == crowded_tip(pipe)
  claim if is_tree(pipe) { result.1 == fork_depth(pipe, result.0, result.0) }
  decreases tips(pipe)

  match pipe.end {
    :shower(partner) => (partner, pipe.beats)
    :junction(left, right) => {
      (partner, beats) = best_partner(crowded_first(left, right).0)
      (partner, pipe.beats + beats)
    }
  }
}

// Returns the pipe with the newcomer added, who is known to be `depth` beats below its top.
fn place(pipe: Pipe, newcomer: Shower, depth: Int, edit choir: Choir) -> Pipe {
  spec truth = (old choir).truth().trunk
  proved require belongs_below(pipe, newcomer, depth, truth)
  claim if succeeds { is_grown(result, pipe, newcomer, depth, truth) }
  claim choir.truth() == old choir.truth()
  claim choir.duets_left() >= old choir.duets_left() - most_partners(tips(pipe))
  claim if fails { old choir.duets_left() < most_partners(tips(pipe)) }
  claim if succeeds {
    bare(result) == grown(bare(pipe), newcomer, truth)
      and choir.duets_left() >= old choir.duets_left() - tries(bare(pipe), newcomer, truth)
  }

  decreases (tips(pipe), 1)

  (partner, partner_depth) = best_partner(pipe)
  proof plumbing.path_passes_fork(truth, partner, newcomer)
  fork = beats_to_junction(depth, partner_depth, choir.sing(partner, newcomer))
  branch_off(pipe, newcomer, depth, fork, edit choir)
}

// The same, once it's known that the newcomer leaves the way to the best partner `fork` beats down.
fn branch_off(pipe: Pipe, newcomer: Shower, depth: Int, fork: Int, edit choir: Choir) -> Pipe {
  spec truth = (old choir).truth().trunk
  proved require belongs_below(pipe, newcomer, depth, truth)
  proved require fork_depth(truth, crowded_tip(pipe), newcomer)
    == top_of(newcomer, depth, truth) + fork
  claim if succeeds { is_grown(result, pipe, newcomer, depth, truth) }
  claim choir.truth() == old choir.truth()
  claim choir.duets_left() >= old choir.duets_left() - (most_partners(tips(pipe)) - 1)
  claim if fails { old choir.duets_left() < most_partners(tips(pipe)) - 1 }
  claim if succeeds {
    bare(result) == grown(bare(pipe), newcomer, truth)
      and choir.duets_left() >= old choir.duets_left() - (tries(bare(pipe), newcomer, truth) - 1)
  }

  decreases (tips(pipe), 0)

  proof forks_above_both(truth, crowded_tip(pipe), newcomer)
  proof overshoots_by(pipe, newcomer, depth, fork, truth)
  if fork < pipe.beats {
    prove 1 <= fork < depth  // So both new pipes have a length.
    rest = Pipe { beats: pipe.beats - fork, end: copy pipe.end }
    branch = Pipe { beats: depth - fork, end: :shower(newcomer) }
    proof new_junction_fits(pipe, rest, branch, newcomer, depth, fork, truth)
    return Pipe { beats: fork, end: :junction(rest, branch) }
  }

  prove pipe.end is :junction(_, _)  // So the next line can't panic.
  :junction(left, right) = pipe.end else panic("no pipe branches off at a shower, or beyond one")
  (crowded, other) = crowded_first(left, right)
  below = depth - pipe.beats
  if fork == pipe.beats {
    proof is_down_third_pipe(pipe, crowded, other, newcomer, depth, truth)
    branch = place(other, newcomer, below, edit choir)
    proof branch_grows(pipe, other, crowded, branch, newcomer, depth, truth)
    Pipe { beats: pipe.beats, end: :junction(copy crowded, branch) }
  } else {
    proof is_down_same_branch(pipe, crowded, other, crowded_tip(crowded), newcomer, depth, truth)
    branch = branch_off(crowded, newcomer, below, fork - pipe.beats, edit choir)
    proof branch_grows(pipe, crowded, other, branch, newcomer, depth, truth)
    Pipe { beats: pipe.beats, end: :junction(branch, copy other) }
  }
}

// Works out the plumbing. If the duets run out, it fails with the one that it wanted next.
pub fn solve(edit choir: Choir) -> Plumbing {
  claim terminates
  claim if old choir.duets_left() >= allowance(choir.showers()) { succeeds }
  claim if succeeds {
    result.showers == choir.showers() and every a: Shower, b: Shower {
      path_beats(result.trunk, a, b) == path_beats(choir.truth().trunk, a, b)
    }
  }

  claim choir.truth() == old choir.truth()
  claim if succeeds {
    choir.duets_left() >= old choir.duets_left() - duets_for(choir.showers(), choir.truth().trunk)
  }

  spec truth = (old choir).truth().trunk
  var trunk = Pipe { beats: choir.sing(first_shower, 1), end: :shower(1) }
  for newcomer in 2..choir.showers() {
    invariant joins(trunk, newcomer) and tips(trunk) == newcomer - 1 and fits(trunk, 0, truth)
    invariant choir.duets_left() >= old choir.duets_left() - most_duets(newcomer)

    // The layout so far decides how many duets the next newcomer takes.
    invariant bare(trunk) == layout_of(newcomer, truth)
    invariant choir.duets_left() >= old choir.duets_left() - duets_for(newcomer, truth)

    proof from_first_shower(truth, newcomer)
    depth = choir.sing(first_shower, newcomer)
    trunk = place(trunk, newcomer, depth, edit choir)
  }

  prove every a: Shower, b: Shower { path_beats(trunk, a, b) == path_beats(truth, a, b) } by {
    plumbing.path_passes_fork(trunk, a, b)
    plumbing.path_passes_fork(truth, a, b)  // The same forks give the same delays.
  }

  prove joins(trunk, choir.showers())  // So the next line can't panic.
  Plumbing.of(choir.showers(), trunk) else panic("each shower was placed once")
}
