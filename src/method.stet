// The program's own method, which learns about the plumbing only by asking the choir for duets.
//
// It places the showers one at a time, in a tree of those that it has placed already. The newcomer
// sings with the first shower, and then with a partner. Those two delays and the partner's own
// locate the junction where the newcomer's pipe leaves the path to the partner. If that's partway
// along a pipe, it's a new junction. If it's a known one, the newcomer is somewhere down its third
// pipe, and tries a partner there.
//
// The partner is always at the end of the more crowded branches, so each try at least halves the
// showers that are left to try. That's what keeps the method within the allowance.
//
// Its claims are about a live choir, since an echo has no plumbing to be right about.
part proofs/method, proofs/count

import ./choir { Choir, NoDuetsLeft }
import ./notebook { Notebook }
import ./plumbing {
  Pipe, Plumbing, Shower, ShowerCount, feeds, first_shower, fork_depth, is_tree, joins, path_beats,
}
import ./triangle { beats_to_junction }

// How many tries it can take to halve this many candidates away.
table most_partners(candidates: Int) -> Int {
  1      => 1
  2..=3  => 2
  4..=7  => 3
  8..=15 => 4
  else   => 5
}

// Enough duets for the method in any building of this size. Since it depends on nothing else, it
// gives nothing away.
pub fn allowance(showers: ShowerCount) -> Size {
  claim result == most_duets(showers)

  var duets = 1
  for newcomer in 2..showers { duets += 1 + most_partners(newcomer - 1) }

  duets
}

fn tip_count(pipe: Pipe) -> Int {
  claim result == tips(pipe)

  :junction(left, right) = pipe.end else return 1
  tip_count(left) + tip_count(right)
}

// Returns the branch that has more showers, and then the other.
pub fn crowded_first(left: Pipe, right: Pipe) -> (read Pipe, read Pipe) {
  if tip_count(left) >= tip_count(right) { (left, right) } else { (right, left) }
}

// Follows the more crowded branch at each junction. Returns the shower there, and how far it is.
pub fn best_partner(pipe: Pipe) -> (Shower, Int) {
  claim result.0 == crowded_tip(pipe)
  claim if is_tree(pipe) { result.1 == fork_depth(pipe, result.0, result.0) }
  decreases tips(pipe)

  match pipe.end {
    :shower(partner) => (partner, pipe.beats)
    :junction(left, right) => {
      (partner, beats) = best_partner(crowded_first(left, right).0)
      (partner, pipe.beats + beats)
    }
  }
}

// Returns the pipe with the newcomer added, who is known to be `depth` beats below its top.
fn place(pipe: Pipe, newcomer: Shower, depth: Int, edit choir: Choir) -> Pipe {
  spec is_live = (old choir).is_live()
  spec truth = (old choir).truth().trunk
  proved require if is_live { belongs_below(pipe, newcomer, depth, truth) }
  claim if is_live and succeeds { is_grown(result, pipe, newcomer, depth, truth) }
  claim choir.sounds_like(old choir)
  claim if is_live {
    choir.duets_left() >= old choir.duets_left() - most_partners(tips(pipe))
  }

  claim if is_live and fails { old choir.duets_left() < most_partners(tips(pipe)) }
  claim if is_live and succeeds {
    bare(result) == grown(bare(pipe), newcomer, truth)
      and choir.duets_left() >= old choir.duets_left() - tries(bare(pipe), newcomer, truth)
  }

  decreases (tips(pipe), 1)

  (partner, partner_depth) = best_partner(pipe)
  proof if is_live { plumbing.path_passes_fork(truth, partner, newcomer) }
  fork = beats_to_junction(depth, partner_depth, choir.sing(partner, newcomer))
  branch_off(pipe, newcomer, depth, fork, edit choir)
}

// The same, once it's known that the newcomer leaves the way to the best partner `fork` beats down.
fn branch_off(pipe: Pipe, newcomer: Shower, depth: Int, fork: Int, edit choir: Choir) -> Pipe {
  spec is_live = (old choir).is_live()
  spec truth = (old choir).truth().trunk
  proved require if is_live { belongs_below(pipe, newcomer, depth, truth) }
  proved require if is_live {
    fork_depth(truth, crowded_tip(pipe), newcomer) == top_of(newcomer, depth, truth) + fork
  }

  claim if is_live and succeeds { is_grown(result, pipe, newcomer, depth, truth) }
  claim choir.sounds_like(old choir)
  claim if is_live {
    choir.duets_left() >= old choir.duets_left() - (most_partners(tips(pipe)) - 1)
  }

  claim if is_live and fails { old choir.duets_left() < most_partners(tips(pipe)) - 1 }
  claim if is_live and succeeds {
    bare(result) == grown(bare(pipe), newcomer, truth)
      and choir.duets_left() >= old choir.duets_left() - (tries(bare(pipe), newcomer, truth) - 1)
  }

  decreases (tips(pipe), 0)

  proof if is_live { forks_above_both(truth, crowded_tip(pipe), newcomer) }
  proof if is_live { overshoots_by(pipe, newcomer, depth, fork, truth) }
  if fork < pipe.beats {
    prove if is_live { 1 <= fork < depth }  // So both new pipes have a length.
    rest = Pipe { beats: pipe.beats - fork, end: copy pipe.end }
    branch = Pipe { beats: depth - fork, end: :shower(newcomer) }
    proof if is_live {
      new_junction_fits(pipe, rest, branch, newcomer, depth, fork, truth)
    }

    return Pipe { beats: fork, end: :junction(rest, branch) }
  }

  prove if is_live { pipe.end is :junction(_, _) }  // So the next line can't panic.
  :junction(left, right) = pipe.end else panic("no pipe branches off at a shower, or beyond one")
  (crowded, other) = crowded_first(left, right)
  below = depth - pipe.beats
  if fork == pipe.beats {
    proof if is_live {
      is_down_third_pipe(pipe, crowded, other, newcomer, depth, truth)
    }

    branch = place(other, newcomer, below, edit choir)
    proof if is_live {
      branch_grows(pipe, other, crowded, branch, newcomer, depth, truth)
    }

    Pipe { beats: pipe.beats, end: :junction(copy crowded, branch) }
  } else {
    proof if is_live {
      is_down_same_branch(pipe, crowded, other, crowded_tip(crowded), newcomer, depth, truth)
    }

    branch = branch_off(crowded, newcomer, below, fork - pipe.beats, edit choir)
    proof if is_live {
      branch_grows(pipe, crowded, other, branch, newcomer, depth, truth)
    }

    Pipe { beats: pipe.beats, end: :junction(branch, copy other) }
  }
}

// Works out the plumbing. If the choir can't sing a duet that it wants, it fails with that one.
pub fn solve(edit choir: Choir) -> Plumbing {
  spec is_live = (old choir).is_live()
  spec truth = (old choir).truth().trunk
  claim terminates
  claim if is_live and old choir.duets_left() >= allowance(choir.showers()) { succeeds }
  claim if is_live and succeeds {
    result.showers == choir.showers()
      and every a: Shower, b: Shower { path_beats(result.trunk, a, b) == path_beats(truth, a, b) }
  }

  claim choir.sounds_like(old choir)
  claim if is_live and succeeds {
    choir.duets_left() >= old choir.duets_left() - duets_for(choir.showers(), truth)
  }

  var trunk = Pipe { beats: choir.sing(first_shower, 1), end: :shower(1) }
  for newcomer in 2..choir.showers() {
    invariant choir.sounds_like(old choir)
    invariant if is_live {
      joins(trunk, newcomer) and tips(trunk) == newcomer - 1 and fits(trunk, 0, truth)
    }

    invariant if is_live {
      choir.duets_left() >= old choir.duets_left() - most_duets(newcomer)
    }

    // The layout so far decides how many duets the next newcomer takes.
    invariant if is_live { bare(trunk) == layout_of(newcomer, truth) }
    invariant if is_live {
      choir.duets_left() >= old choir.duets_left() - duets_for(newcomer, truth)
    }

    proof if is_live { from_first_shower(truth, newcomer) }
    depth = choir.sing(first_shower, newcomer)
    trunk = place(trunk, newcomer, depth, edit choir)
  }

  proof if is_live {
    prove every a: Shower, b: Shower { path_beats(trunk, a, b) == path_beats(truth, a, b) } by {
      plumbing.path_passes_fork(trunk, a, b)
      plumbing.path_passes_fork(truth, a, b)  // The same forks give the same delays.
    }
  }

  prove if is_live { joins(trunk, choir.showers()) }  // So the next line can't panic.
  Plumbing.of(choir.showers(), trunk) else panic("each shower was placed once")
}

// The duet that the method asks for next, or none unless the notes hold just its first ones. They
// do if it has used them all when it comes to one that they lack.
pub fn next_duet(notes: Notebook, showers: ShowerCount) -> (Shower, Shower)? {
  var echo = Choir.echo(notes, showers)
  _ = solve(edit echo) catch NoDuetsLeft { a, b } {
    if echo.duets_left() == 0 { return (a, b) }
  }

  none
}
