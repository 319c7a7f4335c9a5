// How many duets the method takes, which depends only on the layout. `truth` is the hidden trunk.
part of method

// The same layout, with each pipe one beat long.
spec fn bare(pipe: Pipe) -> Pipe {
  claim tips(result) == tips(pipe) and crowded_tip(result) == crowded_tip(pipe)

  :junction(left, right) = pipe.end else return Pipe { beats: 1, end: pipe.end }
  joined(bare(left), bare(right))
}

spec fn lone(shower: Shower) -> Pipe { Pipe { beats: 1, end: :shower(shower) } }

spec fn joined(left: Pipe, right: Pipe) -> Pipe { Pipe { beats: 1, end: :junction(left, right) } }

// How far below this junction the newcomer leaves the way to the best partner.
spec fn overshoot(crowded: Pipe, other: Pipe, newcomer: Shower, truth: Pipe) -> Int {
  partner = crowded_tip(crowded)
  fork_depth(truth, partner, newcomer) - fork_depth(truth, partner, crowded_tip(other))
}

// The layout once the method has placed the newcomer.
pub spec fn grown(layout: Pipe, newcomer: Shower, truth: Pipe) -> Pipe {
  claim tips(result) == tips(layout) + 1
  claim every a: Shower { feeds(result, a) == (feeds(layout, a) or a == newcomer) }
  decreases tips(layout)

  :junction(left, right) = layout.end else return joined(layout, lone(newcomer))
  (crowded, other) = if tips(left) >= tips(right) { (left, right) } else { (right, left) }
  beyond = overshoot(crowded, other, newcomer, truth)
  if beyond < 0 { return joined(layout, lone(newcomer)) }
  if beyond > 0 { return joined(grown(crowded, newcomer, truth), other) }
  joined(crowded, grown(other, newcomer, truth))
}

// How many partners the newcomer sings with on the way.
pub spec fn tries(layout: Pipe, newcomer: Shower, truth: Pipe) -> Int {
  claim result >= 1
  claim if tips(layout) < plumbing.max_showers { result <= most_partners(tips(layout)) }
  decreases tips(layout)

  :junction(left, right) = layout.end else return 1
  (crowded, other) = if tips(left) >= tips(right) { (left, right) } else { (right, left) }
  beyond = overshoot(crowded, other, newcomer, truth)
  if beyond < 0 { return 1 }
  if beyond > 0 { return tries(crowded, newcomer, truth) }
  1 + tries(other, newcomer, truth)
}

// The layout once the method has placed this many showers.
pub spec fn layout_of(placed: Int, truth: Pipe) -> Pipe {
  claim if 2 <= placed <= plumbing.max_showers {
    tips(result) == placed - 1
      and every a: Shower { feeds(result, a) == (first_shower < a < placed) }
  }

  if placed <= 2 or placed > plumbing.max_showers { return lone(1) }
  grown(layout_of(placed - 1, truth), placed - 1, truth)
}

// The duets that it has asked for by then.
pub spec fn duets_for(placed: Int, truth: Pipe) -> Int {
  if placed <= 2 or placed > plumbing.max_showers { return 1 }
  duets_for(placed - 1, truth) + 1 + tries(layout_of(placed - 1, truth), placed - 1, truth)
}

// The junction at a pipe's end is where the ways to its two branches fork.
proof fn overshoots_by(pipe: Pipe, newcomer: Shower, depth: Int, fork: Int, truth: Pipe) {
  require belongs_below(pipe, newcomer, depth, truth)
  require fork_depth(truth, crowded_tip(pipe), newcomer) == top_of(newcomer, depth, truth) + fork
  claim if pipe.end is :junction(left, right) {
    (crowded, other) = if tips(left) >= tips(right) { (left, right) } else { (right, left) }
    overshoot(bare(crowded), bare(other), newcomer, truth) == fork - pipe.beats
  }
}
