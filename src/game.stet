// The rules of a game: what a duet or an answer costs, and when it's won or lost.
import ./choir { Choir }
import ./layout { is_same_layout }
import ./method
import ./notebook { Duet, Notebook }
import ./plumbing { Plumbing, Shower, ShowerCount, path_beats }

pub unique type Game {
  hidden: Plumbing,
  pub readonly choir: Choir,
  pub readonly is_over: Bool = false,
  pub readonly is_won: Bool = false,
}
  claim @choir.truth() == @hidden
  claim @choir.allowance == method.allowance(@hidden.showers)
  claim @is_over or not @is_won
  claim every method { @hidden == old @hidden and (@is_over or not old @is_over) }

pub type Verdict =
  | right
  | contradicts(Duet)  // It goes against a duet that was heard already. That's free.
  | disproved(Duet)    // It took this new duet to show that it's wrong.
  | lost               // It's wrong, and there's no duet left to show why.

pub fn Game.new(hidden: Plumbing) -> Game {
  claim result.choir.truth() == hidden and result.choir.notebook.duets.is_empty()
  claim not result.is_over and not result.is_won

  Game { hidden, choir: Choir(hidden, method.allowance(hidden.showers)) }
}

pub fn Game.showers(self) -> ShowerCount { @hidden.showers }

pub fn Game.sing(edit self, a: Shower, b: Shower) -> Int {
  require a != b, a < @showers(), b < @showers()

  spec notes = (old self).choir.notebook
  claim if succeeds { result == path_beats(@hidden.trunk, a, b) }

  // A new duet costs one, and is refused only if there's none left. A repeat is free.
  claim fails == (not notes.has_heard(a, b) and old @choir.duets_left() == 0)
  claim if succeeds and not notes.has_heard(a, b) {
    @choir.notebook.duets == notes.duets + [Duet { a, b, beats: result }]
      and @choir.duets_left() == old @choir.duets_left() - 1
  } else {
    @choir.notebook == notes and @choir.duets_left() == old @choir.duets_left()
  }

  claim @is_over == old @is_over and @is_won == old @is_won

  @choir.sing(a, b)
}

pub fn Game.give_up(edit self) { @is_over = true }

pub fn Game.judge(edit self, answer: Plumbing) -> Verdict {
  require answer.showers == @showers()

  spec notes = (old self).choir.notebook
  claim (result is :right) == is_same_layout(answer.trunk, @hidden.trunk)

  // The duet that's held against an answer has its true delay, and the answer gets that wrong.
  claim if result is :contradicts(duet) | :disproved(duet) {
    duet.beats == path_beats(@hidden.trunk, duet.a, duet.b)
      and duet.beats != path_beats(answer.trunk, duet.a, duet.b)
  }

  // An answer that goes against the notes is shown the first such duet, for free. Otherwise a duet
  // that disproves it is a new one, and is written down.
  claim (result is :contradicts(_)) == not notes.is_true_of(answer)
  claim if result is :contradicts(duet) {
    notes.duets.first_where(heard => heard.beats != path_beats(answer.trunk, heard.a, heard.b))
      == duet
  }

  claim if result is :disproved(duet) {
    not notes.has_heard(duet.a, duet.b) and @choir.notebook.duets == notes.duets + [duet]
  } else {
    @choir.notebook == notes
  }

  claim if result is :lost { @choir.duets_left() == 0 }
  claim @choir.duets_left() == old @choir.duets_left() - if result is :disproved(_) { 1 } else { 0 }
  claim @is_over == (old @is_over or result is :right | :lost)
  claim @is_won == (old @is_won or result is :right)

  proof layout.delays_fix_the_layout(answer, @hidden)
  for heard in @choir.notebook.duets {
    if answer.delay(heard.a, heard.b) != heard.beats { return :contradicts(heard) }
  }

  (a, b) = layout.first_difference(answer, @hidden) else {
    @is_over = true
    @is_won = true
    return :right
  }

  proof plumbing.path_is_two_way(answer.trunk, a, b)
  beats = @choir.sing(a, b) catch _ {
    @is_over = true
    return :lost
  }

  :disproved(Duet { a, b, beats })
}

// What the program's own method found, and the duets that it asked for, in order.
pub data Rehearsal { found: Plumbing, notes: Notebook }

// Runs the method from the start, with a choir and an allowance of its own. This gives the answer
// away, so each caller has to prove that the game is over.
pub fn Game.rehearse(self) -> Rehearsal {
  proved require @is_over
  claim is_same_layout(result.found.trunk, @hidden.trunk)
  claim result.notes.duets.size <= @choir.allowance
  claim result.notes.duets.size <= method.duets_for(@showers(), @hidden.trunk)

  var singers = Choir(@hidden, @choir.allowance)
  found = method.solve(edit singers) catch _ {
    prove false  // So this never happens.
    panic("the allowance is enough for the method")
  }

  proof layout.delays_fix_the_layout(found, @hidden)
  Rehearsal { found, notes: singers.notebook }
}
