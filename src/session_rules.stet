// What each command may do to a game. Session.reply is proved to keep to these rules.
part of session

spec fn is_fair_turn(before: Session, after: Session, command: Command, reply: Str) -> Bool {
  after.game.choir.truth() == before.game.choir.truth()
    and after.is_hinted == (before.is_hinted or command is :hint)
    and match command {
      :duet(a, b) => is_fair_duet(before.game, after.game, a, b, reply)
      :check => is_fair_check(before.game, after.game, before.plan)
      :solve | :quit =>
        is_free(before.game, after.game) and ends_without_a_win(before.game, after.game)
      :street => identical(after, before)
      else => is_free(before.game, after.game) and goes_on(before.game, after.game)
    }
}

// A repeat is free, and a new duet costs one unless there's none left to sing it. One that's sung
// is answered with the sum of the pipes on its path.
spec fn is_fair_duet(before: Game, after: Game, a: Shower, b: Shower, reply: Str) -> Bool {
  is_repeat = before.choir.notebook.has_heard(a, b)
  if not is_repeat and before.choir.duets_left() == 0 {
    return is_free(before, after) and goes_on(before, after)
  }

  beats = path_beats(before.choir.truth().trunk, a, b)
  reply.starts_with("{name(a)} sings, and {name(b)} joins in {beats} beats later.")
    and goes_on(before, after)
    and if is_repeat { is_free(before, after) } else { costs_one(before, after) }
}

// The right diagram wins, and no other does. A check is free if the player could tell that it would
// fail. Any other wrong answer costs a duet, or else the game.
spec fn is_fair_check(before: Game, after: Game, plan: Diagram) -> Bool {
  if is_right(plan, before.choir.truth()) {
    return is_free(before, after) and after.is_over and after.is_won
  }

  if not fits_the_notes(plan, before.choir.notebook) {
    return is_free(before, after) and goes_on(before, after)
  }

  if before.choir.duets_left() == 0 {
    return is_free(before, after) and ends_without_a_win(before, after)
  }

  costs_one(before, after) and goes_on(before, after)
}

// Whether the diagram is the building's plumbing: it's finished, and every route in it has the true
// length. That leaves no choice of layout, and says nothing of names or of the order of drawing.
spec fn is_right(plan: Diagram, building: Plumbing) -> Bool {
  answer.is_finished(plan) and answer.has_delays_of(plan, building)
}

// Whether the diagram is finished, and has the delay of each duet that was heard.
spec fn fits_the_notes(plan: Diagram, notes: Notebook) -> Bool {
  answer.is_finished(plan) and every duet in notes.duets {
    routes.beats_between(plan.links, :shower(duet.a), :shower(duet.b)) == duet.beats
  }
}

spec fn is_free(before: Game, after: Game) -> Bool {
  after.choir.notebook == before.choir.notebook
    and after.choir.duets_left() == before.choir.duets_left()
}

spec fn costs_one(before: Game, after: Game) -> Bool {
  after.choir.duets_left() == before.choir.duets_left() - 1
}

spec fn goes_on(before: Game, after: Game) -> Bool {
  after.is_over == before.is_over and after.is_won == before.is_won
}

spec fn ends_without_a_win(before: Game, after: Game) -> Bool {
  after.is_over and after.is_won == before.is_won
}
