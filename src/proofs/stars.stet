// Why a star that can still be earned is never left out of those in reach.
part of stars

// What's true of any game that this one goes on to: it's in the same building, and no duet or hint
// has been taken back.
spec fn may_lead_to(now: Session, later: Session) -> Bool {
  later.game.choir.truth() == now.game.choir.truth()
    and later.game.choir.notebook.duets.size >= now.game.choir.notebook.duets.size
    and (later.is_hinted or not now.is_hinted)
}

// No line breaks that. Nothing calls this: it's here to be proved.
pub fn takes_nothing_back(now: Session, edit later: Session, line: Str) fails nothing {
  proved require may_lead_to(now, later)
  claim may_lead_to(now, later)

  _ = later.reply(line)
}

// Each star that a game ends with was in reach at every point before.
pub proof fn none_is_left_out(now: Session, ended: Session) {
  require may_lead_to(now, ended), ended.is_over()
  claim if earned(ended) returns won
      and in_reach(now.game.choir.notebook, now.game.showers(), now.is_hinted) returns listed {
    every star in won { listed.has(star) }
  }
}
