// Why no reply can give away a pipe that the player hasn't heard, and why the right diagram wins.
part of session

// Whether two games look the same to their players. Their buildings may be quite different.
spec fn look_alike(one: Session, other: Session) -> Bool {
  one.game.choir.notebook == other.game.choir.notebook
    and one.game.showers() == other.game.showers()
    and one.plan == other.plan
    and one.earlier_plans == other.earlier_plans
}

// Types the same line into two games that look alike. Unless that ends one of them, or pays for a
// duet that tells them apart, the replies are the same, and the games still look alike. Nothing
// calls this: it's here to be proved.
pub fn keeps_the_secret(edit one: Session, edit other: Session, line: Str) -> ProofOnly<Bool>
    fails nothing {
  claim result

  spec were_alike = look_alike(one, other)
  one_reply = one.reply(line)
  other_reply = other.reply(line)
  if one.is_over() or other.is_over() { return proof_only(true) }
  if one.game.choir.notebook != other.game.choir.notebook { return proof_only(true) }
  proof_only(if were_alike { one_reply == other_reply and look_alike(one, other) })
}

// The judge compares layouts, which comes to the same as comparing the diagram's delays.
proof fn delays_decide(plan: Diagram, drawn: Plumbing, hidden: Plumbing) {
  require drawn.showers == plan.showers, hidden.showers == plan.showers
  require answer.has_delays_of(plan, drawn)
  claim layout.is_same_layout(drawn.trunk, hidden.trunk) == answer.has_delays_of(plan, hidden)

  layout.delays_fix_the_layout(drawn, hidden)
  if answer.has_delays_of(plan, hidden) { layout.pairs_are_enough(drawn, hidden) }
}
