// Why a street can be left at any point.
part of street

// The game that these moves lead to. Only claims call this.
fn replayed(address: Address, moves: [Text]) -> Session {
  last = moves.last() else return session_at(address)
  var session = replayed(address, moves[..moves.size - 1])
  _ = session.reply(last)
  session
}

// A street always reopens from its diary, with the same duets, diagram, undo, hints and stars.
pub proof fn reopens_the_same(left: Street) {
  claim if replayed(left.diary.address(), left.diary.moves) returns _
      and Street.reopen(left.diary) returns reopened {
    reopened is some(back)
      and back.diary == left.diary
      and identical(back.session, left.session)
      and not back.has_quit
  }
}
