// Why a street can be left at any point, and tells no more than a single game does.
part of street

// The game that these moves lead to. Only claims call this.
fn replayed(address: Address, moves: [Text]) -> Session {
  last = moves.last() else return session_at(address)
  var session = replayed(address, moves[..moves.size - 1])
  command = commands.parse(last, session.game.showers()) catch _ { return session }
  _ = session.carry_out(command)
  session
}

// A street always reopens from its diary, with the same duets, diagram, undo, hints and stars,
// and the same reply to `street`.
pub proof fn reopens_the_same(left: Street) {
  claim if replayed(left.diary.address(), left.diary.moves) returns _
      and Street.reopen(left.diary) returns reopened {
    reopened is some(back)
      and back.diary == left.diary
      and identical(back.session, left.session)
      and not back.has_quit
      and back.listing() == left.listing()
  }
}

// Types the same line into a street, and into a single game that has got to the same point. Nothing
// calls this: it's here to be proved.
pub fn plays_as_one_game(edit walk: Street, edit alone: Session, line: Str) -> ProofOnly<Bool>
    fails nothing {
  proved require identical(walk.session, alone), not walk.is_over()
  claim result

  before = copy walk.diary
  said = walk.reply(line)

  // The street's own commands change nothing. All that their replies take from this building is its
  // size, the player's notes and whether there was a hint.
  command: commands.Command? = commands.parse(line, alone.game.showers()) catch _ { none }
  if command is some(:street | :help | :quit) {
    notes = alone.game.choir.notebook
    in_reach = stars.in_reach(notes, alone.game.showers(), alone.is_hinted)
    listing = before.listing(Standing { duets: notes.duets.size, in_reach })
    is_own_reply = if command is some(:street) {
      said == listing
    } else {
      said == "{commands.help}\n{commands.street_help}" or said == "Your place is kept."
    }

    return proof_only(is_own_reply and walk.diary == before and identical(walk.session, alone))
  }

  // Any other line gets the game's reply, word for word, until the building ends.
  single = alone.reply(line)
  if alone.is_over() {
    return proof_only(walk.diary.ended.size == before.ended.size + 1)
  }

  proof_only(said == single and walk.diary.ended == before.ended and identical(walk.session, alone))
}
