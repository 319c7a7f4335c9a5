// Five buildings as one conversation. Each is a session of its own. It uses no ports.
part proofs/street

import ./commands
import ./conversation { Conversation }
import ./diary { Address, Diary, Outcome, Standing, doors }
import ./neighbors
import ./session { Session }
import ./stars { Star }

pub type Street {
  pub readonly diary: Diary,
  session: Session,  // Once the street is finished, this is never played or shown.
  has_quit: Bool = false,
}
  claim not @session.is_over()

  // The diary is all there is to a street: its moves lead to just this session.
  claim if replayed(@diary.address(), @diary.moves) returns model { identical(@session, model) }

fn session_at(address: Address) -> Session { Session(address.number, address.showers) }

pub fn Street.new(first: Address) -> Street {
  Street { diary: Diary { first }, session: session_at(first) }
}

// Makes the diary's moves again. Returns none if they end the building, which no real ones do.
pub fn Street.reopen(diary: Diary) -> Street? {
  claim if replayed(diary.address(), diary.moves) returns model {
    (result is none) == model.is_over()
  }

  claim if result is some(back) { back.diary == diary and not back.has_quit }

  var session = session_at(diary.address())
  for at, move in diary.moves {
    invariant if replayed(diary.address(), diary.moves[..at]) returns model {
      identical(session, model)
    }

    _ = session.reply(move)
  }

  if session.is_over() { return none }
  Street { diary, session }
}

// Whether this run has ended.
pub fn Street.is_over(self) -> Bool { @has_quit or @diary.is_finished() }

pub fn Street.welcome(self) -> Text {
  claim never uses Session.new

  "{@session.welcome()}\n\n{@doorway()}"
}

pub fn Street.welcome_back(self) -> Text {
  claim never uses Session.new

  if @diary.is_finished() { return @closing_list() }
  "{@doorway()}\n\n{@session.notes()}\n\n{@session.diagram()}"
}

// Introduces the building that's being played.
fn Street.doorway(self) -> Text {
  // A second game in this building could be ended, to learn its pipes or Ada's score.
  claim never uses Session.new

  Address { number, showers } = @diary.address()
  """
    Door {@diary.ended.size + 1} of {doors}: building {number}, with {@session.duets_left_sentence()}
      {neighbors.everyone(showers)}.
    Three stars for a win with no hints, in no more duets than Ada takes.
    """
}

fn Street.closing_list(self) -> Text { "{@diary.listing(none)}\nThat's the whole street." }

// What's shown after a building has ended.
fn Street.what_comes_next(self) -> Text {
  claim never uses Session.new

  if @diary.is_finished() { @closing_list() } else { @doorway() }
}

// The reply to `street`.
fn Street.listing(self) -> Text {
  claim never uses Session.new

  game = @session.game
  in_reach = stars.in_reach(game.choir.notebook, game.showers(), @session.is_hinted)
  @diary.listing(Standing { duets: @session.duets_used(), in_reach })
}

pub fn Street.reply(edit self, line: Str) -> Text {
  require not @is_over()

  spec before = (old self).diary
  spec typed = commands.parse(line, (old self).session.game.showers())

  // A building that has ended never changes.
  claim @diary.first == before.first and @diary.ended.size <= before.ended.size + 1
  claim before.ended.size <= @diary.ended.size and @diary.ended[..before.ended.size] == before.ended

  // A line that leaves the diary's length alone leaves nothing new to save.
  claim if @diary.length() == before.length() { @diary == before }

  // A building ends only when this line ends its game.
  claim if @diary.ended.size > before.ended.size {
    typed returns asked
      and any Session.carry_out(game, command) returned _ { command == asked and game.is_over() }
  }

  // When one ends, that game's duets and stars are written down, and the next starts afresh.
  claim every Session.carry_out(game, _) returned single {
    if game.is_over() {
      @diary.ended.last() is some(outcome)
        and outcome.address == before.address()
        and outcome.duets == game.duets_used()
        and outcome.stars == stars.earned(game)
        and @session.is_fresh()
        and result == "{single}\n{stars.sentence(outcome.stars)}\n\n{@what_comes_next()}"
    }
  }

  // Asking for `street` changes nothing.
  claim if typed returns :street { identical(self, old self) and result == @listing() }

  command = commands.parse(line, @session.game.showers()) catch mistake { return mistake.message }
  match command {
    :street => @listing()
    :help => "{commands.help}\n{commands.street_help}"
    :quit => {
      @has_quit = true
      "Your place is kept."
    }
    else => {
      progress = @session.progress()
      reply = @session.carry_out(command)
      if @session.is_over() {
        earned = move_next_door(edit @diary, edit @session)
        return "{reply}\n{stars.sentence(earned)}\n\n{@what_comes_next()}"
      }

      if @session.progress() != progress { @diary.moves.push(line) }
      reply
    }
  }
}

// Writes down the game that has ended, and starts the next. Returns the stars that it earned.
fn move_next_door(edit record: Diary, edit game: Session) -> List<Star> {
  proved require game.is_over()

  earned = stars.earned(game)
  record.ended.push(Outcome { address: record.address(), duets: game.duets_used(), stars: earned })
  record.moves.clear()
  game = session_at(record.address())
  earned
}

pub Street is Conversation {
  fn is_over(self) -> Bool { @is_over() }
  fn reply(edit self, line: Str) -> Text { @reply(line) }
}
