// Five buildings as one conversation. Each is a session of its own. It uses no ports.
import ./commands
import ./diary { Address, Diary, Outcome, doors }
import ./neighbors
import ./session { Session }
import ./stars

pub type Street {
  pub readonly diary: Diary,
  session: Session,  // Once the street is finished, this is never played or shown.
  has_quit: Bool = false,
}

fn session_at(address: Address) -> Session { Session(address.number, address.showers) }

pub fn Street.new(first: Address) -> Street {
  Street { diary: Diary { first }, session: session_at(first) }
}

// Whether this run has ended.
pub fn Street.is_over(self) -> Bool { @has_quit or @diary.is_finished() }

pub fn Street.welcome(self) -> Text { "{@session.welcome()}\n\n{@doorway()}" }

// Introduces the building that's being played, or sums up the street if there's none left.
fn Street.doorway(self) -> Text {
  if @diary.is_finished() { return "{@diary.listing()}\nThat's the whole street." }
  Address { number, showers } = @diary.address()
  """
    Door {@diary.ended.size + 1} of {doors}: building {number}, with {@session.duets_left()}
      {neighbors.everyone(showers)}.
    Three stars for a win with no hints, in no more duets than Ada takes.
    """
}

pub fn Street.reply(edit self, line: Str) -> Text {
  require not @is_over()

  if commands.is_street(line) { return @diary.listing() }
  command = commands.parse(line, @session.game.showers()) catch mistake { return mistake.message }
  match command {
    :help => "{commands.help}\n{commands.street_help}"
    :quit => {
      @has_quit = true
      "Your place is kept."
    }
    else => @play(line)
  }
}

fn Street.play(edit self, line: Str) -> Text {
  reply = @session.reply(line)
  if not @session.is_over() { return reply }

  earned = stars.earned(@session)
  @diary.ended.push(Outcome {
    address: @diary.address(),
    duets: @session.duets_used(),
    stars: earned,
  })

  @session = session_at(@diary.address())
  "{reply}\n{stars.sentence(earned)}\n\n{@doorway()}"
}
