// Plays one game or a street of them, a line at a time, on standard input and output.
import cli
import io
import system
import ./buildings { BuildingNumber }
import ./conversation { Conversation }
import ./diary { Address }
import ./plumbing { ShowerCount }
import ./session { Session }
import ./street { Street }
import ./street_file { Changed, InUse, NotAStreet, StreetFile }

// The building's number would give the plumbing away, so it's used only to set the game up.
claim never uses buildings.plumbing_of except [Session.new]

// Files are changed only to lock a street and to save it.
claim never uses files except [files.read, StreetFile.open, StreetFile.check_and_save]

// Work out a building's hidden plumbing from how long a sung note takes between its showers.
data Options {
  showers: ShowerCount?,      // how many showers the building has, 7 by default
  building: BuildingNumber?,  // play this building, and not a random one
  street: cli.File?,          // play five buildings for stars, and keep your place in FILE
}

Options is cli.Cli {
  showers as "-s --showers N", building as "-b --building NUMBER", street as "--street FILE"
}

const usual_showers = 7

// Random buildings have short numbers, which are easy to pass on to a friend.
const random_buildings = 9999

fn Options.address(self) -> Address {
  Address {
    number: @building else (1 + Random.below(random_buildings)),
    showers: @showers else usual_showers,
  }
}

// The options that a street began with, where the command line gives others.
data BeganWith { options: List<Text> }

fn Options.check_against(self, first: Address) {
  var options = List<Text>()
  if @showers is some(showers) and showers != first.showers {
    options.push("--showers {first.showers}")
  }

  if @building is some(number) and number != first.number {
    options.push("--building {first.number}")
  }

  if not options.is_empty() { fail BeganWith { options } }
}

// Prints the reply to each line of the input, until that or the game ends.
fn converse<C: Conversation, E>(edit game: C, reply_to: fn(edit C, Str) -> Text? fails E) {
  var input = io.stdin()
  while not game.is_over() {
    line = input.read_line() else return
    if reply_to(edit game, line.utf8_lossy()) is some(reply) { Console.print("{reply}\n") }
  }
}

fn play(address: Address) {
  var single = Session(address.number, address.showers)
  Console.print("{single.welcome()}\n")
  converse(edit single, (game, line) => game.hear(line))
}

// There's no reply to show until what the line changed has been kept.
fn hear_and_keep(edit walk: Street, edit file: StreetFile, line: Str) -> Text? {
  require not walk.is_over()
  proved require file.holds(walk.diary)
  claim if succeeds {
    StreetFile.check_and_save returned _ and file.holds(walk.diary)
  }

  claim never uses Console

  before = walk.diary.length()
  reply = walk.hear(line)
  file.check_and_save(walk.diary, was_saved: walk.diary.length() == before)
  reply
}

fn play_street(path: Path, options: Options) {
  claim before Console.print(_) { StreetFile.check_and_save returned _ }
  claim never uses Street.reply except [hear_and_keep]

  var (file, saved) = StreetFile.open(path)
  is_new = saved is none
  var walk = saved else Street(options.address())
  options.check_against(walk.diary.first)

  // A reopened street is saved too, so that a file which can't be written is refused at once.
  file.check_and_save(walk.diary, was_saved: false)
  Console.print("{if is_new { walk.welcome() } else { walk.welcome_back() }}\n")
  converse(edit walk, (game, line) => hear_and_keep(edit game, edit file, line))
}

fn main() -> u8 {
  options = cli.read<Options>("voices") catch e { return cli.report(e) }
  file = options.street else {
    play(options.address()) catch e { return io.report(1, "voices: {e}") }
    return 0
  }

  play_street(file.path(), options) catch e {
    return match e {
      BeganWith(began) =>
        io.report(2, "voices: {file} began with {system.unquoted_line(began.options.join(" "))}")
      Changed(_) => io.report(1, "voices: {file} has changed")
      InUse(_) => io.report(1, "voices: {file} is open in another run")
      NotAStreet(_) => io.report(1, "voices: {file} isn't a whole street")
      io.Error(reason) => io.report(1, "voices: can't play {file}: {reason}")
    }
  }

  0
}
