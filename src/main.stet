// Plays one game, a line at a time, on standard input and output.
import cli
import io
import ./buildings { BuildingNumber }
import ./plumbing { ShowerCount }
import ./session { Session }

// The building's number would give the plumbing away, so it's used only to set the game up.
claim never uses buildings.plumbing_of except [Session.new]

// Work out a building's hidden plumbing from how long a sung note takes between its showers.
data Options {
  showers: ShowerCount = 7,   // how many showers the building has
  building: BuildingNumber?,  // play this building, and not a random one
}

Options is cli.Cli {
  showers as "-s --showers N", building as "-b --building NUMBER"
}

// Random buildings have short numbers, which are easy to pass on to a friend.
const random_buildings = 9999

fn play(edit game: Session) {
  Console.print("{game.welcome()}\n")
  var input = io.stdin()
  while not game.is_over() {
    bytes = input.read_line() else return
    line = bytes.utf8_lossy()
    if not line.is_blank() { Console.print("{game.reply(line)}\n") }
  }
}

fn main() -> u8 {
  options = cli.read<Options>("voices") catch e { return cli.report(e) }
  number = options.building else (1 + Random.below(random_buildings))
  var game = Session(number, options.showers)
  play(edit game) catch e { return io.report(1, "voices: {e}") }
  0
}
