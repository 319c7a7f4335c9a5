// Reads a line that the player typed.
import ./neighbors
import ./plumbing { Shower, ShowerCount }

pub type Command = duet(Shower, Shower) | notes | help | quit

// What to tell the player about a line that isn't a command.
pub data Mistake { message: Text }

pub const help = """
  duet A B          Hear how many beats a note takes from A to B. Just "a b" works too.
  notes             List the duets that you've heard.
  help, quit
  A neighbor's initial will do for their name.
  """

fn parse_shower(word: Str, showers: ShowerCount) -> Shower {
  neighbors.find(word, showers)
    else fail Mistake { message: "The neighbors here are {neighbors.everyone(showers)}." }
}

fn parse_duet(one: Str, other: Str, showers: ShowerCount) -> Command {
  a = parse_shower(one, showers)
  b = parse_shower(other, showers)
  if a == b {
    fail Mistake { message: "That's a solo. A duet takes two neighbors." }
  }

  :duet(a, b)
}

fn usage(example: Str) -> Mistake { Mistake { message: "Write it like this: {example}" } }

pub fn parse(line: Str, showers: ShowerCount) -> Command {
  lower = line.lower_ascii()
  match lower.words().list() {
    ["duet", a, b] => parse_duet(a, b, showers)
    ["duet", ..] => fail usage("duet Ada Bo")
    [a, b] if neighbors.find(a, showers) is not none => parse_duet(a, b, showers)
    ["notes"] => :notes
    ["help"] | ["?"] => :help
    ["quit"] => :quit
    else => fail Mistake { message: "That isn't a command. Type \"help\" for the list." }
  }
}
