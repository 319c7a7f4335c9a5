// One game as a conversation: each line from the player gets a reply. It uses no ports.
import unicode
import ./buildings { BuildingNumber }
import ./choir { Choir }
import ./commands { Command }
import ./diagram { Diagram, Edit }
import ./drawing
import ./method
import ./neighbors { initial, name }
import ./plumbing { Shower, ShowerCount }
import ./wording

pub type Session {
  number: BuildingNumber,
  choir: Choir,
  plan: Diagram,
  earlier_plans: List<Diagram> = [],
  has_quit: Bool = false,
}

pub fn Session.new(number: BuildingNumber, showers: ShowerCount) -> Session {
  hidden = buildings.plumbing_of(number, showers)
  Session { number, choir: Choir(hidden, method.allowance(showers)), plan: Diagram(showers) }
}

pub fn Session.is_over(self) -> Bool { @has_quit }

pub fn Session.welcome(self) -> Text {
  showers = @choir.showers()
  """
    VOICES IN THE PIPES, building {@number}

    Every morning the neighbors harmonize through the plumbing, and Ada has to
    know how it all connects. There are {showers} showers:
      {neighbors.everyone(showers)}.

    Each shower has one pipe, each junction joins three, and there are no loops.
    A pipe is 1 to {buildings.longest_pipe} beats long. When two neighbors sing a duet, you learn how
    many beats the note takes along the pipes between them.

    The hot water will last for {@choir.allowance} duets. Try "duet Ada Bo", or "help".
    """
}

pub fn Session.reply(edit self, line: Str) -> Text {
  command = commands.parse(line, @choir.showers()) catch mistake { return mistake.message }
  match command {
    :duet(a, b) => @duet(a, b)
    :notes => @notes()
    :change(change) => @change(change)
    :undo => @undo()
    :diagram => @diagram()
    :help => commands.help
    :quit => {
      @has_quit = true
      "The pipes keep their secret. To try them again: {@options()}"
    }
  }
}

fn Session.options(self) -> Text { "--building {@number} --showers {@choir.showers()}" }

fn Session.duets_left(self) -> Text { "{@choir.duets_left().with_noun("duet", "duets")} left." }

fn Session.duet(edit self, a: Shower, b: Shower) -> Text {
  is_repeat = @choir.notebook.delay(a, b) is not none
  beats = @choir.sing(a, b) catch _ { return "The hot water has run out, so nobody will sing." }
  heard = "{name(a)} sings, and {name(b)} joins in {beats} beats later."
  cost = if is_repeat { "You'd heard that, so it's free." } else { @duets_left() }
  drawn = @plan.delay(a, b) else return "{heard} {cost}"
  verdict = if drawn == beats {
    "Your diagram agrees."
  } else {
    "But your diagram makes it {drawn}."
  }

  "{heard} {cost}\n{verdict}"
}

// A table like a road map's, with a dot for each pair that hasn't sung.
fn Session.notes(self) -> Text {
  showers = @choir.showers()
  var rows: List<List<Text>> = [[""] + List.filled_by(showers - 1, shower => initial(shower))]
  for a in 1..showers {
    delays = List.filled_by(a, b => @choir.notebook.delay(a, b).map(beats => "{beats}") else ".")
    rows.push([name(a)] + delays)
  }

  var alignments = List.filled(showers, unicode.Align.right)
  alignments[0] = :left
  "{unicode.format_table(rows, alignments)}{@duets_left()}"
}

fn Session.change(edit self, change: Edit) -> Text {
  before = @plan
  @plan.apply(change) catch refusal { return wording.refusal(refusal) }
  @earlier_plans.push(before)
  @diagram()
}

fn Session.undo(edit self) -> Text {
  @plan = @earlier_plans.pop() else return "There's nothing to undo."
  @diagram()
}

fn Session.diagram(self) -> Text {
  if @plan.links.is_empty() { return "Your diagram is empty." }
  picture = drawing.draw(@plan)
  clash = @plan.first_clash(@choir.notebook) else return picture
  "{picture}\n{wording.clash(clash)}"
}
