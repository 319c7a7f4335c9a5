// One game as a conversation: each line from the player gets a reply. It uses no ports.
part session_rules, proofs/session

import unicode
import ./answer
import ./buildings { BuildingNumber }
import ./commands { Command }
import ./conversation { Conversation }
import ./deduction { Sighting }
import ./diagram { Clash, Diagram, Edit }
import ./drawing
import ./game { Game, Rehearsal }
import ./hints
import ./layout
import ./lessons
import ./neighbors { initial, name }
import ./notebook { Notebook }
import ./plumbing { Plumbing, Shower, ShowerCount, path_beats }
import ./routes
import ./wording

pub type Session {
  number: BuildingNumber,
  pub readonly game: Game,
  plan: Diagram,
  earlier_plans: List<Diagram> = [],
  pub readonly is_hinted: Bool = false,
}
  claim @plan.showers == @game.showers()
  claim every earlier in @earlier_plans { earlier.showers == @game.showers() }

// Whether nothing has been heard, drawn or hinted, and there's nothing to undo.
pub spec fn Session.is_fresh(self) -> Bool {
  not @game.is_over
    and not @is_hinted
    and @game.choir.notebook.duets.is_empty()
    and @plan.links.is_empty()
    and @earlier_plans.is_empty()
}

pub fn Session.new(number: BuildingNumber, showers: ShowerCount) -> Session {
  claim result.is_fresh() and result.game.showers() == showers

  hidden = buildings.plumbing_of(number, showers)
  Session { number, game: Game(hidden), plan: Diagram(showers) }
}

pub fn Session.is_over(self) -> Bool { @game.is_over }

// A line that changes the game, and doesn't end it, changes one of these.
pub data Progress { duets_used: Size, changes_to_undo: Size, is_hinted: Bool }

pub fn Session.progress(self) -> Progress {
  Progress {
    duets_used: @duets_used(),
    changes_to_undo: @earlier_plans.size,
    is_hinted: @is_hinted,
  }
}

pub fn Session.welcome(self) -> Text {
  showers = @game.showers()
  """
    VOICES IN THE PIPES, building {@number}

    Every morning the neighbors harmonize through the plumbing, and Ada has to
    know how it all connects. There are {showers} showers:
      {neighbors.everyone(showers)}.

    Each shower has one pipe, each junction joins three, and there are no loops.
    A pipe is 1 to {buildings.longest_pipe} beats long. When two neighbors sing a duet, you learn how
    many beats the note takes along the pipes between them.

    The hot water will last for {@game.choir.allowance} duets. Draw every pipe, and then "check".
    Try "duet Ada Bo" to begin, "locate" to learn the trick, or "help".
    """
}

pub fn Session.reply(edit self, line: Str) -> Text {
  // A command keeps to the rules in session_rules.stet, and any other line changes nothing.
  spec typed = commands.parse(line, (old self).game.showers())
  claim if typed returns command { is_fair_turn(old self, self, command, result) }
  claim if typed fails _ { identical(self, old self) }

  // The building's number would give the plumbing away, and a second game would give free duets.
  claim never uses buildings.plumbing_of
  claim never uses Game.new

  // Hints and `locate` are true if their notes are, so they get the player's own, and the diagram.
  spec known = ((old self).game.choir.notebook, (old self).plan)
  claim before lessons.locate(_, _, _, notes, plan) { (notes, plan) == known }
  claim before hints.next_move(notes, plan) { (notes, plan) == known }

  command = commands.parse(line, @game.showers()) catch mistake { return mistake.message }
  @carry_out(command)
}

// The rest of `reply`, for a street, which has read the line already.
pub fn Session.carry_out(edit self, command: Command) -> Text {
  claim is_fair_turn(old self, self, command, result)

  // A street doesn't keep a line that made no progress, so such a line has to change nothing.
  claim if not @is_over() and @progress() == (old self).progress() { identical(self, old self) }

  match command {
    :duet(a, b) => @duet(a, b)
    :notes => @notes()
    :locate(a, b, c) => lessons.locate(a, b, c, @game.choir.notebook, @plan)
    :example => lessons.example()
    :hint => @hint()
    :change(change) => @change(change)
    :undo => @undo()
    :diagram => @diagram()
    :check => @check()
    :solve => @solve()
    :help => commands.help
    :street => commands.not_a_command
    :quit => {
      @game.give_up()
      "The pipes keep their secret. To try them again: {@options()}"
    }
  }
}

fn Session.options(self) -> Text { "--building {@number} --showers {@game.showers()}" }

pub fn Session.duets_left_sentence(self) -> Text {
  "{@game.choir.duets_left().with_noun("duet", "duets")} left."
}

fn Session.duet(edit self, a: Shower, b: Shower) -> Text {
  is_repeat = @game.choir.notebook.delay(a, b) is not none
  beats = @game.sing(a, b) catch _ {
    return "The hot water has run out. Finish your diagram, and \"check\" it."
  }

  heard = "{name(a)} sings, and {name(b)} joins in {beats} beats later."
  cost = if is_repeat { "You'd heard that, so it's free." } else { @duets_left_sentence() }
  drawn = @plan.delay(a, b) else return "{heard} {cost}"
  verdict = if drawn == beats {
    "Your diagram agrees."
  } else {
    "But your diagram makes it {drawn}."
  }

  "{heard} {cost}\n{verdict}"
}

// A table like a road map's, with a dot for each pair that hasn't sung.
pub fn Session.notes(self) -> Text {
  showers = @game.showers()
  var rows: List<List<Text>> = [[""] + List.filled_by(showers - 1, shower => initial(shower))]
  for a in 1..showers {
    delays =
      List.filled_by(a, b => @game.choir.notebook.delay(a, b).map(beats => "{beats}") else ".")
    rows.push([name(a)] + delays)
  }

  var alignments = List.filled(showers, unicode.Align.right)
  alignments[0] = :left
  "{unicode.format_table(rows, alignments)}{@duets_left_sentence()}"
}

fn Session.hint(edit self) -> Text {
  @is_hinted = true
  match hints.next_move(@game.choir.notebook, @plan) {
    :mend(Clash { heard, drawn }) => """
      Your notes make it {heard.beats} from {name(heard.a)} to {name(heard.b)}, and your diagram makes it {drawn}.
      One of them is misplaced. Take it out with "cut", and place it again.
      """
    :start_with(duet) =>
      "Start with one whole path: pipe {name(duet.a)} {name(duet.b)} {duet.beats}"
    :locate(Sighting { a, b, shower, .. }) =>
      "You've heard enough to place {name(shower)}: locate {name(a)} {name(b)} {name(shower)}"
    :sing(_, _) if @game.choir.duets_left() == 0 =>
      "Ada would want another duet, but there's none left. Draw your best guess."
    :sing(a, b) => "Ada would listen to this next: duet {name(a)} {name(b)}"
    :join_up(showers) => "You've heard all you need. Now join up {neighbors.names_of(showers)}."
    :check => "Your notes leave no other way for the pipes to go: check"
  }
}

fn Session.change(edit self, change: Edit) -> Text {
  var changed = @plan
  changed.apply(change) catch refusal { return wording.refusal(refusal) }
  @earlier_plans.push(replace(edit @plan, changed))
  @diagram()
}

fn Session.undo(edit self) -> Text {
  @plan = @earlier_plans.pop() else return "There's nothing to undo."
  @diagram()
}

pub fn Session.diagram(self) -> Text {
  if @plan.links.is_empty() { return "Your diagram is empty." }
  drawn = drawing.draw(@plan)
  clash = @plan.first_clash(@game.choir.notebook) else return drawn
  "{drawn}\n{wording.clash(clash)}"
}

fn Session.check(edit self) -> Text {
  claim is_fair_check((old self).game, @game, @plan)

  // The words of the reply go by the verdict, so that has to agree.
  claim (Game.judge returned :right) == is_right(@plan, @game.choir.truth())

  drawn = answer.plumbing_of(@plan) catch unfinished {
    missing = neighbors.names_of(unfinished.left_out)
    return "Not yet: your diagram has no path from Ada to {missing}."
  }

  proof delays_decide(@plan, drawn, @game.choir.truth())
  match @game.judge(drawn) {
    :right => "That's it! The whole building comes in on the chord.\n{@score()}"
    :contradicts(heard) => wording.clash(Clash { heard, drawn: drawn.delay(heard.a, heard.b) })
    :disproved(heard) => """
      Not quite. {name(heard.a)} and {name(heard.b)} try it out, and that takes a duet. {@duets_left_sentence()}
      {wording.clash(Clash { heard, drawn: drawn.delay(heard.a, heard.b) })}
      """
    :lost => {
      truth = picture(@game.rehearse().found)
      "A sour note, and the water has run cold. This is how the pipes go:\n{truth}"
    }
  }
}

fn picture(building: Plumbing) -> Text { drawing.draw(answer.diagram_of(building)) }

fn Session.solve(edit self) -> Text {
  @game.give_up()
  Rehearsal { found, notes } = @game.rehearse()
  """
    Ada starts afresh, and places her neighbors one at a time. Each sum tells her
    how far along her path to a partner the newcomer branches off. If she knows
    that junction already, she tries a partner down its third pipe.

    {lessons.walk_through(notes)}

    {picture(found)}
    That took {notes.duets.size} of {@game.choir.allowance} duets.
    """
}

// This counts the duets that wrong checks cost, since they're in the notes too.
pub fn Session.duets_used(self) -> Size { @game.choir.notebook.duets.size }

// How many duets the program's own method takes. That says something about the pipes.
pub fn Session.par(self) -> Size {
  proved require @is_over()

  @game.rehearse().notes.duets.size
}

fn Session.score(self) -> Text {
  proved require @is_over()

  used = @duets_used()
  par = @par()
  spent = "You used {used} of {@game.choir.allowance} duets"
  if used < par {
    return "{spent}, and beat Ada's own method, which takes {par}. Bravo!"
  }

  if used == par { return "{spent}, just as many as Ada's own method." }
  "{spent}. Ada's own method takes {par}."
}

pub Session is Conversation {
  fn is_over(self) -> Bool { @is_over() }
  fn reply(edit self, line: Str) -> Text { @reply(line) }
}
