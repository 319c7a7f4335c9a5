// What a run does when something else changes or removes its FILE.
import file_changes { Snapshot }
import io
import sim
import server/scenarios {
  HostProcess, becomes_true, read_file_bytes, remove_file, run_command, set_disk_fault,
  start_command, write_file,
}
import ../diary { Address }
import ../main { with_game, with_game_beside }
import ../street { Street }
import ./elm_street { begin, playing, reopen }

const win_first_door = "pipe a b 10\ntap c a b 2 7\ncheck\n"

// Types the line, which has to end the run without a reply, and leave the file alone.
fn expect_change_noticed(game: HostProcess, line: Str) {
  (shown, theirs) = (game.stdout(), read_file_bytes("elm.street"))
  game.type_text("{line}\n")
  expect game.wait_for_exit(1s) == 1
  expect game.stdout() == shown and game.stderr() == "voices: elm.street has changed\n"
  expect read_file_bytes("elm.street") == theirs
}

test "a run that's left open doesn't wipe out stars that were won elsewhere" with scenarios {
  with_game(() => {
    game = playing()
    if each(true, false) {
      _ = run_command("--street copy -s 3 -b 2", input: win_first_door)
      write_file("elm.street", read_file_bytes("copy") else panic("it was made"))
    } else {
      remove_file("elm.street.lock")
      expect run_command(reopen, input: win_first_door).exit_code == 0
    }

    expect_change_noticed(game, each("a c", "quit"))
    expect run_command(reopen, input: "street\n").stdout.ends_with("\n3 of 15 stars.\n\n")
  })
}

test "a place that's said to be kept is there, even if FILE was removed" with scenarios {
  with_game(() => {
    game = playing()
    before = read_file_bytes("elm.street")
    remove_file("elm.street")
    game.type_text("quit\n")
    expect game.wait_for_exit(1s) == 0 and game.stdout().ends_with("\nYour place is kept.\n\n")
    expect read_file_bytes("elm.street") == before
  })
}

// One of each kind of line: those that change the street, end a building or the run, or do nothing.
table Typed  | line: Str {
  duet       | "a b"
  other_duet | "a c"
  hint       | "hint"
  pipe       | "pipe a b 3"
  undo       | "undo"
  solve      | "solve"
  notes      | "notes"
  street     | "street"
  help       | "help"
  slip       | "sing"
  blank      | " "
  quit       | "quit"
}

// What something else may do to FILE while a run waits for a line.
type Meddling =
  | restore(saves_ago: u8)  // With 0, it's an identical copy.
  | cut_short(u8)
  | flip_bit(u8)
  | add_byte(u8)
  | second_run(Typed)
  | remove

// `saves` has all that the open run has kept, latest last.
fn Meddling.carry_out(self, saves: [List<u8>]) {
  var contents = copy saves[saves.size - 1]
  match self {
    :restore(ago) => contents = saves[saves.size - 1 - Int(ago) % saves.size]
    :cut_short(at) => contents.truncate(Int(at) % contents.size)
    :flip_bit(at) => contents[Int(at) % contents.size] ^= 1
    :add_byte(byte) => contents.push(byte)
    :second_run(typed) => {
      remove_file("elm.street.lock")
      _ = run_command(begin, input: "{typed.line}\n")
      return
    }
    :remove => {
      remove_file("elm.street")
      return
    }
  }

  write_file("elm.street", contents)
}

type Event = type_in(Typed) | meddle(Meddling)

// The model is a street that has no file.
test "whatever is done to FILE, a run stops if it's changed, and else keeps its place there" (
  events: List<Event>,
) with scenarios {
  with_game(() => {
    var model = Street(Address { number: 2, showers: 3 })
    var shown = "{model.welcome()}\n\n", saves: List<List<u8>> = [model.diary.encode()]
    game = start_command(begin)
    expect becomes_true(1s, () => game.stdout() == shown)
    for event in events {
      if event is :meddle(meddling) { meddling.carry_out(saves) }
      :type_in(typed) = event else continue
      if read_file_bytes("elm.street") is some(found) and found != model.diary.encode() {
        expect_change_noticed(game, typed.line)
        return
      }

      game.type_text("{typed.line}\n")
      if typed is not :blank { shown.add("{model.reply(typed.line)}\n\n") }
      expect game.wait_for_exit(1s) == if model.is_over() { some(0) } else { none }
      expect game.stdout() == shown and read_file_bytes("elm.street") == model.diary.encode()
      if model.is_over() { return }
      saves.push(model.diary.encode())
    }
  })
}

test "no line gets a reply if FILE has gone and can't be made again" with scenarios {
  with_game(() => {
    game = playing()
    shown = game.stdout()
    remove_file("elm.street")
    set_disk_fault(:full)
    game.type_text("{each(Typed.all).line}\n")
    expect game.wait_for_exit(1s) == 1
    expect game.stdout() == shown and game.stderr().starts_with("voices: can't play elm.street: ")
  })
}

// Runs the program again and again on a new street. Each time, a street that's at the second door
// takes FILE's place before a later one of its file operations. Returns how often that was lost.
fn changes_lost(program: Str, arguments: Str) -> Int {
  var lost = 0, operation = 0
  loop {
    operation += 1
    write_file("elm.street", read_file_bytes("ours") else panic("it was made"))
    (_, change) = sim.pause_at_file_operation(
      operation,
      1m,
      () => run_command(arguments, input: "a b\n", program: program),
      _ => write_file("elm.street", read_file_bytes("theirs") else panic("it was made")),
    )

    if change is none { return lost }
    if not run_command(reopen).stdout.starts_with("Door 2") { lost += 1 }
  }
}

// A program that makes just one of the library's checked saves, with no game around it.
fn bare_save(_name: Str) -> u8 {
  {
    ours = io.read("ours")
    Snapshot { bytes: ours }.replace_if_unchanged("elm.street", ours)
  } catch _ {
    return 1
  }

  0
}

test "a change at any moment is kept, but for the instant before a save takes its place"
    with scenarios {
  with_game_beside(bare_save, () => {
    _ = run_command("--street ours -s 3 -b 2")
    _ = run_command("--street theirs -s 3 -b 2", input: win_first_door)

    // That instant is inside the library, so it's measured there. The run saves as it starts and
    // again for the duet, and may miss no more than two such saves would.
    expect changes_lost("main", begin) <= 2 * changes_lost("bare_save", "")
  })
}
