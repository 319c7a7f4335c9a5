import ./buildings { BuildingNumber, plumbing_of }
import ./samples { ada, adas_notes, bo, cleo, dev, notes_of, row_house }

test "an echo repeats what's in its notes, and nothing else" {
  var echo = Echo(notes_of(row_house(), [(bo, ada), (cleo, dev)]), 5)
  expect echo.sing(ada, bo) == 5 and echo.unasked.size == 1
  expect echo.sing(ada, cleo) fails NotInNotes { a: 0, b: 2 }
  expect echo.sing(cleo, dev) == 8 and echo.unasked.is_empty()
}

test "each of its duets follows from those before it, and none from them all" (
  number: BuildingNumber,
  showers: ShowerCount,
) {
  var notes = Notebook {}
  for duet in adas_notes(plumbing_of(number, showers)).duets {
    expect adas_next_duet(notes, showers) == (duet.a, duet.b)
    notes.duets.push(duet)
  }

  expect adas_next_duet(notes, showers) is none
}
