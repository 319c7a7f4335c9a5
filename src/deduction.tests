import random
import ./buildings { BuildingNumber }
import ./samples { UpTo9Showers, ada, bo, cleo, dev, eve, notes_of, random_notes, row_house }

test "a shower is settled by two duets, unless they lead to a junction that's taken" {
  start: List<(Shower, Shower)> = [(bo, cleo), (cleo, dev), (bo, dev), (eve, bo), (eve, cleo)]
  expect settle(notes_of(row_house(), start), 5).showers == [bo, cleo, dev]

  piece = settle(notes_of(row_house(), start + [(eve, dev)]), 5)
  expect piece.showers == [bo, cleo, dev, eve]
  expect piece.known.delay(ada, eve) is none
}

test "a delay that was never heard can follow from the others" {
  pairs: List<(Shower, Shower)> = [(ada, eve), (ada, bo), (bo, eve), (ada, dev), (dev, eve)]
  expect settle(notes_of(row_house(), pairs), 5).known.delay(bo, dev) == 13
}

test "whatever was heard, all that's deduced is true" (
  number: BuildingNumber,
  showers: ShowerCount,
  seed: Int,
) {
  building = buildings.plumbing_of(number, showers)
  var rng = random.new(seed)
  for duet in settle(random_notes(building, edit rng), showers).known.duets {
    expect duet.beats == building.delay(duet.a, duet.b)
  }
}

test "another duet never loses a delay that was deduced" (
  number: BuildingNumber,
  showers: UpTo9Showers,
  seed: Int,
) {
  var rng = random.new(seed), notes = Notebook {}, earlier = Notebook {}
  for heard in random_notes(buildings.plumbing_of(number, showers), edit rng).duets {
    notes.duets.push(heard)
    known = settle(notes, showers).known
    for duet in earlier.duets { expect known.delay(duet.a, duet.b) == duet.beats }

    earlier = known
  }
}
