import random
import ./buildings { BuildingNumber, plumbing_of }
import ./plumbing { Plumbing }
import ./samples {
  UpTo12Showers, ada, adas_notes, bo, cleo, dev, eve, every_pair, notes_of, random_notes,
}

test "with no notes, it's the method's worst case" {
  expect [3, 4, 5].map(showers => most_duets(Notebook {}, showers)) == [3, 6, 9]
  expect most_duets(Notebook {}, 26) <= allowance(26)
}

test "the method's own duets give its true count, and so do all the pairs" (
  number: BuildingNumber,
  showers: ShowerCount,
) {
  building = plumbing_of(number, showers)
  notes = adas_notes(building)
  expect most_duets(notes, showers) == notes.duets.size
  expect most_duets(notes_of(building, every_pair(showers)), showers) == notes.duets.size
}

test "it's never below the true count, and another duet never raises it" (
  number: BuildingNumber,
  showers: UpTo12Showers,
  seed: Int,
) {
  building = plumbing_of(number, showers)
  var rng = random.new(seed)
  notes = random_notes(building, edit rng)
  fewer = Notebook { duets: copy notes.duets[..rng.between(0, notes.duets.size)] }
  most = most_duets(notes, showers)
  expect adas_notes(building).duets.size <= most <= most_duets(fewer, showers)
}

test "the layout is enough, even if the notes leave some lengths open" {
  // Bo and Cleo share a junction, and only their own duet says where it is.
  trunk = samples.junction(
    3,
    samples.tip(2, dev),
    samples.junction(4, samples.tip(1, bo), samples.tip(5, cleo)),
  )
  building = Plumbing.of(4, trunk) else panic("it's a tree")
  notes = notes_of(building, [(ada, bo), (ada, cleo), (ada, dev), (bo, dev), (cleo, dev)])
  expect most_duets(notes, 4) == 5 and adas_notes(building).duets.size == 5
}

test "a shower that's unheard costs only its own worst case" {
  building = plumbing_of(1, 5)
  expect most_duets(notes_of(building, every_pair(eve)), 5) == 8
  expect adas_notes(building).duets.size == 7
}
