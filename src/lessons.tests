import random
import ./buildings { BuildingNumber }
import ./diagram { Link, Tap }
import ./game { Game }
import ./pipe_list
import ./plumbing { ShowerCount }
import ./samples { ada, bo, cleo, dev, eve, notes_of, row_house }

fn notes(pairs: [(Shower, Shower)]) -> Notebook { notes_of(row_house(), pairs) }

fn first_three() -> Diagram {
  var plan = Diagram(5)
  plan.lay(Link { from: :shower(ada), to: :shower(bo), beats: 5 })
  plan.tap(Tap { shower: cleo, from: :shower(ada), to: :shower(bo), along: 3, beats: 5 })
  plan
}

test "three delays locate a junction" {
  expect locate(ada, bo, cleo, notes([(ada, bo), (cleo, ada), (bo, cleo)]), Diagram(5)) == """
    Ada to Bo is 5, Ada to Cleo is 8, and Bo to Cleo is 7.
    Those paths meet at one junction. Add a shower's two delays and take away the
    third, and what's left is its way to the junction, counted twice:
      Ada   (5 + 8 - 7) / 2 = 3
      Bo    (5 + 7 - 8) / 2 = 2
      Cleo  (8 + 7 - 5) / 2 = 5

      Ada ─3─ ? ─2─ Bo
              └──5─ Cleo
    To draw it: pipe Ada Bo 5, and then tap Cleo Ada Bo 3 5
    """
}

test "the junction is drawn with the showers in the order that they were asked for" {
  expect locate(cleo, ada, bo, notes([(ada, bo), (cleo, ada), (bo, cleo)]), first_three())
    .ends_with("\n  Cleo ─5─ ? ─3─ Ada\n           └──2─ Bo")
}

test "a delay that wasn't heard isn't given away" {
  expect locate(ada, bo, cleo, notes([(ada, bo)]), Diagram(5))
    == "That takes three delays, and you haven't heard Ada to Cleo and Bo to Cleo."
}

test "the advice says whether the junction is a new one" {
  heard = notes([(ada, bo), (ada, cleo), (bo, cleo), (ada, dev), (bo, dev), (cleo, dev)])
  expect locate(ada, bo, dev, heard, first_three())
    .ends_with("That's your junction j1, so Dev is somewhere down its third pipe.")
  expect locate(dev, ada, cleo, heard, first_three()).ends_with("To draw it: tap Dev Ada Cleo 7 7")
}

test "there's no advice about a path that's drawn with the wrong length" {
  heard = notes([(ada, bo), (ada, cleo), (bo, cleo), (ada, dev), (bo, dev)])
  var plan = Diagram(5)
  plan.lay(Link { from: :shower(ada), to: :shower(bo), beats: each(4, 6) })
  expect locate(ada, bo, cleo, heard, plan).ends_with("└──5─ Cleo")

  plan.tap(Tap { shower: cleo, from: :shower(ada), to: :shower(bo), along: 3, beats: 5 })
  expect locate(ada, bo, dev, heard, plan).ends_with("└──11─ Dev")
}

test "a delay that follows from the others will do" {
  heard = notes([(ada, eve), (ada, bo), (bo, eve), (ada, dev), (dev, eve)])
  text = locate(bo, dev, eve, heard, first_three())
  expect text.starts_with("Bo to Dev is 13,")
  expect text.ends_with("Your other duets gave the delay for Bo to Dev.")
}

expect example().contains("Milo ─5─ ? ─3─ Nell")

test "the walk-through has a line for each of the method's duets" {
  var game = Game(row_house())
  game.give_up()
  expect walk_through(game.rehearse().notes) == """
    Bo is 5 from Ada.
    Cleo is 8 from Ada.
      7 from Bo. (5 + 8 - 7) / 2 = 3: a new junction, 5 from Cleo.
    Dev is 14 from Ada.
      13 from Bo. (5 + 14 - 13) / 2 = 3: a known junction.
      8 from Cleo. (8 + 14 - 8) / 2 = 7: a new junction, 7 from Dev.
    Eve is 18 from Ada.
      12 from Cleo. (8 + 18 - 12) / 2 = 7: a known junction.
      8 from Dev. (14 + 18 - 8) / 2 = 12: a new junction, 6 from Eve.
    """
}

test "the three sums that are printed lead to one real junction" (
  number: BuildingNumber,
  showers: ShowerCount,
  seed: Int,
) {
  var rng = random.new(seed)
  three = rng.sample(List.filled_by(showers, shower => Shower(shower)), 3)
  [a, b, c] = three else panic("there are three")
  building = buildings.plumbing_of(number, showers)
  lines = locate(a, b, c, notes_of(building, [(a, b), (c, a), (b, c)]), Diagram(showers)).lines()
  links = pipe_list.links_of(building)
  times = three.map(shower => pipe_list.arrivals(links, shower))
  expect links.any(
    link => link.to >= pipe_list.first_junction and [0, 1, 2].all(at => {
      words = lines[3 + at].words().list()
      words[0] == name(three[at]) and words.last()?.to_int() == times[at].get(link.to)
    })
  )
}
