import ./pipe_list
import ./samples { ada, bo, cleo, dev }

const a = Place.shower(ada)
const b = Place.shower(bo)
const c = Place.shower(cleo)

fn at(name: Str) -> Place { :junction(name) }

fn link(from: Place, to: Place, beats: Beats) -> Link { Link { from, to, beats } }

fn diagram_of(showers: ShowerCount, links: [Link]) -> Diagram {
  var made = Diagram(showers)
  for each_link in links { made.lay(each_link) }
  made
}

test "a diagram's delays follow its pipes as they're laid, changed and cut" {
  var made = diagram_of(3, [link(a, at("x"), 3), link(b, at("x"), 4)])
  expect made.delay(ada, bo) == 7
  expect made.delay(ada, cleo) is none

  made.lay(link(at("x"), a, 5))
  expect made.delay(bo, ada) == 9

  made.cut(at("x"), b)
  expect made.delay(ada, bo) is none
  expect made.cut(b, at("x")) fails :no_such_pipe(_, _)
}

test "a pipe that no building could have is refused" {
  x = at("x")
  y = at("y")
  var made = diagram_of(5, [link(a, x, 1), link(b, x, 1), link(x, y, 1), link(y, at("z"), 1)])
  expect made.lay(link(x, at("z"), 1)) fails :makes_loop
  expect made.lay(link(y, y, 1)) fails :makes_loop
  expect made.lay(link(a, c, 1)) fails :is_full(:shower(0))
  expect made.lay(link(c, x, 1)) fails :is_full(:junction("x"))
  expect made.lay(link(y, at("w"), 1)) fails :too_many_junctions(3)
}

test "a tap splits a pipe, and unhooking its shower mends it" {
  var made = diagram_of(4, [link(a, b, 10)])
  made.tap(Tap { shower: cleo, from: b, to: a, along: 3, beats: 2 })
  made.tap(Tap { shower: dev, from: a, to: c, along: 8, beats: 5 })
  expect made.junctions() == [at("j1"), at("j2")]
  expect made.delay(ada, bo) == 10
  expect made.delay(bo, cleo) == 3 + 2
  expect made.delay(bo, dev) == 3 + 1 + 5

  made.unhook(cleo)
  made.unhook(dev)
  expect made.links_from(a) == [link(a, b, 10)]
  expect made.unhook(dev) fails :has_no_pipe(3)
}

test "a tap at a junction uses it, if it has room" {
  var made = diagram_of(4, [link(a, at("x"), 3), link(at("x"), b, 4)])
  made.tap(Tap { shower: cleo, from: a, to: b, along: 3, beats: 2 })
  expect made.junctions() == [at("x")]
  expect made.tap(Tap { shower: dev, from: a, to: b, along: 3, beats: 2 }) fails :is_full(
    :junction("x")
  )
}

test "a tap has to be on a path, and for a shower that has no pipe" {
  var made = diagram_of(4, [link(a, b, 10)])
  tap = Tap { shower: dev, from: a, to: b, along: 4, beats: 1 }
  expect made.tap(Tap { ..tap, along: each(10, 11) }) fails :past_the_end(10)
  expect made.tap(Tap { ..tap, to: c }) fails :not_joined(_, _)
  expect made.tap(Tap { ..tap, shower: bo }) fails :is_full(:shower(1))
}

// Five showers and four junctions, so that edits often meet.
type Spot = Int where 0 <= it < 9
type Resident = Int where 0 <= it < 5
type Short = Int where 1 <= it <= 6

type Move =
  | lay(Spot, Spot, Short)
  | cut(Spot, Spot)
  | tap(Resident, Spot, Spot, Short, Short)
  | unhook(Resident)

fn place_of(spot: Spot) -> Place {
  if spot < 5 { :shower(spot) } else { at("j{spot - 4}") }
}

test "no run of edits makes a loop, crowds a junction or gets a delay wrong" (edits: List<Move>) {
  var made = Diagram(5)
  for change in edits {
    {
      match change {
        :lay(from, to, beats) => made.lay(link(place_of(from), place_of(to), beats))
        :cut(from, to) => made.cut(place_of(from), place_of(to))
        :tap(shower, from, to, along, beats) =>
          made.tap(Tap { shower, from: place_of(from), to: place_of(to), along, beats })
        :unhook(shower) => made.unhook(shower)
      }
    } catch _ {}

    places = made.places()
    plain = made.links.map(laid => pipe_list.Link {
      from: places.find(laid.from) else panic("it's listed"),
      to: places.find(laid.to) else panic("it's listed"),
      beats: laid.beats,
    })

    expect places.size <= 5 + 3
    for index, laid in plain {
      expect not pipe_list.arrivals(plain[..index], laid.from).has(laid.to)
    }

    for spot in 0..places.size {
      expect plain.count(laid => laid.from == spot or laid.to == spot)
        <= if spot < 5 { 1 } else { 3 }
    }

    for shower in 0..5 {
      expect made.delay(ada, shower) == pipe_list.arrivals(plain, ada).get(shower)
    }
  }
}
