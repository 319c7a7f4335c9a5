import ./samples { ada, bo, cleo }

const a = Place.shower(ada)
const b = Place.shower(bo)
const c = Place.shower(cleo)

fn at(name: Str) -> Place { :junction(name) }

fn link(from: Place, to: Place, beats: Beats) -> Link { Link { from, to, beats } }

fn diagram_of(showers: ShowerCount, links: [Link]) -> Diagram {
  var made = Diagram(showers)
  for each_link in links { made.lay(each_link) }
  made
}

test "a diagram's delays follow its pipes as they're laid, changed and cut" {
  var made = diagram_of(3, [link(a, at("x"), 3), link(b, at("x"), 4)])
  expect made.delay(ada, bo) == 7
  expect made.delay(ada, cleo) is none

  made.lay(link(at("x"), a, 5))
  expect made.delay(bo, ada) == 9

  made.cut(at("x"), b)
  expect made.delay(ada, bo) is none
  expect made.cut(b, at("x")) fails :no_such_pipe(_, _)
}

test "a pipe that no building could have is refused" {
  x = at("x")
  y = at("y")
  var made = diagram_of(5, [link(a, x, 1), link(b, x, 1), link(x, y, 1), link(y, at("z"), 1)])
  expect made.lay(link(x, at("z"), 1)) fails :makes_loop
  expect made.lay(link(y, y, 1)) fails :makes_loop
  expect made.lay(link(a, c, 1)) fails :is_full(:shower(0))
  expect made.lay(link(c, x, 1)) fails :is_full(:junction("x"))
  expect made.lay(link(y, at("w"), 1)) fails :too_many_junctions(3)
}
