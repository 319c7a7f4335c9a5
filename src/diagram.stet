// The player's diagram, which may be in several pieces. A junction exists for as long as a pipe
// names it.
part proofs/diagram

import ./neighbors
import ./notebook { Duet, Notebook }
import ./plumbing { Beats, Shower, ShowerCount }
import ./routes {
  agree_on, are_joined, beats_between, first_step, has_no_loop, is_along, is_laid, is_route,
  junctions_of, leads_to, links_at, pipe_count, position_of,
}

pub type Place = shower(Shower) | junction(Text)

pub fn Place.label(self) -> Text {
  match self {
    :shower(shower) => neighbors.name(shower)
    :junction(name) => name
  }
}

// How many pipes meet here once the diagram is finished.
fn Place.sockets(self) -> Int {
  match self {
    :shower(_) => 1
    :junction(_) => 3
  }
}

pub data Link { from: Place, to: Place, beats: Beats }

fn Link.joins(self, a: Place, b: Place) -> Bool {
  (@from == a and @to == b) or (@from == b and @to == a)
}

pub type Diagram { pub readonly showers: ShowerCount, pub readonly links: List<Link> = [] }
  claim obeys_the_rules(@links, @showers)

// No loop, one pipe at a shower, three at a junction, and no place that the building can't have.
pub spec fn obeys_the_rules(links: [Link], showers: Int) -> Bool {
  has_no_loop(links) and junctions_of(links).size <= showers - 2 and every place: Place {
    pipe_count(links, place) <= match place {
      :shower(shower) => if shower < showers { 1 } else { 0 }
      :junction(_) => 3
    }
  }
}

// Why an edit wasn't made.
pub type Refusal =
  | makes_loop
  | is_full(Place)
  | too_many_junctions(most: Int)
  | no_such_pipe(Place, Place)
  | has_no_pipe(Shower)
  | not_joined(Place, Place)
  | past_the_end(length: Int)

pub fn Diagram.new(showers: ShowerCount) -> Diagram { Diagram { showers } }

// The pipes at a place, each turned to lead away from it.
pub fn Diagram.links_from(self, place: Place) -> List<Link> {
  claim result == links_at(@links, place)

  var found = List<Link>()
  for link in @links {
    if link.from == place { found.push(link) }
    if link.to == place {
      found.push(Link { from: place, to: link.from, beats: link.beats })
    }
  }

  found
}

pub fn Diagram.has_pipe(self, shower: Shower) -> Bool {
  not @links_from(:shower(shower)).is_empty()
}

// The other pipes at the far end of this one.
pub fn Diagram.links_after(self, link: Link) -> List<Link> {
  @links_from(link.to).filter(next => next.to != link.from)
}

pub fn Diagram.junctions(self) -> List<Place> { junctions_in(@links) }

fn junctions_in(links: [Link]) -> List<Place> {
  claim result == junctions_of(links)

  var found = List<Place>()
  for link in links {
    if link.from is :junction(_) { found.push_unique(link.from) }
    if link.to is :junction(_) { found.push_unique(link.to) }
  }

  found
}

// Every shower, and then every junction.
pub fn Diagram.places(self) -> List<Place> {
  List.filled_by(@showers, shower => Place.shower(shower)) + @junctions()
}

fn Diagram.route_by(self, choices: [Link], to: Place) -> List<Link>? {
  proved require every link in choices { is_laid(@links, link) }
  claim match result {
    some(route) =>
      route.first() is some(step) and choices.has(step) and is_route(@links, route, step.from, to)
    none => every link in choices { not leads_to(@links, link, to) }
  }

  for link in choices {
    if link.to == to { return [link] }
    if @route_by(@links_after(link), to) is some(rest) { return [link] + rest }
    proof routes.goes_on(@links, link, to)
    proof routes.first_step_is_listed(@links, link.to, to)
  }

  none
}

// The pipes from one place to another, in order, or none if they aren't joined.
pub fn Diagram.route(self, from: Place, to: Place) -> List<Link>? {
  claim (result is not none) == are_joined(@links, from, to)
  claim if result is some(route) { is_route(@links, route, from, to) }

  if from == to { return [] }
  proof routes.first_step_is_listed(@links, from, to)
  found = @route_by(@links_from(from), to)
  proof if found is some(route) { routes.has_one_route(@links, route, from, to) }
  found
}

pub fn Diagram.delay(self, a: Shower, b: Shower) -> Int? {
  claim (result is not none) == are_joined(@links, :shower(a), :shower(b))
  claim if result is some(beats) { beats == beats_between(@links, :shower(a), :shower(b)) }

  route = try @route(:shower(a), :shower(b))
  proof routes.has_one_route(@links, route, :shower(a), :shower(b))
  route.sum(link => link.beats)
}

// Whether a place has all the pipes that it can have.
pub spec fn Diagram.is_filled(self, place: Place) -> Bool {
  pipe_count(@links, place) == if place is :shower(_) { 1 } else { 3 }
}

// Whether a pipe could end here. Any junction could, but only this building's showers.
pub fn Diagram.has_place(self, place: Place) -> Bool {
  match place {
    :shower(shower) => shower < @showers
    :junction(_) => true
  }
}

// Adds a pipe, or changes its length if it's there already.
pub fn Diagram.lay(edit self, link: Link) {
  require @has_place(link.from), @has_place(link.to)

  // A new pipe is refused only if it would break a rule.
  spec known_at = position_of(old @links, link.from, link.to)
  claim fails == (known_at is none and not obeys_the_rules(old @links + [link], @showers))
  claim if fails :is_full(full) { (full == link.from or full == link.to) and @is_filled(full) }
  claim if fails { self == old self }
  claim if succeeds {
    @links == match known_at {
      some(at) => (old @links).with_item_at(at, Link { ..(old @links)[at], beats: link.beats })
      none => old @links + [link]
    }
  }

  if @links.find_where(laid => laid.joins(link.from, link.to)) is some(at) {
    @links[at].beats = link.beats
    proof routes.lengths_make_no_loop(old @links, @links)
    proof routes.has_no_new_junction(old @links, @links)
    return
  }

  if @route(link.from, link.to) is not none { fail Refusal.makes_loop }
  for place in [link.from, link.to] {
    if @links_from(place).size == place.sockets() { fail Refusal.is_full(place) }
  }

  grown = @links + [link]
  most = @showers - 2  // Each shower after the second needs one junction.
  if junctions_in(grown).size > most { fail Refusal.too_many_junctions(most) }
  @links = grown
}

pub fn Diagram.cut(edit self, a: Place, b: Place) {
  spec known_at = position_of(old @links, a, b)
  claim fails == (known_at is none)
  claim if known_at is some(at) { @links == (old @links).without(at) } else { self == old self }

  at = @links.find_where(link => link.joins(a, b)) else fail Refusal.no_such_pipe(a, b)
  proof routes.cut_makes_no_loop(@links, at)
  proof routes.has_no_new_junction(@links, @links.without(at))
  _ = @links.remove(at)
}

// The first of j1, j2 and so on that isn't in use.
pub fn Diagram.spare_junction(self) -> Place {
  claim result is :junction(_) and pipe_count(@links, result) == 0

  used = @junctions()
  var number = 1
  while used.has(:junction("j{number}")) { number += 1 }
  :junction("j{number}")
}

// A branch of `beats` to a shower, which leaves the path between two places `along` beats from the
// first.
pub data Tap { shower: Shower, from: Place, to: Place, along: Beats, beats: Beats }

// Puts a new junction in a pipe, `along` beats from its start.
fn Diagram.split(edit self, link: Link, junction: Place, along: Beats) {
  proved require is_laid(@links, link), along < link.beats
  proved require junction is :junction(_), pipe_count(@links, junction) == 0
  claim never fails :is_full(_)
  claim @showers == old @showers
  claim if succeeds { is_split_at(old @links, @links, link, junction, along) }
  claim if succeeds { keeps_the_showers(old @links, @links) }

  near = Link { from: link.from, to: junction, beats: along }
  far = Link { from: junction, to: link.to, beats: link.beats - along }
  proof is_found(@links, link)
  @cut(link.from, link.to)
  proof halves_fit(old @links, @links, link, near, far)
  @lay(near)
  @lay(far)
  proof split_keeps_delays(old @links, @links, link, near, far)
}

// Returns the junction that's so far along a path, after splitting a pipe if there's none there.
fn Diagram.junction_along(edit self, from: Place, to: Place, along: Beats) -> Place {
  claim never fails :is_full(_)
  claim @showers == old @showers
  claim if succeeds {
    result is :junction(_)
      and is_along(@links, from, to, result, along)
      and (self == old self or pipe_count(@links, result) == 2)
      and keeps_the_showers(old @links, @links)
  }

  route = @route(from, to) else fail Refusal.not_joined(from, to)
  var passed = 0
  for at, link in route {
    // The spot is still ahead, and `passed` is how far along the route this pipe starts.
    invariant passed == route[..at].sum(each => each.beats) and passed < along

    proof measures_along(@links, route, from, to, at)
    rest = along - passed
    if rest == link.beats and link.to is :junction(_) { return link.to }
    if rest < link.beats {
      junction = @spare_junction()
      @split(link, junction, rest)
      proof split_is_along(old @links, @links, link, junction, from, to, passed, rest)
      return junction
    }

    passed += link.beats
    if passed == along { break }  // It's at the shower where the path ends.
  }

  fail Refusal.past_the_end(passed)
}

// Whether the shower got its one pipe, from a junction at the tap's spot, and the delays between
// the other showers stayed as they were.
pub spec fn is_tapped(before: [Link], after: [Link], tap: Tap) -> Bool {
  pipe_count(before, :shower(tap.shower)) == 0
    and links_at(after, :shower(tap.shower)) is [branch]
    and branch.beats == tap.beats
    and branch.to is :junction(_)
    and is_along(after, tap.from, tap.to, branch.to, tap.along)
    and every a: Shower, b: Shower {
      a == tap.shower or b == tap.shower or agree_on(before, after, :shower(a), :shower(b))
    }
}

pub fn Diagram.tap(edit self, tap: Tap) {
  claim if fails { self == old self }
  claim if succeeds { is_tapped(old @links, @links, tap) }

  // If a junction is said to be full, it's the one at that spot.
  claim if fails :is_full(full) {
    @is_filled(full)
      and (full == Place.shower(tap.shower) or is_along(@links, tap.from, tap.to, full, tap.along))
  }

  shower = Place.shower(tap.shower)
  if @has_pipe(tap.shower) { fail Refusal.is_full(shower) }

  var changed = self
  junction = changed.junction_along(tap.from, tap.to, tap.along)
  branch = Link { from: junction, to: shower, beats: tap.beats }
  spec opened = changed.links
  proof stands_alone(opened, branch.to, branch.from)
  changed.lay(branch)
  proof branch_is_tapped(@links, opened, branch, tap)
  self = changed
}

// Says why a tap would be refused, without making it.
pub fn Diagram.refusal(self, tap: Tap) -> Refusal? {
  var trial = copy self
  trial.tap(tap) catch reason { return reason }
  none
}

// Takes out a shower's pipe. If that leaves its junction as a mere bend, the two other pipes become
// one, so this undoes a tap.
pub fn Diagram.unhook(edit self, shower: Shower) {
  [own] = @links_from(:shower(shower)) else fail Refusal.has_no_pipe(shower)
  @cut(own.from, own.to)
  if @links_from(own.to) is [one, other] {
    @cut(one.from, one.to)
    @cut(other.from, other.to)
    @lay(Link { from: one.to, to: other.to, beats: one.beats + other.beats })
  }
}

pub type Edit = lay(Link) | cut(Place, Place) | tap(Tap) | unhook(Shower)

pub fn Diagram.apply(edit self, change: Edit) {
  match change {
    :lay(link) => @lay(link)
    :cut(a, b) => @cut(a, b)
    :tap(tap) => @tap(tap)
    :unhook(shower) => @unhook(shower)
  }
}

// A duet that came out differently from how the diagram has it.
pub data Clash { heard: Duet, drawn: Int }

// Whether the diagram has the delay of each duet whose showers it joins.
pub spec fn Diagram.agrees_with(self, notes: Notebook) -> Bool {
  every duet in notes.duets {
    not are_joined(@links, :shower(duet.a), :shower(duet.b))
      or beats_between(@links, :shower(duet.a), :shower(duet.b)) == duet.beats
  }
}

pub fn Diagram.first_clash(self, notes: Notebook) -> Clash? {
  claim (result is none) == @agrees_with(notes)

  for heard in notes.duets {
    if @delay(heard.a, heard.b) is some(drawn) and drawn != heard.beats {
      return Clash { heard, drawn }
    }
  }

  none
}
