// What a list of pipes means: which places it joins, and by what route. Only claims use this.
//
// Each definition takes the pipes as they were laid, and asks what the last one added.
part proofs/routes

import ./diagram { Link, Place }

pub spec fn turned(link: Link) -> Link { Link { from: link.to, to: link.from, beats: link.beats } }

// Whether this pipe was laid, in either direction.
pub spec fn is_laid(links: [Link], link: Link) -> Bool {
  links.has(link) or links.has(turned(link))
}

// Where the pipe between two places is in the list, if it's there.
pub spec fn position_of(links: [Link], a: Place, b: Place) -> Int? {
  links.find_where(link => (link.from == a and link.to == b) or (link.from == b and link.to == a))
}

// Names the piece that a place is in. A pipe makes one piece of the two at its ends.
pub spec fn piece_of(links: [Link], place: Place) -> Place {
  last = links.last() else return place
  earlier = links[..links.size - 1]
  piece = piece_of(earlier, place)
  if piece == piece_of(earlier, last.to) { piece_of(earlier, last.from) } else { piece }
}

pub spec fn are_joined(links: [Link], a: Place, b: Place) -> Bool {
  piece_of(links, a) == piece_of(links, b)
}

// Whether each pipe joined two pieces that were apart.
pub spec fn has_no_loop(links: [Link]) -> Bool {
  last = links.last() else return true
  earlier = links[..links.size - 1]
  has_no_loop(earlier) and not are_joined(earlier, last.from, last.to)
}

// The pipe between two pieces, turned to lead out of the one that has `start`.
spec fn crossing(links: [Link], bridge: Link, start: Place) -> Link {
  if are_joined(links, start, bridge.from) { bridge } else { turned(bridge) }
}

// Adds up the pipes between two places that are joined.
pub spec fn beats_between(links: [Link], a: Place, b: Place) -> Int {
  claim result >= 0

  last = links.last() else return 0
  earlier = links[..links.size - 1]
  if are_joined(earlier, a, b) { return beats_between(earlier, a, b) }
  bridge = crossing(earlier, last, a)
  beats_between(earlier, a, bridge.from) + bridge.beats + beats_between(earlier, bridge.to, b)
}

// Whether the place is on the route from `a` to `b`, and `along` beats from `a`.
pub spec fn is_along(links: [Link], a: Place, b: Place, place: Place, along: Int) -> Bool {
  are_joined(links, a, place)
    and are_joined(links, place, b)
    and beats_between(links, a, place) == along
    and beats_between(links, place, b) == beats_between(links, a, b) - along
}

// Whether two places are joined in both lists or in neither, and are as far apart.
pub spec fn agree_on(one: [Link], other: [Link], a: Place, b: Place) -> Bool {
  are_joined(one, a, b) == are_joined(other, a, b)
    and (not are_joined(one, a, b) or beats_between(one, a, b) == beats_between(other, a, b))
}

// The pipe to take from `a` to get to `b`, if they're two places that are joined.
pub spec fn first_step(links: [Link], a: Place, b: Place) -> Link? {
  last = try links.last()
  earlier = links[..links.size - 1]
  if are_joined(earlier, a, b) { return first_step(earlier, a, b) }
  if not are_joined(links, a, b) { return none }
  bridge = crossing(earlier, last, a)
  if a == bridge.from { bridge } else { first_step(earlier, a, bridge.from) }
}

// Whether the place is at the far end of this pipe, or anywhere beyond it.
pub spec fn leads_to(links: [Link], link: Link, place: Place) -> Bool {
  first_step(links, link.from, place) == link
}

// Whether these pipes lead from `a` to `b`, end to end, without turning back.
pub spec fn is_route(links: [Link], route: [Link], a: Place, b: Place) -> Bool {
  step = route.first() else return a == b
  is_laid(links, step)
    and step.from == a
    and (route.size == 1 or route[1].to != a)
    and is_route(links, route[1..], step.to, b)
}

// This ties the definitions above to routes, which don't depend on the order of laying. With no
// loop, no route comes back to its start, and every route between two places has the same length.
pub proof fn has_one_route(links: [Link], route: [Link], a: Place, b: Place) {
  require has_no_loop(links), is_route(links, route, a, b)
  claim are_joined(links, a, b) and route.is_empty() == (a == b)
  claim route.first() == first_step(links, a, b)
  claim route.sum(link => link.beats) == beats_between(links, a, b)

  if route.first() is some(step) {
    has_one_route(links, route[1..], step.to, b)
    goes_on(links, step, b)
    steps_closer(links, a, b)
  }
}

// How many pipes end at this place.
pub spec fn pipe_count(links: [Link], place: Place) -> Int {
  links.count(link => link.from == place) + links.count(link => link.to == place)
}

// The junctions that the pipes name, once each.
pub spec fn junctions_of(links: [Link]) -> [Place] {
  claim result.all_distinct(place => place)
  claim every place: Place {
    result.has(place) == (place is :junction(_) and pipe_count(links, place) > 0)
  }

  last = links.last() else return []
  with_junction(with_junction(junctions_of(links[..links.size - 1]), last.from), last.to)
}

spec fn with_junction(junctions: [Place], place: Place) -> [Place] {
  if place is :junction(_) and not junctions.has(place) { junctions + [place] } else { junctions }
}

// The pipes at a place, each turned to lead away from it.
pub spec fn links_at(links: [Link], place: Place) -> [Link] {
  claim every link in result { is_laid(links, link) and link.from == place }
  claim result.size == pipe_count(links, place)

  last = links.last() else return []
  earlier = links_at(links[..links.size - 1], place)
  outward = if last.from == place { earlier + [last] } else { earlier }
  if last.to == place { outward + [turned(last)] } else { outward }
}
