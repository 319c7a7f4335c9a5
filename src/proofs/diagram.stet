// Why a tap puts its junction where it was asked to.
part of diagram

// Where each end of a route's pipe is, measured from the two ends of the route.
proof fn measures_along(links: [Link], route: [Link], a: Place, b: Place, at: Int) {
  require has_no_loop(links), is_route(links, route, a, b), 0 <= at < route.size

  spec link = route[at]
  spec passed = route[..at].sum(each => each.beats)
  claim is_laid(links, link)
  claim is_along(links, a, b, link.from, passed)
    and is_along(links, a, b, link.to, passed + link.beats)

  splits_route(links, route, a, b, at)
  routes.has_one_route(links, route, a, b)
  routes.has_one_route(links, route[..at], a, link.from)
  routes.has_one_route(links, route[at..], link.from, b)
  routes.has_one_route(links, route[..at + 1], a, link.to)
  routes.has_one_route(links, route[at + 1..], link.to, b)
}

proof fn splits_route(links: [Link], route: [Link], a: Place, b: Place, at: Int) {
  require is_route(links, route, a, b), 0 <= at < route.size
  claim is_route(links, route[..at], a, route[at].from)
  claim is_route(links, route[at..], route[at].from, b)
  claim is_route(links, route[..at + 1], a, route[at].to)

  if at > 0 { splits_route(links, route[1..], route[0].to, b, at - 1) }
}

proof fn stands_alone(links: [Link], place: Place, other: Place) {
  require pipe_count(links, place) == 0
  claim are_joined(links, place, other) == (place == other)
  claim position_of(links, place, other) is none and position_of(links, other, place) is none
}

// It's as if this pipe had been laid last.
proof fn moves_to_the_end(links: [Link], at: Int, link: Link, a: Place, b: Place) {
  require has_no_loop(links), 0 <= at < links.size
  require links[at] == link or links[at] == routes.turned(link)
  claim has_no_loop(links.without(at)) and not are_joined(links.without(at), link.from, link.to)
  claim agree_on(links, links.without(at) + [link], a, b)

  spec rest = links.without(at)
  routes.cut_makes_no_loop(links, at)
  if are_joined(rest, link.from, link.to) {
    routes.keeps_its_routes(rest, links, link.from, link.to)
    routes.is_only_pipe(links, link)
    routes.steps_closer(rest, link.from, link.to)
    is_laid_once(links, at)
  }

  if are_joined(links, a, b) { routes.keeps_its_routes(links, rest + [link], a, b) }
  if are_joined(rest + [link], a, b) { routes.keeps_its_routes(rest + [link], links, a, b) }
}

proof fn is_laid_once(links: [Link], at: Int) {
  require has_no_loop(links), 0 <= at < links.size
  claim not is_laid(links.without(at), links[at])

  earlier = links[..links.size - 1]
  last = links[links.size - 1]
  if is_laid(earlier, last) { routes.joins_its_ends(earlier, last) }
  if at < earlier.size { is_laid_once(earlier, at) }
}

// Two pipes that meet at a new junction do the work of one that's as long as both.
proof fn halves_agree(rest: [Link], link: Link, near: Link, far: Link, a: Place, b: Place) {
  require is_split(link, near, far), pipe_count(rest, near.to) == 0, a != near.to
  require not are_joined(rest, link.from, link.to), link.from != near.to, link.to != near.to

  spec whole = rest + [link]
  spec halves = rest + [near] + [far]
  claim b == near.to or agree_on(whole, halves, a, b)
  claim if are_joined(whole, a, link.from) {
    are_joined(halves, a, near.to)
      and beats_between(halves, a, near.to) == min(
        beats_between(whole, a, link.from) + near.beats,
        beats_between(whole, a, link.to) + far.beats,
      )
  }

  stands_alone(rest, near.to, a)
  stands_alone(rest, near.to, b)
  routes.stays_put(rest, near.to)
}

spec fn is_split(link: Link, near: Link, far: Link) -> Bool {
  near.from == link.from
    and near.to == far.from
    and far.to == link.to
    and near.beats + far.beats == link.beats
}

proof fn is_found(links: [Link], link: Link) {
  require has_no_loop(links), is_laid(links, link)
  claim link.from != link.to
  claim position_of(links, link.from, link.to) is some(at)
    and (links[at] == link or links[at] == routes.turned(link))

  routes.is_only_pipe(links, link)
  if position_of(links, link.from, link.to) is some(at) {
    routes.is_only_pipe(
      links,
      if links[at].from == link.from { links[at] } else { routes.turned(links[at]) },
    )
  }
}

// Only the junction is new, and it's reached by way of the nearer end of the pipe that was split.
spec fn is_split_at(
  before: [Link],
  after: [Link],
  link: Link,
  junction: Place,
  along: Int,
) -> Bool {
  pipe_count(after, junction) == 2
    and every a: Place, b: Place {
      a == junction or b == junction or agree_on(before, after, a, b)
    }
    and every a: Place {
      if a != junction and are_joined(before, a, link.from) {
        are_joined(after, a, junction)
          and beats_between(after, a, junction) == min(
            beats_between(before, a, link.from) + along,
            beats_between(before, a, link.to) + link.beats - along,
          )
      }
    }
}

// Cutting a pipe frees a socket at each end, and neither of its halves is there yet.
proof fn halves_fit(before: [Link], rest: [Link], link: Link, near: Link, far: Link) {
  require has_no_loop(before), is_laid(before, link), is_split(link, near, far)
  require pipe_count(before, near.to) == 0
  require position_of(before, link.from, link.to) is some(at) and rest == before.without(at)
  claim link.from != link.to and link.from != near.to and link.to != near.to
  claim position_of(rest, near.from, near.to) is none
  claim position_of(rest + [near], far.from, far.to) is none
  claim every place: Place {
    pipe_count(rest, place)
      == pipe_count(before, place) - Int(place == link.from or place == link.to)
  }

  is_found(before, link)
  stands_alone(rest, near.to, link.from)
  stands_alone(rest, near.to, link.to)
}

proof fn split_keeps_delays(before: [Link], after: [Link], link: Link, near: Link, far: Link) {
  require has_no_loop(before), is_laid(before, link), is_split(link, near, far)
  require pipe_count(before, near.to) == 0
  require position_of(before, link.from, link.to) is some(at)
    and after == before.without(at) + [near] + [far]
  claim is_split_at(before, after, link, near.to, near.beats)
  claim every place: Place {
    place == near.to or pipe_count(after, place) == pipe_count(before, place)
  }

  is_found(before, link)
  if position_of(before, link.from, link.to) is some(at) {
    rest = before.without(at)
    moves_to_the_end(before, at, link, link.from, link.to)
    halves_fit(before, rest, link, near, far)
    prove every a: Place, b: Place {
      a == near.to or b == near.to or agree_on(before, after, a, b)
    } by {
      moves_to_the_end(before, at, link, a, b)
      if a != near.to { halves_agree(rest, link, near, far, a, b) }
    }

    prove every a: Place {
      if a != near.to and are_joined(before, a, link.from) {
        are_joined(after, a, near.to)
          and beats_between(after, a, near.to) == min(
            beats_between(before, a, link.from) + near.beats,
            beats_between(before, a, link.to) + far.beats,
          )
      }
    } by {
      routes.joins_its_ends(before, link)
      moves_to_the_end(before, at, link, a, link.from)
      moves_to_the_end(before, at, link, a, link.to)
      halves_agree(rest, link, near, far, a, a)
    }
  }
}

proof fn split_is_along(
  before: [Link],
  after: [Link],
  link: Link,
  junction: Place,
  from: Place,
  to: Place,
  passed: Int,
  rest: Int,
) {
  require has_no_loop(before), has_no_loop(after), is_laid(before, link), 0 < rest < link.beats
  require pipe_count(before, junction) == 0, is_split_at(before, after, link, junction, rest)
  require is_along(before, from, to, link.from, passed)
  require is_along(before, from, to, link.to, passed + link.beats)
  claim is_along(after, from, to, junction, passed + rest)

  stands_alone(before, junction, link.from)
  prove from != junction and to != junction
  routes.is_two_way(before, link.from, to)
  routes.is_two_way(before, link.to, to)
  prove agree_on(before, after, from, to)
  routes.is_two_way(after, to, junction)
}

spec fn keeps_the_showers(before: [Link], after: [Link]) -> Bool {
  every a: Shower {
    pipe_count(after, :shower(a)) == pipe_count(before, :shower(a))
  } and every a: Shower, b: Shower { agree_on(before, after, :shower(a), :shower(b)) }
}

proof fn branch_is_tapped(before: [Link], opened: [Link], branch: Link, tap: Tap) {
  require keeps_the_showers(before, opened), pipe_count(before, :shower(tap.shower)) == 0
  require branch.from is :junction(_), branch.to == :shower(tap.shower), branch.beats == tap.beats
  require is_along(opened, tap.from, tap.to, branch.from, tap.along)
  claim is_tapped(before, opened + [branch], tap)

  prove links_at(opened + [branch], branch.to) == [routes.turned(branch)]
  prove every a: Shower, b: Shower {
    a == tap.shower
      or b == tap.shower
      or agree_on(opened, opened + [branch], :shower(a), :shower(b))
  } by {
    stands_alone(opened, branch.to, :shower(a))
  }
}
