// Why a diagram that joins every shower is plumbing, with nothing left over.
//
// A pipe has one socket at its far end. Each junction beyond it adds one more, and each shower
// fills one. The building has too few junctions to reach every shower and leave a socket open.
part of answer

// The other pipes at the far end of this one.
spec fn onward(links: [Link], link: Link) -> [Link] {
  links_at(links, link.to).filter(next => next.to != link.from)
}

spec fn first_showers(count: Int) -> [Place] {
  claim result.size == if 0 <= count <= plumbing.max_showers { count } else { 0 }
  claim result.all_distinct(place => place)
  claim every place: Place {
    result.has(place) == (place is :shower(shower) and shower < result.size)
  }

  if count <= 0 or count > plumbing.max_showers { return [] }
  first_showers(count - 1) + [Place.shower(count - 1)]
}

spec fn count_beyond(links: [Link], link: Link, places: [Place]) -> Int {
  places.count(place => leads_to(links, link, place))
}

spec fn open_sockets(plan: Diagram, link: Link) -> Int {
  1
    + count_beyond(plan.links, link, junctions_of(plan.links))
    - count_beyond(plan.links, link, first_showers(plan.showers))
}

proof fn has_distinct_ends(links: [Link], place: Place) {
  require routes.has_no_loop(links)
  claim links_at(links, place).all_distinct(link => link.to)

  if links.last() is some(last) {
    earlier = links[..links.size - 1]
    has_distinct_ends(earlier, place)
    prove every link in links_at(earlier, place) { are_joined(earlier, place, link.to) } by {
      routes.joins_its_ends(earlier, link)
    }
  }
}

// What's beyond a pipe is its far end, and what's beyond each of at most two other pipes there.
proof fn branches_out(plan: Diagram, link: Link) {
  require is_laid(plan.links, link)

  spec links = plan.links
  spec nexts = onward(links, link)
  claim nexts.size == pipe_count(links, link.to) - 1 and nexts.size <= 2
  claim if nexts.size == 2 { nexts[0] != nexts[1] }
  claim every next in nexts { is_laid(links, next) and next.from == link.to }
  claim routes.first_step(links, link.to, link.to) is none
  claim every place: Place {
    leads_to(links, link, place)
      == (place == link.to
        or (nexts.size > 0 and leads_to(links, nexts[0], place))
        or (nexts.size > 1 and leads_to(links, nexts[1], place)))
  } by {
    routes.goes_on(links, link, place)
    routes.first_step_is_listed(links, link.to, place)
  }

  routes.is_listed(links, routes.turned(link))
  routes.stays_put(links, link.to)
  has_distinct_ends(links, link.to)
  drops_one(links_at(links, link.to), routes.turned(link))
}

proof fn drops_one(links: [Link], back: Link) {
  require links.all_distinct(link => link.to), links.has(back)
  claim links.filter(link => link.to != back.to).size == links.size - 1
  claim links.filter(link => link.to != back.to).all_distinct(link => link.to)
}

proof fn counts_add_up(plan: Diagram, link: Link, places: [Place]) {
  require is_laid(plan.links, link), places.all_distinct(place => place)

  spec nexts = onward(plan.links, link)
  claim count_beyond(plan.links, link, places)
    == Int(places.has(link.to))
      + (if nexts.size > 0 { count_beyond(plan.links, nexts[0], places) } else { 0 })
      + (if nexts.size > 1 { count_beyond(plan.links, nexts[1], places) } else { 0 })

  branches_out(plan, link)
  if not places.is_empty() { counts_add_up(plan, link, places[..places.size - 1]) }
}

// No pipe leads to more showers than it has sockets for. If it has none to spare, nor has any
// junction beyond it.
proof fn sockets_add_up(plan: Diagram, link: Link) {
  require is_laid(plan.links, link)

  spec nexts = onward(plan.links, link)
  claim open_sockets(plan, link) >= 0
  claim if open_sockets(plan, link) == 0 and link.to is :junction(_) {
    nexts.size == 2 and open_sockets(plan, nexts[0]) == 0 and open_sockets(plan, nexts[1]) == 0
  }

  decreases count_beyond(plan.links, link, junctions_of(plan.links))

  branches_out(plan, link)
  counts_add_up(plan, link, junctions_of(plan.links))
  counts_add_up(plan, link, first_showers(plan.showers))
  if nexts.size > 0 { sockets_add_up(plan, nexts[0]) }
  if nexts.size > 1 { sockets_add_up(plan, nexts[1]) }
}

// The first shower's pipe leads to every other shower, and that takes every junction.
proof fn starts_with_one_pipe(plan: Diagram) {
  require is_finished(plan)

  spec links = plan.links
  spec start = Place.shower(first_shower)
  spec firsts = links_at(links, start)
  claim firsts.size == 1 and open_sockets(plan, firsts[0]) == 0
  claim every place: Place {
    leads_to(links, firsts[0], place) == (place != start and pipe_count(links, place) > 0)
  }

  claim every place: Place {
    if pipe_count(links, place) > 0 { are_joined(links, start, place) }
  }

  claim every shower: Shower {
    (pipe_count(links, :shower(shower)) > 0) == (shower < plan.showers)
  }

  routes.first_step_is_listed(links, start, :shower(1))
  trunk = firsts[0]
  prove every place: Place {
    leads_to(links, trunk, place) == (place != start and are_joined(links, start, place))
  } by {
    routes.first_step_is_listed(links, start, place)
  }

  prove every place: Place {
    if are_joined(links, start, place) { pipe_count(links, place) > 0 }
  } by {
    routes.first_step_is_listed(links, place, start)
  }

  all_but_first(links, trunk, plan.showers)
  sockets_add_up(plan, trunk)
  prove count_beyond(links, trunk, junctions_of(links)) == junctions_of(links).size
  prove every place in junctions_of(links) { leads_to(links, trunk, place) }
}

proof fn all_but_first(links: [Link], link: Link, count: Int) {
  require 1 <= count <= plumbing.max_showers
  require every shower: Shower {
    if first_shower < shower < count { leads_to(links, link, :shower(shower)) }
  }

  claim count_beyond(links, link, first_showers(count)) >= count - 1

  if count > 1 { all_but_first(links, link, count - 1) }
}

// Whether the ways down the pipe fork where the diagram's routes along the link do.
spec fn forks_as_drawn(links: [Link], link: Link, pipe: Pipe) -> Bool {
  every a: Shower, b: Shower {
    if feeds(pipe, a) and feeds(pipe, b) {
      2 * fork_depth(pipe, a, b)
        == beats_between(links, link.from, :shower(a))
          + beats_between(links, link.from, :shower(b))
          - beats_between(links, :shower(a), :shower(b))
    }
  }
}

spec fn feeds_as_drawn(links: [Link], link: Link, pipe: Pipe) -> Bool {
  every shower: Shower {
    feeds(pipe, shower) == leads_to(links, link, :shower(shower))
  }
}

proof fn junction_forks_as_drawn(links: [Link], link: Link, left: Link, right: Link, pipe: Pipe) {
  require routes.has_no_loop(links), left != right, left.from == link.to, right.from == link.to
  require pipe.beats == link.beats, feeds_as_drawn(links, link, pipe)
  require pipe.end is :junction(one, other)
    and feeds_as_drawn(links, left, one)
    and forks_as_drawn(links, left, one)
    and feeds_as_drawn(links, right, other)
    and forks_as_drawn(links, right, other)
  claim forks_as_drawn(links, link, pipe)

  routes.counts_along(links, link)
  prove every a: Shower, b: Shower {
    if feeds(pipe, a) and feeds(pipe, b) {
      2 * fork_depth(pipe, a, b)
        == beats_between(links, link.from, :shower(a))
          + beats_between(links, link.from, :shower(b))
          - beats_between(links, :shower(a), :shower(b))
    }
  } by {
    if leads_to(links, left, :shower(a)) != leads_to(links, left, :shower(b)) {
      routes.passes_through(links, link.to, :shower(a), :shower(b))
    }
  }
}

proof fn forks_give_delays(plan: Diagram, link: Link, trunk: Pipe) {
  require is_finished(plan), link.from == :shower(first_shower)
  require plumbing.joins(trunk, plan.showers), forks_as_drawn(plan.links, link, trunk)
  claim every a: Shower, b: Shower {
    if a < plan.showers and b < plan.showers {
      beats_between(plan.links, :shower(a), :shower(b)) == path_beats(trunk, a, b)
    }
  } by {
    plumbing.path_passes_fork(trunk, a, b)
    if b == first_shower {
      routes.passes_through(plan.links, link.from, :shower(a), link.from)
    }
  }
}
