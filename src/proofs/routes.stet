// Why there's just one route between two places, if the pipes have no loop.
part of routes

pub proof fn joins_its_ends(links: [Link], link: Link) {
  require is_laid(links, link)
  claim are_joined(links, link.from, link.to)

  if links.last() is some(last) and last != link and last != turned(link) {
    joins_its_ends(links[..links.size - 1], link)
  }
}

pub proof fn stays_put(links: [Link], a: Place) {
  claim beats_between(links, a, a) == 0 and first_step(links, a, a) is none
}

// The first step is along a real pipe, and brings the goal closer by that pipe's length.
pub proof fn steps_closer(links: [Link], a: Place, b: Place) {
  claim (first_step(links, a, b) is not none) == (a != b and are_joined(links, a, b))
  claim if first_step(links, a, b) is some(step) {
    step.from == a
      and is_laid(links, step)
      and beats_between(links, a, b) == step.beats + beats_between(links, step.to, b)
  }

  if links.last() is some(last) {
    earlier = links[..links.size - 1]
    bridge = crossing(earlier, last, a)
    steps_closer(earlier, a, b)
    steps_closer(earlier, a, bridge.from)
    stays_put(earlier, a)
    if first_step(earlier, a, b) is some(step) { joins_its_ends(earlier, step) }
    if first_step(earlier, a, bridge.from) is some(step) { joins_its_ends(earlier, step) }
  }
}

// Each place in a pipe's piece is on one side of it, and not on both.
pub proof fn has_two_sides(links: [Link], link: Link, place: Place) {
  require has_no_loop(links), is_laid(links, link), are_joined(links, link.from, place)
  claim leads_to(links, link, place) != leads_to(links, turned(link), place)

  if links.last() is some(last) {
    earlier = links[..links.size - 1]
    if last == link or last == turned(link) {
      steps_closer(earlier, link.from, place)
      steps_closer(earlier, link.to, place)
    } else {
      joins_its_ends(earlier, link)
      bridge = crossing(earlier, last, link.from)
      stays_put(earlier, bridge.from)
      if are_joined(earlier, link.from, place) {
        has_two_sides(earlier, link, place)
      } else {
        has_two_sides(earlier, link, bridge.from)
      }
    }
  }
}

// A pipe leads to its own far end, and to wherever the other pipes there lead.
pub proof fn goes_on(links: [Link], link: Link, place: Place) {
  require has_no_loop(links), is_laid(links, link)
  claim leads_to(links, link, place)
    == (place == link.to
      or (first_step(links, link.to, place) is some(next) and next.to != link.from))

  joins_its_ends(links, link)
  steps_closer(links, link.from, place)
  steps_closer(links, link.to, place)
  if are_joined(links, link.from, place) { has_two_sides(links, link, place) }
}

// No other pipe joins the same two places.
pub proof fn is_only_pipe(links: [Link], link: Link) {
  require has_no_loop(links), is_laid(links, link)
  claim link.from != link.to and leads_to(links, link, link.to)

  joins_its_ends(links, link)
}

pub proof fn is_listed(links: [Link], link: Link) {
  require is_laid(links, link)
  claim links_at(links, link.from).has(link)

  if links.last() is some(last) and last != link and last != turned(link) {
    is_listed(links[..links.size - 1], link)
  }
}

// Taking a pipe out joins nothing, and so makes no loop.
pub proof fn cut_joins_nothing(links: [Link], at: Int, a: Place, b: Place) {
  require 0 <= at < links.size, are_joined(links.without(at), a, b)
  claim are_joined(links, a, b)

  earlier = links[..links.size - 1]
  last = links[links.size - 1]
  if at < earlier.size {
    if are_joined(earlier.without(at), a, b) {
      cut_joins_nothing(earlier, at, a, b)
    } else {
      bridge = crossing(earlier.without(at), last, a)
      cut_joins_nothing(earlier, at, a, bridge.from)
      cut_joins_nothing(earlier, at, bridge.to, b)
    }
  }
}

pub proof fn cut_makes_no_loop(links: [Link], at: Int) {
  require 0 <= at < links.size, has_no_loop(links)
  claim has_no_loop(links.without(at))

  earlier = links[..links.size - 1]
  last = links[links.size - 1]
  if at < earlier.size {
    cut_makes_no_loop(earlier, at)
    if are_joined(earlier.without(at), last.from, last.to) {
      cut_joins_nothing(earlier, at, last.from, last.to)
    }
  }
}

pub proof fn lengths_make_no_loop(one: [Link], other: [Link]) {
  require one.size == other.size
  require every i in 0..one.size { one[i].from == other[i].from and one[i].to == other[i].to }
  claim has_no_loop(one) == has_no_loop(other)
  claim every place: Place { piece_of(one, place) == piece_of(other, place) }

  if not one.is_empty() {
    lengths_make_no_loop(one[..one.size - 1], other[..one.size - 1])
  }
}

pub proof fn first_step_is_listed(links: [Link], a: Place, b: Place) {
  claim (first_step(links, a, b) is not none) == (a != b and are_joined(links, a, b))
  claim if first_step(links, a, b) is some(step) { links_at(links, a).has(step) }

  steps_closer(links, a, b)
  if first_step(links, a, b) is some(step) { is_listed(links, step) }
}

pub proof fn has_no_new_junction(before: [Link], after: [Link]) {
  require every place: Place { pipe_count(after, place) <= pipe_count(before, place) }
  claim junctions_of(after).size <= junctions_of(before).size

  pigeonhole(junctions_of(after), place => place, junctions_of(before))
}

// If two routes leave a place by different pipes, the route between their ends is both of them. If
// they leave by the same pipe, it's shorter than that.
pub proof fn passes_through(links: [Link], middle: Place, a: Place, b: Place) {
  require has_no_loop(links), are_joined(links, middle, a), are_joined(links, middle, b)

  spec both = beats_between(links, middle, a) + beats_between(links, middle, b)
  claim if a == middle
      or b == middle
      or first_step(links, middle, a) != first_step(links, middle, b) {
    beats_between(links, a, b) == both
  } else {
    beats_between(links, a, b) < both
  }

  decreases beats_between(links, middle, a)

  steps_closer(links, middle, a)
  steps_closer(links, middle, b)
  if first_step(links, middle, a) is some(step) {
    joins_its_ends(links, step)
    has_two_sides(links, step, a)
    has_two_sides(links, step, b)
    steps_closer(links, step.to, b)
    passes_through(links, step.to, a, b)
  }
}

pub proof fn is_two_way(links: [Link], a: Place, b: Place) {
  require has_no_loop(links), are_joined(links, a, b)
  claim beats_between(links, a, b) == beats_between(links, b, a)
}

// A place beyond a pipe is that pipe's length further from its near end than from its far end.
pub proof fn counts_along(links: [Link], link: Link) {
  claim every place: Place { beats_between(links, place, place) == 0 }

  claim every place: Place {
    if leads_to(links, link, place) {
      are_joined(links, link.from, place)
        and beats_between(links, link.from, place)
          == link.beats + beats_between(links, link.to, place)
    }
  } by {
    steps_closer(links, link.from, place)
  }
}

// Neither the order of laying nor a further pipe changes the delay between places that are joined.
pub proof fn keeps_its_routes(few: [Link], more: [Link], a: Place, b: Place) {
  require has_no_loop(few), has_no_loop(more), are_joined(few, a, b)
  require every link in few { is_laid(more, link) }
  claim are_joined(more, a, b) and beats_between(more, a, b) == beats_between(few, a, b)
  claim first_step(more, a, b) == first_step(few, a, b)
  decreases beats_between(few, a, b)

  stays_put(more, a)
  steps_closer(few, a, b)
  if first_step(few, a, b) is some(step) {
    joins_its_ends(few, step)
    keeps_its_routes(few, more, step.to, b)
    goes_on(few, step, b)
    goes_on(more, step, b)
    steps_closer(more, a, b)
  }
}
