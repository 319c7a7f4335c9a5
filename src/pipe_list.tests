// A plain model of plumbing: a list of pipes, each of which joins two numbered places.
import ./plumbing { Pipe, Plumbing, first_shower }

// Showers keep their numbers, and junctions are numbered from here.
pub const first_junction = 100

pub data Link { from: Int, to: Int, beats: Int }

fn add_links(edit links: List<Link>, from: Int, pipe: Pipe) {
  match pipe.end {
    :shower(to) => links.push(Link { from, to, beats: pipe.beats })
    :junction(left, right) => {
      to = first_junction + links.size
      links.push(Link { from, to, beats: pipe.beats })
      add_links(edit links, to, left)
      add_links(edit links, to, right)
    }
  }
}

pub fn links_of(plumbing: Plumbing) -> List<Link> {
  var links = List<Link>()
  add_links(edit links, first_shower, plumbing.trunk)
  links
}

// Lets a note spread from one place, pipe by pipe, and returns when it gets to each other place.
pub fn arrivals(links: [Link], start: Int) -> Map<Int, Int> {
  var times = Map.of_pairs([(start, 0)])
  loop {
    reached = times.size
    for link in links {
      for (near, far) in [(link.from, link.to), (link.to, link.from)] {
        if times.get(near) is some(time) and not times.has(far) { times[far] = time + link.beats }
      }
    }

    if times.size == reached { return times }
  }
}
