import ./pipe_list { arrivals, links_of }

test "each delay is the time that a note takes to spread through the pipes" (
  number: BuildingNumber,
  showers: ShowerCount,
) {
  building = plumbing_of(number, showers)
  links = links_of(building)
  expect links.size == 2 * showers - 3
  expect links.all(link => 1 <= link.beats <= 9)
  for a in 0..showers {
    times = arrivals(links, a)
    for b in 0..showers { expect times.get(b) == building.delay(a, b) }
  }
}

test "a number always gives the same building, and the next number gives another" {
  number = each(0..20)
  expect plumbing_of(number, 7) == plumbing_of(number, 7)
  expect plumbing_of(number, 7) != plumbing_of(number + 1, 7)
}
