test "a duet can be asked for by names or initials, in either case" {
  expect parse(each("duet Ada Cleo", "DUET a C", "  ada\tcleo ", "a c"), 3) == :duet(0, 2)
}

test "a duet takes two different neighbors from this building" {
  expect parse(each("duet a", "duet a a", "a ada", "a d", "duet a b c", "sing"), 3) fails Mistake {
    ..,
  }
}
