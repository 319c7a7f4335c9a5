import ./buildings { BuildingNumber, plumbing_of }
import ./choir { Choir, NoDuetsLeft }
import ./samples { row_house }

test "the method finds the plumbing within the allowance" (
  number: BuildingNumber,
  showers: ShowerCount,
) {
  hidden = plumbing_of(number, showers)
  var singers = Choir(hidden, allowance(showers))
  found = solve(edit singers)
  for a in 0..showers {
    for b in 0..a { expect found.delay(a, b) == hidden.delay(a, b) }
  }
}

test "from five showers up, the allowance is too small to try every pair" {
  showers = each(5..=26)
  expect allowance(showers) < showers * (showers - 1) / 2
}

expect [allowance(3), allowance(5), allowance(7), allowance(10), allowance(26)]
  == [3, 9, 17, 30, 119]

test "without enough duets, the method says which one it wanted" {
  var singers = Choir(row_house(), 4)
  expect solve(edit singers) fails NoDuetsLeft { a: 1, b: 3 }
}
