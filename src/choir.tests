import ./samples { ada, bo, cleo, dev, row_house }

test "each new duet is written down and paid for" {
  var choir = Choir(row_house(), 2)
  expect choir.sing(ada, bo) == 5
  expect choir.duets_left() == 1
  expect choir.notebook.delay(bo, ada) == 5
  expect choir.notebook.delay(ada, cleo) is none
}

test "once the allowance is spent, only repeats are sung" {
  var choir = Choir(row_house(), 1)
  expect choir.sing(cleo, dev) == 8
  expect choir.sing(ada, bo) fails NoDuetsLeft { a: 0, b: 1 }
  expect choir.sing(dev, cleo) == 8
  expect choir.notebook.duets.size == 1
}
