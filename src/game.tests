import ./choir { NoDuetsLeft }
import ./samples { ada, cleo, dev, eve, near_miss, row_house }

test "a wrong answer costs a duet the first time, and nothing the second" {
  var game = Game(row_house())
  expect game.judge(near_miss()) == :disproved(Duet { a: dev, b: eve, beats: 8 })
  expect game.judge(near_miss()) == :contradicts(Duet { a: dev, b: eve, beats: 8 })
  expect game.judge(row_house()) == :right
  expect game.choir.duets_left() == 8
}

test "with no duets left, the right answer still wins, and a wrong one loses" {
  var game = Game(row_house())
  for a in ada..=cleo {
    for b in a + 1..=eve { _ = game.sing(a, b) }
  }

  expect game.choir.duets_left() == 0
  expect game.judge(near_miss()) == :lost
  expect game.judge(row_house()) == :right
}

test "the method needs the whole allowance in the row house, and spends none of the player's" {
  var game = Game(row_house())
  game.give_up()
  expect game.rehearse().notes.duets.size == 9
  expect game.choir.duets_left() == 9
}

test "a new duet costs one, and a repeat is free even when there's none left" {
  var game = Game(row_house())
  for a in ada..=cleo {
    for b in a + 1..=eve {
      left = game.choir.duets_left()
      expect game.sing(a, b) == game.sing(b, a)
      expect game.choir.duets_left() == left - 1
    }
  }

  expect game.sing(dev, eve) fails NoDuetsLeft { a: 3, b: 4 }
  expect game.sing(eve, ada) == 18
}
