import codec

fn at_the_second_door() -> Diary {
  first = Address { number: 2, showers: 3 }
  Diary {
    first,
    ended: [Outcome { address: first, duets: 3, stars: [:solved, :thrifty] }],
    moves: ["a b", "hint", "pipe a b 22"],
  }
}

test "a diary reads back as it was written" (diary: Diary) {
  expect decode(diary.encode()) == diary
}

test "a file that's cut short, added to or changed anywhere isn't a street" {
  whole = at_the_second_door().encode()
  expect decode(whole + [0]) is none
  for at in 0..whole.size {
    expect decode(whole[..at]) is none
    for bit in 0..8 {
      var damaged = copy whole
      damaged[at] ^= u8(1 << bit)
      expect decode(damaged) is none
    }
  }
}

test "a file from the first release still reads" {
  hex = "0256d1c3833407c0900ba563436120624468696e744b70697065206120622032"
    + "3282766b22fe0203a10339050d62afb782766b22fe020362c06d99c09a6303"
  saved = codec.from_hex(hex) else panic("it's hex")
  expect decode(concat([heading, saved])) == at_the_second_door()
}
