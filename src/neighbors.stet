// Each shower goes by the name of the neighbor who sings in it.
import ./plumbing { Shower, ShowerCount }

const names: List<Text> = [
  "Ada", "Bo", "Cleo", "Dev", "Eve", "Finn", "Gus", "Hana", "Ivo", "Jun", "Kit", "Lou", "Mei",
  "Nia", "Otto", "Pia", "Quinn", "Rosa", "Sam", "Tao", "Uma", "Vic", "Wren", "Xia", "Yara", "Zed",
]

pub fn name(shower: Shower) -> Text { names[shower] }

pub fn initial(shower: Shower) -> Text { names[shower].first_bytes(1) }

// Finds one of a building's neighbors by their name or its first letter, in either case.
pub fn find(word: Str, showers: ShowerCount) -> Shower? {
  for shower in 0..showers {
    if word.equals_no_case_ascii(name(shower)) or word.equals_no_case_ascii(initial(shower)) {
      return shower
    }
  }

  none
}

// Joins words as in "Ada, Bo and Cleo".
pub fn listed(words: [Text]) -> Text {
  if words.size <= 2 { return words.join(" and ") }
  "{words[..words.size - 1].join(", ")} and {words[words.size - 1]}"
}

pub fn names_of(showers: [Shower]) -> Text { listed(showers.map(shower => name(shower))) }

pub fn everyone(showers: ShowerCount) -> Text { listed(names[..showers]) }

test "each neighbor is found by name and by initial, but only in a building that has them" {
  shower = each(0..plumbing.max_showers)
  expect find(name(shower), 26) == shower
  expect find(initial(shower).lower_ascii(), 26) == shower
  expect (find(name(shower), 3) is none) == (shower >= 3)
}

expect everyone(3) == "Ada, Bo and Cleo"
