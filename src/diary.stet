// The record of a street, which is all that it takes to reopen it. It has no hidden pipes.
import bytes { Bytes }
import crc
import ./buildings { BuildingNumber }
import ./plumbing { ShowerCount, max_showers }
import ./stars { Star }

pub const doors = 5

pub data Address { number: BuildingNumber, showers: ShowerCount }

// A building that has ended, and the duets that the player used there.
pub data Outcome { address: Address, duets: Size, stars: List<Star> }

pub data Diary {
  first: Address,
  ended: List<Outcome> = [],
  moves: List<Text> = [],  // The lines that have changed the building that's being played.
} where ended.size <= doors

Diary is Bytes { is_saved = true }

fn Outcome.next_door(self) -> Address {
  Address { number, showers } = @address
  Address {
    number: if number == Int.max_value() { 0 } else { number + 1 },
    showers: if @stars.has(:solved) and showers < max_showers { showers + 1 } else { showers },
  }
}

// The building that comes after those that have ended.
pub fn Diary.address(self) -> Address {
  claim match @ended.last() {
    none => result == @first
    some(Outcome { address, stars: earned, .. }) => result.number
        == (address.number + 1) % (Int.max_value() + 1)
      and result.showers == min(address.showers + if earned.has(:solved) { 1 } else { 0 }, 26)
  }

  @ended.last()?.next_door() else @first
}

pub fn Diary.is_finished(self) -> Bool { @ended.size == doors }

// How much has been written in a diary. That tells whether a line changed it, without a copy of it.
pub data Length { ended: Size, moves: Size }

pub fn Diary.length(self) -> Length { Length { ended: @ended.size, moves: @moves.size } }

// How the player is doing in a building that hasn't ended.
pub data Standing { duets: Size, in_reach: List<Star> }

fn door_summary(index: Int, address: Address, duets: Size) -> Text {
  building = "building {address.number}, {address.showers} showers"
  "Door {index + 1}: {building}, {duets.with_noun("duet", "duets")}"
}

// A finished street has no open building.
pub fn Diary.listing(self, open: Standing?) -> Text {
  var text = ""
  for index, Outcome { address, duets, stars: earned } in @ended {
    text.add("{door_summary(index, address, duets)}. {stars.sentence(earned)}\n")
  }

  if open is some(Standing { duets, in_reach }) {
    summary = door_summary(@ended.size, @address(), duets)
    text.add("{summary} so far. In reach: {stars.names(in_reach)}.\n")
  }

  "{text}{@ended.sum(outcome => outcome.stars.size)} of {doors * Star.all.size} stars."
}

// A file has this heading, a checksum, and then the diary.
pub const heading = "A street of Voices in the Pipes\n"

pub fn Diary.encode(self) -> List<u8> {
  claim decode(result) == self

  body = bytes.encode(self)
  concat([heading, crc.crc32(0, body).be_bytes(), body])
}

// Returns none for anything but a whole street.
pub fn decode(contents: [u8]) -> Diary? {
  rest = try contents.strip_prefix(heading)
  checksum = try rest.be32(0)
  body = rest[4..]
  if crc.crc32(0, body) != checksum { return none }
  bytes.try_decode<Diary>(body)
}
