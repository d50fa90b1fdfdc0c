// The animals and passes that the roll call's tests share. Tags have 64 symbols.

import eartag { Format, Head }

pub const a = 826_012_345_600_101
pub const b = 826_012_345_600_102
pub const c = 826_012_345_600_103
pub const stray = 372_000_987_654_321

// A pass that has each animal's symbols in the next so many places, and `rest` after those.
pub fn mixed(shares: [(Int, Int)], rest: u8? = 0) -> List<u8?> {
  var reading = List<u8?>()
  for (animal, count) in shares {
    for symbol in Format(64).encode(animal)[reading.size..reading.size + count] {
      reading.push(symbol)
    }
  }

  reading.grow_to(64, rest)
  reading
}

pub fn pass(animal: Int, count: Int, rest: u8? = 0) -> List<u8?> { mixed([(animal, count)], rest) }

pub fn head(passes: [List<u8?>]) -> Head { Head { passes } }
