// The animals, passes and answers that the roll call's tests share. Tags have 64 symbols.

import eartag { Animal, Candidate, Format, Head, Report, Roll }

pub const a = 826_012_345_600_101
pub const b = 826_012_345_600_102
pub const c = 826_012_345_600_103
pub const stray = 372_000_987_654_321

// A pass that has each animal's symbols in the next so many places, and `rest` after those.
pub fn mixed(shares: [(Int, Int)], rest: u8? = 0) -> List<u8?> {
  var reading = List<u8?>()
  for (animal, count) in shares {
    for symbol in Format(64).encode(animal)[reading.size..reading.size + count] {
      reading.push(symbol)
    }
  }

  reading.grow_to(64, rest)
  reading
}

pub fn pass(animal: Int, count: Int, rest: u8? = 0) -> List<u8?> { mixed([(animal, count)], rest) }

pub fn head(passes: [List<u8?>]) -> Head { Head { passes } }

pub fn torn(animal: Int, count: Int) -> List<u8?> { pass(animal, count, rest: none) }

// A pass that reads these symbols, where the rest of the tag is torn off.
pub fn scrap(format: Format, symbols: [u8]) -> List<u8?> {
  List.filled_by(format.symbol_count, at => symbols.get(at))
}

pub fn suggested(roll: Roll) -> List<(Int, Int, Int)> {
  roll.suggestions.map(pair => (Int(pair.head), pair.animal, Int(pair.agreement)))
}

pub const nobody = Report { verdict: :no_candidates, on_consignment: [], outside_consignment: [] }

pub fn identified(number: Int, agreement: Size) -> Report {
  Report {
    verdict: :identified(number),
    on_consignment: [Candidate { number, agreement }],
    outside_consignment: [],
  }
}

pub fn present(number: Int, at: Size) -> Animal {
  Animal { number, standing: :present, heads: [at] }
}

pub fn disputed(number: Int, heads: [Size]) -> Animal {
  Animal { number, standing: :disputed, heads }
}

pub fn unseen(number: Int) -> Animal { Animal { number, standing: :unseen, heads: [] } }
