// The animals, readings and answers that the tests share. Tags have 64 symbols, unless a helper is
// given a format or the symbols themselves.

import eartag { Animal, Candidate, Format, Head, Report, Roll }

pub const a = 826_012_345_600_101
pub const b = 826_012_345_600_102
pub const c = 826_012_345_600_103
pub const daisy = 826_012_345_600_123
pub const stray = 372_000_987_654_321

// A reading of just these symbols, with no gaps.
pub fn readable(symbols: [u8]) -> List<u8?> { symbols.map(symbol => some(symbol)) }

// A reading of these symbols, where the rest of the tag is torn off.
pub fn scrap(format: Format, symbols: [u8]) -> List<u8?> {
  List.filled_by(format.symbol_count, at => symbols.get(at))
}

// Each animal's symbols in turn, in the next so many places.
pub fn runs(shares: [(Int, Int)]) -> List<u8> {
  var symbols = List<u8>()
  for (animal, count) in shares {
    symbols.extend(Format(64).encode(animal)[symbols.size..symbols.size + count])
  }

  symbols
}

// A pass that has those runs, and reads 0 in the rest.
pub fn mixed(shares: [(Int, Int)]) -> List<u8?> {
  var reading = readable(runs(shares))
  reading.grow_to(64, 0)
  reading
}

// A pass that has the animal's first symbols, and reads 0 in the rest.
pub fn pass(animal: Int, count: Int) -> List<u8?> { mixed([(animal, count)]) }

// A pass that has the animal's first symbols, and can't read the rest.
pub fn torn(animal: Int, count: Int) -> List<u8?> { scrap(Format(64), runs([(animal, count)])) }

// A pass that reads the same everywhere.
pub fn blank(symbol: u8?) -> List<u8?> { List.filled(64, symbol) }

pub fn head(passes: [List<u8?>]) -> Head { Head { passes } }

// The head, animal and agreement of each suggestion.
pub fn suggested(roll: Roll) -> List<(Int, Int, Int)> {
  roll.suggestions.map(pair => (Int(pair.head), pair.animal, Int(pair.agreement)))
}

pub const nobody = Report { verdict: :no_candidates, on_consignment: [], outside_consignment: [] }

pub fn identified(number: Int, agreement: Size) -> Report {
  Report {
    verdict: :identified(number),
    on_consignment: [Candidate { number, agreement }],
    outside_consignment: [],
  }
}

// The candidates are numbers and their agreements, and all are on the consignment.
pub fn ambiguous(candidates: [(Int, Size)]) -> Report {
  Report {
    verdict: :ambiguous,
    on_consignment: candidates.map(((number, agreement)) => Candidate { number, agreement }),
    outside_consignment: [],
  }
}

pub fn not_on_consignment(number: Int, agreement: Size) -> Report {
  Report {
    verdict: :not_on_consignment,
    on_consignment: [],
    outside_consignment: [Candidate { number, agreement }],
  }
}

pub fn present(number: Int, at: Size) -> Animal {
  Animal { number, standing: :present, heads: [at] }
}

pub fn disputed(number: Int, heads: [Size]) -> Animal {
  Animal { number, standing: :disputed, heads }
}

pub fn unseen(number: Int) -> Animal { Animal { number, standing: :unseen, heads: [] } }
