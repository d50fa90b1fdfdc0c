// A reader's fault changes every symbol in the same way, and can turn one animal's tag into
// another's. The first three tests are README.md's examples.

import eartag { Candidate, Format }
import random
import ./helpers { daisy, head, nobody, readable, scrap }

test "a stuck bit can give another animal's whole tag" {
  format = Format(64, max_number: 999)
  reading = readable(format.encode(533).map(symbol => symbol | 1))
  expect format.shortlist(reading).candidates == [Candidate { number: 789, agreement: 64 }]
  expect format.shortlist(reading).check([533, 789]).verdict == :identified(789)
}

test "reading backward can give another animal's whole tag" {
  format = Format(64, max_number: 999)
  reading = readable(format.encode(222).reversed())
  expect format.shortlist(reading).candidates == [Candidate { number: 478, agreement: 64 }]
}

test "a reading that slips by one position can fit another animal" {
  format = Format(64, max_number: 999)
  var reading = readable(format.encode(2)[1..])
  reading.push(none)
  expect format.shortlist(reading).check([2, 770]).verdict == :identified(770)
}

test "on 18 symbols or more, a stuck bit shortlists only a far number" (seed: u32) {
  var rng = random.new(seed)
  format = Format(18 + rng.below(239))
  animal = rng.below(format.max_number + 1)
  bit = u8(1) << rng.below(8)
  level = if rng.chance(0.5) { bit } else { 0 }
  reading = readable(format.encode(animal).map(symbol => (symbol & ~bit) | level))
  for candidate in format.shortlist(reading).candidates {
    expect candidate.number == animal or candidate.number == animal ^ (Int(bit) << 48)
  }
}

test "on fewer symbols, a stuck bit can shortlist a nearer number" {
  expect Format(17).threshold() == 12 and Format(18).threshold() == 13

  format = Format(9)
  reading = readable(format.encode(791_592_530_581_993).map(symbol => symbol & 0x7f))
  expect format.shortlist(reading).candidates
    == [Candidate { number: 791_661_681_713_309, agreement: 8 }]
}

test "a stuck bit doesn't shortlist a neighboring number" {
  format = Format(64)
  bit = u8(1) << each(0..8)
  reading = readable(format.encode(daisy).map(symbol => symbol | bit))
  numbers = format.shortlist(reading).candidates.map(candidate => candidate.number)
  expect numbers.all(number => number == daisy or (number - daisy).abs() > 1_000_000_000_000)
}

test "a stuck bit on a torn tag isn't taken for a near number" {
  (format, animal, near, symbols_left, bit) = each(
    (Format(64), 826_012_345_600_513, 825_030_401_764_074, 9, u8(0x04)),
    (Format(16, 99_999), 4995, 6152, 5, u8(0x80)),
  )

  reading = scrap(format, format.encode(animal)[..symbols_left].map(symbol => symbol & ~bit))
  roll = format.call_roll([animal, near], [head([reading])])
  expect roll.reports == [nobody]
  expect roll.suggestions.is_empty()
}
