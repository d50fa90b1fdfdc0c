import codec
import eartag { Format }
import random
import ./helpers { readable }
import ./plain

// Tags stay in ears for years, so this must never change. It was worked out by another program.
test "a known number has a known tag" {
  expect codec.hex(Format(16).encode(826_012_345_600_123)) == "02d3c72ddcf0ad99da8b349e31a43b76"
}

test "a tag holds the values of its number's polynomial" (seed: u32) {
  var rng = random.new(seed)
  format = Format(9 + rng.below(248), Int.max_value() >> rng.below(64))
  for number in [0, Int(rng.next() >> 1) & format.max_number, format.max_number] {
    expect format.encode(number) == plain.tag(number, format.symbol_count, format.max_number)
  }
}

test "a number outside the format is refused" {
  number = each(-1, 1000, Int.min_value(), Int.max_value())
  expect Format(16, max_number: 999).encode(number) fails :number_out_of_range(999)
}

test "the default format takes every number of 15 digits, and none of 16" {
  format = Format(64)
  largest = 999_999_999_999_999
  reading = readable(format.encode(largest))
  expect format.shortlist(reading).check([largest]).verdict == :identified(largest)
  expect format.encode(largest + 1) fails :number_out_of_range(most) and most == largest
}

test "a format needs more symbols than its numbers have bytes, and at most 256" {
  expect Format(each(Int.min_value(), 0, 7)) fails :too_few_symbols(8)
  expect Format(8).symbol_count == 8 and Format(256).symbol_count == 256
  expect Format(257) fails :too_many_symbols
  expect Format(2, max_number: 0) fails :too_few_symbols(3)
  expect Format(64, max_number: -1) fails :negative_max_number
}

test "each byte of the largest number needs one more symbol" {
  bytes = each(2..8)
  largest = (1 << (8 * bytes)) - 1
  expect Format(bytes, largest) fails :too_few_symbols(least) and least == bytes + 1
  expect Format(bytes + 1, largest) succeeds
  expect Format(bytes + 1, largest + 1) fails :too_few_symbols(least) and least == bytes + 2
}

test "old tags can still be read under a larger maximum, until it needs another byte" {
  reading = readable(Format(64, max_number: 999).encode(533))
  expect Format(64, 65_535).shortlist(reading).check([533]).verdict == :identified(533)
  expect Format(64, 65_536).shortlist(reading).check([533]).verdict == :no_candidates
}
