import eartag { Candidate, Format, Shortlist }
import random { Rng }
import ./helpers { daisy, readable }
import ./plain

fn pairs(shortlist: Shortlist) -> List<(Int, Int)> {
  shortlist.candidates.map(candidate => (candidate.number, Int(candidate.agreement)))
}

fn shuffled_positions(count: Size, edit rng: Rng) -> List<Int> {
  var positions = List<Int>.filled_by(count, at => at)
  rng.shuffle(edit positions)
  positions
}

test "a clean tag gives just its own number" {
  format = Format(each(9, 64, 256), each(0, 255, 65_536, eartag.iso_max_number, Int.max_value()))
  number = each(0, format.max_number)
  shortlist = format.shortlist(readable(format.encode(number)))
  expect shortlist.candidates == [Candidate { number, agreement: format.symbol_count }]
}

test "25 right symbols of 64 are enough, and 24 aren't" {
  format = Format(64)
  var symbols = format.encode(daisy), rng = random.new(1)
  for at in 25..64 { symbols[at] ^= u8(1 + rng.below(255)) }
  expect pairs(format.shortlist(readable(symbols))) == [(daisy, 25)]
  expect format.shortlist(readable(symbols), threshold: 26).candidates.is_empty()

  symbols[24] ^= 1
  expect format.shortlist(readable(symbols)).candidates.is_empty()
}

test "a reading of the wrong size is refused" {
  reading = readable(List.filled(each(0, 63, 65, 1000), u8(7)))
  expect Format(64).shortlist(reading) fails :wrong_reading_size(64)
  expect Format(64).lowest_threshold(reading) fails :wrong_reading_size(64)
}

test "a number above the format's maximum isn't a candidate" {
  symbols = Format(64, (1 << 56) - 1).encode(eartag.iso_max_number + 1)
  expect Format(64).shortlist(readable(symbols)).candidates.is_empty()

  // This one doesn't even fit an Int.
  huge = List.filled_by(64, x => plain.evaluate([255, 0, 0, 0, 0, 0, 0, 0, 1], u8(x)))
  expect Format(64, Int.max_value()).shortlist(readable(huge)).candidates.is_empty()
}

test "it gives what scanning a small register does, at every threshold" (seed: u32) {
  var rng = random.new(seed)
  format = Format(3 + rng.below(22), rng.below(600))
  tags =
    List.filled_by(format.max_number + 1, n => plain.tag(n, format.symbol_count, format.max_number))

  // The reading mixes a few tags with noise and gaps.
  sources = rng.sample(tags, min(tags.size, 1 + rng.below(4)))
  var reading = List<u8?>()
  for at in 0..format.symbol_count {
    reading.push(match rng.below(8) {
      0 => none
      1 => u8(rng.below(256))
      else => sources[rng.below(sources.size)][at]
    })
  }

  lowest = format.lowest_threshold(reading)
  expected = plain.shortlist(tags, reading, lowest)
  for threshold in lowest..=format.symbol_count + 1 {
    expect pairs(format.shortlist(reading, threshold))
      == expected.filter(pair => pair.1 >= threshold)
  }
}

// Nothing is planted here. On so short a tag, small symbols fit several numbers by chance.
test "it gives what scanning every two-byte number does" {
  format = Format(5, 65_535)
  tags = List.filled_by(65_536, number => plain.tag(number, 5, 65_535))
  var rng = random.new(3), sizes = Set<Int>()
  for _ in 0..300 {
    reading = readable(rng.bytes(5).map(byte => byte % 8))
    expected = plain.shortlist(tags, reading, format.threshold())
    expect pairs(format.shortlist(reading)) == expected
    sizes.add(expected.size)
  }

  expect sizes.keys().sorted() == [0, 1, 2]
}

// Hides up to `most` numbers in one reading, each with no more symbols than the lowest threshold.
fn expect_planted_numbers(format: Format, readable_count: Size, most: Size, edit rng: Rng) {
  positions = shuffled_positions(format.symbol_count, edit rng)
  var reading = List<u8?>.filled(format.symbol_count, none)
  for at in positions[..readable_count] { reading[at] = u8(rng.below(256)) }

  threshold = format.lowest_threshold(reading)
  var planted = List<Int>(), number = Int(rng.next() >> 1)
  for n in 0..min(most, readable_count / threshold) {
    // Like a herd's numbers, these often start alike.
    number = (number ^ Int(rng.next() >> (1 + rng.below(63)))) & format.max_number
    planted.push(number)
    tag = plain.tag(number, format.symbol_count, format.max_number)
    for at in positions[n * threshold..(n + 1) * threshold] { reading[at] = tag[at] }
  }

  candidates = format.shortlist(reading, threshold).candidates
  expect planted.all(wanted => candidates.count(candidate => candidate.number == wanted) == 1)
  for candidate in candidates {
    tag = plain.tag(candidate.number, format.symbol_count, format.max_number)
    expect candidate.agreement == plain.agreement(tag, reading) and candidate.agreement >= threshold
  }
}

test "numbers that only just meet the threshold are all found, in any format" (seed: u32) {
  var rng = random.new(seed)
  format = Format(9 + rng.below(248), Int.max_value() >> rng.below(56))
  gaps = if rng.chance(0.5) { 0 } else { rng.below(format.symbol_count) }
  most = 1 + rng.below(12)
  expect_planted_numbers(format, format.symbol_count - gaps, most, edit rng)
}

test "a reading that's packed with numbers gives them all, at every tag size" {
  var rng = random.new(2)
  for count in 8..=eartag.max_symbol_count {
    expect_planted_numbers(Format(count), count, count, edit rng)
  }
}

test "candidates that agree equally are in order of their numbers" {
  format = Format(64)

  // Their tags start with the same symbol, so that one is left out.
  (first, second) = each((daisy, daisy + 1), (daisy + 1, daisy))
  var reading = readable(format.encode(first)[..32] + format.encode(second)[32..])
  reading[0] = none
  reading[63] = none
  expect pairs(format.shortlist(reading)) == [(daisy, 31), (daisy + 1, 31)]
}

test "the shortest tags need every symbol, and can still be read" {
  bytes = each(2..=8)
  format = Format(bytes + 1, Int.max_value() >> max(63 - 8 * bytes, 0))
  expect format.threshold() == bytes + 1
  expect pairs(format.shortlist(readable(format.encode(format.max_number))))
    == [(format.max_number, bytes + 1)]
}
