// Which threshold applies: the default, a reading's own lowest, a stated one, or a roll call's
// floor.

import eartag { Candidate, Format, RefusedPass }
import random
import ./helpers {
  a, ambiguous, b, c, daisy, head, identified, nobody, not_on_consignment, pass, present, readable,
  scrap, stray, suggested, torn, unseen,
}

test "the thresholds are Sudan's" {
  expect [8, 16, 32, 64, 128, 256].map(count => Format(count).threshold())
    == [8, 12, 17, 25, 37, 53]
}

test "unreadable symbols allow a lower threshold, if it's stated" {
  format = Format(64)
  reading = torn(daisy, 16)
  expect format.shortlist(reading).candidates.is_empty()
  expect format.lowest_threshold(reading) == 12
  expect format.shortlist(reading, threshold: 12).candidates
    == [Candidate { number: daisy, agreement: 16 }]
  expect format.shortlist(reading, threshold: 11) fails :threshold_too_low(12)
}

test "a threshold can be too low, but not too high" {
  format = Format(64)
  reading = readable(format.encode(daisy))
  expect format.shortlist(reading, each(24, 0, Int.min_value())) fails :threshold_too_low(25)
  expect format.shortlist(reading, each(65, Int.max_value())).candidates.is_empty()
}

test "with no threshold stated, each pass needs the higher of its own lowest and the floor" {
  heads = [head([torn(a, 16), pass(b, 24)])]
  expect Format(64).call_roll([a, b], heads).reports[0].verdict == :identified(a)
  expect Format(64).call_roll([a, b], heads, 25).reports[0].verdict == :no_candidates
}

test "three symbols with two bits misread aren't taken for a herdmate" {
  format = Format(64, 999)
  misread = scrap(format, [2, 23, 46])
  expect format.call_roll([532, 533], [head([misread])]).reports == [nobody]

  whole = readable(format.encode(533))
  expect format.call_roll([532, 533], [head([misread, whole])]).reports == [identified(533, 64)]
}

test "a number up to 999 needs five symbols" {
  format = Format(64, 999)
  tag = format.encode(533)
  expect format.call_roll([532, 533], [head([scrap(format, tag[..4])])]).reports == [nobody]
  expect format.call_roll([532, 533], [head([scrap(format, tag[..5])])]).reports
    == [identified(533, 5)]
}

test "a 15-digit number needs 13 symbols, and is only suggested by 12" {
  heads = [head([torn(a, 13)]), head([torn(b, 12)]), head([pass(c, 24)])]
  roll = Format(64).call_roll([a, b, c], heads)
  expect roll.reports == [identified(a, 13), nobody, nobody]
  expect suggested(roll) == [(1, b, 12), (2, c, 24)]
}

test "a stray isn't identified by a scrap of the listed animal" {
  roll = Format(64).call_roll([a], [head([pass(stray, 64), torn(a, 8)])])
  expect roll.reports == [not_on_consignment(stray, 64)]
  expect roll.animals == [unseen(a)]
  expect roll.doubtful_heads.is_empty()
  expect not roll.is_balanced
}

test "a short tag's floor is its default threshold" {
  format = Format(8, 9999)
  heads = [
    head([scrap(format, format.encode(4100)[..4])]),
    head([scrap(format, format.encode(4101)[..3])]),
  ]

  expect format.call_roll([4100, 4101], heads).reports == [identified(4100, 4), nobody]
  expect Format(8).call_roll([a], [head([readable(Format(8).encode(a))])]).is_balanced
}

test "the floor rises with the size of the numbers" {
  (bytes, floor) = each((2, 5), (3, 5), (4, 7), (5, 9), (6, 11), (7, 13), (8, 15))
  animal = Int.max_value() >> (64 - 8 * bytes)
  format = Format(64, animal)
  tag = format.encode(animal)
  heads = [head([scrap(format, tag[..floor])]), head([scrap(format, tag[..floor - 1])])]
  expect format.call_roll([animal], heads).reports == [identified(animal, floor), nobody]
}

test "the largest numbers need 15 symbols on the longest tag, and are only suggested by 14" {
  largest = Int.max_value()
  format = Format(256, largest)
  heads = [
    head([scrap(format, format.encode(largest)[..15])]),
    head([scrap(format, format.encode(0)[..14])]),
  ]

  roll = format.call_roll([largest, 0], heads)
  expect roll.reports == [identified(largest, 15), nobody]
  expect suggested(roll) == [(1, 0, 14)]
}

test "the floor can leave one candidate where a lower threshold gives two" {
  heads = [head([torn(a, 12), torn(b, 13)])]
  at_floor = Format(64).call_roll([a, b], heads)
  expect at_floor.reports == [identified(b, 13)]
  expect at_floor.animals == [unseen(a), present(b, 0)]
  expect at_floor.suggestions.is_empty()

  at_10 = Format(64).call_roll([a, b], heads, threshold: 10)
  expect at_10.reports == [ambiguous([(b, 13), (a, 12)])]
  expect at_10.animals == [unseen(a), unseen(b)]
  expect suggested(at_10) == [(0, b, 13)]
}

// A's first 13 symbols, then some with every bit flipped, and the rest torn off.
fn torn_with_flips(count: Size) -> List<u8?> {
  tag = Format(64).encode(a)
  scrap(Format(64), tag[..13] + tag[13..13 + count].map(symbol => ~symbol))
}

test "a pass's own lowest threshold applies once it's above the floor" {
  at_floor = Format(64).call_roll([a], [head([torn_with_flips(7)])])
  expect at_floor.reports == [identified(a, 13)]
  expect at_floor.is_balanced

  expect Format(64).lowest_threshold(torn_with_flips(8)) == 14
  above = Format(64).call_roll([a], [head([torn_with_flips(8)])])
  expect above.reports == [nobody]
  expect suggested(above) == [(0, a, 13)]
}

test "a single reading has no floor" {
  expect Format(64).lowest_threshold(torn(a, 8)) == 8
  expect Format(64).shortlist(torn(a, 8), 8).check([a]) == identified(a, 8)
}

test "a stated threshold can be below the floor, but not below a pass's own lowest" {
  heads = [head([torn(b, 12)])]
  roll = Format(64).call_roll([b], heads, threshold: 10)
  expect roll.reports == [identified(b, 12)]
  expect roll.is_balanced

  expect Format(64).call_roll([b], heads, threshold: 9) fails RefusedPass {
    head: 0,
    pass: 0,
    problem: :threshold_too_low(10),
  }
}

test "two misread bits never give another number, however little of a tag is left" (seed: u32) {
  var rng = random.new(seed)
  for bytes in 2..=8 {
    format = Format(24 + rng.below(41), Int.max_value() >> (64 - 8 * bytes))
    for symbols_left in 1..=16 {
      animal = rng.below(format.max_number)
      var symbols = format.encode(animal)
      symbols.truncate(symbols_left)
      for _ in 0..2 { symbols[rng.below(symbols_left)] ^= u8(1) << rng.below(8) }

      roll = format.call_roll([animal], [head([scrap(format, symbols)])])
      expect roll.reports[0].outside_consignment.is_empty()
    }
  }
}
