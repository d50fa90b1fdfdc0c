// Readings that don't have two different symbols. They show nothing of any animal, so they give no
// candidates and have no part in suggestions.

import eartag { Format, Head, RefusedPass }
import random
import ./helpers { a, b, blank, head, pass, scrap, suggested, torn }
import ./plain

// A's tag has this symbol twice.
const twice_in_a: u8 = 0xa7

fn suggested_at_1(heads: [Head]) -> List<(Int, Int, Int)> {
  suggested(Format(64).call_roll([a], heads, least_agreement: 1))
}

test "a tag that's worn blank is nobody's" {
  format = Format(each(9, 64, 256), each(65_535, eartag.iso_max_number, Int.max_value()))
  symbols: List<u8?> = [0, 1, 255, none]
  for symbol in symbols {
    reading = List.filled(format.symbol_count, symbol)
    expect format.shortlist(reading, format.lowest_threshold(reading)).candidates.is_empty()
  }
}

test "a blank tag with gaps is nobody's, even at the lowest threshold" (symbol: u8, seed: u32) {
  var rng = random.new(seed)
  format = Format(9 + rng.below(248), Int.max_value() >> rng.below(64))
  gaps = rng.float()
  var reading = List<u8?>()
  for _ in 0..format.symbol_count {
    reading.push(if rng.chance(gaps) { none } else { symbol })
  }

  expect format.shortlist(reading, format.lowest_threshold(reading)).candidates.is_empty()
}

test "a blank tag isn't suggested at 1, whichever symbol it reads" {
  reading = blank(u8(each(0..256)))
  expect suggested_at_1([head([reading])]).is_empty()
}

test "a blank tag isn't suggested, even as an animal with eight of that symbol" {
  // This is the product of x - r for eight roots r, so it's the most that a tag can repeat itself.
  var product: List<u8> = [1]
  for root in 0..8 {
    var next = [u8(0)] + product
    for at, coefficient in product { next[at] ^= plain.multiply(coefficient, u8(root)) }
    product = next
  }

  number = Int(product.be64(0) else never)
  format = Format(64, Int.max_value())
  expect format.encode(number).count(symbol => symbol == 0) == 8

  heads = [head([blank(0), blank(none)])]
  roll = format.call_roll([number], heads)
  expect roll.reports[0].verdict == :no_candidates and roll.suggestions.is_empty()
  expect format.call_roll([number], heads, least_agreement: each(0..10)) == roll
}

// A's tag starts with 2, so a pass that reads 2 everywhere agrees with it.
test "a head isn't suggested as an animal that only its blank pass agrees with" {
  expect suggested_at_1([head([blank(2), scrap(Format(64), [7, 9])])]).is_empty()
}

test "a head with a blank pass is suggested by its other passes alone" {
  heads = [head([blank(twice_in_a), pass(a, 1)])]
  expect suggested_at_1(heads) == [(0, a, 1)]
}

test "a blank head doesn't take away another head's suggestion" {
  expect suggested_at_1([head([scrap(Format(64), [2, 0])]), head([blank(2)])]) == [(0, a, 1)]
}

test "a blank head is no rival, and takes no animal out of another head's way" {
  blank_head = head([blank(twice_in_a)])
  beaten = Format(64).call_roll([a, b], [blank_head, head([torn(a, 3)])], least_agreement: 1)
  expect suggested(beaten) == [(1, a, 3)]

  // This agrees with A no better than the blank head does.
  matched = Format(64).call_roll([a, b], [blank_head, head([torn(a, 2)])], least_agreement: 1)
  expect suggested(matched) == [(1, a, 2)]

  // This fits A and B in one place each.
  tied = head([pass(a, 1)])
  expect Format(64).call_roll([a, b], [blank_head, tied], least_agreement: 1).suggestions.is_empty()
}

test "a pass with one stray symbol isn't blank" {
  var reading = blank(2)
  reading[63] = 3
  expect suggested_at_1([head([reading])]) == [(0, a, 1)]
}

test "two blank passes are blank, though one pass with both of their symbols isn't" {
  expect suggested_at_1([head([blank(2), blank(twice_in_a)])]).is_empty()
  halves = blank(2)[..32] + blank(twice_in_a)[32..]
  expect suggested_at_1([head([halves])]) == [(0, a, 1)]
}

test "one right symbol is enough at 1, unless it's the only symbol that's read" {
  expect suggested_at_1([head([pass(a, 1)])]) == [(0, a, 1)]
  expect suggested_at_1([head([torn(a, 1)])]).is_empty()
}

test "a blank pass is still refused for its size or the threshold" {
  expect Format(64).call_roll([a], [head([blank(2)[..63]])]) fails RefusedPass {
    head: 0,
    pass: 0,
    problem: :wrong_reading_size(64),
  }

  expect Format(64).call_roll([a], [head([blank(none), blank(2)])], 24) fails RefusedPass {
    head: 0,
    pass: 1,
    problem: :threshold_too_low(25),
  }
}
