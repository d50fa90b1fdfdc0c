import random
import ../tests/plain

fn plain_term_count(degree: Int, weight: Weight) -> Int {
  var count = 0
  for j in 0..=degree { count += max(0, degree - weight * j + 1) }
  count
}

test "every degree bound is the least that forces a fit, and the buffers have room for it" {
  for weight in 1..=7 {
    for points in 0..=order {
      bound = degree_bound(points, weight)
      expect plain_term_count(bound - 1, weight)
        <= points
        < plain_term_count(bound, weight)
        <= max_terms
      expect bound < row_size and bound / weight <= polynomial.max_degree
    }
  }
}

fn expect_a_fit(ys: [u8?], weight: Weight) {
  rows = fit(ys, weight).rows
  expect rows.any(row => row.any(coefficient => coefficient != 0))

  bound = degree_bound(ys.count(y => y is not none), weight)
  for j, row in rows {
    if row.find_last_where(c => c != 0) is some(i) { expect i + weight * j <= bound }
  }

  for x, observed in ys {
    y = observed else continue
    expect plain.evaluate(rows.map(row => plain.evaluate(row[..bound + 1], u8(x))), y) == 0
  }
}

test "a fit passes through every point" (weight: Weight, seed: u32) {
  var rng = random.new(seed)

  // With few distinct values, the polynomials often pass through a point already.
  alphabet = 1 << rng.below(9)
  gaps = rng.float()
  var ys = List<u8?>()
  for _ in 0..rng.below(order + 1) {
    ys.push(if rng.chance(gaps) { none } else { u8(rng.below(alphabet)) })
  }

  expect_a_fit(ys, weight)
}

test "a fit can have no points, or a whole number of blocks, or the whole field" {
  var rng = random.new(1)
  expect_a_fit(rng.bytes(each(0, 1, 31, 32, 33, order)).map(y => some(y)), each(1..8))
}
