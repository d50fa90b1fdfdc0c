// The lemmas that tie numbers and tags to polynomials.

part of eartag

proof fn last_bytes_are_big_endian(number: u64, count: Int) {
  require 0 <= count <= 8
  claim number.be_bytes()[8 - count..] == big_endian_bytes(number, count)
}

// Whether the reading has the number's symbol, at each position.
spec fn Format.matches(self, number: Int, reading: [u8?]) -> [Bool] {
  require number >= 0
  claim result.size == reading.size
  claim every at in 0..reading.size { result[at] == (reading[at] == some(@symbol(number, at))) }
  claim result.count(marked => marked) == @true_agreement(number, reading)

  range_list(0, reading.size).map(at => reading[at] == some(@symbol(number, at)))
}

// Adding the blank's symbol to a tag's polynomial gives it a root wherever the two agree. It still
// has its leading 1, so there are at most k of those.
internal proof fn blank_agrees_little(format: Format, number: Int, reading: [u8?]) {
  require number >= 0, reading.size <= max_symbol_count, is_blank(reading)
  claim format.true_agreement(number, reading) <= byte_count(format.max_number)

  if format.true_agreement(number, reading) > format.number_bytes {
    if reading.first_where(symbol => symbol is not none) is some(some(blank)) {
      p = format.coefficients(number)
      moved = [p[0] ^ blank] + p[1..]
      prove moved[1..] == p[1..], moved[format.number_bytes] == 1
      polynomial.too_many_roots(moved, format.matches(number, reading))
    }
  }
}

proof fn byte_count_is_enough(max_number: Int) {
  decreases max(max_number, 0)
  claim max_number < pow256(byte_count(max_number))

  if max_number >= 256 * 256 { byte_count_is_enough(max_number / 256) }
}

proof fn same_gaps_count_alike(a: [u8?], b: [u8?]) {
  require a.size == b.size, every x in 0..a.size { (a[x] is none) == (b[x] is none) }
  claim readable_count(a) == readable_count(b)
}

// Wherever the reading has a number's symbol, its bytes give a polynomial that meets the fit's
// point.
proof fn number_is_root(
  format: Format,
  number: Int,
  reading: [u8?],
  points: [u8?],
  fit: [bivariate.Row],
) {
  spec k = format.number_bytes
  spec bound = interpolation.degree_bound(readable_count(points), k - 1)

  require number >= 0, points.size == reading.size == format.symbol_count
  require every x in 0..points.size {
    points[x] == reading[x].map(symbol => symbol ^ polynomial.powers[k][x])
  }

  require format.is_high_enough(format.true_agreement(number, reading), readable_count(reading))
  require bivariate.is_within(fit, k - 1, bound)
  require every x in 0..points.size {
    if points[x] is some(y) { bivariate.value_at(fit, u8(x), y) == 0 }
  }

  claim bivariate.is_root(fit, big_endian_bytes(number, k))

  bytes = big_endian_bytes(number, k)
  matches = format.matches(number, reading)
  prove format.coefficients(number)[..k] == bytes
  prove format.coefficients(number)[..k + 1] == format.coefficients(number)
  prove every x in 0..points.size {
    if matches[x] { points[x] == some(polynomial.value_at(bytes, u8(x))) }
  } by {
    polynomial.table_holds_power(u8(x), k)
    polynomial.value_with_next_term(format.coefficients(number), k, u8(x))
  }

  same_gaps_count_alike(points, reading)
  interpolation.terms_grow(format.true_agreement(number, reading) - 1, bound - 1, k - 1)
  bivariate.enough_zeros_make_root(fit, bytes, bound, matches)
}

// Two tags can't agree in k places, since the difference of their polynomials has k coefficients.
internal proof fn tags_differ(format: Format, animal: Int, other: Int, reading: [u8?]) {
  spec k = byte_count(format.max_number)

  require 0 <= animal <= format.max_number, 0 <= other <= format.max_number
  require reading.size <= 256, every at, symbol in reading { symbol == format.symbol(animal, at) }

  claim other == animal or format.true_agreement(other, reading) < k

  if format.true_agreement(other, reading) >= k {
    a = format.coefficients(animal)
    b = format.coefficients(other)
    difference = range_list(0, k + 1).map(i => a[i] ^ b[i])
    matches = format.matches(other, reading)
    prove a.size == k + 1, b.size == k + 1, a[k] == 1, b[k] == 1
    prove every i in 0..=k { difference[i] == a[i] ^ b[i] }
    prove difference[k] == 0
    prove every x in 0..reading.size {
      if matches[x] { polynomial.value_at(difference[..k], u8(x)) == 0 }
    } by {
      prove reading[x] == some(format.symbol(animal, x))
      prove reading[x] == some(format.symbol(other, x))
      prove polynomial.value_at(a, u8(x)) == polynomial.value_at(b, u8(x))
      polynomial.value_of_sum(difference, a, b, 1, u8(x))
      prove polynomial.value_at(difference, u8(x)) == 0
      polynomial.leading_zeros_add_nothing(difference, k, u8(x))
    }

    polynomial.too_many_roots(difference[..k], matches)
    prove every i in 0..k { difference[..k][i] == a[i] ^ b[i] }
    prove big_endian_bytes(animal, k) == big_endian_bytes(other, k)
    byte_count_is_enough(format.max_number)
  }
}

// Whether two tags differ by exactly these bits, at each position.
spec fn Format.differs_by(self, animal: Int, other: Int, bits: u8) -> [Bool] {
  require animal >= 0, other >= 0
  claim result.size == @symbol_count
  claim every at in 0..@symbol_count {
    result[at] == (@symbol(other, at) == @symbol(animal, at) ^ bits)
  }

  range_list(0, @symbol_count).map(at => @symbol(other, at) == @symbol(animal, at) ^ bits)
}

// If two tags differ by the same bits in k places, then only their constant terms can differ.
proof fn same_difference_is_constant(format: Format, animal: Int, other: Int, bits: u8) {
  spec k = byte_count(format.max_number)
  spec a = big_endian_bytes(animal, k)
  spec b = big_endian_bytes(other, k)

  require animal >= 0, other >= 0
  require format.differs_by(animal, other, bits).count(marked => marked) >= k

  claim a[1..] == b[1..]

  sum = range_list(0, k).map(i => a[i] ^ b[i])
  moved = [sum[0] ^ bits] + sum[1..]
  marks = format.differs_by(animal, other, bits)
  prove every i in 0..k { sum[i] == a[i] ^ b[i] }
  prove moved[1..] == sum[1..]
  prove format.coefficients(animal)[..k] == a, format.coefficients(other)[..k] == b
  prove format.coefficients(animal)[..k + 1] == format.coefficients(animal)
  prove format.coefficients(other)[..k + 1] == format.coefficients(other)
  prove every x in 0..marks.size {
    if marks[x] { polynomial.value_at(moved, u8(x)) == 0 }
  } by {
    polynomial.value_with_next_term(format.coefficients(animal), k, u8(x))
    polynomial.value_with_next_term(format.coefficients(other), k, u8(x))
    prove polynomial.value_at(b, u8(x)) == polynomial.value_at(a, u8(x)) ^ bits
    polynomial.value_of_sum(sum, a, b, 1, u8(x))
    prove polynomial.value_at(sum, u8(x)) == bits
  }

  polynomial.too_many_roots(moved, marks)
  prove every i in 1..k { moved[i] == a[i] ^ b[i] }
  prove every i in 1..k { a[i] == b[i] }
}

proof fn count_of_either(marks: [Bool], a: [Bool], b: [Bool]) {
  require marks.size == a.size == b.size, every x in 0..marks.size { not marks[x] or a[x] or b[x] }
  decreases marks.size
  claim marks.count(marked => marked) <= a.count(marked => marked) + b.count(marked => marked)

  if marks.size > 0 {
    last = marks.size - 1
    count_of_either(marks[..last], a[..last], b[..last])
  }
}

proof fn same_last_bytes_are_far_apart(a: Int, b: Int, k: Int) {
  require a >= 0, b >= 0, k >= 1, big_endian_bytes(a, k)[1..] == big_endian_bytes(b, k)[1..]
  decreases k
  claim a == b or (a - b).abs() >= pow256(k - 1)

  if k > 1 { same_last_bytes_are_far_apart(a / 256, b / 256, k - 1) }
}

// Each symbol is either as it was or flipped. A tag that has k of either kind differs from the
// animal's by a constant.
internal proof fn flips_favor_no_neighbor(
  format: Format,
  animal: Int,
  other: Int,
  bits: u8,
  reading: [u8?],
) {
  spec k = byte_count(format.max_number)

  require animal >= 0, other >= 0, format.has_only_flips(animal, bits, reading)
  require format.true_agreement(other, reading) >= 2 * k - 1

  claim other == animal or (other - animal).abs() >= pow256(k - 1)

  kept = format.differs_by(animal, other, 0)
  count_of_either(format.matches(other, reading), kept, format.differs_by(animal, other, bits))
  difference: u8 = if kept.count(marked => marked) >= k { 0 } else { bits }
  same_difference_is_constant(format, animal, other, difference)
  same_last_bytes_are_far_apart(animal, other, k)
}
