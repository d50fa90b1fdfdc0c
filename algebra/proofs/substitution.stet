// Why synthetic division and a shift of each row replace y by c + x y.

part of bivariate

// Horner's rule, which multiplies by y in its first `done` steps and in step `at`, and by y + c in
// the others. Each step of a synthetic division moves `at` down by one, and keeps this value.
spec fn mixed_value(p: [u8], y: u8, c: u8, done: Int, at: Int) -> u8 {
  decreases p.size

  if p.size == 0 { return 0 }
  factor = if done > 0 or at == 0 { y } else { y ^ c }
  p[0] ^ times(factor, mixed_value(p[1..], y, c, done - 1, at - 1))
}

proof fn mixed_at_first(p: [u8], y: u8, c: u8, done: Int, at: Int) {
  require done <= 0, at < 0 or at == p.size - 1
  decreases p.size
  claim mixed_value(p, y, c, done, at) == polynomial.value_at(p, y ^ c)

  if p.size > 0 { mixed_at_first(p[1..], y, c, done - 1, at - 1) }
}

proof fn mixed_at_last(p: [u8], y: u8, c: u8, done: Int, at: Int) {
  require done >= p.size
  decreases p.size
  claim mixed_value(p, y, c, done, at) == polynomial.value_at(p, y)

  if p.size > 0 { mixed_at_last(p[1..], y, c, done - 1, at - 1) }
}

proof fn mixed_between_divisions(p: [u8], y: u8, c: u8, done: Int) {
  decreases p.size
  claim mixed_value(p, y, c, done, done) == mixed_value(p, y, c, done + 1, p.size - 1)

  if p.size > 0 { mixed_between_divisions(p[1..], y, c, done - 1) }
}

proof fn y_moves_down(low: u8, high: u8, rest: u8, y: u8, c: u8) {
  claim (low ^ times(c, high)) ^ times(y, high ^ times(y ^ c, rest))
    == low ^ times(y ^ c, high ^ times(y, rest))

  field.times_distributes(y, high, times(y ^ c, rest))
  field.times_distributes(y ^ c, high, times(y, rest))
  field.times_distributes(high, y, c)
  field.factors_swap(y, y ^ c, rest)
}

proof fn mixed_after_step(after: [u8], p: [u8], y: u8, c: u8, done: Int, j: Int) {
  require 0 < j < p.size == after.size, done < j
  require after[j - 1] == p[j - 1] ^ times(c, p[j])
  require every k in 0..p.size { k == j - 1 or after[k] == p[k] }
  decreases p.size
  claim mixed_value(after, y, c, done, j - 1) == mixed_value(p, y, c, done, j)

  if j > 1 {
    mixed_after_step(after[1..], p[1..], y, c, done - 1, j - 1)
  } else {
    rest = p[1..][1..]
    mixed_at_first(rest, y, c, done - 2, -1)
    mixed_at_first(rest, y, c, done - 2, -2)
    value = polynomial.value_at(rest, y ^ c)
    prove mixed_value(p[1..], y, c, done - 1, -1) == p[1] ^ times(y ^ c, value)
    y_moves_down(p[0], p[1], value, y, c)
  }
}

spec fn is_partly_divided(rows: [Row], original: [Row], c: u8, done: Int, at: Int) -> Bool {
  opaque

  every x: u8 {
    every y: u8 {
      mixed_value(with_x(rows, x), y, c, done, at) == value_at(original, x, y ^ c)
    }
  }
}

// The rows haven't become zero, or gained a higher weighted degree.
spec fn keeps_shape(rows: [Row], original: [Row]) -> Bool {
  rows.size == original.size and (not is_zero(rows) or is_zero(original)) and every weight: Weight {
    if has_room(original, weight) { has_room(rows, weight) }
  }
}

// Row j - 1 has had c times row j added to it.
spec fn is_division_step(rows: [Row], before: [Row], c: u8, j: Int) -> Bool {
  0 < j < rows.size == before.size
    and (every i in 0..row_size { rows[j - 1][i] == before[j - 1][i] ^ times(c, before[j][i]) })
    and every k in 0..rows.size { k == j - 1 or rows[k] == before[k] }
}

proof fn division_keeps_shape(rows: [Row], before: [Row], original: [Row], c: u8, j: Int) {
  require is_division_step(rows, before, c, j), keeps_shape(before, original)
  claim keeps_shape(rows, original)
}

proof fn division_goes_on(rows: [Row], before: [Row], original: [Row], c: u8, done: Int, j: Int) {
  require is_division_step(rows, before, c, j), done < j
  require is_partly_divided(before, original, c, done, j)
  claim is_partly_divided(rows, original, c, done, j - 1)

  prove every x: u8 {
    every y: u8 {
      mixed_value(with_x(rows, x), y, c, done, j - 1)
        == mixed_value(with_x(before, x), y, c, done, j)
    }
  } by {
    polynomial.value_of_sum(rows[j - 1], before[j - 1], before[j], c, x)
    mixed_after_step(with_x(rows, x), with_x(before, x), y, c, done, j)
  }
}

proof fn division_starts_again(rows: [Row], original: [Row], c: u8, done: Int) {
  require is_partly_divided(rows, original, c, done, done)
  claim is_partly_divided(rows, original, c, done + 1, rows.size - 1)

  prove every x: u8 {
    every y: u8 {
      mixed_value(with_x(rows, x), y, c, done + 1, rows.size - 1)
        == mixed_value(with_x(rows, x), y, c, done, done)
    }
  } by {
    mixed_between_divisions(with_x(rows, x), y, c, done)
  }
}

proof fn division_ends(rows: [Row], original: [Row], c: u8) {
  require is_partly_divided(rows, original, c, rows.size, rows.size - 1)
  claim every x: u8 {
    every y: u8 { value_at(rows, x, y) == value_at(original, x, y ^ c) }
  } by {
    mixed_at_last(with_x(rows, x), y, c, rows.size, rows.size - 1)
  }
}

proof fn shifted_rows_replace_y(rows: [Row], before: [Row]) {
  require rows.size == before.size, has_room(before, 1)
  require every j in 0..rows.size { polynomial.is_shifted(rows[j], before[j], j) }
  claim if is_zero(rows) { is_zero(before) }

  claim every weight: Weight {
    if has_room(before, weight) { has_room(rows, weight - 1) }
  }

  claim every x: u8 {
    every y: u8 { value_at(rows, x, y) == value_at(before, x, times(x, y)) }
  } by {
    prove every j in 0..rows.size {
      with_x(rows, x)[j] == times(polynomial.power_of(x, j), with_x(before, x)[j])
    } by {
      polynomial.value_of_shifted(rows[j], before[j], j, x)
    }

    polynomial.value_of_stretched(with_x(rows, x), with_x(before, x), 0, x, y)
  }
}
