// Why a polynomial that agrees with enough of a fit's points is a root of the fit.

part of bivariate

// Q(x, f(x)) as a polynomial in x, for a Q whose weighted degree is at most this one.
spec fn composed(rows: [Row], f: [u8], degree: Int) -> [u8] {
  require f.size > 0
  claim result.size <= max(degree + 1, 0)

  if rows.size == 0 { return [] }
  higher = polynomial.product(f, composed(rows[1..], f, degree - (f.size - 1)))
  polynomial.plus_scaled(rows[0][..min(max(degree + 1, 0), row_size)], higher, 1)
}

proof fn value_of_composed(rows: [Row], f: [u8], degree: Int, x: u8) {
  require f.size > 0, is_within(rows, f.size - 1, degree)
  claim polynomial.value_at(composed(rows, f, degree), x)
    == value_at(rows, x, polynomial.value_at(f, x))

  if rows.size > 0 {
    size = min(max(degree + 1, 0), row_size)
    rest = composed(rows[1..], f, degree - (f.size - 1))
    value_of_composed(rows[1..], f, degree - (f.size - 1), x)
    polynomial.value_of_product(f, rest, x)
    polynomial.value_of_plus_scaled(rows[0][..size], polynomial.product(f, rest), 1, x)
    polynomial.leading_zeros_add_nothing(rows[0], size, x)
    prove with_x(rows, x)[1..] == with_x(rows[1..], x)
  }
}

// Sudan's theorem. Q(x, f(x)) can't have more roots than its degree, unless it's zero.
pub proof fn enough_zeros_make_root(rows: [Row], f: [u8], degree: Int, is_zero_at: [Bool]) {
  require f.size > 0, is_within(rows, f.size - 1, degree)
  require is_zero_at.size <= field.order, is_zero_at.count(marked => marked) > degree
  require every x in 0..is_zero_at.size {
    if is_zero_at[x] { value_at(rows, u8(x), polynomial.value_at(f, u8(x))) == 0 }
  }

  claim is_root(rows, f)

  p = composed(rows, f, degree)
  prove every x: u8 {
    polynomial.value_at(p, x) == value_at(rows, x, polynomial.value_at(f, x))
  } by {
    value_of_composed(rows, f, degree, x)
  }

  polynomial.too_many_roots(p, is_zero_at)
  prove every x: u8 { polynomial.value_at(p, x) == 0 } by { polynomial.value_of_zero(p, x) }
}
