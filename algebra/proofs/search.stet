// Why the search for roots never drops the branch that leads to one.

part of bivariate

// f is a root whose degree is at most the weight.
pub spec fn is_wanted(rows: [Row], weight: Int, f: [u8]) -> Bool {
  f.size == weight + 1 and is_root(rows, f)
}

spec fn Branch.leads_to(self, f: [u8]) -> Bool {
  @known.size <= f.size and @known == f[..@known.size] and is_root(@rest.rows, f[@known.size..])
}

spec fn is_ahead(branches: [Branch], f: [u8]) -> Bool {
  any branch in branches { branch.leads_to(f) }
}

// The round that looks for this power's coefficient has passed f on.
spec fn is_kept(longer: [Branch], found: [List<u8>], power: Int, f: [u8]) -> Bool {
  if power == f.size - 1 { found.has(f) } else { is_ahead(longer, f) }
}

// The branch can start the round that looks for this power's coefficient.
spec fn Branch.is_ready(self, power: Int, weight: Int) -> Bool {
  @known.size == power
    and @rest.rows.size <= polynomial.max_degree + 1
    and not is_zero(@rest.rows)
    and has_room(@rest.rows, weight - power)
}

spec fn are_ready(longer: [Branch], found: [List<u8>], power: Int, weight: Int) -> Bool {
  (every next in longer { next.is_ready(power + 1, weight) })
    and (power == weight or found.is_empty())
    and every root in found { root.size == weight + 1 }
}

proof fn next_coefficient_is_root(rows: [Row], constant_terms: [u8], f: [u8]) {
  require f.size > 0, constant_terms.size == rows.size
  require every j in 0..rows.size { constant_terms[j] == rows[j][0] }
  claim if is_root(rows, f) { polynomial.value_at(constant_terms, f[0]) == 0 }

  prove every j in 0..rows.size { polynomial.value_at(rows[j], 0) == rows[j][0] }
  prove with_x(rows, 0) == constant_terms
  prove polynomial.value_at(f, 0) == f[0]
}

proof fn rest_is_root(substituted: [Row], rows: [Row], f: [u8]) {
  require f.size > 0, is_root(rows, f)
  require every x: u8 {
    every y: u8 {
      value_at(substituted, x, y) == value_at(rows, x, f[0] ^ times(x, y))
    }
  }

  claim is_root(substituted, f[1..])
}

// The row is what's left of `before` once it's divided by x^power, with no remainder.
spec fn is_divided(row: Row, before: Row, power: Int) -> Bool {
  polynomial.is_shifted(before, row, power)
    and every i in row_size - power..row_size { row[i] == 0 }
}

proof fn power_is_not_zero(x: u8, n: Int) { claim x == 0 or polynomial.power_of(x, n) != 0 }

proof fn dividing_keeps_zeros(rows: [Row], before: [Row], power: Int, x: u8, y: u8) {
  require rows.size == before.size,
    every j in 0..rows.size { is_divided(rows[j], before[j], power) }
  claim if x != 0 and value_at(before, x, y) == 0 { value_at(rows, x, y) == 0 }

  factor = polynomial.power_of(x, power)
  prove every j in 0..rows.size { with_x(before, x)[j] == times(factor, with_x(rows, x)[j]) } by {
    polynomial.value_of_shifted(before[j], rows[j], power, x)
  }

  polynomial.value_of_multiple(with_x(before, x), with_x(rows, x), factor, y)
  power_is_not_zero(x, power)
}

// Q(x, f(x)) is still zero wherever x isn't, and that's at more points than its degree.
proof fn dividing_keeps_root(rows: [Row], before: [Row], power: Int, f: [u8]) {
  require rows.size == before.size,
    every j in 0..rows.size { is_divided(rows[j], before[j], power) }
  require f.size > 0, has_room(before, f.size - 1), is_root(before, f)
  claim is_root(rows, f)

  prove every x in 1..=row_size { value_at(rows, u8(x), polynomial.value_at(f, u8(x))) == 0 } by {
    dividing_keeps_zeros(rows, before, power, u8(x), polynomial.value_at(f, u8(x)))
  }

  enough_zeros_make_root(rows, f, row_size - 1, [false] + range_list(0, row_size).map(_ => true))
}
