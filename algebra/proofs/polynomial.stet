// What a polynomial's coefficients say about its values.

part of polynomial

pub proof fn table_holds_power(x: u8, n: Int) {
  require 0 <= n <= max_degree
  claim powers[n][x] == power_of(x, n)

  if n > 0 { table_holds_power(x, n - 1) }
}

pub proof fn value_of_zero(p: [u8], x: u8) {
  require is_zero(p)
  claim value_at(p, x) == 0
}

pub proof fn value_in_two_parts(p: [u8], n: Int, x: u8) {
  require 0 <= n <= p.size
  claim value_at(p, x) == value_at(p[..n], x) ^ times(power_of(x, n), value_at(p[n..], x))

  if n > 0 {
    value_in_two_parts(p[1..], n - 1, x)
    high = value_at(p[n..], x)
    prove p[1..][..n - 1] == p[..n][1..], p[1..][n - 1..] == p[n..]
    field.times_distributes(x, value_at(p[..n][1..], x), times(power_of(x, n - 1), high))
    field.times_associates(x, power_of(x, n - 1), high)
    field.times_commutes(x, power_of(x, n - 1))
  }
}

pub proof fn value_with_next_term(p: [u8], n: Int, x: u8) {
  require 0 <= n < p.size
  claim value_at(p[..n + 1], x) == value_at(p[..n], x) ^ times(p[n], power_of(x, n))

  value_in_two_parts(p[..n + 1], n, x)
  prove value_at(p[..n + 1][n..], x) == p[n]
  field.times_commutes(p[n], power_of(x, n))
}

pub proof fn leading_zeros_add_nothing(p: [u8], n: Int, x: u8) {
  require 0 <= n <= p.size, every i in n..p.size { p[i] == 0 }
  claim value_at(p, x) == value_at(p[..n], x)

  value_in_two_parts(p, n, x)
  value_of_zero(p[n..], x)
}

proof fn line_has_one_root(p: [u8], root: u8, x: u8) {
  require p.size == 2, p[1] != 0, times(root, p[1]) == p[0]
  claim (value_at(p, x) == 0) == (x == root)

  prove value_at(p[1..], x) == p[1]

  field.times_distributes(p[1], root, x)
}
