// What a polynomial's coefficients say about its values.

part of polynomial

pub proof fn table_holds_power(x: u8, n: Int) {
  require 0 <= n <= max_degree
  claim powers[n][x] == power_of(x, n)

  if n > 0 { table_holds_power(x, n - 1) }
}

pub proof fn value_of_zero(p: [u8], x: u8) {
  require is_zero(p)
  claim value_at(p, x) == 0
}

pub proof fn value_in_two_parts(p: [u8], n: Int, x: u8) {
  require 0 <= n <= p.size
  claim value_at(p, x) == value_at(p[..n], x) ^ times(power_of(x, n), value_at(p[n..], x))

  if n > 0 {
    value_in_two_parts(p[1..], n - 1, x)
    high = value_at(p[n..], x)
    prove p[1..][..n - 1] == p[..n][1..], p[1..][n - 1..] == p[n..]
    field.times_distributes(x, value_at(p[..n][1..], x), times(power_of(x, n - 1), high))
    field.times_associates(x, power_of(x, n - 1), high)
    field.times_commutes(x, power_of(x, n - 1))
  }
}

pub proof fn value_with_next_term(p: [u8], n: Int, x: u8) {
  require 0 <= n < p.size
  claim value_at(p[..n + 1], x) == value_at(p[..n], x) ^ times(p[n], power_of(x, n))

  value_in_two_parts(p[..n + 1], n, x)
  prove value_at(p[..n + 1][n..], x) == p[n]
  field.times_commutes(p[n], power_of(x, n))
}

pub proof fn leading_zeros_add_nothing(p: [u8], n: Int, x: u8) {
  require 0 <= n <= p.size, every i in n..p.size { p[i] == 0 }
  claim value_at(p, x) == value_at(p[..n], x)
}

proof fn line_has_one_root(p: [u8], root: u8, x: u8) {
  require p.size == 2, p[1] != 0, times(root, p[1]) == p[0]
  claim (value_at(p, x) == 0) == (x == root)

  prove value_at(p[1..], x) == p[1]

  field.times_distributes(p[1], root, x)
}

// The quotient of p and x - r.
spec fn quotient(p: [u8], r: u8) -> [u8] {
  claim result.size == max(p.size - 1, 0)

  if p.size <= 1 { [] } else { [value_at(p[1..], r)] + quotient(p[1..], r) }
}

proof fn division_step(constant: u8, first: u8, rest: u8, r: u8, x: u8) {
  claim constant ^ times(x, first ^ times(x ^ r, rest))
    == (constant ^ times(r, first)) ^ times(x ^ r, first ^ times(x, rest))

  field.times_distributes(x, first, times(x ^ r, rest))
  field.times_distributes(x ^ r, first, times(x, rest))
  field.times_distributes(first, x, r)
  field.factors_swap(x, x ^ r, rest)
}

proof fn remainder_is_value(p: [u8], r: u8, x: u8) {
  claim value_at(p, x) == value_at(p, r) ^ times(x ^ r, value_at(quotient(p, r), x))

  if p.size > 1 {
    remainder_is_value(p[1..], r, x)
    first = value_at(p[1..], r)
    rest = value_at(quotient(p[1..], r), x)
    division_step(p[0], first, rest, r, x)
  } else if p.size == 1 {
    prove value_at(p[1..], x) == 0, value_at(p[1..], r) == 0
  }
}

proof fn zero_by_its_quotient(p: [u8], r: u8) {
  require is_zero(quotient(p, r)), value_at(p, r) == 0
  claim is_zero(p)

  if p.size > 1 { zero_by_its_quotient(p[1..], r) }
}

// A polynomial with as many roots as coefficients is zero.
pub proof fn too_many_roots(p: [u8], is_root: [Bool]) {
  require is_root.size <= order, is_root.count(marked => marked) >= p.size
  require every x in 0..is_root.size {
    if is_root[x] { value_at(p, u8(x)) == 0 }
  }

  decreases is_root.size
  claim is_zero(p)

  if is_root.size > 0 and p.size > 0 {
    r = is_root.size - 1
    if is_root[r] {
      prove every x in 0..r {
        if is_root[x] { value_at(quotient(p, u8(r)), u8(x)) == 0 }
      } by {
        remainder_is_value(p, u8(r), u8(x))
      }

      too_many_roots(quotient(p, u8(r)), is_root[..r])
      zero_by_its_quotient(p, u8(r))
    } else {
      too_many_roots(p, is_root[..r])
    }
  }
}

// p + factor * q.
pub spec fn plus_scaled(p: [u8], q: [u8], factor: u8) -> [u8] {
  decreases q.size
  claim result.size == max(p.size, q.size)

  if q.size == 0 { return p }
  [(p.first() else 0) ^ times(factor, q[0])] + plus_scaled(p[min(1, p.size)..], q[1..], factor)
}

// One step of Horner's rule keeps a sum a sum.
proof fn sum_step(a: u8, a_rest: u8, b: u8, b_rest: u8, factor: u8, x: u8) {
  claim (a ^ times(factor, b)) ^ times(x, a_rest ^ times(factor, b_rest))
    == (a ^ times(x, a_rest)) ^ times(factor, b ^ times(x, b_rest))

  field.times_distributes(x, a_rest, times(factor, b_rest))
  field.times_distributes(factor, b, times(x, b_rest))
  field.factors_swap(x, factor, b_rest)
}

pub proof fn value_of_plus_scaled(p: [u8], q: [u8], factor: u8, x: u8) {
  decreases q.size
  claim value_at(plus_scaled(p, q, factor), x) == value_at(p, x) ^ times(factor, value_at(q, x))

  if q.size > 0 {
    rest = p[min(1, p.size)..]
    value_of_plus_scaled(rest, q[1..], factor, x)
    prove plus_scaled(p, q, factor)[1..] == plus_scaled(rest, q[1..], factor)
    prove value_at(p, x) == (p.first() else 0) ^ times(x, value_at(rest, x))
    sum_step(p.first() else 0, value_at(rest, x), q[0], value_at(q[1..], x), factor, x)
  }
}

pub spec fn product(p: [u8], q: [u8]) -> [u8] {
  claim result.size == if p.size == 0 or q.size == 0 { 0 } else { p.size + q.size - 1 }

  if p.size == 0 or q.size == 0 { [] } else { plus_scaled([0] + product(p[1..], q), q, p[0]) }
}

pub proof fn value_of_product(p: [u8], q: [u8], x: u8) {
  claim value_at(product(p, q), x) == times(value_at(p, x), value_at(q, x))

  if p.size > 0 and q.size > 0 {
    shifted: [u8] = [0] + product(p[1..], q)
    value_of_product(p[1..], q, x)
    value_of_plus_scaled(shifted, q, p[0], x)
    field.times_distributes(value_at(q, x), p[0], times(x, value_at(p[1..], x)))
  }
}

pub proof fn value_of_sum(sum: [u8], p: [u8], q: [u8], factor: u8, x: u8) {
  require sum.size == p.size == q.size
  require every i in 0..sum.size { sum[i] == p[i] ^ times(factor, q[i]) }
  claim value_at(sum, x) == value_at(p, x) ^ times(factor, value_at(q, x))

  if sum.size > 0 {
    value_of_sum(sum[1..], p[1..], q[1..], factor, x)
    sum_step(p[0], value_at(p[1..], x), q[0], value_at(q[1..], x), factor, x)
  }
}

pub proof fn value_of_multiple(multiple: [u8], p: [u8], factor: u8, x: u8) {
  require multiple.size == p.size, every i in 0..p.size { multiple[i] == times(factor, p[i]) }
  claim value_at(multiple, x) == times(factor, value_at(p, x))

  if p.size > 0 {
    value_of_multiple(multiple[1..], p[1..], factor, x)
    sum_step(0, 0, p[0], value_at(p[1..], x), factor, x)
  }
}

// Each coefficient of p is moved up by n places, and any that don't fit are dropped.
pub spec fn is_shifted(shifted: [u8], p: [u8], n: Int) -> Bool {
  0 <= n <= p.size == shifted.size and every i in 0..p.size {
    shifted[i] == if i < n { 0 } else { p[i - n] }
  }
}

pub proof fn value_of_shifted(shifted: [u8], p: [u8], n: Int, x: u8) {
  require is_shifted(shifted, p, n), every i in p.size - n..p.size { p[i] == 0 }
  claim value_at(shifted, x) == times(power_of(x, n), value_at(p, x))

  value_in_two_parts(shifted, n, x)
  value_of_zero(shifted[..n], x)
  prove shifted[n..] == p[..p.size - n]
  leading_zeros_add_nothing(p, p.size - n, x)
}

// Multiplying coefficient j by x^j replaces y by x y.
pub proof fn value_of_stretched(stretched: [u8], p: [u8], n: Int, x: u8, y: u8) {
  require n >= 0, stretched.size == p.size
  require every j in 0..p.size { stretched[j] == times(power_of(x, n + j), p[j]) }
  decreases p.size
  claim value_at(stretched, y) == times(power_of(x, n), value_at(p, times(x, y)))

  if p.size > 0 {
    value_of_stretched(stretched[1..], p[1..], n + 1, x, y)
    rest = value_at(p[1..], times(x, y))
    field.factors_swap(y, power_of(x, n), times(x, rest))
    field.factors_swap(y, x, rest)
    field.times_associates(x, y, rest)
    field.times_distributes(power_of(x, n), p[0], times(times(x, y), rest))
  }
}

pub proof fn value_of_one_term(p: [u8], n: Int, x: u8) {
  require 0 <= n < p.size, every i in 0..p.size { i == n or p[i] == 0 }
  claim value_at(p, x) == times(p[n], power_of(x, n))

  leading_zeros_add_nothing(p, n + 1, x)
  value_with_next_term(p, n, x)
  value_of_zero(p[..n], x)
}

pub proof fn value_with_root(raised: [u8], p: [u8], root: u8, x: u8) {
  require raised.size == p.size > 0, p[p.size - 1] == 0
  require every i in 0..p.size { raised[i] == times(root, p[i]) ^ below(p, i) }
  claim value_at(raised, x) == times(x ^ root, value_at(p, x))

  shifted: [u8] = [0] + p[..p.size - 1]
  value_of_shifted(shifted, p, 1, x)
  value_of_sum(raised, shifted, p, root, x)
  prove power_of(x, 1) == x
  field.times_distributes(value_at(p, x), x, root)
}
