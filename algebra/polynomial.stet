// Polynomials in one variable over GF(256). Coefficients are listed from the constant term up.

part proofs/polynomial

import ./field { block_size, order, times }

// A fit through 256 points never has a higher degree than this in y.
pub const max_degree = 22

// The build checks each entry, which is how a proof knows what the table holds.
pub type PowerTable = [[u8; order]; max_degree + 1] where holds_powers(it)

// powers[n][x] is x to the power n.
pub const powers: PowerTable = power_table()

// What the claims mean by a polynomial's value, which is Horner's rule.
pub spec fn value_at(p: [u8], x: u8) -> u8 {
  if p.size == 0 { 0 } else { p[0] ^ times(x, value_at(p[1..], x)) }
}

pub spec fn power_of(x: u8, n: Int) -> u8 {
  if n <= 0 { 1 } else { times(power_of(x, n - 1), x) }
}

pub spec fn is_zero(p: [u8]) -> Bool {
  every i in 0..p.size { p[i] == 0 }
}

// Returns the polynomial's values at 0, 1 and so on, up to count - 1.
pub simd fn values(coefficients: [u8], count: Size) -> List<u8> {
  require coefficients.size <= max_degree + 1, count <= order
  claim result.size == count
  claim every x in 0..count { result[x] == value_at(coefficients, u8(x)) }

  size = count.round_up(block_size)
  var sums = List.filled(size, u8(0))
  for n, coefficient in coefficients {
    invariant every x in 0..size { sums[x] == value_at(coefficients[..n], u8(x)) }

    field.add_scaled(edit sums, powers[n][..size], coefficient)
    prove every x in 0..size { sums[x] == value_at(coefficients[..n + 1], u8(x)) } by {
      table_holds_power(u8(x), n)
      value_with_next_term(coefficients, n, u8(x))
    }
  }

  sums.truncate(count)
  sums
}

// Returns each root once, in ascending order.
pub fn roots(coefficients: [u8]) -> List<u8> {
  require coefficients.size <= max_degree + 1, coefficients.any(c => c != 0)
  claim every x: u8 { result.has(x) == (value_at(coefficients, x) == 0) }

  degree = coefficients.find_last_where(c => c != 0) else never
  prove every x: u8 {
    value_at(coefficients, x) == value_at(coefficients[..degree + 1], x)
  } by {
    leading_zeros_add_nothing(coefficients, degree + 1, x)
  }

  if degree == 0 { return [] }
  if degree == 1 {
    root = field.divide(coefficients[0], coefficients[1])
    prove every x: u8 { (value_at(coefficients[..2], x) == 0) == (x == root) } by {
      line_has_one_root(coefficients[..2], root, x)
    }

    return [root]
  }

  // The field is only eight vectors long, so trying all of it beats factoring.
  all = values(coefficients[..degree + 1], order)
  var found = List<u8>(), from: Size = 0
  while all[from..].find(0) is some(offset) {
    invariant every x: u8 { found.has(x) == (x < from and all[x] == 0) }

    found.push(u8(from + offset))
    from += offset + 1
  }

  found
}

// Multiplies the polynomial by x - root. Its last coefficient has to be zero, to make room.
pub inline fn add_root(edit coefficients: [u8], root: u8) {
  require coefficients.size % block_size == 0
  claim every i in 0..coefficients.size {
    coefficients[i] == times(root, (old coefficients)[i]) ^ below(old coefficients, i)
  }

  var carry: u8 = 0
  for block in 0..coefficients.size / block_size {
    invariant carry == below(old coefficients, block * block_size)

    invariant every i in block * block_size..coefficients.size {
      coefficients[i] == (old coefficients)[i]
    }

    at = block * block_size
    lanes = field.load(coefficients, at)
    var product = field.scaled(lanes, root)
    for k in 0..block_size {
      product[k] ^= if k == 0 { carry } else { lanes[k - 1] }
    }

    for k in 0..block_size { coefficients[at + k] = product[k] }
    carry = lanes[block_size - 1]
  }
}

// The coefficient that multiplying by x moves to the power i.
pub spec fn below(p: [u8], i: Int) -> u8 {
  if 0 < i <= p.size { p[i - 1] } else { 0 }
}

fn power_table() -> [[u8; order]; max_degree + 1] {
  var all = [[u8(1); order]; max_degree + 1]
  for n in 1..=max_degree {
    for x in 0..order { all[n][x] = field.multiply(all[n - 1][x], u8(x)) }
  }

  all
}

fn holds_powers(table: [[u8; order]; max_degree + 1]) -> Bool {
  every x in 0..order {
    table[0][x] == 1
      and every n in 1..=max_degree { table[n][x] == field.multiply(table[n - 1][x], u8(x)) }
  }
}
