// Polynomials in one variable over GF(256). Coefficients are listed from the constant term up.

import ./field { block_size, order }

// A fit through 256 points never has a higher degree than this in y.
pub const max_degree = 22

// powers[n][x] is x to the power n.
pub const powers: [[u8; order]; max_degree + 1] = power_table()

// Returns the polynomial's values at 0, 1 and so on, up to count - 1.
pub simd fn values(coefficients: [u8], count: Size) -> List<u8> {
  require coefficients.size <= max_degree + 1, count <= order
  claim result.size == count

  size = count.round_up(block_size)
  var sums = List.filled(size, u8(0))
  for n, coefficient in coefficients { field.add_scaled(edit sums, powers[n][..size], coefficient) }
  sums.truncate(count)
  sums
}

// Returns each root once, in ascending order.
pub fn roots(coefficients: [u8]) -> List<u8> {
  require coefficients.size <= max_degree + 1, coefficients.any(c => c != 0)

  degree = coefficients.find_last_where(c => c != 0) else panic("the polynomial is zero")
  if degree == 0 { return [] }
  if degree == 1 { return [field.divide(coefficients[0], coefficients[1])] }

  // The field is only eight vectors long, so trying all of it beats factoring.
  all = values(coefficients[..degree + 1], order)
  var found = List<u8>(), from: Size = 0
  while all[from..].find(0) is some(offset) {
    found.push(u8(from + offset))
    from += offset + 1
  }

  found
}

// Multiplies the polynomial by x - root. Its last coefficient has to be zero, to make room.
pub inline fn add_root(edit coefficients: [u8], root: u8) {
  require coefficients.size % block_size == 0

  var carry: u8 = 0
  for block in 0..coefficients.size / block_size {
    at = block * block_size
    lanes = field.load(coefficients, at)
    var product = field.scaled(lanes, root)
    for k in 0..block_size {
      product[k] ^= if k == 0 { carry } else { lanes[k - 1] }
    }

    for k in 0..block_size { coefficients[at + k] = product[k] }
    carry = lanes[block_size - 1]
  }
}

fn power_table() -> [[u8; order]; max_degree + 1] {
  var all = [[u8(1); order]; max_degree + 1]
  for n in 1..=max_degree {
    for x in 0..order { all[n][x] = field.multiply(all[n - 1][x], u8(x)) }
  }

  all
}
