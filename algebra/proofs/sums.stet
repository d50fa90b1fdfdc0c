// The values of the polynomials that a fit builds.

part of bivariate

pub proof fn value_of_power_of_y(rows: [Row], n: Int, x: u8, y: u8) {
  require 0 <= n < rows.size
  require every j in 0..rows.size {
    every i in 0..row_size {
      rows[j][i] == if j == n and i == 0 { 1 } else { 0 }
    }
  }

  claim value_at(rows, x, y) == polynomial.power_of(y, n)

  prove every j in 0..rows.size { with_x(rows, x)[j] == rows[j][0] } by {
    polynomial.value_of_one_term(rows[j], 0, x)
  }

  polynomial.value_of_one_term(with_x(rows, x), n, y)
}

// sum is p + factor * q.
pub spec fn is_sum(sum: [Row], p: [Row], q: [Row], factor: u8) -> Bool {
  sum.size == p.size == q.size and every j in 0..sum.size {
    every i in 0..row_size { sum[j][i] == p[j][i] ^ times(factor, q[j][i]) }
  }
}

pub proof fn value_of_sum(sum: [Row], p: [Row], q: [Row], factor: u8, x: u8, y: u8) {
  require is_sum(sum, p, q, factor)
  claim value_at(sum, x, y) == value_at(p, x, y) ^ times(factor, value_at(q, x, y))

  prove every j in 0..sum.size {
    with_x(sum, x)[j] == with_x(p, x)[j] ^ times(factor, with_x(q, x)[j])
  } by {
    polynomial.value_of_sum(sum[j], p[j], q[j], factor, x)
  }

  polynomial.value_of_sum(with_x(sum, x), with_x(p, x), with_x(q, x), factor, y)
}

// raised is (x - root) * p.
pub spec fn has_added_root(raised: [Row], p: [Row], root: u8) -> Bool {
  raised.size == p.size
    and (every j in 0..p.size { p[j][row_size - 1] == 0 })
    and every j in 0..p.size {
      every i in 0..row_size {
        raised[j][i] == times(root, p[j][i]) ^ polynomial.below(p[j], i)
      }
    }
}

pub proof fn value_with_root(raised: [Row], p: [Row], root: u8, x: u8, y: u8) {
  require has_added_root(raised, p, root)
  claim value_at(raised, x, y) == times(x ^ root, value_at(p, x, y))

  prove every j in 0..p.size { with_x(raised, x)[j] == times(x ^ root, with_x(p, x)[j]) } by {
    polynomial.value_with_root(raised[j], p[j], root, x)
  }

  polynomial.value_of_multiple(with_x(raised, x), with_x(p, x), x ^ root, y)
}
