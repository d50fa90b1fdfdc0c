import random
import ../tests/plain

// Returns x^power times each y - f(x).
fn with_roots(roots: [List<u8>], power: Size) -> Bivariate {
  var rows = List.filled(1, [u8(0); row_size])
  rows[0][power] = 1
  for root in roots {
    var product = List.filled(rows.size + 1, [u8(0); row_size])
    for j, row in rows {
      for i, a in row {
        if a == 0 { continue }
        product[j + 1][i] ^= a
        for n, b in root { product[j][i + n] ^= plain.multiply(a, b) }
      }
    }

    rows = product
  }

  Bivariate { rows }
}

test "a product of factors y - f(x) has just their roots" (weight: Weight, seed: u32) {
  var rng = random.new(seed)

  // With few distinct coefficients, roots often repeat or start alike.
  alphabet = 1 << rng.below(9)
  var roots = List<List<u8>>()
  for _ in 0..rng.below(9) {
    roots.push(rng.bytes(weight + 1).map(byte => u8(Int(byte) % alphabet)))
  }

  found = with_roots(roots, rng.below(8)).possible_roots(weight)
  expect found == Set.of(roots).keys().sorted()
}

test "the highest degree in y gives all of its roots" {
  roots = List.filled_by(polynomial.max_degree, n => copy [u8(n / 3), u8(n)][..])
  expect with_roots(roots, 0).possible_roots(1) == roots
}
