import random
import ../tests/plain

test "every product is the one that long multiplication gives, and division undoes it" {
  for a in 0..order {
    for b in 0..order {
      product = multiply(u8(a), u8(b))
      expect product == plain.multiply(u8(a), u8(b))
      if b != 0 { expect divide(product, u8(b)) == u8(a) }
    }
  }
}

test "add_scaled works on every lane" (factor: u8, seed: u32) {
  var rng = random.new(seed)
  size = block_size * rng.below(4)
  source = rng.bytes(size)
  var target = rng.bytes(size)
  expected = List.filled_by(size, i => target[i] ^ plain.multiply(factor, source[i]))
  add_scaled(edit target, source, factor)
  expect target == expected
}
