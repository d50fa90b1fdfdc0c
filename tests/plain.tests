// Slow and obvious versions for the tests to compare with. Nothing here calls the package.

// Long multiplication without carries, and then long division by the field's modulus.
pub fn multiply(a: u8, b: u8) -> u8 {
  var product = 0
  for bit in 0..8 {
    if ((b >> bit) & 1) == 1 { product ^= Int(a) << bit }
  }

  for bit in reverse 8..15 {
    if ((product >> bit) & 1) == 1 { product ^= 0x11d << (bit - 8) }
  }

  u8(product)
}

pub fn evaluate(coefficients: [u8], x: u8) -> u8 {
  var value: u8 = 0
  for coefficient in reverse coefficients { value = multiply(value, x) ^ coefficient }
  value
}

// The tag that README.md describes.
pub fn tag(number: Int, symbol_count: Size, max_number: Int) -> List<u8> {
  var coefficients: List<u8> = [1], rest = number, room = max_number
  while room > 0 or coefficients.size < 3 {
    coefficients.insert(0, u8(rest % 256))
    rest /= 256
    room /= 256
  }

  List.filled_by(symbol_count, x => evaluate(coefficients, u8(x)))
}

pub fn agreement(symbols: [u8], reading: [u8?]) -> Int {
  var count = 0
  for at, observed in reading {
    if observed is some(symbol) and symbol == symbols[at] { count += 1 }
  }

  count
}

// Scans a whole register, in which tags[n] is the tag of n. Returns numbers and their agreements.
pub fn shortlist(tags: [List<u8>], reading: [u8?], threshold: Int) -> List<(Int, Int)> {
  List
    .filled_by(tags.size, number => (Int(number), agreement(tags[number], reading)))
    .filter(((_, count)) => count >= threshold)
    .sorted_by(((_, count)) => -count)
}
