// Arithmetic in GF(256), the field whose elements are bytes. Adding and subtracting are both `^`.

part proofs/field

pub const order = 256

// The bytes in one vector. Bulk operations take whole blocks, so that they have no scalar tail.
pub const block_size = 32

pub type Block = [u8; block_size]

// The field's modulus is x^8 + x^4 + x^3 + x^2 + 1, and these are its low eight bits.
const modulus: u8 = 0x1d

// One factor's products with each value of a byte's low and high nibbles. Tables this small are
// read for a whole block by one shuffle.
data Products { low: [u8; 16], high: [u8; 16] }

// The build checks each entry, which is how a proof knows what the table holds.
type ProductTable = [Products; order] where holds_products(it)

const products: ProductTable = product_table()
const inverses: [u8; order] = inverse_table()

// What the claims mean by a product: long multiplication without carries, modulo 0x11d.
pub spec fn times(a: u8, b: u8) -> u8 {
  opaque

  var product: u16 = 0
  for bit in 0..8 {
    if ((b >> bit) & 1) == 1 { product ^= u16(a) <<% bit }
  }

  for bit in reverse 8..15 {
    if ((product >> bit) & 1) == 1 { product ^= u16(0x11d) <<% (bit - 8) }
  }

  u8.wrap(product)
}

pub inline fn multiply(a: u8, b: u8) -> u8 {
  claim result == times(a, b)

  proof nibbles_give_product(a, b)
  products[a].low[b & 15] ^ products[a].high[b >> 4]
}

pub spec fn ratio(a: u8, b: u8) -> u8 {
  opaque

  claim b == 0 or times(result, b) == a by {
    if b != 0 {
      table_holds_inverse(b)
      times_associates(a, inverses[b], b)
    }
  }

  times(a, inverses[b])
}

pub inline fn divide(a: u8, b: u8) -> u8 {
  require b != 0
  claim result == ratio(a, b)

  multiply(a, inverses[b])
}

pub inline fn load(bytes: [u8], at: Size) -> Block {
  require at + block_size <= bytes.size
  claim every k in 0..block_size { result[k] == bytes[at + k] }

  var lanes = [u8(0); block_size]
  for k in 0..block_size { lanes[k] = bytes[at + k] }
  lanes
}

pub inline fn scaled(block: Block, factor: u8) -> Block {
  claim every k in 0..block_size { result[k] == times(factor, block[k]) }

  low = products[factor].low
  high = products[factor].high
  var lanes = [u8(0); block_size]
  for k in 0..block_size {
    proof nibbles_give_product(factor, block[k])
    lanes[k] = low[block[k] & 15] ^ high[block[k] >> 4]
  }

  lanes
}

// Adds factor * source[i] to each target[i].
pub inline fn add_scaled(edit target: [u8], source: [u8], factor: u8) {
  require source.size == target.size, target.size % block_size == 0
  claim every i in 0..target.size { target[i] == (old target)[i] ^ times(factor, source[i]) }

  for block in 0..target.size / block_size {
    at = block * block_size
    lanes = scaled(load(source, at), factor)
    for k in 0..block_size { target[at + k] ^= lanes[k] }
  }
}

// Multiplies each target[i] by factors[i] - offset.
pub inline fn multiply_each(edit target: [u8], factors: [u8], offset: u8 = 0) {
  require factors.size >= target.size, target.size % block_size == 0
  claim every i in 0..target.size { target[i] == times((old target)[i], factors[i] ^ offset) }

  for block in 0..target.size / block_size {
    at = block * block_size
    var lanes = load(factors, at)
    for k in 0..block_size {
      lanes[k] = multiply_by_bits(target[at + k], lanes[k] ^ offset)
    }

    for k in 0..block_size { target[at + k] = lanes[k] }
  }
}

// Multiplies without a table, so that each lane of a vector can have a factor of its own.
inline fn multiply_by_bits(a: u8, b: u8) -> u8 {
  claim result == times(a, b)

  var product: u8 = 0, bits = b
  for _ in 0..8 {
    product = (product +% product) ^ (if product >= 0x80 { modulus } else { 0 })
    product ^= if bits >= 0x80 { a } else { 0 }
    bits = bits +% bits
  }

  product
}

fn product_table() -> [Products; order] {
  var all = [Products { low: [0; 16], high: [0; 16] }; order]
  for factor in 0..order {
    for nibble in 0..16 {
      all[factor].low[nibble] = multiply_by_bits(u8(factor), u8(nibble))
      all[factor].high[nibble] = multiply_by_bits(u8(factor), u8(nibble * 16))
    }
  }

  all
}

fn holds_products(table: [Products; order]) -> Bool {
  every factor in 0..order {
    every nibble in 0..16 {
      table[factor].low[nibble] == multiply_by_bits(u8(factor), u8(nibble))
        and table[factor].high[nibble] == multiply_by_bits(u8(factor), u8(nibble * 16))
    }
  }
}

// The powers of 2 run through every element but 0, and 2^255 is 1.
fn inverse_table() -> [u8; order] {
  var powers_of_two = [u8(1); order], all = [u8(0); order]
  for n in 1..order { powers_of_two[n] = multiply_by_bits(powers_of_two[n - 1], 2) }
  for n, power in powers_of_two { all[power] = powers_of_two[order - 1 - n] }
  all
}
