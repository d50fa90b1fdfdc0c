// The laws of a field, and that the tables hold what they should.

part of field

pub proof fn times_commutes(a: u8, b: u8) { claim times(a, b) == times(b, a) by bits }

pub proof fn times_associates(a: u8, b: u8, c: u8) {
  claim times(a, times(b, c)) == times(times(a, b), c) by bits
}

pub proof fn factors_swap(a: u8, b: u8, c: u8) {
  claim times(a, times(b, c)) == times(b, times(a, c))

  times_associates(a, b, c)
  times_commutes(a, b)
}

pub proof fn times_distributes(a: u8, b: u8, c: u8) {
  claim times(a, b ^ c) == times(a, b) ^ times(a, c) by bits
  claim times(b ^ c, a) == times(b, a) ^ times(c, a) by bits
}

pub proof fn times_zero_and_one(a: u8, b: u8) {
  about times(a, b)
  claim (times(a, b) == 0) == (a == 0 or b == 0) by bits
  claim if a == 1 { times(a, b) == b } by bits
  claim if b == 1 { times(a, b) == a } by bits
}

proof fn nibbles_give_product(a: u8, b: u8) {
  claim (products[a].low[b & 15] ^ products[a].high[b >> 4]) == times(a, b)

  prove u8(Int(b >> 4) * 16) == b & 0xf0
  prove products[a].low[b & 15] == times(a, b & 15)
  prove products[a].high[b >> 4] == times(a, b & 0xf0)

  times_distributes(a, b & 15, b & 0xf0)
}

proof fn table_holds_inverse(a: u8) {
  require a != 0
  claim times(inverses[a], a) == 1
}
