// The lemmas that tie numbers and tags to polynomials.

part of eartag

proof fn last_bytes_are_big_endian(number: u64, count: Int) {
  require 0 <= count <= 8
  claim number.be_bytes()[8 - count..] == big_endian_bytes(number, count) by { cases count }
}

// Whether the reading has the number's symbol, at each position.
spec fn Format.matches(self, number: Int, reading: [u8?]) -> [Bool] {
  require number >= 0
  claim result.size == reading.size
  claim every at in 0..reading.size { result[at] == (reading[at] == some(@symbol(number, at))) }
  claim result.count(marked => marked) == @true_agreement(number, reading)

  range_list(0, reading.size).map(at => reading[at] == some(@symbol(number, at)))
}

// Adding the blank's symbol to a tag's polynomial gives it a root wherever the two agree. It still
// has its leading 1, so there are at most k of those.
proof fn blank_agrees_little(format: Format, number: Int, reading: [u8?]) {
  require number >= 0, reading.size <= max_symbol_count, is_blank(reading)
  claim format.true_agreement(number, reading) <= format.number_bytes

  if format.true_agreement(number, reading) > format.number_bytes {
    if reading.first_where(symbol => symbol is not none) is some(some(blank)) {
      p = format.coefficients(number)
      moved = [p[0] ^ blank] + p[1..]
      prove moved[1..] == p[1..], moved[format.number_bytes] == 1
      polynomial.too_many_roots(moved, format.matches(number, reading))
    }
  }
}
