// The lemmas that tie numbers and tags to polynomials.

part of eartag

proof fn last_bytes_are_big_endian(number: u64, count: Int) {
  require 0 <= count <= 8
  claim number.be_bytes()[8 - count..] == big_endian_bytes(number, count) by { cases count }
}
