// The terms that the claims use. They follow README.md, and share nothing with the code.

part of eartag

// README.md's k: the count of bytes in the largest number, or 2 if that's more.
pub spec fn byte_count(max_number: Int) -> Int {
  decreases max_number
  claim result >= 2

  if max_number < 256 * 256 { 2 } else { byte_count(max_number / 256) + 1 }
}
