// The terms that the claims use. They follow README.md, and share nothing with the code.

part of eartag

// README.md's k: the count of bytes in the largest number, or 2 if that's more.
pub spec fn byte_count(max_number: Int) -> Int {
  decreases max_number
  claim result >= 2

  if max_number < 256 * 256 { 2 } else { byte_count(max_number / 256) + 1 }
}

// The number's k bytes, most significant first, and then a 1.
pub spec fn Format.coefficients(self, number: Int) -> [u8] {
  require number >= 0

  big_endian_bytes(number, byte_count(@max_number)) + [1]
}

// The symbol at a position of the number's tag.
pub spec fn Format.symbol(self, number: Int, at: Int) -> u8 {
  require number >= 0

  polynomial.value_at(@coefficients(number), u8(at.floor_mod(256)))
}

// The count of positions where the reading has the number's symbol.
pub spec fn Format.true_agreement(self, number: Int, reading: [u8?]) -> Int {
  require number >= 0

  range_list(0, reading.size).count(at => reading[at] == some(@symbol(number, at)))
}

// All the symbols that can be read are the same.
pub spec fn is_blank(reading: [u8?]) -> Bool {
  every a in reading {
    every b in reading { a is none or b is none or a == b }
  }
}

// Each symbol is unreadable, or the number's own, or that with these bits flipped. It's all that
// one stuck bit can do to a tag.
pub spec fn Format.has_only_flips(self, number: Int, bits: u8, reading: [u8?]) -> Bool {
  require number >= 0

  reading.size == @symbol_count and every at, symbol in reading {
    symbol is none or symbol == @symbol(number, at) or symbol == @symbol(number, at) ^ bits
  }
}

pub spec fn readable_count(reading: [u8?]) -> Int { reading.count(symbol => symbol is not none) }

// Sudan's condition. The terms x^i y^j with i + (k - 1)j below the threshold have to outnumber the
// readable symbols. The threshold also has to be above k.
pub spec fn Format.is_high_enough(self, threshold: Int, readable: Int) -> Bool {
  k = byte_count(@max_number)
  threshold > k and interpolation.term_count(threshold - 1, k - 1) > readable
}

pub spec fn Shortlist.has(self, number: Int) -> Bool {
  @candidates.any(candidate => candidate.number == number)
}

// The best agreement comes first, and then the lowest number.
pub spec fn are_best_first(candidates: [Candidate]) -> Bool {
  every at, later in candidates {
    every earlier in candidates[..at] {
      earlier.agreement > later.agreement
        or (earlier.agreement == later.agreement and earlier.number < later.number)
    }
  }
}

// A pass has the right size, and any stated threshold is high enough for it.
pub spec fn Format.accepts(self, reading: [u8?], threshold: Int?) -> Bool {
  reading.size == @symbol_count
    and (threshold is not some(given) or @is_high_enough(given, readable_count(reading)))
}

pub spec fn Format.accepts_all(self, passes: [List<u8?>], threshold: Int?) -> Bool {
  every reading in passes { @accepts(reading, threshold) }
}

// The refusal names the first of these passes that isn't accepted, and says what would be.
pub spec fn Format.is_first_refusal(
  self,
  refusal: RefusedPass,
  passes: [List<u8?>],
  threshold: Int?,
) -> Bool {
  reading = passes.get(refusal.pass) else return false
  @accepts_all(passes[..refusal.pass], threshold)
    and not @accepts(reading, threshold)
    and match refusal.problem {
      :wrong_reading_size(expected) => expected == @symbol_count and reading.size != expected
      :threshold_too_low(lowest) => reading.size == @symbol_count
        and @is_high_enough(lowest, readable_count(reading))
        and not @is_high_enough(lowest - 1, readable_count(reading))
      else => false
    }
}

pub spec fn have_size(passes: [List<u8?>], size: Int) -> Bool {
  every reading in passes { reading.size == size }
}
