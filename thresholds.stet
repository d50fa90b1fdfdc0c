// Decides how many of a reading's symbols have to agree with a candidate's tag.
//
//   call       threshold  applies
//   shortlist  stated     that one, which is refused if it's below the reading's own lowest
//   shortlist  left out   the default, which is the lowest for a reading with no gaps
//   call_roll  stated     that one for every pass, which is refused in the same way
//   call_roll  left out   for each pass, the higher of its own lowest and the format's floor

part of eartag

// The threshold for a single reading.
fn Format.shortlist_threshold(self, reading: [u8?], stated: Int?) -> Int fails Problem {
  threshold = stated else @threshold()
  lowest = @lowest_threshold(reading)
  if threshold < lowest { fail :threshold_too_low(lowest) }
  threshold
}

// The threshold for one pass of a roll call. The pass is then shortlisted with it stated.
fn Format.pass_threshold(self, reading: [u8?], stated: Int?) -> Int fails Problem {
  stated else max(@floor(), @lowest_threshold(reading))
}

// The agreement that a shortlist asks for by default. It's high enough for any reading.
pub fn Format.threshold(self) -> Size {
  claim terminates
  claim every stated: Int { @is_high_enough(stated, @symbol_count) == (stated >= result) }

  // A tag that isn't worn at all meets it.
  claim result <= @symbol_count

  @threshold_for(@symbol_count)
}

// The lowest threshold that can be stated for a reading. It falls as more symbols are unreadable.
pub fn Format.lowest_threshold(self, reading: [u8?]) -> Size fails Problem {
  claim terminates
  claim if reading.size == @symbol_count {
    succeeds
  } else {
    fails :wrong_reading_size(expected) and expected == @symbol_count
  }

  claim if succeeds {
    every stated: Int {
      @is_high_enough(stated, readable_count(reading)) == (stated >= result)
    }
  }

  claim if succeeds { result <= @threshold() }

  if reading.size != @symbol_count { fail :wrong_reading_size(@symbol_count) }
  @threshold_for(reading.count(symbol => symbol is not none))
}

// The floor asks for this many symbols even of small numbers, for which 2k - 1 is fewer.
const small_number_floor = 5

// A scrap's own lowest threshold leaves just one symbol to check the rest, so a little damage can
// make it another animal's. The floor asks for more, but never for more than a whole tag has to
// meet.
fn Format.floor(self) -> Size {
  needed_for_stuck_bit_limit = 2 * @number_bytes - 1
  min(max(small_number_floor, needed_for_stuck_bit_limit), @threshold())
}

// If f agrees with the reading at more points than the degree bound, then Q(x, f(x)) has more roots
// than its degree. So it's zero, and f is found. The threshold is also kept above the number's
// size, since that many symbols fit some number whatever they are.
fn Format.threshold_for(self, readable: Size) -> Size {
  require readable <= @symbol_count
  claim every stated: Int { @is_high_enough(stated, readable) == (stated >= result) }
  claim @number_bytes < result <= @symbol_count

  bound = interpolation.degree_bound(readable, @number_bytes - 1)
  prove every degree: Int {
    (interpolation.term_count(degree, @number_bytes - 1) > readable) == (degree >= bound)
  } by {
    interpolation.terms_grow(degree, bound - 1, @number_bytes - 1)
    interpolation.terms_grow(bound, degree, @number_bytes - 1)
  }

  max(bound, @number_bytes) + 1
}
