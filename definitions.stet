// The terms that the claims use. They follow README.md, and share nothing with the code. To trust
// the proofs, check that each says what README.md does. A section only uses those above it.

part of eartag

// ---- Tags and readings ----

// README.md's k: the count of bytes in the largest number, or 2 if that's more.
pub spec fn byte_count(max_number: Int) -> Int {
  decreases max_number
  claim result >= 2

  if max_number < 256 * 256 { 2 } else { byte_count(max_number / 256) + 1 }
}

// The number's k bytes, most significant first, and then a 1.
pub spec fn Format.coefficients(self, number: Int) -> [u8] {
  require number >= 0

  big_endian_bytes(number, byte_count(@max_number)) + [1]
}

// The symbol at a position of the number's tag.
pub spec fn Format.symbol(self, number: Int, at: Int) -> u8 {
  require number >= 0

  polynomial.value_at(@coefficients(number), u8(at.floor_mod(256)))
}

// The count of positions where the reading has the number's symbol.
pub spec fn Format.true_agreement(self, number: Int, reading: [u8?]) -> Int {
  require number >= 0

  range_list(0, reading.size).count(at => reading[at] == some(@symbol(number, at)))
}

pub spec fn readable_count(reading: [u8?]) -> Int { reading.count(symbol => symbol is not none) }

// All the symbols that can be read are the same.
pub spec fn is_blank(reading: [u8?]) -> Bool {
  every a in reading {
    every b in reading { a is none or b is none or a == b }
  }
}

// Each symbol is unreadable, or the number's own, or that with these bits flipped. It's all that
// one stuck bit can do to a tag.
pub spec fn Format.has_only_flips(self, number: Int, bits: u8, reading: [u8?]) -> Bool {
  require number >= 0

  reading.size == @symbol_count and every at, symbol in reading {
    symbol is none or symbol == @symbol(number, at) or symbol == @symbol(number, at) ^ bits
  }
}

// ---- Thresholds ----

// Sudan's condition. The terms x^i y^j with i + (k - 1)j below the threshold have to outnumber the
// readable symbols. The threshold also has to be above k.
pub spec fn Format.is_high_enough(self, threshold: Int, readable: Int) -> Bool {
  k = byte_count(@max_number)
  threshold > k and interpolation.term_count(threshold - 1, k - 1) > readable
}

// The floor is the higher of 5 and 2k - 1, or the default threshold if that's lower.
pub spec fn Format.meets_floor(self, agreement: Int) -> Bool {
  (agreement >= 5 and agreement >= 2 * byte_count(@max_number) - 1)
    or @is_high_enough(agreement, @symbol_count)
}

// A pass has the right size, and any stated threshold is high enough for it.
pub spec fn Format.accepts(self, reading: [u8?], threshold: Int?) -> Bool {
  reading.size == @symbol_count
    and (threshold is not some(given) or @is_high_enough(given, readable_count(reading)))
}

pub spec fn Format.accepts_all(self, passes: [List<u8?>], threshold: Int?) -> Bool {
  every reading in passes { @accepts(reading, threshold) }
}

// The number meets the stated threshold in this pass, or else both the floor and the pass's own
// lowest.
pub spec fn Format.fits_pass(self, number: Int, reading: [u8?], threshold: Int?) -> Bool {
  0 <= number <= @max_number
    and if threshold is some(given) {
      @true_agreement(number, reading) >= given
    } else {
      @meets_floor(@true_agreement(number, reading))
        and @is_high_enough(@true_agreement(number, reading), readable_count(reading))
    }
}

// ---- Shortlists and reports ----

pub spec fn Shortlist.has(self, number: Int) -> Bool {
  @candidates.any(candidate => candidate.number == number)
}

// The best agreement comes first, and then the lowest number.
pub spec fn are_best_first(candidates: [Candidate]) -> Bool {
  every at, later in candidates {
    every earlier in candidates[..at] {
      earlier.agreement > later.agreement
        or (earlier.agreement == later.agreement and earlier.number < later.number)
    }
  }
}

pub spec fn shows_at_least(candidates: [Candidate], number: Int, agreement: Int) -> Bool {
  any candidate in candidates {
    candidate.number == number and candidate.agreement >= agreement
  }
}

// Each candidate is shown once, in order and in the right list, and the verdict follows from those.
pub spec fn Report.is_sorted_out(self, consignment: [Int]) -> Bool {
  are_best_first(@on_consignment)
    and are_best_first(@outside_consignment)
    and @on_consignment.all_distinct(candidate => candidate.number)
    and @outside_consignment.all_distinct(candidate => candidate.number)
    and (every candidate in @on_consignment { consignment.has(candidate.number) })
    and (every candidate in @outside_consignment { not consignment.has(candidate.number) })
    and match @verdict {
      :identified(number) => @on_consignment.size == 1 and @on_consignment[0].number == number
      :ambiguous => @on_consignment.size > 1
      :not_on_consignment => @on_consignment.is_empty() and not @outside_consignment.is_empty()
      :no_candidates => @on_consignment.is_empty() and @outside_consignment.is_empty()
    }
}

// ---- Rolls ----

// Each item's key is higher than those of the items before it, so no key repeats.
pub spec fn is_ascending<T: Exact>(items: [T], key: fn(T) -> Int) -> Bool {
  every at, later in items {
    every earlier in items[..at] { key(earlier) < key(later) }
  }
}

// The refusal names the first of these passes that isn't accepted, and says what would be.
pub spec fn Format.is_first_refusal(
  self,
  refusal: RefusedPass,
  passes: [List<u8?>],
  threshold: Int?,
) -> Bool {
  reading = passes.get(refusal.pass) else return false
  @accepts_all(passes[..refusal.pass], threshold)
    and not @accepts(reading, threshold)
    and match refusal.problem {
      :wrong_reading_size(expected) => expected == @symbol_count and reading.size != expected
      :threshold_too_low(lowest) => reading.size == @symbol_count
        and @is_high_enough(lowest, readable_count(reading))
        and not @is_high_enough(lowest - 1, readable_count(reading))
      else => false
    }
}

// The candidate's agreement is that of a pass which it fits.
pub spec fn Format.is_from_a_pass(
  self,
  candidate: Candidate,
  passes: [List<u8?>],
  threshold: Int?,
) -> Bool {
  any reading in passes {
    @fits_pass(candidate.number, reading, threshold)
      and candidate.agreement == @true_agreement(candidate.number, reading)
  }
}

// The report shows every number that fits a pass, at its best, and no other.
pub spec fn Format.shows_all_fits(
  self,
  report: Report,
  passes: [List<u8?>],
  threshold: Int?,
) -> Bool {
  (every candidate in report.on_consignment { @is_from_a_pass(candidate, passes, threshold) })
    and (every candidate in report.outside_consignment {
      @is_from_a_pass(candidate, passes, threshold)
    })
    and every reading in passes {
      every number: Int {
        if @fits_pass(number, reading, threshold) {
          shows_at_least(report.on_consignment, number, @true_agreement(number, reading))
            or shows_at_least(report.outside_consignment, number, @true_agreement(number, reading))
        }
      }
    }
}

pub spec fn is_identified_as(reports: [Report], head: Int, number: Int) -> Bool {
  0 <= head < reports.size and reports[head].verdict == :identified(number)
}

// The animal has just the heads that are identified as it, in order, and its standing counts them.
pub spec fn Animal.follows_from(self, reports: [Report]) -> Bool {
  (every head: Size { @heads.has(head) == is_identified_as(reports, head, @number) })
    and is_ascending(@heads, head => head)
    and match @standing {
      :present => @heads.size == 1
      :disputed => @heads.size > 1
      :unseen => @heads.is_empty()
    }
}

// Each number on the consignment is listed once, lowest first, and no other is.
pub spec fn lists_each_once(animals: [Animal], consignment: [Int]) -> Bool {
  (every animal in animals { consignment.has(animal.number) })
    and (every number in consignment {
      any animal in animals { animal.number == number }
    })
    and is_ascending(animals, animal => animal.number)
}

// The report has just one candidate on the consignment, so it identifies that animal. But one
// outside agrees as well, or better.
pub spec fn Report.is_doubtful(self) -> Bool {
  @on_consignment.size == 1
    and any stray in @outside_consignment { stray.agreement >= @on_consignment[0].agreement }
}

// These are just the heads whose reports are doubtful, in order.
pub spec fn lists_doubtful_heads(heads: [Size], reports: [Report]) -> Bool {
  (every head: Size {
    heads.has(head) == (head < reports.size and reports[head].is_doubtful())
  }) and is_ascending(heads, head => head)
}

// ---- Suggestions ----

pub spec fn Format.is_open_animal(self, number: Int, animals: [Animal]) -> Bool {
  0 <= number <= @max_number
    and any animal in animals { animal.number == number and animal.standing != :present }
}

pub spec fn is_open_head(head: Size, animals: [Animal]) -> Bool {
  every animal in animals { animal.standing != :present or not animal.heads.has(head) }
}

pub spec fn Format.is_best_agreement(self, best: Int, number: Int, passes: [List<u8?>]) -> Bool {
  require number >= 0

  (any reading in passes {
    not is_blank(reading) and @true_agreement(number, reading) == best
  })
    and every reading in passes {
      is_blank(reading) or @true_agreement(number, reading) <= best
    }
}

// The pair's head and animal are open before anything is suggested, and its agreement is that of
// the head's best pass that isn't blank. A head with no such pass is in no pair.
pub spec fn Format.is_open_pair(self, pair: Pair, heads: [Head], animals: [Animal]) -> Bool {
  @is_open_animal(pair.animal, animals)
    and pair.head < heads.size
    and is_open_head(pair.head, animals)
    and @is_best_agreement(pair.agreement, pair.animal, heads[pair.head].passes)
}

pub spec fn Pair.overlaps(self, other: Pair) -> Bool {
  @head == other.head or @animal == other.animal
}

// A better suggestion has taken the pair's head or its animal.
pub spec fn Pair.is_closed_by(self, suggestions: [Pair]) -> Bool {
  any better in suggestions { better.agreement > @agreement and @overlaps(better) }
}

// It's another pair with the same head or animal, and the same agreement or a higher one.
pub spec fn Pair.is_rival_of(self, pair: Pair) -> Bool {
  self != pair and @overlaps(pair) and @agreement >= pair.agreement
}

// The pair agrees well enough. Better suggestions have left it open, and closed each of its rivals.
pub spec fn Format.qualifies(
  self,
  pair: Pair,
  heads: [Head],
  animals: [Animal],
  least_agreement: Int,
  suggestions: [Pair],
) -> Bool {
  @is_open_pair(pair, heads, animals)
    and pair.agreement >= max(least_agreement, 1)
    and not pair.is_closed_by(suggestions)
    and every rival: Pair {
      if @is_open_pair(rival, heads, animals) and rival.is_rival_of(pair) {
        rival.is_closed_by(suggestions)
      }
    }
}

// The pairs are in order of their heads, and no head or animal is in two.
pub spec fn are_apart_by_head(pairs: [Pair]) -> Bool {
  is_ascending(pairs, pair => pair.head) and pairs.all_distinct(pair => pair.animal)
}
