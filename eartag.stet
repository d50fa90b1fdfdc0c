// Encodes animal numbers for ear tags, and reads tags that are too worn for ordinary correction.
//
// A tag is a Reed-Solomon codeword. Reading it by Sudan's algorithm gives a shortlist of every
// number whose tag agrees with enough of the symbols, even if most of them are wrong.

pub module

// No reading, threshold, consignment or list of heads may stop the caller's program.
must not panic

part consignment, definitions, roll, suggestions, sweep, thresholds
part proofs/eartag, proofs/roll, proofs/suggestions, proofs/sweep

import ./algebra/bivariate
import ./algebra/field
import ./algebra/interpolation
import ./algebra/polynomial

// The largest number of 15 digits, which is how an ISO 11784 animal number is written.
pub const iso_max_number = 999_999_999_999_999

// Each symbol is a polynomial's value at a different element of the field.
pub const max_symbol_count = field.order

pub type Problem =
  | negative_max_number
  | too_few_symbols(least: Int)
  | too_many_symbols
  | number_out_of_range(max_number: Int)
  | wrong_reading_size(expected: Int)
  | threshold_too_low(lowest: Int)

pub Problem is Shown {
  fn text(self) -> Text {
    match self {
      :negative_max_number => "the largest animal number can't be negative"
      :too_few_symbols(least) => "a tag for these numbers needs at least {least} symbols"
      :too_many_symbols => "a tag can have at most {max_symbol_count} symbols"
      :number_out_of_range(max_number) => "an animal number has to be from 0 to {max_number}"
      :wrong_reading_size(expected) => "a reading needs an entry for each of {expected} symbols"
      :threshold_too_low(lowest) => "this reading needs a threshold of at least {lowest}"
    }
  }
}

// What the maker of a tag and its reader have to agree on.
pub type Format {
  pub readonly symbol_count: Size,
  pub readonly max_number: Int,
  number_bytes: Size,
}
  where max_number >= 0
    and 2 <= number_bytes <= 8
    and number_bytes < symbol_count <= max_symbol_count
  claim @number_bytes == byte_count(@max_number)

// A number that a reading could have come from. Its agreement is how many symbols of its tag were
// read.
pub data Candidate { number: Int, agreement: Size }

// The candidates that meet a threshold. The best agreement comes first, and then the lowest number.
pub type Shortlist { pub readonly threshold: Int, pub readonly candidates: List<Candidate> }
  claim every number: Int {
    @candidates.count(candidate => candidate.number == number) <= 1
  }
  claim are_best_first(@candidates)

// Describes tags of symbol_count symbols, for the numbers from 0 to max_number.
pub fn Format.new(symbol_count: Int, max_number: Int = iso_max_number) -> Format fails Problem {
  claim terminates
  claim if succeeds {
    result.symbol_count == symbol_count and result.max_number == max_number
  }

  claim if max_number >= 0 and 9 <= symbol_count <= 256 { succeeds }

  spec k = byte_count(max_number)

  claim if max_number < 0 {
    fails :negative_max_number
  } else if symbol_count <= k {
    fails :too_few_symbols(least) and least == k + 1
  } else if symbol_count > 256 {
    fails :too_many_symbols
  } else {
    succeeds
  }

  if max_number < 0 { fail :negative_max_number }

  // Sudan's algorithm needs polynomials of two or more coefficients.
  number_bytes = max(2, u64(max_number).bit_width().ceil_div(8))
  if symbol_count <= number_bytes { fail :too_few_symbols(number_bytes + 1) }
  if symbol_count > max_symbol_count { fail :too_many_symbols }
  Format { symbol_count, max_number, number_bytes }
}

// Returns the symbols to put on an animal's tag.
pub fn Format.encode(self, number: Int) -> List<u8> fails Problem {
  claim terminates
  claim succeeds == (0 <= number <= @max_number)
  claim if succeeds {
    result.size == @symbol_count
      and every at in 0..@symbol_count { result[at] == @symbol(number, at) }
  }

  claim if fails { fails :number_out_of_range(most) and most == @max_number }

  if not 0 <= number <= @max_number { fail :number_out_of_range(@max_number) }
  @symbols(u64(number))
}

// Lists every number whose tag agrees with the reading in at least threshold places, and no other.
// The reading has an entry for each position, which is none if that symbol couldn't be read.
pub fn Format.shortlist(self, reading: [u8?], threshold: Int? = none) -> Shortlist fails Problem {
  claim terminates

  // The default threshold is never refused, and a stated one only if it's too low.
  claim succeeds
    == (reading.size == @symbol_count
      and (threshold is not some(given) or @is_high_enough(given, readable_count(reading))))

  claim if reading.size != @symbol_count {
    fails :wrong_reading_size(expected) and expected == @symbol_count
  } else if threshold is some(given) and given < @lowest_threshold(reading) {
    fails :threshold_too_low(least) and least == @lowest_threshold(reading)
  } else {
    succeeds
  }

  claim if succeeds { result.threshold == (threshold else @threshold()) }
  claim if succeeds {
    every candidate in result.candidates {
      0 <= candidate.number <= @max_number
        and candidate.agreement == @true_agreement(candidate.number, reading)
        and candidate.agreement >= result.threshold
    }
  }

  // No number that meets the threshold is missed.
  claim if succeeds {
    every number in 0..=@max_number {
      if @true_agreement(number, reading) >= result.threshold { result.has(number) }
    }
  }

  // A tag that's worn blank isn't taken for any animal.
  claim if succeeds and is_blank(reading) { result.candidates.is_empty() }

  needed = @shortlist_threshold(reading, threshold)
  numbers = @possible_numbers(reading)
  var candidates = List<Candidate>()
  for at, number in numbers {
    invariant every earlier in candidates {
      earlier.number >= 0 and numbers[..at].has(u64(earlier.number))
    }

    invariant if is_blank(reading) { candidates.is_empty() }
    invariant every earlier in numbers[..at] {
      if earlier <= @max_number and @true_agreement(earlier, reading) >= needed {
        candidates.any(candidate => candidate.number == earlier)
      }
    }

    if number > u64(@max_number) { continue }
    candidate = Candidate { number: Int(number), agreement: agreement(@symbols(number), reading) }
    prove candidate.agreement == @true_agreement(candidate.number, reading)
    proof if is_blank(reading) { blank_agrees_little(self, candidate.number, reading) }
    if candidate.agreement >= needed { candidates.push(candidate) }
  }

  sort_best_first(edit candidates)
  Shortlist { threshold: needed, candidates }
}

fn sort_best_first(edit candidates: [Candidate]) {
  proved require candidates.all_distinct(candidate => candidate.number)
  claim is_permutation(candidates, old candidates) and are_best_first(candidates)

  candidates.sort_by(candidate => (-candidate.agreement, candidate.number))
}

// Sudan's algorithm. Returns every number that meets the lowest threshold, and perhaps a few
// others.
fn Format.possible_numbers(self, reading: [u8?]) -> List<u64> {
  require reading.size == @symbol_count
  claim every i in 0..result.size { not result[..i].has(result[i]) }
  claim every number in 0..=@max_number {
    if @is_high_enough(@true_agreement(number, reading), readable_count(reading)) {
      result.has(u64(number))
    }
  }

  // Every tag has the same leading term. Taking it off leaves a lower degree to search for.
  leading_term = polynomial.powers[@number_bytes]
  points = List.filled_by(reading.size, x => reading[x].map(symbol => symbol ^ leading_term[x]))

  degree = @number_bytes - 1
  fit = interpolation.fit(points, degree)
  spec rows = fit.rows
  roots = fit.possible_roots(degree)
  prove every number in 0..=@max_number {
    if @is_high_enough(@true_agreement(number, reading), readable_count(reading)) {
      roots.has(big_endian_bytes(number, @number_bytes))
    }
  } by {
    number_is_root(self, number, reading, points, rows)
  }

  var numbers = List<u64>()
  for at, bytes in roots {
    invariant every earlier in roots[..at] { numbers.has(u64.wrap(big_endian(earlier))) }

    numbers.push_unique(from_big_endian(bytes))
  }

  prove every number in 0..=@max_number {
    big_endian(big_endian_bytes(number, @number_bytes)) == number
  } by {
    byte_count_is_enough(@max_number)
  }

  numbers
}

// The number's bytes are a polynomial's coefficients, with a 1 above them.
//
// The 1 keeps the polynomial from being a constant, whose tag would look like one that's worn
// blank. Flipping a bit of the constant term flips it in every symbol, so one stuck bit can confuse
// those two numbers. The most significant byte goes there, to keep them far apart.
fn Format.symbols(self, number: u64) -> List<u8> {
  claim result.size == @symbol_count
  claim every at in 0..@symbol_count { result[at] == @symbol(number, at) }

  bytes = number.be_bytes()
  proof last_bytes_are_big_endian(number, @number_bytes)
  polynomial.values(bytes[8 - @number_bytes..] + [1], @symbol_count)
}

fn from_big_endian(bytes: [u8]) -> u64 {
  require bytes.size <= 8
  claim result == big_endian(bytes)

  var number: u64 = 0
  for byte in bytes { number = (number << 8) | byte }
  number
}

fn agreement(tag: [u8], reading: [u8?]) -> Size {
  require tag.size == reading.size
  claim result == range_list(0, tag.size).count(at => reading[at] == some(tag[at]))

  var count: Size = 0
  for at, symbol in tag { count += Int(reading[at] == symbol) }
  count
}
