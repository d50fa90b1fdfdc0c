// Encodes animal numbers for ear tags.

pub module

import ./algebra/field
import ./algebra/polynomial

// The largest number of 15 digits, which is how an ISO 11784 animal number is written.
pub const iso_max_number = 999_999_999_999_999

// Each symbol is a polynomial's value at a different element of the field.
pub const max_symbol_count = field.order

pub type Problem =
  | negative_max_number
  | too_few_symbols(least: Int)
  | too_many_symbols
  | number_out_of_range(max_number: Int)

pub Problem is Shown {
  fn text(self) -> Text {
    match self {
      :negative_max_number => "the largest animal number can't be negative"
      :too_few_symbols(least) => "a tag for these numbers needs at least {least} symbols"
      :too_many_symbols => "a tag can have at most {max_symbol_count} symbols"
      :number_out_of_range(max_number) => "an animal number has to be from 0 to {max_number}"
    }
  }
}

// What the maker of a tag and its reader have to agree on.
pub type Format {
  pub readonly symbol_count: Size,
  pub readonly max_number: Int,
  number_bytes: Size,
} where 2 <= number_bytes <= 8 and number_bytes < symbol_count <= max_symbol_count

// Describes tags of symbol_count symbols, for the numbers from 0 to max_number.
pub fn Format.new(symbol_count: Int, max_number: Int = iso_max_number) -> Format fails Problem {
  claim if succeeds {
    result.symbol_count == symbol_count and result.max_number == max_number
  }

  claim if max_number >= 0 and 9 <= symbol_count <= 256 { succeeds }

  if max_number < 0 { fail :negative_max_number }

  // Sudan's algorithm needs polynomials of two or more coefficients.
  number_bytes = max(2, u64(max_number).bit_width().ceil_div(8))
  if symbol_count <= number_bytes { fail :too_few_symbols(number_bytes + 1) }
  if symbol_count > max_symbol_count { fail :too_many_symbols }
  Format { symbol_count, max_number, number_bytes }
}

// Returns the symbols to put on an animal's tag.
pub fn Format.encode(self, number: Int) -> List<u8> fails Problem {
  claim succeeds == (0 <= number <= @max_number)
  claim if succeeds { result.size == @symbol_count }

  if not 0 <= number <= @max_number { fail :number_out_of_range(@max_number) }
  @symbols(u64(number))
}

// The number's bytes are a polynomial's coefficients, with a 1 above them.
//
// The 1 keeps the polynomial from being a constant, whose tag would look like one that's worn
// blank. The least significant byte goes with the highest power. As the constant term, it would
// make neighboring numbers differ by the same bit in every symbol, and one stuck bit would confuse
// them.
fn Format.symbols(self, number: u64) -> List<u8> {
  bytes = number.be_bytes()
  polynomial.values(bytes[8 - @number_bytes..] + [1], @symbol_count)
}
