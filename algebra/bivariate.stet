// Polynomials Q(x, y) over GF(256).
//
// A term x^i y^j has the weighted degree i + weight * j. That's the degree that it has once y is
// replaced by a polynomial in x whose degree is the weight.

part proofs/roots, proofs/search, proofs/substitution, proofs/sums

import ./field { times }
import ./polynomial

// A number has two to eight bytes, which make a polynomial of degree 1 to 7.
pub type Weight = Int where 1 <= it <= 7

// A fit through 256 points has a weighted degree of at most 56, so this has room for any power of
// x.
pub const row_size = 64

pub type Row = [u8; row_size]

// rows[j][i] is the coefficient of x^i y^j.
pub data Bivariate { rows: List<Row> }

// The polynomial in y that's left once x has a value.
pub spec fn with_x(rows: [Row], x: u8) -> [u8] {
  opaque

  claim result.size == rows.size
  claim every j in 0..rows.size { result[j] == polynomial.value_at(rows[j], x) }

  rows.map(row => polynomial.value_at(row, x))
}

pub spec fn value_at(rows: [Row], x: u8, y: u8) -> u8 { polynomial.value_at(with_x(rows, x), y) }

pub spec fn is_zero(rows: [Row]) -> Bool {
  every j in 0..rows.size { polynomial.is_zero(rows[j]) }
}

// No term has a higher weighted degree than this.
pub spec fn is_within(rows: [Row], weight: Int, degree: Int) -> Bool {
  every j in 0..rows.size {
    every i in 0..row_size { rows[j][i] == 0 or i + weight * j <= degree }
  }
}

// The rows have room for any term of this weighted degree.
pub spec fn has_room(rows: [Row], weight: Int) -> Bool { is_within(rows, weight, row_size - 1) }

// Q(x, f(x)) is zero.
pub spec fn is_root(rows: [Row], f: [u8]) -> Bool {
  every x: u8 { value_at(rows, x, polynomial.value_at(f, x)) == 0 }
}

// The first coefficients of a possible root, and the polynomial that the rest have to be a root of.
data Branch { known: List<u8>, rest: Bivariate }

// The second half of Sudan's algorithm. Returns the coefficients of every f of degree up to the
// weight for which Q(x, f(x)) is zero. Others can come too, since the search only rules out what it
// must, but there are never more in all than Q's degree in y.
//
// This is Roth and Ruckenstein's search. If f = c + x g is a root of Q, then c is a root of
// Q(0, y), and g is a root of Q(x, c + x y). So each round finds one more coefficient.
pub fn Bivariate.possible_roots(take self, weight: Weight) -> List<List<u8>> {
  require @rows.size <= polynomial.max_degree + 1
  proved require not is_zero(@rows) and has_room(@rows, weight)
  claim every root in result { root.size == weight + 1 }
  claim every f: List<u8> {
    if is_wanted(@rows, weight, f) { result.has(f) }
  }

  spec whole = @rows
  var branches: List<Branch> = [Branch { known: [], rest: self }], found = List<List<u8>>()
  for power in 0..=weight {
    invariant found.is_empty()
    invariant every branch in branches { branch.is_ready(power, weight) }
    invariant every f: List<u8> {
      if is_wanted(whole, weight, f) { is_ahead(branches, f) }
    }

    spec round = branches
    var longer = List<Branch>()
    for at, edit branch in branches {
      invariant every k in at..branches.size { branches[k] == round[k] }
      invariant are_ready(longer, found, power, weight)
      invariant every f: List<u8> {
        if f.size == weight + 1 and is_ahead(round[..at], f) { is_kept(longer, found, power, f) }
      }

      branch.rest.divide_out_x()
      constant_terms = branch.rest.rows.map(row => row[0])

      // allow(slow-guard): it reads one byte for each row, and there are at most 23.
      choices = polynomial.roots(constant_terms)
      prove branch.is_ready(power, weight)
      prove every f: List<u8> {
        if f.size == weight + 1 and round[at].leads_to(f) {
          branch.leads_to(f) and choices.has(f[power])
        }
      } by {
        next_coefficient_is_root(branch.rest.rows, constant_terms, f[power..])
      }

      for n, c in choices {
        invariant are_ready(longer, found, power, weight)
        invariant every f: List<u8> {
          if f.size == weight + 1
              and (is_ahead(round[..at], f)
                or (round[at].leads_to(f) and choices[..n].has(f[power]))) {
            is_kept(longer, found, power, f)
          }
        }

        known = branch.known + [c]
        if power == weight {
          found.push(known)
        } else {
          next = Branch { known, rest: branch.rest.substituted(c) }
          prove every f: List<u8> {
            if f.size == weight + 1 and branch.leads_to(f) and f[power] == c { next.leads_to(f) }
          } by {
            rest_is_root(next.rest.rows, branch.rest.rows, f[power..])
          }

          longer.push(next)
        }
      }
    }

    branches = longer
  }

  found
}

// Divides by x as often as it goes. That changes no root, and leaves a Q(0, y) that isn't zero.
fn Bivariate.divide_out_x(edit self) {
  proved require not is_zero(@rows)
  claim @rows.size == old @rows.size
  claim any row in @rows { row[0] != 0 }
  claim every weight: Int {
    if has_room(old @rows, weight) { has_room(@rows, weight) }
  }

  claim every f: List<u8> {
    if f.size > 0 and has_room(old @rows, f.size - 1) and is_root(old @rows, f) {
      is_root(@rows, f)
    }
  }

  var power: Size = row_size
  for j, row in @rows {
    invariant every k in 0..j {
      every i in 0..power { @rows[k][i] == 0 }
    }

    invariant power == row_size or any k in 0..j { @rows[k][power] != 0 }

    if row[..power].find_where(c => c != 0) is some(lower) { power = lower }
  }

  spec before = @rows
  for edit row in @rows {
    var padded = [u8(0); 2 * row_size]
    padded[..row_size].copy_from(row)
    row.copy_from(padded[power..power + row_size])
  }

  prove every f: List<u8> {
    if f.size > 0 and has_room(before, f.size - 1) and is_root(before, f) { is_root(@rows, f) }
  } by {
    dividing_keeps_root(@rows, before, power, f)
  }
}

// Returns Q(x, c + x y). Its weighted degree, for a weight that's one less, is no more than Q's. So
// the rows have room for as many substitutions as the weight.
simd fn Bivariate.substituted(self, c: u8) -> Bivariate {
  require @rows.size <= row_size
  proved require has_room(@rows, 1)
  claim result.rows.size == @rows.size
  claim if is_zero(result.rows) { is_zero(@rows) }
  claim every weight: Weight {
    if has_room(@rows, weight) { has_room(result.rows, weight - 1) }
  }

  claim every x: u8 {
    every y: u8 {
      value_at(result.rows, x, y) == value_at(@rows, x, c ^ times(x, y))
    }
  }

  var rows = copy @rows

  // Repeated synthetic division replaces y by y + c.
  for done in 0..rows.size {
    for j in reverse done + 1..rows.size {
      // Each step moves one factor y down through Horner's rule, past a factor y + c.
      invariant keeps_shape(rows, @rows) and is_partly_divided(rows, @rows, c, done, j - 1)

      spec before = rows
      field.add_scaled(edit rows[j - 1], rows[j], c)
      proof {
        division_keeps_shape(rows, before, @rows, c, j)
        division_goes_on(rows, before, @rows, c, done, j)
      }
    }

    proof division_starts_again(rows, @rows, c, done)
  }

  proof division_ends(rows, @rows, c)
  spec divided = rows

  // Replacing y by x y multiplies row j by x^j.
  for j, edit row in rows {
    var padded = [u8(0); 2 * row_size]
    padded[row_size..].copy_from(row)
    row.copy_from(padded[row_size - j..2 * row_size - j])
  }

  proof shifted_rows_replace_y(rows, divided)
  Bivariate { rows }
}
