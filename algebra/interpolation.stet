// The first half of Sudan's algorithm, which fits a polynomial Q(x, y) through the observed points.
//
// This is Kötter's method. It keeps one polynomial for each power of y that could lead Q, and makes
// them all pass through one point after another, raising the degree of just one each time.

part proofs/cells, proofs/fit, proofs/terms

import ./bivariate { Bivariate, Row, Weight, row_size }
import ./field { block_size, order, times }
import ./polynomial

// A fit has more terms than points, by at most one for each power of y.
const max_terms = order + block_size

type Degree = Int where 0 <= it < row_size

// One of the polynomials that are being fitted. Its cells start with its coefficients, in a run for
// each power of y that's just long enough for the degree bound. After those come its values at the
// points that are left. Both parts are linear in the polynomial, so one vector pass updates them,
// and nothing ever has to be evaluated.
data Partial {
  weighted_degree: Degree,
  leader: ProofOnly<Int>,  // The power of y in its leading term, which never changes.
  cells: [u8; max_terms + order],
}

// How many terms x^i y^j have a weighted degree of at most this one.
pub spec fn term_count(degree: Int, weight: Weight) -> Int {
  decreases degree + weight
  claim result >= max(degree + 1, 0)

  if degree < 0 { 0 } else { degree + 1 + term_count(degree - weight, weight) }
}

// The least weighted degree that allows more terms than there are points, so that a fit must exist.
pub fn degree_bound(point_count: Size, weight: Weight) -> Size {
  require point_count <= order
  claim term_count(result - 1, weight) <= point_count < term_count(result, weight)
  claim term_count(result, weight) <= max_terms
  claim result < row_size and result / weight <= polynomial.max_degree

  var degree: Size = 0, terms = 1
  while terms <= point_count {
    invariant terms == term_count(degree, weight) and term_count(degree - 1, weight) <= point_count
    invariant degree < row_size and degree / weight <= polynomial.max_degree
    decreases row_size - degree

    degree += 1
    proof {
      terms_of_one_degree(degree, weight)
      few_terms_bound_degree(degree, weight)
    }

    terms += degree / weight + 1
  }

  degree
}

// Returns a Q that isn't zero, has Q(x, ys[x]) = 0 wherever there's a ys[x], and whose weighted
// degree is within the bound for that many points.
pub simd fn fit(ys: [u8?], weight: Weight) -> Bivariate {
  require ys.size <= order
  claim result.rows.size <= polynomial.max_degree + 1
  claim not bivariate.is_zero(result.rows)
  claim bivariate.is_within(result.rows, weight, degree_bound(ys.count(y => y is not none), weight))
  claim every x in 0..ys.size {
    if ys[x] is some(y) { bivariate.value_at(result.rows, u8(x), y) == 0 }
  }

  bound = degree_bound(ys.count(y => y is not none), weight)
  starts = run_starts(bound, weight)
  values_at = starts[starts.size - 1].round_up(block_size)
  var partials = powers_of_y(ys, weight, starts, values_at)
  spec layout = Layout { bound, weight, starts, values_at }
  proof fitting_starts(partials, layout, ys)

  // Going backward keeps the cells that still matter together at the front.
  for x, y in reverse ys {
    invariant is_fitting(partials, layout, ys, x)

    proof point_needs_nothing(partials, layout, ys, x)
    if y is none { continue }
    at = values_at + x
    lowest = lowest_that_misses(partials, at) else continue
    spec before = partials
    cancel_misses(edit partials, lowest, at)
    spec canceled = partials
    proof canceling_passes_point(canceled, before, layout, ys, x, lowest)

    // One that passes the bound can't be the answer, and would never be added to one within it.
    if partials[lowest].weighted_degree >= bound {
      _ = partials.remove(lowest)
    } else {
      partials[lowest].add_root(u8(x), values_at)
      proof raising_keeps_fitting(partials, canceled, layout, ys, x, lowest)
    }
  }

  best = partials.min_by(partial => partial.weighted_degree) else never
  prove best.is_sound(layout, ys, 0)
  Bivariate { rows: best.rows(starts) }
}

// Where each run of coefficients starts in a Partial's cells, and then where the last one ends.
fn run_starts(bound: Degree, weight: Weight) -> List<Size> {
  claim are_run_starts(result, bound, weight)

  var starts = List<Size>.filled(bound / weight + 2, 0)
  for j in 0..starts.size - 1 {
    invariant starts[j] + term_count(bound - weight * j, weight) == term_count(bound, weight)

    starts[j + 1] = starts[j] + bound - weight * j + 1
  }

  starts
}

// The polynomials 1, y, y^2 and so on, which the fit starts from.
inline fn powers_of_y(ys: [u8?], weight: Weight, starts: [Size], values_at: Size) -> List<Partial> {
  require ys.size <= order, values_at <= max_terms, starts.size > 0
  require weight * (starts.size - 2) < row_size
  proved require every j in 0..starts.size - 1 { starts[j] < values_at }
  claim result.size == starts.size - 1
  claim every j in 0..result.size { result[j].is_power_of_y(j, ys, weight, starts[j], values_at) }

  size = ys.size.round_up(block_size)

  // Where there's no point, the values are never looked at.
  var factors = [u8(0); order], values = [u8(1); order]
  for x, y in ys { factors[x] = y else 0 }

  blank = Partial { weighted_degree: 0, leader: proof_only(0), cells: [0; max_terms + order] }
  var partials = List.filled(starts.size - 1, blank)
  for j, edit partial in partials {
    invariant every k in 0..j {
      partials[k].is_power_of_y(k, ys, weight, starts[k], values_at)
    }

    invariant every x in 0..ys.size { values[x] == polynomial.power_of(ys[x] else 0, j) }

    partial.weighted_degree = weight * j
    partial.leader = proof_only(j)
    partial.cells[starts[j]] = 1
    partial.cells[values_at..values_at + size].copy_from(values[..size])
    field.multiply_each(edit values[..size], factors)
  }

  partials
}

// Of the polynomials whose value in this cell isn't zero, finds the one with the lowest leading
// term. They stay in order of their leading power of y, which breaks ties.
inline fn lowest_that_misses(partials: [Partial], at: Size) -> Size? {
  require at < max_terms + order
  claim match result {
    some(index) => is_lowest_miss(partials, index, at)
    none => every partial in partials { partial.cells[at] == 0 }
  }

  var lowest: Size? = none, least_degree = Int.max_value()
  for index, partial in partials {
    invariant match lowest {
      some(best) => is_lowest_miss(partials[..index], best, at)
        and least_degree == partials[best].weighted_degree
      none => least_degree >= row_size and every k in 0..index { partials[k].cells[at] == 0 }
    }

    if partial.cells[at] != 0 and partial.weighted_degree < least_degree {
      lowest = index
      least_degree = partial.weighted_degree
    }
  }

  lowest
}

// Adds a multiple of the lowest polynomial to each of the others, to make this cell of theirs zero.
inline fn cancel_misses(edit partials: [Partial], lowest: Size, at: Size) {
  require lowest < partials.size, at < max_terms + order, partials[lowest].cells[at] != 0
  claim are_canceled(partials, old partials, lowest, at)

  live = (at + 1).round_up(block_size)
  for index in 0..partials.size {
    invariant every k in 0..partials.size {
      if k < index and k != lowest {
        partials[k].is_canceled((old partials)[k], (old partials)[lowest], at)
      } else {
        partials[k] == (old partials)[k]
      }
    }

    if index == lowest { continue }
    partials.edit_two(index, lowest, (edit other, edit pivot) => {
      factor = field.divide(other.cells[at], pivot.cells[at])
      field.add_scaled(edit other.cells[..live], pivot.cells[..live], factor)
    })
  }
}

// Multiplies the polynomial by x - root. Only its values at points below the root are kept.
inline fn Partial.add_root(edit self, root: u8, values_at: Size) {
  require values_at <= max_terms, values_at % block_size == 0
  claim @is_raised(old self, root, values_at)

  // Below the degree bound, each run ends in a zero, so all of them can be shifted as one.
  polynomial.add_root(edit @cells[..values_at], root)
  size = Int(root).round_up(block_size)
  prove every x in 0..order { polynomial.powers[1][x] == x }

  field.multiply_each(edit @cells[values_at..values_at + size], polynomial.powers[1], root)
  @weighted_degree += 1
}

// Copies each run of coefficients to a row of its own.
inline fn Partial.rows(self, starts: [Size]) -> List<Row> {
  require starts.size > 0
  proved require every j in 0..starts.size - 1 {
    starts[j] <= starts[j + 1] <= min(starts[j] + row_size, max_terms)
  }

  claim result == rows_of(@cells, starts)

  var rows = List.filled(starts.size - 1, [u8(0); row_size])
  for j in 0..rows.size {
    run = @cells[starts[j]..starts[j + 1]]
    rows[j][..run.size].copy_from(run)
  }

  rows
}
