// What a Partial's cells stand for, and what each change to them does to that polynomial.

part of interpolation

spec data Layout { bound: Int, weight: Weight, starts: List<Size>, values_at: Int }

spec fn are_run_starts(starts: [Size], bound: Int, weight: Weight) -> Bool {
  bound >= 0
    and starts.size == bound / weight + 2
    and starts[0] == 0
    and starts[starts.size - 1] == term_count(bound, weight)
    and (every j in 0..starts.size - 1 { starts[j + 1] == starts[j] + bound - weight * j + 1 })
    and every k in 0..starts.size {
      every j in 0..k { starts[j] < starts[k] }
    }
}

spec fn Layout.is_valid(self, ys: [u8?]) -> Bool {
  are_run_starts(@starts, @bound, @weight)
    and @bound < row_size
    and @starts[@starts.size - 1] <= @values_at <= max_terms
    and ys.size <= order
}

spec fn row_of(cells: [u8], from: Int, to: Int) -> Row {
  opaque

  claim every i in 0..row_size {
    result[i] == if from + i < to { cells.get(from + i) else 0 } else { 0 }
  }

  var row = [u8(0); row_size]
  for i in 0..row_size {
    invariant every k in 0..i {
      row[k] == if from + k < to { cells.get(from + k) else 0 } else { 0 }
    }

    row[i] = if from + i < to { cells.get(from + i) else 0 } else { 0 }
  }

  row
}

spec fn rows_of(cells: [u8], starts: [Size]) -> [Row] {
  opaque

  claim result.size == max(starts.size - 1, 0)
  claim every j in 0..result.size { result[j] == row_of(cells, starts[j], starts[j + 1]) }

  range_list(0, starts.size - 1).map(j => row_of(cells, starts[j], starts[j + 1]))
}

// Terms are ordered by their weighted degree, and then by their power of y. This one is the highest
// whose coefficient isn't zero.
spec fn has_leading_term(rows: [Row], weight: Int, degree: Int, leader: Int) -> Bool {
  0 <= leader < rows.size
    and 0 <= degree - weight * leader < row_size
    and rows[leader][degree - weight * leader] != 0
    and every j in 0..rows.size {
      every i in 0..row_size {
        rows[j][i] == 0 or i + weight * j < degree or (i + weight * j == degree and j <= leader)
      }
    }
}

// The cells hold the polynomial's values at the points below `left`, and it passes through the
// rest.
spec fn Partial.has_values(self, layout: Layout, ys: [u8?], left: Int) -> Bool {
  every x in 0..min(ys.size, order) {
    if ys[x] is some(y) {
      bivariate.value_at(rows_of(@cells, layout.starts), u8(x), y)
        == if x < left { @cells.get(layout.values_at + x) else 0 } else { 0 }
    }
  }
}

spec fn Partial.is_sound(self, layout: Layout, ys: [u8?], left: Int) -> Bool {
  opaque

  @weighted_degree <= layout.bound
    and has_leading_term(rows_of(@cells, layout.starts), layout.weight, @weighted_degree, @leader)
    and @has_values(layout, ys, left)
}

spec fn Partial.is_power_of_y(
  self,
  j: Int,
  ys: [u8?],
  weight: Int,
  start: Int,
  values_at: Int,
) -> Bool {
  @weighted_degree == weight * j
    and @leader == j
    and 0 <= values_at <= @cells.size - ys.size
    and (every k in 0..values_at {
      @cells[k] == if k == start { 1 } else { 0 }
    })
    and every x in 0..ys.size {
      @cells[values_at + x] == polynomial.power_of(ys[x] else 0, j)
    }
}

// It's `before`, plus the multiple of the pivot that makes one cell zero.
spec fn Partial.is_canceled(self, before: Partial, pivot: Partial, at: Int) -> Bool {
  @weighted_degree == before.weighted_degree
    and @leader == before.leader
    and 0 <= at < @cells.size
    and every k in 0..=at {
      @cells[k]
        == before.cells[k] ^ times(field.ratio(before.cells[at], pivot.cells[at]), pivot.cells[k])
    }
}

// It's `before`, times x - root.
spec fn Partial.is_raised(self, before: Partial, root: u8, values_at: Int) -> Bool {
  @weighted_degree == before.weighted_degree + 1
    and @leader == before.leader
    and 0 <= values_at <= max_terms
    and (every k in 0..values_at {
      @cells[k] == times(root, before.cells[k]) ^ polynomial.below(before.cells, k)
    })
    and every x in 0..Int(root) {
      @cells[values_at + x] == times(before.cells[values_at + x], u8(x) ^ root)
    }
}

// A row has the cells of its run, which ends at the degree bound.
proof fn rows_hold_cells(partial: Partial, layout: Layout, ys: [u8?], j: Int, i: Int) {
  require layout.is_valid(ys), 0 <= j < layout.starts.size - 1, 0 <= i < row_size
  claim if i + layout.weight * j <= layout.bound {
    layout.starts[j] + i < min(layout.starts[j + 1], layout.values_at)
      and rows_of(partial.cells, layout.starts)[j][i] == partial.cells[layout.starts[j] + i]
  } else {
    rows_of(partial.cells, layout.starts)[j][i] == 0
  }
}

proof fn power_of_y_is_sound(partial: Partial, layout: Layout, ys: [u8?], n: Int) {
  require layout.is_valid(ys), 0 <= n < layout.starts.size - 1
  require partial.is_power_of_y(n, ys, layout.weight, layout.starts[n], layout.values_at)
  claim partial.is_sound(layout, ys, ys.size)

  rows = rows_of(partial.cells, layout.starts)
  prove layout.weight * n <= layout.bound

  prove every x in 0..ys.size {
    if ys[x] is some(y) {
      bivariate.value_at(rows, u8(x), y) == polynomial.power_of(y, n)
    }
  } by {
    bivariate.value_of_power_of_y(rows, n, u8(x), ys[x] else 0)
  }
}

proof fn sum_keeps_leading_term(
  sum: [Row],
  rows: [Row],
  lower: [Row],
  factor: u8,
  weight: Int,
  high: (Int, Int),
  low: (Int, Int),
) {
  require bivariate.is_sum(sum, rows, lower, factor)
  require has_leading_term(rows, weight, high.0, high.1),
    has_leading_term(lower, weight, low.0, low.1)
  require factor == 0 or low.0 < high.0 or (low.0 == high.0 and low.1 < high.1)
  claim has_leading_term(sum, weight, high.0, high.1)
}

proof fn canceled_is_sound(
  partial: Partial,
  before: Partial,
  pivot: Partial,
  layout: Layout,
  ys: [u8?],
  point: Int,
) {
  spec at = layout.values_at + point

  require layout.is_valid(ys), 0 <= point < ys.size
  require before.is_sound(layout, ys, point + 1), pivot.is_sound(layout, ys, point + 1)
  require partial.is_canceled(before, pivot, at), pivot.cells[at] != 0
  require before.cells[at] == 0
    or pivot.weighted_degree < before.weighted_degree
    or (pivot.weighted_degree == before.weighted_degree and pivot.leader < before.leader)

  claim partial.is_sound(layout, ys, point)

  factor = field.ratio(before.cells[at], pivot.cells[at])
  sum = rows_of(partial.cells, layout.starts)
  rows = rows_of(before.cells, layout.starts)
  lower = rows_of(pivot.cells, layout.starts)
  prove every j in 0..sum.size {
    every i in 0..row_size { sum[j][i] == rows[j][i] ^ times(factor, lower[j][i]) }
  } by {
    rows_hold_cells(partial, layout, ys, j, i)
    rows_hold_cells(before, layout, ys, j, i)
    rows_hold_cells(pivot, layout, ys, j, i)
  }

  sum_keeps_leading_term(
    sum,
    rows,
    lower,
    factor,
    layout.weight,
    (before.weighted_degree, before.leader),
    (pivot.weighted_degree, pivot.leader),
  )

  prove partial.cells[at] == 0
  prove before.has_values(layout, ys, point + 1), pivot.has_values(layout, ys, point + 1)
  prove every x in 0..ys.size {
    if ys[x] is some(y) {
      bivariate.value_at(sum, u8(x), y)
        == if x < point { partial.cells[layout.values_at + x] } else { 0 }
    }
  } by {
    bivariate.value_of_sum(sum, rows, lower, factor, u8(x), ys[x] else 0)
  }
}

proof fn root_raises_leading_term(
  raised: [Row],
  rows: [Row],
  root: u8,
  weight: Weight,
  degree: Int,
  leader: Int,
) {
  require bivariate.has_added_root(raised, rows, root), degree < row_size - 1
  require has_leading_term(rows, weight, degree, leader)
  claim has_leading_term(raised, weight, degree + 1, leader)
}

// Each run ends in a zero, so the shift carries nothing from one to the next.
proof fn raised_coefficient(
  partial: Partial,
  before: Partial,
  layout: Layout,
  ys: [u8?],
  root: u8,
  j: Int,
  i: Int,
) {
  spec rows = rows_of(before.cells, layout.starts)

  require layout.is_valid(ys), 0 <= j < rows.size, 0 <= i < row_size
  require partial.is_raised(before, root, layout.values_at)
  require bivariate.is_within(rows, layout.weight, layout.bound - 1)

  claim rows_of(partial.cells, layout.starts)[j][i]
    == times(root, rows[j][i]) ^ polynomial.below(rows[j], i)

  rows_hold_cells(partial, layout, ys, j, i)
  rows_hold_cells(before, layout, ys, j, i)
  if i > 0 {
    rows_hold_cells(before, layout, ys, j, i - 1)
  } else if j > 0 {
    last = layout.bound - layout.weight * (j - 1)
    prove layout.starts[j] == layout.starts[j - 1] + last + 1,
      layout.starts[j - 1] < layout.starts[j]
    rows_hold_cells(before, layout, ys, j - 1, last)
    prove before.cells[layout.starts[j] - 1] == 0
  }
}

proof fn raised_is_sound(partial: Partial, before: Partial, layout: Layout, ys: [u8?], point: Int) {
  require layout.is_valid(ys), 0 <= point < ys.size
  require before.is_sound(layout, ys, point + 1), before.weighted_degree < layout.bound
  require partial.is_raised(before, u8(point), layout.values_at)
  claim partial.is_sound(layout, ys, point)

  root = u8(point)
  raised = rows_of(partial.cells, layout.starts)
  rows = rows_of(before.cells, layout.starts)
  prove every j in 0..rows.size {
    every i in 0..row_size {
      raised[j][i] == times(root, rows[j][i]) ^ polynomial.below(rows[j], i)
    }
  } by {
    raised_coefficient(partial, before, layout, ys, root, j, i)
  }

  root_raises_leading_term(raised, rows, root, layout.weight, before.weighted_degree, before.leader)
  prove before.has_values(layout, ys, point + 1)
  prove every x in 0..ys.size {
    if ys[x] is some(y) {
      bivariate.value_at(raised, u8(x), y)
        == if x < point { partial.cells[layout.values_at + x] } else { 0 }
    }
  } by {
    bivariate.value_with_root(raised, rows, root, u8(x), ys[x] else 0)
    field.times_commutes(u8(x) ^ root, bivariate.value_at(rows, u8(x), ys[x] else 0))
  }
}
