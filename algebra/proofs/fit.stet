// Why Kötter's method ends with a polynomial that passes through every point.

part of interpolation

// How many more times the polynomials can be raised or removed, in all. Each point uses up at most
// one, and at first there's one for each term, so some polynomial is left at the end.
spec fn spare_degrees(partials: [Partial], bound: Int) -> Int {
  partials.sum(partial => bound + 1 - partial.weighted_degree)
}

spec fn are_in_order(partials: [Partial]) -> Bool {
  every k in 0..partials.size {
    every j in 0..k { partials[j].leader < partials[k].leader }
  }
}

// The fit has dealt with all but the first `left` points.
spec fn is_fitting(partials: [Partial], layout: Layout, ys: [u8?], left: Int) -> Bool {
  opaque

  layout.is_valid(ys)
    and 0 <= left <= ys.size
    and are_in_order(partials)
    and spare_degrees(partials, layout.bound) > ys[..left].count(y => y is not none)
    and every k in 0..partials.size { partials[k].is_sound(layout, ys, left) }
}

// The same, part of the way through a point that all but the lowest polynomial now pass through.
spec fn is_fitting_but(
  partials: [Partial],
  layout: Layout,
  ys: [u8?],
  x: Int,
  lowest: Int,
) -> Bool {
  opaque

  layout.is_valid(ys)
    and 0 <= x < ys.size
    and 0 <= lowest < partials.size
    and are_in_order(partials)
    and spare_degrees(partials, layout.bound) > ys[..x].count(y => y is not none) + 1
    and partials[lowest].is_sound(layout, ys, x + 1)
    and every k in 0..partials.size { k == lowest or partials[k].is_sound(layout, ys, x) }
}

spec fn is_lowest_miss(partials: [Partial], lowest: Int, at: Int) -> Bool {
  0 <= lowest < partials.size
    and 0 <= at < max_terms + order
    and partials[lowest].cells[at] != 0
    and every k in 0..partials.size {
      partials[k].cells[at] == 0
        or partials[lowest].weighted_degree < partials[k].weighted_degree
        or (partials[lowest].weighted_degree == partials[k].weighted_degree and lowest <= k)
    }
}

spec fn are_canceled(partials: [Partial], before: [Partial], lowest: Int, at: Int) -> Bool {
  0 <= lowest < partials.size == before.size
    and partials[lowest] == before[lowest]
    and every k in 0..partials.size {
      k == lowest or partials[k].is_canceled(before[k], before[lowest], at)
    }
}

proof fn fitting_starts(partials: [Partial], layout: Layout, ys: [u8?]) {
  require layout.is_valid(ys), partials.size == layout.starts.size - 1
  require ys.count(y => y is not none) < term_count(layout.bound, layout.weight)
  require every j in 0..partials.size {
    partials[j].is_power_of_y(j, ys, layout.weight, layout.starts[j], layout.values_at)
  }

  claim is_fitting(partials, layout, ys, ys.size)

  prove every j in 0..=partials.size {
    spare_degrees(partials[..j], layout.bound) == layout.starts[j]
  }

  prove every j in 0..partials.size { partials[j].is_sound(layout, ys, ys.size) } by {
    power_of_y_is_sound(partials[j], layout, ys, j)
  }
}

proof fn point_needs_nothing(partials: [Partial], layout: Layout, ys: [u8?], x: Int) {
  require 0 <= x < ys.size, layout.is_valid(ys), is_fitting(partials, layout, ys, x + 1)
  claim if ys[x] is none or every partial in partials { partial.cells[layout.values_at + x] == 0 } {
    is_fitting(partials, layout, ys, x)
  }
}

proof fn same_degrees_are_spare(a: [Partial], b: [Partial], bound: Int) {
  require a.size == b.size, every k in 0..a.size { a[k].weighted_degree == b[k].weighted_degree }
  claim spare_degrees(a, bound) == spare_degrees(b, bound)
}

proof fn canceling_passes_point(
  partials: [Partial],
  before: [Partial],
  layout: Layout,
  ys: [u8?],
  x: Int,
  lowest: Int,
) {
  require 0 <= x < ys.size, ys[x] is not none, is_fitting(before, layout, ys, x + 1)
  require is_lowest_miss(before, lowest, layout.values_at + x)
  require are_canceled(partials, before, lowest, layout.values_at + x)
  claim is_fitting_but(partials, layout, ys, x, lowest)

  same_degrees_are_spare(partials, before, layout.bound)
  prove every k in 0..partials.size {
    if k != lowest { partials[k].is_sound(layout, ys, x) }
  } by {
    canceled_is_sound(partials[k], before[k], before[lowest], layout, ys, x)
  }
}

proof fn raising_keeps_fitting(
  partials: [Partial],
  before: [Partial],
  layout: Layout,
  ys: [u8?],
  x: Int,
  lowest: Int,
) {
  require 0 <= lowest < before.size == partials.size, 0 <= x < order
  require is_fitting_but(before, layout, ys, x, lowest),
    before[lowest].weighted_degree < layout.bound
  require partials == before.with_item_at(lowest, partials[lowest])
  require partials[lowest].is_raised(before[lowest], u8(x), layout.values_at)
  claim is_fitting(partials, layout, ys, x)

  raised_is_sound(partials[lowest], before[lowest], layout, ys, x)
}
