// The lemmas behind the laws of a roll call.

part of proved

proof fn present_fits_one_head(
  format: Format,
  animal: Animal,
  reports: [Report],
  heads: [Head],
  threshold: Int?,
) {
  require reports.size == heads.size, animal.follows_from(reports)
  require every head in 0..heads.size {
    animal.heads.has(head) == fits_head(format, animal.number, heads[head], threshold)
  }

  claim (animal.standing == :present) == fits_one_head(format, animal.number, heads, threshold)

  if animal.heads.size > 0 {
    prove animal.heads.has(animal.heads[0]),
      fits_head(format, animal.number, heads[animal.heads[0]], threshold)
  }
}

spec fn is_report(
  format: Format,
  threshold: Int?,
  truck: [Int],
  head: Head,
  report: Report,
) -> Bool {
  format.accepts_all(head.passes, threshold)
    and format.shows_all_fits(report, head.passes, threshold)
    and report.is_sorted_out(truck)
}

proof fn same_report(
  format: Format,
  threshold: Int?,
  truck: [Int],
  other_truck: [Int],
  head: Head,
  other_head: Head,
  a: Report,
  b: Report,
) {
  require differ_in_blanks(head, other_head),
    every number: Int { truck.has(number) == other_truck.has(number) }
  require is_report(format, threshold, truck, head, a),
    is_report(format, threshold, other_truck, other_head, b)
  claim a == b

  // Each report shows whatever the other does.
  shows_as_much(format, threshold, truck, other_truck, head, other_head, a, b)
  shows_as_much(format, threshold, other_truck, truck, other_head, head, b, a)
  same_candidates(a.on_consignment, b.on_consignment)
  same_candidates(a.outside_consignment, b.outside_consignment)
}

spec fn is_covered(a: [Candidate], b: [Candidate]) -> Bool {
  every each in a { eartag.shows_at_least(b, each.number, each.agreement) }
}

proof fn shows_as_much(
  format: Format,
  threshold: Int?,
  truck: [Int],
  other_truck: [Int],
  head: Head,
  other_head: Head,
  a: Report,
  b: Report,
) {
  require differ_in_blanks(head, other_head),
    every number: Int { truck.has(number) == other_truck.has(number) }
  require is_report(format, threshold, truck, head, a),
    is_report(format, threshold, other_truck, other_head, b)
  claim is_covered(a.on_consignment, b.on_consignment)
    and is_covered(a.outside_consignment, b.outside_consignment)

  prove every reading in head.passes {
    every number in 0..=format.max_number {
      if eartag.is_blank(reading) { not format.fits_pass(number, reading, threshold) }
    }
  } by {
    eartag.blank_fits_nobody(format, number, reading, threshold)
  }

  prove every each: Candidate {
    if format.is_from_a_pass(each, head.passes, threshold) {
      eartag.shows_at_least(b.on_consignment, each.number, each.agreement)
        or eartag.shows_at_least(b.outside_consignment, each.number, each.agreement)
    }
  }
}

proof fn same_candidates(a: [Candidate], b: [Candidate]) {
  require is_covered(a, b), is_covered(b, a), eartag.are_best_first(a), eartag.are_best_first(b)
  require a.all_distinct(each => each.number), b.all_distinct(each => each.number)
  claim a == b
}

proof fn same_numbers(truck: [Int], other_truck: [Int], a: [Animal], b: [Animal]) {
  require every number: Int { truck.has(number) == other_truck.has(number) }
  require eartag.lists_each_once(a, truck), eartag.lists_each_once(b, other_truck)
  claim a.size == b.size and every at in 0..a.size { a[at].number == b[at].number }

  xs = a.map(each => each.number)
  ys = b.map(each => each.number)
  same_members_sorted(xs, ys, (x, y) => x < y)
}

proof fn same_animals(truck: [Int], reports: [Report], a: [Animal], b: [Animal]) {
  require eartag.lists_each_once(a, truck), every animal in a { animal.follows_from(reports) }
  require eartag.lists_each_once(b, truck), every animal in b { animal.follows_from(reports) }
  claim a == b

  same_numbers(truck, truck, a, b)
  prove every at in 0..a.size { a[at] == b[at] } by {
    same_members_sorted(a[at].heads, b[at].heads, (x, y) => x < y)
  }
}

proof fn same_animal(
  a: Animal,
  b: Animal,
  reports: [Report],
  others: [Report],
  to: [Size],
  back: [Size],
) {
  require are_inverse(to, back), reports.size == others.size == to.size
  require every n in 0..to.size { reports[n] == others[to[n]] }
  require a.number == b.number, a.follows_from(reports), b.follows_from(others)
  claim is_same_animal(a, b, to) and is_same_animal(b, a, back)

  prove every n in 0..to.size { b.heads.has(n) == a.heads.has(back[n]) }

  if a.heads.size > 0 { prove a.heads.has(a.heads[0]), b.heads.has(to[a.heads[0]]) }

  if b.heads.size > 0 { prove b.heads.has(b.heads[0]), a.heads.has(back[b.heads[0]]) }
}

spec fn moved(pair: Pair, to: [Size]) -> Pair {
  if pair.head < to.size { Pair { ..pair, head: to[pair.head] } } else { pair }
}

proof fn open_pairs_move(
  format: Format,
  heads: [Head],
  other_heads: [Head],
  a: [Animal],
  b: [Animal],
  to: [Size],
  back: [Size],
) {
  require is_moved(heads, other_heads, to, back), a.size == b.size
  require every at in 0..a.size { is_same_animal(a[at], b[at], to) }
  claim every pair: Pair {
    if format.is_open_pair(pair, heads, a) { format.is_open_pair(moved(pair, to), other_heads, b) }
  }
}

// One of two rolls, and where its heads are in the other.
spec data Side {
  format: Format,
  heads: [Head],
  animals: [Animal],
  least_agreement: Int,
  suggestions: [Pair],
  to: [Size],
}

spec fn Side.is_open(self, pair: Pair) -> Bool { @format.is_open_pair(pair, @heads, @animals) }

spec fn Side.mirrors(self, other: Side) -> Bool {
  are_inverse(@to, other.to)
    and @heads.size == other.heads.size == @to.size
    and @least_agreement == other.least_agreement
    and (every pair: Pair {
      if @is_open(pair) { other.is_open(moved(pair, @to)) }
    })
    and every pair: Pair {
      @suggestions.has(pair)
        == @format.qualifies(pair, @heads, @animals, @least_agreement, @suggestions)
    }
}

spec fn Side.agrees_from(self, level: Int, other: Side) -> Bool {
  every pair in @suggestions {
    if pair.agreement >= level { other.suggestions.has(moved(pair, @to)) }
  }
}

// Whether a pair qualifies only depends on better suggestions, so the two agree from the top down.
proof fn same_suggestions(level: Int, a: Side, b: Side) {
  spec top =
    max(a.suggestions.sum(pair => pair.agreement), b.suggestions.sum(pair => pair.agreement))

  require a.mirrors(b), b.mirrors(a)
  decreases max(top + 1 - level, 0)

  claim a.agrees_from(level, b) and b.agrees_from(level, a)

  if level <= top {
    same_suggestions(level + 1, a, b)
    prove every pair in a.suggestions {
      if pair.agreement == level { b.suggestions.has(moved(pair, a.to)) }
    } by {
      suggestion_moves(pair, a, b)
    }

    // The same goes in the other direction.
    prove every pair in b.suggestions {
      if pair.agreement == level { a.suggestions.has(moved(pair, b.to)) }
    } by {
      suggestion_moves(pair, b, a)
    }
  }
}

proof fn suggestion_moves(pair: Pair, a: Side, b: Side) {
  require a.mirrors(b), b.mirrors(a), a.suggestions.has(pair)
  require a.agrees_from(pair.agreement + 1, b), b.agrees_from(pair.agreement + 1, a)
  claim b.suggestions.has(moved(pair, a.to))

  there = moved(pair, a.to)

  // Whatever closed the pair there would have closed it here.
  closing_moves(there, b, a)
  prove every rival: Pair {
    if b.is_open(rival) and rival.is_rival_of(there) { rival.is_closed_by(b.suggestions) }
  } by {
    here = moved(rival, b.to)
    closing_moves(here, a, b)
  }
}

proof fn closing_moves(pair: Pair, a: Side, b: Side) {
  require a.agrees_from(pair.agreement + 1, b)
  claim if pair.is_closed_by(a.suggestions) { moved(pair, a.to).is_closed_by(b.suggestions) }
}

// No pair depends on a weaker one, so two least agreements give the same pairs at any level that
// meets both.
proof fn same_strong_suggestions(
  level: Int,
  format: Format,
  heads: [Head],
  animals: [Animal],
  higher: Int,
  lower: Int,
  few: [Pair],
  many: [Pair],
) {
  spec top = max(few.sum(pair => pair.agreement), many.sum(pair => pair.agreement))

  require lower <= higher <= level
  require every pair: Pair {
    few.has(pair) == format.qualifies(pair, heads, animals, higher, few)
  }

  require every pair: Pair {
    many.has(pair) == format.qualifies(pair, heads, animals, lower, many)
  }

  decreases max(top + 1 - level, 0)

  claim every pair: Pair {
    if pair.agreement >= level { few.has(pair) == many.has(pair) }
  }

  if level <= top {
    same_strong_suggestions(level + 1, format, heads, animals, higher, lower, few, many)
    prove every pair: Pair {
      if pair.agreement >= level { pair.is_closed_by(few) == pair.is_closed_by(many) }
    }
  }
}

// Heads that differ only in blank passes are in the same open pairs.
proof fn blanks_suggest_nothing(
  format: Format,
  heads: [Head],
  other_heads: [Head],
  animals: [Animal],
  least: Int,
  a: [Pair],
  b: [Pair],
) {
  require heads.size == other_heads.size
  require every n, head in heads { differ_in_blanks(head, other_heads[n]) }
  require eartag.are_apart_by_head(a), eartag.are_apart_by_head(b)
  require every pair: Pair {
    a.has(pair) == format.qualifies(pair, heads, animals, least, a)
  }

  require every pair: Pair {
    b.has(pair) == format.qualifies(pair, other_heads, animals, least, b)
  }

  claim a == b

  prove every pair: Pair {
    format.is_open_pair(pair, heads, animals) == format.is_open_pair(pair, other_heads, animals)
  }

  same_strong_suggestions(least, format, heads, animals, least, least, a, b)
  same_members_sorted(a, b, (x, y) => x.head < y.head)
}
