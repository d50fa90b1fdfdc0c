// The lemmas behind the laws of a roll call.

part of proved

proof fn flips_leave_neighbors_short(format: Format, animal: Int, bit: u8, reading: [u8?]) {
  spec k = eartag.byte_count(format.max_number)

  require animal >= 0, format.has_only_flips(animal, bit, reading)

  claim every other in 0..=format.max_number {
    if format.true_agreement(other, reading) >= 2 * k - 1 {
      other == animal or (other - animal).abs() >= pow256(k - 1)
    }
  } by {
    eartag.flips_favor_no_neighbor(format, animal, other, bit, reading)
  }
}

proof fn flips_fit_no_neighbor(format: Format, animal: Int, near: Int, head: Head) {
  spec k = eartag.byte_count(format.max_number)

  require format.threshold() >= 2 * k - 1, animal >= 0, 0 < (near - animal).abs() < pow256(k - 1)

  claim every reading in head.passes {
    every bit: u8 {
      if format.has_only_flips(animal, bit, reading) { not format.fits_pass(near, reading, none) }
    }
  } by {
    if format.fits_pass(near, reading, none) {
      eartag.flips_favor_no_neighbor(format, animal, near, bit, reading)
    }
  }
}

proof fn blank_passes_fit_nobody(format: Format, head: Head, threshold: Int?) {
  claim every reading in head.passes {
    every number in 0..=format.max_number {
      if eartag.is_blank(reading) and format.accepts(reading, threshold) {
        not format.fits_pass(number, reading, threshold)
      }
    }
  } by {
    eartag.blank_fits_nobody(format, number, reading, threshold)
  }
}

// The laws on one head's verdict and doubt, for all the heads at once.
proof fn heads_follow_their_fits(
  format: Format,
  truck: [Int],
  heads: [Head],
  threshold: Int?,
  least: Int,
  roll: Roll,
) {
  require format.call_roll(truck, heads, threshold, least) returns called and called == roll

  claim every n in 0..heads.size {
    every animal: Int {
      (roll.reports[n].verdict == :identified(animal))
        == is_only_fit(format, truck, heads[n], threshold, animal)
    }
  } by {
    head_is_its_only_fit_aboard(format, truck, heads, threshold, least, n, animal)
  }

  claim every n in 0..heads.size {
    if roll.reports[n].verdict is :identified(_) {
      roll.doubtful_heads.has(n) != beats_strays(format, truck, heads[n], threshold)
    }
  } by {
    doubt_is_an_unbeaten_stray(format, truck, heads, threshold, least, n)
  }
}

proof fn present_animals_fit_one_head(format: Format, roll: Roll, heads: [Head], threshold: Int?) {
  require roll.reports.size == heads.size
  require every animal in roll.animals { animal.follows_from(roll.reports) }
  require every animal in roll.animals {
    every n, head in heads {
      animal.heads.has(n) == fits_head(format, animal.number, head, threshold)
    }
  }

  claim every animal in roll.animals {
    (animal.standing == :present) == fits_one_head(format, animal.number, heads, threshold)
  } by {
    if animal.heads.size > 0 {
      prove animal.heads.has(animal.heads[0]),
        fits_head(format, animal.number, heads[animal.heads[0]], threshold)
    }
  }
}

// One of two roll calls that are compared: its arguments, its roll, and where each of its heads is
// in the other.
spec data Side {
  format: Format,
  truck: [Int],
  heads: [Head],
  threshold: Int?,
  least_agreement: Int,
  roll: Roll,
  to: [Size],
}

// The roll's lists are as call_roll claims.
spec fn Side.is_called(self) -> Bool {
  @roll.reports.size == @heads.size
    and (every n, head in @heads {
      @format.accepts_all(head.passes, @threshold)
        and @format.shows_all_fits(@roll.reports[n], head.passes, @threshold)
        and @roll.reports[n].is_sorted_out(@truck)
    })
    and eartag.lists_each_once(@roll.animals, @truck)
    and (every animal in @roll.animals { animal.follows_from(@roll.reports) })
    and eartag.lists_doubtful_heads(@roll.doubtful_heads, @roll.reports)
    and @suggests_what_qualifies()
}

spec fn Side.suggests_what_qualifies(self) -> Bool {
  every pair: Pair {
    @roll.suggestions.has(pair)
      == @format.qualifies(pair, @heads, @roll.animals, @least_agreement, @roll.suggestions)
  }
}

// The two calls differ at most in order, in blank passes and in the least agreement.
spec fn Side.is_like(self, other: Side) -> Bool {
  identical(@format, other.format)
    and @threshold == other.threshold
    and (every number: Int { @truck.has(number) == other.truck.has(number) })
    and @heads.size == other.heads.size == @to.size
    and are_inverse(@to, other.to)
    and every n, head in @heads { differ_in_blanks(head, other.heads[@to[n]]) }
}

spec fn Side.reports_move(self, other: Side) -> Bool {
  @roll.reports.size == other.roll.reports.size == @to.size and every n, there in @to {
    there < @to.size and @roll.reports[n] == other.roll.reports[there]
  }
}

spec fn Side.animals_move(self, other: Side) -> Bool {
  @roll.animals.size == other.roll.animals.size
    and every at, animal in @roll.animals { is_same_animal(animal, other.roll.animals[at], @to) }
}

spec fn Side.suggestions_move(self, level: Int, other: Side) -> Bool {
  every pair in @roll.suggestions {
    if pair.agreement >= level { other.roll.suggestions.has(moved(pair, @to)) }
  }
}

spec fn moved(pair: Pair, to: [Size]) -> Pair {
  if pair.head < to.size { Pair { ..pair, head: to[pair.head] } } else { pair }
}

// Like calls give the same roll but for the heads' numbers, and for any suggestions that only meet
// one of the two least agreements. Each law that compares two rolls is a case of this.
proof fn same_roll(a: Side, b: Side) {
  spec level = max(a.least_agreement, b.least_agreement)

  require a.is_called(), b.is_called(), a.is_like(b)

  claim a.reports_move(b) and a.animals_move(b)
  claim a.suggestions_move(level, b) and b.suggestions_move(level, a)
  claim a.roll.doubtful_heads.is_empty() == b.roll.doubtful_heads.is_empty()

  prove every n in 0..a.to.size { a.roll.reports[n] == b.roll.reports[a.to[n]] } by {
    same_report(n, a, b)
  }

  // A doubtful head on either side is doubtful on the other.
  if a.roll.doubtful_heads.first() is some(n) { prove b.roll.doubtful_heads.has(a.to[n]) }
  if b.roll.doubtful_heads.first() is some(n) { prove a.roll.doubtful_heads.has(b.to[n]) }

  same_numbers(a.truck, b.truck, a.roll.animals, b.roll.animals)
  prove every at in 0..a.roll.animals.size {
    is_same_animal(a.roll.animals[at], b.roll.animals[at], a.to)
      and is_same_animal(b.roll.animals[at], a.roll.animals[at], b.to)
  } by {
    heads_of_animal_move(a.roll.animals[at], b.roll.animals[at], a, b)
  }

  // Each side's open pairs are open in the other.
  open_pairs_move(a, b)
  open_pairs_move(b, a)
  same_suggestions(level, a, b)
}

// If no head has moved, then the rolls' lists are equal, since each is in order.
proof fn same_roll_in_place(
  format: Format,
  truck: [Int],
  heads: [Head],
  other_heads: [Head],
  threshold: Int?,
  least: Int,
  other_least: Int,
) {
  require heads.size == other_heads.size
  require every n, head in heads { differ_in_blanks(head, other_heads[n]) }

  claim if format.call_roll(truck, heads, threshold, least) returns roll
      and format.call_roll(truck, other_heads, threshold, other_least) returns other {
    roll.reports == other.reports
      and roll.animals == other.animals
      and roll.doubtful_heads == other.doubtful_heads
      and (least != other_least or roll.suggestions == other.suggestions)
      and every pair: Pair {
        if pair.agreement >= max(least, other_least) {
          roll.suggestions.has(pair) == other.suggestions.has(pair)
        }
      }
  }

  if format.call_roll(truck, heads, threshold, least) returns roll
      and format.call_roll(truck, other_heads, threshold, other_least) returns other {
    to = unmoved(heads.size)
    side = Side { format, truck, heads, threshold, least_agreement: least, roll, to }
    same_roll(side, Side { ..side, heads: other_heads, least_agreement: other_least, roll: other })
    prove roll.reports == other.reports
    prove every at, animal in roll.animals { animal == other.animals[at] } by {
      same_members_sorted(animal.heads, other.animals[at].heads, (x, y) => x < y)
    }

    same_members_sorted(roll.doubtful_heads, other.doubtful_heads, (x, y) => x < y)
    if least == other_least {
      same_members_sorted(roll.suggestions, other.suggestions, (x, y) => x.head < y.head)
    }
  }
}

spec fn unmoved(count: Size) -> [Size] {
  decreases count
  claim result.size == count and every n in 0..count { result[n] == n }

  if count == 0 { [] } else { unmoved(count - 1) + [count - 1] }
}

proof fn same_report(n: Int, a: Side, b: Side) {
  require a.is_called(), b.is_called(), a.is_like(b), b.is_like(a), 0 <= n < a.to.size
  claim a.roll.reports[n] == b.roll.reports[a.to[n]]

  // Each report shows whatever the other does.
  shows_as_much(n, a, b)
  shows_as_much(a.to[n], b, a)
  (here, there) = (a.roll.reports[n], b.roll.reports[a.to[n]])
  same_candidates(here.on_consignment, there.on_consignment)
  same_candidates(here.outside_consignment, there.outside_consignment)
}

spec fn is_covered(a: [Candidate], b: [Candidate]) -> Bool {
  every each in a { eartag.shows_at_least(b, each.number, each.agreement) }
}

proof fn shows_as_much(n: Int, a: Side, b: Side) {
  require a.is_called(), b.is_called(), a.is_like(b), 0 <= n < a.to.size

  spec here = a.roll.reports[n]
  spec there = b.roll.reports[a.to[n]]

  claim is_covered(here.on_consignment, there.on_consignment)
    and is_covered(here.outside_consignment, there.outside_consignment)

  blank_passes_fit_nobody(a.format, a.heads[n], a.threshold)
  prove every each: Candidate {
    if a.format.is_from_a_pass(each, a.heads[n].passes, a.threshold) {
      eartag.shows_at_least(there.on_consignment, each.number, each.agreement)
        or eartag.shows_at_least(there.outside_consignment, each.number, each.agreement)
    }
  }
}

proof fn same_candidates(a: [Candidate], b: [Candidate]) {
  require is_covered(a, b), is_covered(b, a), eartag.are_best_first(a), eartag.are_best_first(b)
  require a.all_distinct(each => each.number), b.all_distinct(each => each.number)
  claim a == b
}

proof fn same_numbers(truck: [Int], other_truck: [Int], a: [Animal], b: [Animal]) {
  require every number: Int { truck.has(number) == other_truck.has(number) }
  require eartag.lists_each_once(a, truck), eartag.lists_each_once(b, other_truck)
  claim a.size == b.size and every at in 0..a.size { a[at].number == b[at].number }

  xs = a.map(each => each.number)
  ys = b.map(each => each.number)
  same_members_sorted(xs, ys, (x, y) => x < y)
}

proof fn heads_of_animal_move(here: Animal, there: Animal, a: Side, b: Side) {
  require are_inverse(a.to, b.to), a.reports_move(b), here.number == there.number
  require here.follows_from(a.roll.reports), there.follows_from(b.roll.reports)
  claim is_same_animal(here, there, a.to) and is_same_animal(there, here, b.to)

  prove every n in 0..a.to.size { there.heads.has(n) == here.heads.has(b.to[n]) }

  if here.heads.size > 0 {
    prove here.heads.has(here.heads[0]), there.heads.has(a.to[here.heads[0]])
  }

  if there.heads.size > 0 {
    prove there.heads.has(there.heads[0]), here.heads.has(b.to[there.heads[0]])
  }
}

spec fn Side.is_open(self, pair: Pair) -> Bool { @format.is_open_pair(pair, @heads, @roll.animals) }

proof fn open_pairs_move(a: Side, b: Side) {
  require a.is_like(b), a.animals_move(b)
  claim every pair: Pair {
    if a.is_open(pair) { b.is_open(moved(pair, a.to)) }
  }
}

// All that the induction on suggestions needs to know of a side.
spec fn Side.mirrors(self, other: Side) -> Bool {
  are_inverse(@to, other.to)
    and @heads.size == other.heads.size == @to.size
    and (every pair: Pair {
      if @is_open(pair) { other.is_open(moved(pair, @to)) }
    })
    and @suggests_what_qualifies()
}

// Whether a pair qualifies only depends on better suggestions, so the two agree from the top down,
// as far as both least agreements allow.
proof fn same_suggestions(level: Int, a: Side, b: Side) {
  spec top = (a.roll.suggestions + b.roll.suggestions).sum(pair => pair.agreement)

  require a.mirrors(b), b.mirrors(a), level >= max(a.least_agreement, b.least_agreement)
  decreases max(top + 1 - level, 0)

  claim a.suggestions_move(level, b) and b.suggestions_move(level, a)

  if level <= top {
    same_suggestions(level + 1, a, b)
    prove every pair in a.roll.suggestions {
      if pair.agreement == level { b.roll.suggestions.has(moved(pair, a.to)) }
    } by {
      suggestion_moves(pair, a, b)
    }

    // The same goes in the other direction.
    prove every pair in b.roll.suggestions {
      if pair.agreement == level { a.roll.suggestions.has(moved(pair, b.to)) }
    } by {
      // This is the same lemma, with the sides swapped.
      suggestion_moves(pair, b, a)
    }
  }
}

proof fn suggestion_moves(pair: Pair, a: Side, b: Side) {
  require a.mirrors(b), b.mirrors(a)
  require a.roll.suggestions.has(pair), pair.agreement >= b.least_agreement
  require a.suggestions_move(pair.agreement + 1, b), b.suggestions_move(pair.agreement + 1, a)
  claim b.roll.suggestions.has(moved(pair, a.to))

  there = moved(pair, a.to)

  // Whatever closed the pair there would have closed it here.
  closing_moves(there, b, a)
  prove every rival: Pair {
    if b.is_open(rival) and rival.is_rival_of(there) { rival.is_closed_by(b.roll.suggestions) }
  } by {
    here = moved(rival, b.to)
    closing_moves(here, a, b)
  }
}

proof fn closing_moves(pair: Pair, a: Side, b: Side) {
  require a.suggestions_move(pair.agreement + 1, b)
  claim if pair.is_closed_by(a.roll.suggestions) {
    moved(pair, a.to).is_closed_by(b.roll.suggestions)
  }
}
