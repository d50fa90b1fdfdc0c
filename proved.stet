// What's proved of several calls together, from a reading to a verdict.

part proofs/proved

import ./eartag { Animal, Candidate, Format, Head, Pair, RefusedPass, Report, Roll }

spec fn fits(format: Format, number: Int, reading: [u8?], threshold: Int) -> Bool {
  0 <= number <= format.max_number and format.true_agreement(number, reading) >= threshold
}

// An animal is identified exactly when it's the only one on the truck whose tag fits the reading.
pub proof fn only_fit_aboard_is_identified(
  format: Format,
  reading: [u8?],
  threshold: Int?,
  truck: [Int],
  animal: Int,
) {
  claim if format.shortlist(reading, threshold) returns shortlist {
    (shortlist.check(truck).verdict == :identified(animal))
      == (truck.has(animal) and every number in truck {
        fits(format, number, reading, shortlist.threshold) == (number == animal)
      })
  }
}

// A tag that isn't worn gives its own number, and no other.
pub proof fn clean_tag_reads_back(format: Format, animal: Int, reading: [u8?]) {
  require 0 <= animal <= format.max_number
  require reading == format.encode(animal).map(symbol => some(symbol))
  claim format.shortlist(reading).has(animal)
  claim every candidate in format.shortlist(reading).candidates { candidate.number == animal } by {
    eartag.tags_differ(format, animal, candidate.number, reading)
  }
}

// One stuck bit can make another number a candidate, but not a near one, unless the threshold is
// below 2k - 1. That isn't true of suggestions.
pub proof fn stuck_bit_shortlists_no_neighbor(
  format: Format,
  animal: Int,
  bit: u8,
  reading: [u8?],
  threshold: Int?,
) {
  spec k = eartag.byte_count(format.max_number)

  require 0 <= animal <= format.max_number, format.has_only_flips(animal, bit, reading)

  claim if format.shortlist(reading, threshold) returns shortlist
      and shortlist.threshold >= 2 * k - 1 {
    every other in shortlist.candidates {
      other.number == animal or (other.number - animal).abs() >= pow256(k - 1)
    }
  }

  flips_leave_neighbors_short(format, animal, bit, reading)
}

// With no threshold stated, that limit holds for every pass of a roll call. A candidate that's near
// the animal's number can only come from a pass with some other damage.
pub proof fn stuck_bit_gives_a_head_no_neighbor(
  format: Format,
  truck: [Int],
  heads: [Head],
  least_agreement: Int,
  head: Size,
  animal: Int,
  near: Candidate,
) {
  spec k = eartag.byte_count(format.max_number)

  require format.threshold() >= 2 * k - 1, head < heads.size, 0 <= animal <= format.max_number
  require 0 < (near.number - animal).abs() < pow256(k - 1)

  claim if format.call_roll(truck, heads, none, least_agreement) returns roll
      and (roll.reports[head].on_consignment.has(near)
        or roll.reports[head].outside_consignment.has(near)) {
    any reading in heads[head].passes {
      format.fits_pass(near.number, reading, none)
        and near.agreement == format.true_agreement(near.number, reading)
        and every bit: u8 { not format.has_only_flips(animal, bit, reading) }
    }
  }

  flips_fit_no_neighbor(format, animal, near.number, heads[head])
}

spec fn fits_head(format: Format, number: Int, head: Head, threshold: Int?) -> Bool {
  any reading in head.passes { format.fits_pass(number, reading, threshold) }
}

spec fn is_only_fit(
  format: Format,
  truck: [Int],
  head: Head,
  threshold: Int?,
  animal: Int,
) -> Bool {
  truck.has(animal) and every number in truck {
    fits_head(format, number, head, threshold) == (number == animal)
  }
}

// A head is identified as an animal exactly when that's the only one on the truck which fits any of
// its passes. The other heads make no difference.
pub proof fn head_is_its_only_fit_aboard(
  format: Format,
  truck: [Int],
  heads: [Head],
  threshold: Int?,
  least_agreement: Int,
  head: Size,
  animal: Int,
) {
  require head < heads.size
  claim if format.call_roll(truck, heads, threshold, least_agreement) returns roll {
    (roll.reports[head].verdict == :identified(animal))
      == is_only_fit(format, truck, heads[head], threshold, animal)
  }
}

spec fn fits_one_animal(format: Format, truck: [Int], head: Head, threshold: Int?) -> Bool {
  any animal in truck { is_only_fit(format, truck, head, threshold, animal) }
}

spec fn fits_one_head(format: Format, animal: Int, heads: [Head], threshold: Int?) -> Bool {
  (any head in heads { fits_head(format, animal, head, threshold) }) and every at, later in heads {
    every earlier in heads[..at] {
      not (fits_head(format, animal, earlier, threshold)
        and fits_head(format, animal, later, threshold))
    }
  }
}

// Whenever a number that isn't on the truck fits one of the head's passes, an animal that is on it
// fits one better.
spec fn beats_strays(format: Format, truck: [Int], head: Head, threshold: Int?) -> Bool {
  every reading in head.passes {
    every stray: Int {
      if not truck.has(stray) and format.fits_pass(stray, reading, threshold) {
        any animal in truck {
          fits_above(format, animal, head, threshold, format.true_agreement(stray, reading))
        }
      }
    }
  }
}

spec fn fits_above(format: Format, number: Int, head: Head, threshold: Int?, level: Int) -> Bool {
  any reading in head.passes {
    format.fits_pass(number, reading, threshold) and format.true_agreement(number, reading) > level
  }
}

// A head is doubtful exactly when it's identified, and fits a stray as well as its animal or
// better.
pub proof fn doubt_is_an_unbeaten_stray(
  format: Format,
  truck: [Int],
  heads: [Head],
  threshold: Int?,
  least_agreement: Int,
  head: Size,
) {
  require head < heads.size
  claim if format.call_roll(truck, heads, threshold, least_agreement) returns roll {
    roll.doubtful_heads.has(head)
      == (roll.reports[head].verdict is :identified(_)
        and not beats_strays(format, truck, heads[head], threshold))
  }
}

// A truck balances exactly when each head fits just one animal aboard, and fits it better than any
// stray, and each animal fits just one head.
pub proof fn balance_is_one_to_one(
  format: Format,
  truck: [Int],
  heads: [Head],
  threshold: Int?,
  least_agreement: Int,
) {
  claim if format.call_roll(truck, heads, threshold, least_agreement) returns roll {
    roll.is_balanced
      == ((every head in heads { fits_one_animal(format, truck, head, threshold) })
        and (every head in heads { beats_strays(format, truck, head, threshold) })
        and every animal in truck { fits_one_head(format, animal, heads, threshold) })
  }

  if format.call_roll(truck, heads, threshold, least_agreement) returns roll {
    heads_follow_their_fits(format, truck, heads, threshold, least_agreement, roll)
    if every head in heads { fits_one_animal(format, truck, head, threshold) } {
      present_animals_fit_one_head(format, roll, heads, threshold)
    }
  }
}

// A blank pass agrees with any animal in at most k places.
pub proof fn blank_pass_agrees_in_at_most_k(format: Format, animal: Int, reading: [u8?]) {
  require animal >= 0, reading.size == format.symbol_count, eartag.is_blank(reading)
  claim format.true_agreement(animal, reading) <= eartag.byte_count(format.max_number)

  eartag.blank_agrees_little(format, animal, reading)
}

// A head whose passes are all worn blank has no candidates, and is in no suggestion.
pub proof fn blank_head_is_nobody(
  format: Format,
  truck: [Int],
  heads: [Head],
  threshold: Int?,
  least_agreement: Int,
  head: Size,
) {
  require head < heads.size, every reading in heads[head].passes { eartag.is_blank(reading) }
  claim if format.call_roll(truck, heads, threshold, least_agreement) returns roll {
    roll.reports[head].verdict == :no_candidates
      and every pair in roll.suggestions { pair.head != head }
  }

  blank_passes_fit_nobody(format, heads[head], threshold)
}

// The two heads have the same passes, apart from blank ones.
spec fn differ_in_blanks(a: Head, b: Head) -> Bool {
  (every reading in a.passes { eartag.is_blank(reading) or b.passes.has(reading) })
    and every reading in b.passes { eartag.is_blank(reading) or a.passes.has(reading) }
}

// Adding blank passes to any of the heads changes nothing in a roll, unless the call is then
// refused.
pub proof fn blank_passes_change_nothing(
  format: Format,
  truck: [Int],
  heads: [Head],
  other_heads: [Head],
  threshold: Int?,
  least_agreement: Int,
) {
  require heads.size == other_heads.size
  require every n, head in heads { differ_in_blanks(head, other_heads[n]) }

  claim if format.call_roll(truck, heads, threshold, least_agreement) returns roll
      and format.call_roll(truck, other_heads, threshold, least_agreement) returns other {
    roll == other
  }

  same_roll_in_place(format, truck, heads, other_heads, threshold, least_agreement, least_agreement)
}

spec fn are_inverse(to: [Size], back: [Size]) -> Bool {
  to.size == back.size
    and (every n in 0..to.size { to[n] < to.size and back[to[n]] == n })
    and every n in 0..to.size { back[n] < to.size and to[back[n]] == n }
}

// The head at n is at to[n] among the others, with its passes in any order, and `back` undoes that.
spec fn is_moved(heads: [Head], others: [Head], to: [Size], back: [Size]) -> Bool {
  heads.size == others.size == to.size
    and are_inverse(to, back)
    and every n in 0..to.size { have_same_passes(heads[n], others[to[n]]) }
}

spec fn have_same_passes(a: Head, b: Head) -> Bool {
  (every reading in a.passes { b.passes.has(reading) })
    and every reading in b.passes { a.passes.has(reading) }
}

spec fn is_same_animal(animal: Animal, other: Animal, to: [Size]) -> Bool {
  animal.number == other.number
    and animal.standing == other.standing
    and every head in 0..to.size { animal.heads.has(head) == other.heads.has(to[head]) }
}

spec fn are_all_moved(pairs: [Pair], others: [Pair], to: [Size]) -> Bool {
  every pair in pairs {
    pair.head < to.size and others.has(Pair { ..pair, head: to[pair.head] })
  }
}

// Reordering heads, passes or the consignment changes nothing in a roll but the heads' numbers.
pub proof fn order_only_renumbers_heads(
  format: Format,
  threshold: Int?,
  least_agreement: Int,
  truck: [Int],
  heads: [Head],
  other_truck: [Int],
  other_heads: [Head],
  to: [Size],
  back: [Size],
) {
  require is_permutation(truck, other_truck), is_moved(heads, other_heads, to, back)
  claim if format.call_roll(truck, heads, threshold, least_agreement) returns roll {
    format.call_roll(other_truck, other_heads, threshold, least_agreement) returns other
      and (every head in 0..heads.size { roll.reports[head] == other.reports[to[head]] })
      and roll.animals.size == other.animals.size
      and (every at, animal in roll.animals { is_same_animal(animal, other.animals[at], to) })
      and (every head in 0..heads.size {
        roll.doubtful_heads.has(head) == other.doubtful_heads.has(to[head])
      })
      and roll.is_balanced == other.is_balanced
      and are_all_moved(roll.suggestions, other.suggestions, to)
      and are_all_moved(other.suggestions, roll.suggestions, back)
  }

  if format.call_roll(truck, heads, threshold, least_agreement) returns roll {
    other = format.call_roll(other_truck, other_heads, threshold, least_agreement)
    side = Side { format, truck, heads, threshold, least_agreement, roll, to }
    same_roll(side, Side { ..side, truck: other_truck, heads: other_heads, roll: other, to: back })
  }
}

// The least agreement changes nothing in a roll but its suggestions.
pub proof fn least_agreement_only_changes_suggestions(
  format: Format,
  truck: [Int],
  heads: [Head],
  threshold: Int?,
  least: Int,
  other_least: Int,
) {
  claim if format.call_roll(truck, heads, threshold, least) returns roll {
    format.call_roll(truck, heads, threshold, other_least) returns other
      and roll.reports == other.reports
      and roll.animals == other.animals
      and roll.doubtful_heads == other.doubtful_heads
      and roll.is_balanced == other.is_balanced
  }

  same_roll_in_place(format, truck, heads, heads, threshold, least, other_least)
}

// Nor does it change which pass is refused, or why.
pub proof fn least_agreement_changes_no_refusal(
  format: Format,
  truck: [Int],
  heads: [Head],
  threshold: Int?,
  least: Int,
  other_least: Int,
) {
  claim if format.call_roll(truck, heads, threshold, least) fails RefusedPass(refusal) {
    format.call_roll(truck, heads, threshold, other_least) fails RefusedPass(other)
      and refusal == other
  }
}

// Lowering the least agreement loses and changes no suggestion, and only adds weaker ones.
pub proof fn lowering_only_adds_suggestions(
  format: Format,
  truck: [Int],
  heads: [Head],
  threshold: Int?,
  higher: Int,
  lower: Int,
) {
  require lower <= higher
  claim if format.call_roll(truck, heads, threshold, higher) returns strict {
    format.call_roll(truck, heads, threshold, lower) returns lenient and every pair: Pair {
      strict.suggestions.has(pair) == (lenient.suggestions.has(pair) and pair.agreement >= higher)
    }
  }

  same_roll_in_place(format, truck, heads, heads, threshold, higher, lower)
}

// A roll call that states no least agreement suggests the pairs that qualify at 9.
pub proof fn least_agreement_is_9_by_default(
  format: Format,
  truck: [Int],
  heads: [Head],
  threshold: Int?,
) {
  claim if format.call_roll(truck, heads, threshold) returns roll {
    every pair: Pair {
      roll.suggestions.has(pair) == format.qualifies(pair, heads, roll.animals, 9, roll.suggestions)
    }
  }
}

// However low the least agreement is, the clerk is never sent to a head that shows nothing of the
// animal. And one that's above the tag's size gives no suggestions.
pub proof fn suggestion_rests_on_a_symbol(
  format: Format,
  truck: [Int],
  heads: [Head],
  threshold: Int?,
  least_agreement: Int,
) {
  claim if format.call_roll(truck, heads, threshold, least_agreement) returns roll {
    every pair in roll.suggestions {
      least_agreement <= format.symbol_count and any reading in heads[pair.head].passes {
        format.true_agreement(pair.animal, reading) > 0
      }
    }
  }

  if format.call_roll(truck, heads, threshold, least_agreement) returns roll {
    prove every pair in roll.suggestions {
      format.qualifies(pair, heads, roll.animals, least_agreement, roll.suggestions)
    }
  }
}
