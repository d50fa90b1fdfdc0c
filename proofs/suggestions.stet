// Why one sweep from the best agreement down finds just the pairs that qualify.

part of eartag

spec fn are_apart(pairs: [Pair]) -> Bool {
  pairs.all_distinct(pair => pair.head) and pairs.all_distinct(pair => pair.animal)
}

spec fn has_no_repeats(pairs: [Pair]) -> Bool { pairs.all_distinct(pair => pair) }

spec fn have_size(passes: [List<u8?>], size: Int) -> Bool {
  every reading in passes { reading.size == size }
}

spec fn Format.has_own_tag(self, animal: OpenAnimal) -> Bool {
  animal.number >= 0
    and animal.tag.size == @symbol_count
    and every at in 0..@symbol_count { animal.tag[at] == @symbol(animal.number, at) }
}

spec fn has_number(animals: [OpenAnimal], number: Int) -> Bool {
  any animal in animals { animal.number == number }
}

spec fn wins(pair: Pair, pairs: [Pair], winners: [Pair]) -> Bool {
  pairs.has(pair) and not pair.is_closed_by(winners) and every rival in pairs {
    if rival.is_rival_of(pair) { rival.is_closed_by(winners) }
  }
}

// The sweep has done every agreement from `level` up. It reached the pairs that were still open,
// and took those that had no rival among them.
spec fn is_swept(level: Int, pairs: [Pair], reached: [Pair], winners: [Pair]) -> Bool {
  has_no_repeats(reached)
    and has_no_repeats(winners)
    and (every pair: Pair {
      reached.has(pair)
        == (pairs.has(pair) and pair.agreement >= level and not pair.is_closed_by(winners))
    })
    and every pair: Pair {
      winners.has(pair)
        == (reached.has(pair) and every rival in reached { not rival.is_rival_of(pair) })
    }
}

spec fn Tally.counts(self, number: Int, count: Int) -> Bool {
  @seen.has(number) == (count > 0) and @repeated.has(number) == (count > 1)
}

spec fn are_tallied(pairs: [Pair], heads: Tally, animals: Tally) -> Bool {
  (every head: Int { heads.counts(head, pairs.count(pair => pair.head == head)) })
    and every animal: Int {
      animals.counts(animal, pairs.count(pair => pair.animal == animal))
    }
}

spec fn is_alone(pair: Pair, pairs: [Pair]) -> Bool {
  every other in pairs { other == pair or not other.overlaps(pair) }
}

proof fn counted_once_is_alone(pair: Pair, pairs: [Pair], heads: Tally, animals: Tally) {
  require has_no_repeats(pairs), pairs.has(pair), are_tallied(pairs, heads, animals)
  claim (not heads.repeated.has(pair.head) and not animals.repeated.has(pair.animal))
    == is_alone(pair, pairs)

  prove (pairs.count(other => other.head == pair.head) <= 1
      and pairs.count(other => other.animal == pair.animal) <= 1)
    == is_alone(pair, pairs)
}

proof fn sweep_moves_down(
  level: Int,
  pairs: [Pair],
  reached: [Pair],
  winners: [Pair],
  equals: [Pair],
  clear: [Pair],
) {
  require is_swept(level + 1, pairs, reached, winners),
    has_no_repeats(equals),
    has_no_repeats(clear)
  require every pair: Pair {
    equals.has(pair)
      == (pairs.has(pair) and pair.agreement == level and not pair.is_closed_by(winners))
  }

  require every pair: Pair {
    clear.has(pair) == (equals.has(pair) and is_alone(pair, reached + equals))
  }

  claim is_swept(level, pairs, reached + equals, winners + clear)
}

proof fn full_sweep_finds_winners(level: Int, pairs: [Pair], reached: [Pair], winners: [Pair]) {
  require is_swept(level, pairs, reached, winners), every pair in pairs { pair.agreement >= level }
  claim every pair: Pair { winners.has(pair) == wins(pair, pairs, winners) }
  claim are_apart(winners)
}
