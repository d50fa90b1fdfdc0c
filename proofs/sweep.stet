// Why one sweep from the best agreement down finds just the pairs that qualify.

part of eartag

spec fn are_apart(pairs: [Pair]) -> Bool {
  pairs.all_distinct(pair => pair.head) and pairs.all_distinct(pair => pair.animal)
}

spec fn has_no_repeats(pairs: [Pair]) -> Bool { pairs.all_distinct(pair => pair) }

spec fn wins(pair: Pair, pairs: [Pair], winners: [Pair]) -> Bool {
  pairs.has(pair) and not pair.is_closed_by(winners) and every rival in pairs {
    if rival.is_rival_of(pair) { rival.is_closed_by(winners) }
  }
}

// The sweep has done every agreement from `level` up. It reached the pairs that were still open,
// and took those that had no rival among them.
spec fn is_swept(level: Int, pairs: [Pair], reached: [Pair], winners: [Pair]) -> Bool {
  has_no_repeats(reached)
    and has_no_repeats(winners)
    and (every pair: Pair {
      reached.has(pair)
        == (pairs.has(pair) and pair.agreement >= level and not pair.is_closed_by(winners))
    })
    and every pair: Pair {
      winners.has(pair)
        == (reached.has(pair) and every rival in reached { not rival.is_rival_of(pair) })
    }
}

spec fn Tally.counts(self, number: Int, count: Int) -> Bool {
  @seen.has(number) == (count > 0) and @repeated.has(number) == (count > 1)
}

spec fn are_tallied(pairs: [Pair], by_head: Tally, by_animal: Tally) -> Bool {
  (every head: Int { by_head.counts(head, pairs.count(pair => pair.head == head)) })
    and every animal: Int {
      by_animal.counts(animal, pairs.count(pair => pair.animal == animal))
    }
}

spec fn is_alone(pair: Pair, pairs: [Pair]) -> Bool {
  every other in pairs { other == pair or not other.overlaps(pair) }
}

// Every winner so far is better than this level, so a pair that overlaps one is closed by it.
proof fn equals_are_open(
  level: Int,
  pairs: [Pair],
  reached: [Pair],
  winners: [Pair],
  equals: [Pair],
) {
  require has_no_repeats(pairs), is_swept(level + 1, pairs, reached, winners)
  require equals == pairs.filter(pair => {
    pair.agreement == level and not any winner in winners { pair.overlaps(winner) }
  })

  claim has_no_repeats(equals) and has_no_repeats(reached + equals)
  claim every pair: Pair {
    equals.has(pair)
      == (pairs.has(pair) and pair.agreement == level and not pair.is_closed_by(winners))
  }
}

proof fn sweep_moves_down(
  level: Int,
  pairs: [Pair],
  reached: [Pair],
  winners: [Pair],
  equals: [Pair],
  clear: [Pair],
) {
  require is_swept(level + 1, pairs, reached, winners),
    has_no_repeats(equals),
    has_no_repeats(clear)
  require every pair: Pair {
    equals.has(pair)
      == (pairs.has(pair) and pair.agreement == level and not pair.is_closed_by(winners))
  }

  require every pair: Pair {
    clear.has(pair) == (equals.has(pair) and is_alone(pair, reached + equals))
  }

  claim is_swept(level, pairs, reached + equals, winners + clear)
}

proof fn full_sweep_finds_winners(level: Int, pairs: [Pair], reached: [Pair], winners: [Pair]) {
  require is_swept(level, pairs, reached, winners), every pair in pairs { pair.agreement >= level }
  claim every pair: Pair { winners.has(pair) == wins(pair, pairs, winners) }
  claim are_apart(winners)
}
