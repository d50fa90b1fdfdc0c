// Picks the suggestions from the open pairs.

part of eartag

// Repeatedly takes a pair that beats every other open one with its head or its animal.
//
// Only a better pair can clear a rival out of the way, so one sweep from the best agreement down
// finds them all. Pairs that agree equally are counted before any is taken, so order breaks no tie.
fn clear_winners(pairs: [Pair], least: Int, most: Size) -> List<Pair> {
  proved require has_no_repeats(pairs)
  proved require every pair in pairs { least <= pair.agreement <= most }
  claim every pair: Pair { result.has(pair) == wins(pair, pairs, result) }
  claim are_apart(result)

  // A pair is reached if it's still open when the sweep comes to its agreement.
  var winners = List<Pair>(), taken = PairTally {}, reached = PairTally {}
  for level in reverse least..most + 1 {
    invariant taken.pairs == winners and is_swept(level, pairs, reached.pairs, winners)

    equals = pairs.filter(pair => pair.agreement == level and not taken.overlaps(pair))
    proof equals_are_open(level, pairs, reached.pairs, winners, equals)
    spec earlier = reached.pairs
    reached.add(equals)
    clear = equals.filter(pair => reached.has_alone(pair))
    proof sweep_moves_down(level, pairs, earlier, winners, equals, clear)
    taken.add(clear)
    winners.extend(clear)
  }

  proof full_sweep_finds_winners(least, pairs, reached.pairs, winners)
  winners
}

// Counts some pairs by their heads and by their animals. Only the proofs keep the pairs themselves.
type PairTally {
  by_head: Tally = Tally {},
  by_animal: Tally = Tally {},
  pairs: ProofOnly<List<Pair>> = proof_only([]),
}
  claim are_tallied(@pairs, @by_head, @by_animal)

fn PairTally.add(edit self, pairs: [Pair]) {
  claim @pairs == old @pairs + pairs

  for at, pair in pairs {
    invariant are_tallied(@pairs + pairs[..at], @by_head, @by_animal)

    @by_head.add(pair.head)
    @by_animal.add(pair.animal)
  }

  @pairs = proof_only(@pairs + pairs)
}

// Whether any of the pairs has this one's head or its animal.
fn PairTally.overlaps(self, pair: Pair) -> Bool {
  claim result == any other in @pairs { pair.overlaps(other) }

  @by_head.seen.has(pair.head) or @by_animal.seen.has(pair.animal)
}

// Whether one of the pairs shares neither its head nor its animal with any of the others.
fn PairTally.has_alone(self, pair: Pair) -> Bool {
  claim if has_no_repeats(@pairs) and @pairs.has(pair) { result == is_alone(pair, @pairs) }

  not @by_head.repeated.has(pair.head) and not @by_animal.repeated.has(pair.animal)
}

// The numbers that have been added at least once, and more than once.
type Tally { seen: Set<Int> = Set(), repeated: Set<Int> = Set() }

fn Tally.add(edit self, number: Int) {
  if not @seen.add(number) { @repeated.add(number) }
}
