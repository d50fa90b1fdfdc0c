// Suggests which ear the clerk should check by eye, for the heads and animals that a roll left
// open.

part of eartag

// The least agreement for a suggestion, unless a roll call states another.
pub const least_suggested_agreement = 9

// A head, an animal, and how well the animal's tag agrees with the head's best pass for it. Blank
// passes don't count.
pub data Pair { head: Size, animal: Int, agreement: Size }

fn Format.suggestions(self, heads: [Head], animals: [Animal], least: Int) -> List<Pair> {
  proved require least >= 1
  proved require every head in heads { have_size(head.passes, @symbol_count) }
  proved require animals.all_distinct(animal => animal.number)
  claim are_apart_by_head(result)
  claim every pair: Pair {
    result.has(pair) == @qualifies(pair, heads, animals, least, result)
  }

  legible = heads.map(head => head.without_blanks())
  prove every pair: Pair {
    @is_open_pair(pair, legible, animals) == @is_open_pair(pair, heads, animals)
  }

  pairs = @open_pairs(legible, animals, least)
  var suggestions = clear_winners(pairs, least, @symbol_count)
  spec winners = suggestions
  suggestions.sort_by(pair => pair.head)
  prove every pair: Pair { pair.is_closed_by(suggestions) == pair.is_closed_by(winners) }
  suggestions
}

// A pair that's too weak to be suggested can't stand in the way of one that isn't, so it's left
// out.
fn Format.open_pairs(self, heads: [Head], animals: [Animal], least: Int) -> List<Pair> {
  proved require least >= 1
  proved require every head in heads { have_size(head.passes, @symbol_count) }
  proved require have_no_blanks(heads)
  proved require animals.all_distinct(animal => animal.number)
  claim has_no_repeats(result)
  claim every pair in result { pair.agreement <= @symbol_count }
  claim every pair: Pair {
    result.has(pair) == (@is_open_pair(pair, heads, animals) and pair.agreement >= least)
  }

  var open_heads = List<Size>()
  for head in 0..heads.size {
    invariant every other: Size {
      open_heads.has(other) == (other < head and is_open_head(other, animals))
    }

    if not animals.any(animal => animal.standing == :present and animal.heads.has(head)) {
      open_heads.push(head)
    }
  }

  var pairs = List<Pair>()
  for at, animal in animals {
    invariant every pair: Pair {
      pairs.has(pair)
        == (@is_strong_pair(pair, heads, open_heads, least) and any earlier in animals[..at] {
          earlier.number == pair.animal and earlier.standing != :present
        })
    }

    if animal.standing == :present or not 0 <= animal.number <= @max_number { continue }
    pairs.append(@pairs_with(animal.number, heads, open_heads, least))
  }

  pairs
}

fn Format.pairs_with(
  self,
  animal: Int,
  heads: [Head],
  open_heads: [Size],
  least: Int,
) -> List<Pair> {
  require 0 <= animal <= @max_number
  proved require least >= 1
  proved require have_no_blanks(heads)
  proved require open_heads.all_distinct(head => head)
  proved require every head in open_heads {
    head < heads.size and have_size(heads[head].passes, @symbol_count)
  }

  claim has_no_repeats(result)
  claim every pair in result { pair.agreement <= @symbol_count }
  claim every pair: Pair {
    result.has(pair) == (pair.animal == animal and @is_strong_pair(pair, heads, open_heads, least))
  }

  tag = @symbols(u64(animal))
  var pairs = List<Pair>()
  for at, head in open_heads {
    invariant has_no_repeats(pairs)
    invariant every pair: Pair {
      pairs.has(pair)
        == (pair.animal == animal and @is_strong_pair(pair, heads, open_heads[..at], least))
    }

    best = best_agreement(tag, heads[head].passes)
    prove every reading in heads[head].passes {
      agreement(tag, reading) == @true_agreement(animal, reading)
    }

    if best >= least { pairs.push(Pair { head, animal, agreement: best }) }
  }

  pairs
}

fn best_agreement(tag: [u8], passes: [List<u8?>]) -> Size {
  proved require have_size(passes, tag.size)
  claim result <= tag.size
  claim result == 0 or any reading in passes { agreement(tag, reading) == result }
  claim every reading in passes { agreement(tag, reading) <= result }

  var best: Size = 0
  for reading in passes { best = max(best, agreement(tag, reading)) }
  best
}

// A blank pass shows nothing of any animal, though it can agree with one in up to k places.
fn Head.without_blanks(self) -> Head {
  claim every reading in result.passes { @passes.has(reading) and not is_blank(reading) }
  claim every reading in @passes { is_blank(reading) or result.passes.has(reading) }

  Head { passes: @passes.filter(reading => not reads_all_alike(reading)) }
}

fn reads_all_alike(reading: [u8?]) -> Bool {
  claim result == is_blank(reading)

  first = reading.first_where(symbol => symbol is not none) else return true
  reading.all(symbol => symbol is none or symbol == first)
}

// Repeatedly takes a pair that beats every other open one with its head or its animal.
//
// Only a better pair can clear a rival out of the way, so one sweep from the best agreement down
// finds them all. Pairs that agree equally are counted before any is taken, so order breaks no tie.
fn clear_winners(pairs: [Pair], least: Int, most: Size) -> List<Pair> {
  proved require has_no_repeats(pairs)
  proved require every pair in pairs { least <= pair.agreement <= most }
  claim every pair: Pair { result.has(pair) == wins(pair, pairs, result) }
  claim are_apart(result)

  var winners = List<Pair>(), taken_heads = Set<Size>(), taken_animals = Set<Int>()

  // These tally the pairs that were still open when the sweep reached them.
  var heads = Tally {}, animals = Tally {}
  spec var reached = List<Pair>()
  for agreement in reverse least..most + 1 {
    invariant is_swept(agreement, pairs, reached, winners)
    invariant every head: Size {
      taken_heads.has(head) == any pair in winners { pair.head == head }
    }

    invariant every animal: Int {
      taken_animals.has(animal) == any pair in winners { pair.animal == animal }
    }

    invariant are_tallied(reached, heads, animals)

    equals = pairs.filter(pair => {
      pair.agreement == agreement
        and not taken_heads.has(pair.head)
        and not taken_animals.has(pair.animal)
    })

    prove every pair in winners { pair.agreement > agreement }
    prove every pair: Pair {
      equals.has(pair)
        == (pairs.has(pair) and pair.agreement == agreement and not pair.is_closed_by(winners))
    }

    prove has_no_repeats(equals)
    prove has_no_repeats(reached + equals)

    for at, pair in equals {
      invariant are_tallied(reached + equals[..at], heads, animals)

      heads.add(pair.head)
      animals.add(pair.animal)
    }

    prove are_tallied(reached + equals, heads, animals)
    clear = equals.filter(pair => {
      not heads.repeated.has(pair.head) and not animals.repeated.has(pair.animal)
    })

    prove every pair in equals {
      (not heads.repeated.has(pair.head) and not animals.repeated.has(pair.animal))
        == is_alone(pair, reached + equals)
    } by {
      counted_once_is_alone(pair, reached + equals, heads, animals)
    }

    proof sweep_moves_down(agreement, pairs, reached, winners, equals, clear)
    spec reached = reached + equals

    taken_heads.extend(clear.map(pair => pair.head))
    taken_animals.extend(clear.map(pair => pair.animal))
    winners.extend(clear)
  }

  proof full_sweep_finds_winners(least, pairs, reached, winners)
  winners
}

// The numbers that have been added at least once, and more than once.
type Tally { seen: Set<Int> = Set(), repeated: Set<Int> = Set() }

fn Tally.add(edit self, number: Int) {
  if not @seen.add(number) { @repeated.add(number) }
}
