// Suggests which ear the clerk should check by eye, for the heads and animals that a roll left
// open.

part of eartag

// The least agreement for a suggestion, unless a roll call states another.
pub const least_suggested_agreement = 9

// A least agreement below this counts as this, so a pair that agrees nowhere is never suggested.
const lowest_least_agreement = 1

// A head, an animal, and how well the animal's tag agrees with the head's best pass for it. Blank
// passes don't count.
pub data Pair { head: Size, animal: Int, agreement: Size }

type OpenAnimal { number: Int, tag: List<u8> }

fn Format.suggestions(self, heads: [Head], animals: [Animal], least_agreement: Int) -> List<Pair> {
  proved require every head in heads { have_size(head.passes, @symbol_count) }
  proved require animals.all_distinct(animal => animal.number)
  claim are_apart_by_head(result)
  claim every pair: Pair {
    result.has(pair) == @qualifies(pair, heads, animals, least_agreement, result)
  }

  least = max(least_agreement, lowest_least_agreement)
  pairs = @open_pairs(heads, animals, least)
  var suggestions = clear_winners(pairs, least, @symbol_count)
  spec winners = suggestions
  suggestions.sort_by(pair => pair.head)
  prove every pair: Pair { pair.is_closed_by(suggestions) == pair.is_closed_by(winners) }
  suggestions
}

// Pairs each open head with each open animal. A pair that's too weak to be suggested can't stand in
// the way of one that isn't, so it's left out.
fn Format.open_pairs(self, heads: [Head], animals: [Animal], least: Int) -> List<Pair> {
  proved require least >= 1
  proved require every head in heads { have_size(head.passes, @symbol_count) }
  proved require animals.all_distinct(animal => animal.number)
  claim has_no_repeats(result)
  claim every pair in result { pair.agreement <= @symbol_count }
  claim every pair: Pair {
    result.has(pair) == (@is_open_pair(pair, heads, animals) and pair.agreement >= least)
  }

  open_animals = @open_animals(animals)
  var pairs = List<Pair>()
  for at, head in heads {
    invariant every pair: Pair {
      pairs.has(pair)
        == (pair.head < at and @is_open_pair(pair, heads, animals) and pair.agreement >= least)
    }

    if is_accounted_for(at, animals) { continue }
    pairs.append(@pairs_with(at, head.passes, open_animals, least))
  }

  pairs
}

// Whether the head is identified as a present animal, and so isn't open.
fn is_accounted_for(head: Size, animals: [Animal]) -> Bool {
  claim result == not is_open_head(head, animals)

  animals.any(animal => animal.standing == :present and animal.heads.has(head))
}

fn Format.open_animals(self, animals: [Animal]) -> List<OpenAnimal> {
  proved require animals.all_distinct(animal => animal.number)
  claim result.all_distinct(animal => animal.number)
  claim every animal in result { @has_own_tag(animal) }
  claim every number: Int {
    has_number(result, number) == @is_open_animal(number, animals)
  }

  animals
    .filter(animal => animal.standing != :present and 0 <= animal.number <= @max_number)
    .map(animal => OpenAnimal { number: animal.number, tag: @symbols(u64(animal.number)) })
}

// Pairs one head with each of the animals that it agrees with well enough.
fn Format.pairs_with(
  self,
  head: Size,
  passes: [List<u8?>],
  animals: [OpenAnimal],
  least: Int,
) -> List<Pair> {
  proved require least >= 1 and have_size(passes, @symbol_count)
  proved require animals.all_distinct(animal => animal.number)
  proved require every animal in animals { @has_own_tag(animal) }
  claim has_no_repeats(result)
  claim every pair in result { pair.agreement <= @symbol_count }
  claim every pair: Pair {
    result.has(pair)
      == (pair.head == head
        and has_number(animals, pair.animal)
        and pair.agreement >= least
        and @is_best_agreement(pair.agreement, pair.animal, passes))
  }

  // A blank pass shows nothing of any animal, though it can agree with one in up to k places.
  readings = passes.filter(reading => not reads_all_alike(reading))
  var pairs = List<Pair>()
  for at, animal in animals {
    invariant has_no_repeats(pairs)
    invariant every pair: Pair {
      pairs.has(pair)
        == (pair.head == head
          and has_number(animals[..at], pair.animal)
          and pair.agreement >= least
          and @is_best_agreement(pair.agreement, pair.animal, passes))
    }

    best = best_agreement(animal.tag, readings)
    prove every reading in readings {
      agreement(animal.tag, reading) == @true_agreement(animal.number, reading)
    }

    if best >= least {
      pairs.push(Pair { head, animal: animal.number, agreement: best })
    }
  }

  pairs
}

fn best_agreement(tag: [u8], passes: [List<u8?>]) -> Size {
  proved require have_size(passes, tag.size)
  claim result <= tag.size
  claim result == 0 or any reading in passes { agreement(tag, reading) == result }
  claim every reading in passes { agreement(tag, reading) <= result }

  var best: Size = 0
  for reading in passes { best = max(best, agreement(tag, reading)) }
  best
}

fn reads_all_alike(reading: [u8?]) -> Bool {
  claim result == is_blank(reading)

  first = reading.first_where(symbol => symbol is not none) else return true
  reading.all(symbol => symbol is none or symbol == first)
}
