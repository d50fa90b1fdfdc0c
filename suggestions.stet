// Suggests which ear the clerk should check by eye, for the heads and animals that a roll left
// open.

part of eartag

// A number has at most 8 bytes, so a tag that's worn blank never agrees with one this well.
pub const least_suggested_agreement = 9

// A head, an animal, and how well the animal's tag agrees with the head's best pass for it.
pub data Pair { head: Size, animal: Int, agreement: Size }

fn Format.suggestions(self, heads: [Head], animals: [Animal]) -> List<Pair> {
  proved require every head in heads { have_size(head.passes, @symbol_count) }

  var suggestions = clear_winners(@open_pairs(heads, animals), @symbol_count)
  suggestions.sort_by(pair => pair.head)
  suggestions
}

// A pair that's too weak to be suggested can't stand in the way of one that isn't, so it's left
// out.
fn Format.open_pairs(self, heads: [Head], animals: [Animal]) -> List<Pair> {
  proved require every head in heads { have_size(head.passes, @symbol_count) }

  var open_heads = List<Size>()
  for head in 0..heads.size {
    if not animals.any(animal => animal.standing == :present and animal.heads.has(head)) {
      open_heads.push(head)
    }
  }

  var pairs = List<Pair>()
  for animal in animals {
    if animal.standing == :present or not 0 <= animal.number <= @max_number { continue }
    tag = @symbols(u64(animal.number))
    for head in open_heads {
      pair = Pair {
        head,
        animal: animal.number,
        agreement: best_agreement(tag, heads[head].passes),
      }

      if pair.agreement >= least_suggested_agreement { pairs.push(pair) }
    }
  }

  pairs
}

fn best_agreement(tag: [u8], passes: [List<u8?>]) -> Size {
  proved require have_size(passes, tag.size)

  var best: Size = 0
  for reading in passes { best = max(best, agreement(tag, reading)) }
  best
}

// Repeatedly takes a pair that beats every other open one with its head or its animal.
//
// Only a better pair can clear a rival out of the way, so one sweep from the best agreement down
// finds them all. Pairs that agree equally are counted before any is taken, so order breaks no tie.
fn clear_winners(pairs: [Pair], most_agreement: Size) -> List<Pair> {
  var winners = List<Pair>(), taken_heads = Set<Size>(), taken_animals = Set<Int>()

  // These count the pairs that were still open when the sweep reached them.
  var per_head = Map<Size, Int>(), per_animal = Map<Int, Int>()
  for agreement in reverse least_suggested_agreement..most_agreement + 1 {
    equals = pairs.filter(pair => {
      pair.agreement == agreement
        and not taken_heads.has(pair.head)
        and not taken_animals.has(pair.animal)
    })

    for at, pair in equals {
      invariant every earlier in equals[..at] {
        per_head.has(earlier.head) and per_animal.has(earlier.animal)
      }

      per_head.increment(pair.head)
      per_animal.increment(pair.animal)
    }

    for pair in equals {
      if per_head[pair.head] == 1 and per_animal[pair.animal] == 1 {
        winners.push(pair)
        taken_heads.add(pair.head)
        taken_animals.add(pair.animal)
      }
    }
  }

  winners
}
