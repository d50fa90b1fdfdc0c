import eartag { Animal, Format, Head, Pair, Roll }
import random { Rng }
import ./plain
import ./plain_roll

data Truck {
  format: Format,
  tags: List<List<u8>>,
  consignment: List<Int>,
  heads: List<Head>,
  threshold: Int?,
  least_agreement: Int,
}

// Twenty trucks at the usual least agreement, and one at each of twenty around it.
fn random_trucks(edit rng: Rng) -> List<Truck> {
  var trucks = List<Truck>()
  for _ in 0..20 { trucks.push(random_truck(9, edit rng)) }
  for least_agreement in -2..18 { trucks.push(random_truck(least_agreement, edit rng)) }
  trucks
}

// A few animals from a small register, so that heads often tie or name the same one.
fn random_truck(least_agreement: Int, edit rng: Rng) -> Truck {
  format = Format(12 + rng.below(53), rng.below(9))
  tags =
    List.filled_by(format.max_number + 1, n => plain.tag(n, format.symbol_count, format.max_number))
  threshold: Int? = if rng.chance(0.5) { none } else { format.threshold() + rng.below(12) }
  var consignment = List<Int>(), heads = List<Head>()
  for _ in 0..rng.below(10) { consignment.push(rng.below(tags.size + 2) - 1) }
  for _ in 0..rng.below(7) {
    var passes = List<List<u8?>>()
    for _ in 0..rng.below(4) { passes.push(random_pass(tags, least_agreement, edit rng)) }
    heads.push(Head { passes })
  }

  Truck { format, tags, consignment, heads, threshold, least_agreement }
}

// Runs of one or two tags, which are often near what a suggestion needs, and then a blank.
fn random_pass(tags: [List<u8>], least_agreement: Int, edit rng: Rng) -> List<u8?> {
  size = tags[0].size
  var reading = List<u8?>()
  for _ in 0..=rng.below(2) {
    tag = tags[rng.below(tags.size)]
    run = if rng.chance(0.8) {
      max(least_agreement - 2, 0) + rng.below(6)
    } else {
      rng.below(size + 1)
    }

    for symbol in tag[reading.size..].first_items(run) { reading.push(symbol) }
  }

  reading.grow_to(size, if rng.chance(0.2) { none } else { u8(rng.below(256)) })
  reading
}

fn Truck.roll(self) -> Roll {
  @format.call_roll(@consignment, @heads, @threshold, @least_agreement)
}

// These formats have two-byte numbers and at least 12 symbols, so their floor is 5.
fn Truck.threshold_of(self, reading: [u8?]) -> Int {
  lowest = @format.lowest_threshold(reading) catch _ { panic("a pass has the wrong size") }
  @threshold else max(5, lowest)
}

test "a roll is what the plain version gives" (seed: u32) {
  var rng = random.new(seed)
  for truck in random_trucks(edit rng) {
    expect truck.roll() == plain_roll.call_roll(
      truck.tags,
      truck.consignment,
      truck.heads,
      truck.least_agreement,
      reading => truck.threshold_of(reading),
    )
  }
}

test "reordering heads, passes or the consignment only renumbers the heads" (seed: u32) {
  var rng = random.new(seed)
  for truck in random_trucks(edit rng) {
    // The head that's now at n used to be at was[n].
    var was = List<Size>.filled_by(truck.heads.size, at => at)
    rng.shuffle(edit was)
    var shuffled = Truck { ..truck, heads: was.map(at => truck.heads[at]) }
    rng.shuffle(edit shuffled.consignment)
    for edit head in shuffled.heads { rng.shuffle(edit head.passes) }

    before = truck.roll()
    after = shuffled.roll()
    expect after.reports == was.map(at => before.reports[at])
    expect after.animals.map(animal => Animal {
      ..animal,
      heads: animal.heads.map(at => was[at]).sorted(),
    }) == before.animals

    expect after.suggestions
        .map(pair => Pair { ..pair, head: was[pair.head] })
        .sorted_by(pair => pair.head)
      == before.suggestions
    expect after.doubtful_heads.map(at => was[at]).sorted() == before.doubtful_heads
    expect after.is_balanced == before.is_balanced
  }
}

test "a higher least agreement only drops the suggestions that fall short of it" (seed: u32) {
  var rng = random.new(seed)
  for truck in random_trucks(edit rng) {
    higher = truck.least_agreement + 1 + rng.below(6)
    roll = truck.roll()
    expect Truck { ..truck, least_agreement: higher }.roll()
      == Roll { ..roll, suggestions: roll.suggestions.filter(pair => pair.agreement >= higher) }
  }
}

test "adding a blank pass to each head changes nothing" (seed: u32) {
  var rng = random.new(seed)
  for least_agreement in 0..10 {
    truck = random_truck(least_agreement, edit rng)
    var with_blanks = copy truck
    for edit head in with_blanks.heads {
      // The symbol is from some animal's tag, so that the pass can agree with it.
      symbol = truck.tags[rng.below(truck.tags.size)][rng.below(truck.format.symbol_count)]
      var blank = List<u8?>.filled(truck.format.symbol_count, symbol)
      for _ in 0..rng.below(blank.size) { blank[rng.below(blank.size)] = none }
      head.passes.insert(rng.below(head.passes.size + 1), blank)
    }

    expect with_blanks.roll() == truck.roll()
  }
}
