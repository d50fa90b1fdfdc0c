// Times roll calls of 1,000 animals and 1,000 heads. It fails if one is wrong or takes a second.

import eartag { Format, Head, Roll }
import random { Rng }

const truck_size = 1000
const first_animal = 826_012_345_600_000

// Each pass has its animal's symbol in `right` places, and a wrong one in all the others.
fn worn_head(animal: Int, right: Size, edit rng: Rng) -> Head {
  tag = Format(64).encode(animal)
  var passes = List<List<u8?>>()
  for _ in 0..3 {
    var reading = tag.map(symbol => some(symbol))
    for at in rng.sample(List.filled_by(64, at => at), 64 - right) {
      reading[at] = tag[at] ^ u8(1 + rng.below(255))
    }

    passes.push(reading)
  }

  Head { passes }
}

// Each pass has runs of a few animals' tags, too short to identify any.
fn crowded_head(herd: [Int], edit rng: Rng) -> Head {
  var passes = List<List<u8?>>()
  for _ in 0..3 {
    var reading = List<u8?>()
    for at in 0..64 by 16 {
      tag = Format(64).encode(herd[rng.below(herd.size)])
      for symbol in tag[at..at + 16] { reading.push(symbol) }
    }

    passes.push(reading)
  }

  Head { passes }
}

// One pass is a stray's whole tag, one is a glimpse of the listed animal, and one is blank.
fn doubtful_head(animal: Int) -> Head {
  stray = Format(64).encode(animal + truck_size).map(symbol => some(symbol))
  var glimpse = Format(64).encode(animal)[..16].map(symbol => some(symbol))
  glimpse.grow_to(64, none)
  Head { passes: [stray, glimpse, List<u8?>.filled(64, 2)] }
}

fn timed_roll(title: Str, consignment: [Int], heads: [Head], least_agreement: Int) -> Roll {
  // The machine may be busy, so the best try counts.
  var best = 1h, rolls = List<Roll>()
  for _ in 0..5 {
    start = Clock.monotonic()
    rolls.push(Format(64).call_roll(consignment, heads, least_agreement: least_agreement))
    best = min(best, Clock.monotonic() - start)
  }

  Console.print("{best.ms().text().pad_start(5)} ms  {title}")
  if best >= 1s { panic("a roll call took too long") }
  if rolls.any(roll => roll != rolls[0]) { panic("the answer changed") }
  rolls[0]
}

fn main() {
  for least_agreement in [9, 1, Int.min_value(), Int.max_value()] {
    Console.print("At a least agreement of {least_agreement}:")
    time_trucks(least_agreement)
  }
}

fn time_trucks(least: Int) {
  var rng = random.new(1)
  herd = List.filled_by(truck_size, n => first_animal + n)
  var readable = List<Head>(), too_worn = List<Head>(), alike = List<Head>()
  for animal in herd {
    readable.push(worn_head(animal, 25, edit rng))
    too_worn.push(worn_head(animal, 24, edit rng))
    alike.push(worn_head(first_animal, 64, edit rng))
  }

  if not timed_roll("every head is identified", herd, readable, least).is_balanced {
    panic("the truck should balance")
  }

  unread = timed_roll("no head is identified", herd, too_worn, least)
  suggested = unread.suggestions.count(pair => pair.animal == herd[pair.head])
  expected = if least <= 24 { truck_size } else { 0 }
  if unread.animals.any(animal => animal.standing != :unseen) or suggested != expected {
    panic("each animal should be unseen, and suggested for its own head if 24 is enough")
  }

  tied = timed_roll("every head names the same animal", herd, alike, least)
  if tied.animals[0].heads.size != truck_size or not tied.suggestions.is_empty() {
    panic("the animal should be disputed by every head, with no suggestion")
  }

  // The herd's tags share their first symbol, so at 1 all million pairs stay open to the end.
  var crowded = List<Head>()
  for _ in 0..truck_size / 2 { crowded.push(crowded_head(herd, edit rng)) }
  twins = timed_roll("every head ties with another", herd, crowded + crowded, least)
  if not twins.suggestions.is_empty() { panic("a tie should give no suggestion") }

  strays = timed_roll("every head is doubtful", herd, herd.map(doubtful_head), least)
  if strays.doubtful_heads.size != truck_size or strays.is_balanced {
    panic("each head should be doubtful, and the truck shouldn't balance")
  }
}
