# eartag

This Stet package reads cattle ear tags that are so worn that they have more wrong symbols than right
ones. It encodes an animal's number as many values of a polynomial. From a worn reading, Sudan's
algorithm recovers a shortlist of every number that fits well enough, without a register to search. The
package then checks that shortlist against the consignment, which is the list of the animals on a truck.
It can do that for one reading, or in a roll call of the whole truck.

Every number that fits well enough is proved to be on the shortlist, and no other is. The speed is only
tested. [What's proved](#whats-proved) and [What's only tested](#whats-only-tested) have the full lists.

## Reading a tag

Add this folder to your project with `stet add DIR sale/eartag`. Then put this in src/main.stet, and run
it with `stet run src/main.stet`.

```stet
import sale/eartag { Format }

fn main() {
  format = Format(64)  // Tags of 64 bytes, for numbers of up to 15 digits.
  tag = format.encode(826_012_345_600_123)

  // 37 symbols are misread, and 2 can't be read at all.
  var reading = tag.map(symbol => some(symbol))
  for at in 0..37 { reading[at] = 0xff }
  for at in 37..39 { reading[at] = none }

  report = format.shortlist(reading).check([826_012_345_600_123, 826_012_345_600_124])
  match report.verdict {
    :identified(number) => Console.print("This is {number}")
    :ambiguous => Console.print("It could be any of {report.on_consignment.map(c => c.number)}")
    :not_on_consignment => Console.print("No candidate is on this truck")
    :no_candidates => Console.print("Read the tag again")
  }

  for other in report.outside_consignment { Console.print("Not on the truck: {other.number}") }
}
```

That prints:

```text
This is 826012345600123
```

A tag is a row of **symbols**, which are bytes. A **reading** has an entry for each of them, which is
`none` where the symbol can't be read. A number's **agreement** is the count of positions where the
reading has that number's symbol. The **threshold** is the agreement that a number needs in order to be
a **candidate**, and the **shortlist** has all the candidates.

An animal is **identified** when it's the only candidate on the consignment. Otherwise the verdict says
that several candidates are on it, that none is, or that there are no candidates. Those outside the
consignment are always shown too. demo/main.stet shows each verdict, and you can build it with
`stet build demo/main.stet -o tmp/demo`.

An animal whose tag falls below the threshold isn't a candidate. So if the reader picks up enough of
a neighbor's tag and too little of the animal's own, it's the neighbor that is identified.

## The tag

`Format(symbol_count, max_number)` describes tags for the numbers from 0 to `max_number`. If you leave
that out, it allows 15 digits. Let **k** be the count of bytes in `max_number`, or 2 if that's more, so
k is 7 for 15-digit numbers. A tag needs more than k symbols, and can have up to 256.

The number's k bytes, most significant first, are b₀ to bₖ₋₁. The symbol at position x, counting from
0, is

    b₀ + b₁x + … + bₖ₋₁xᵏ⁻¹ + xᵏ

in GF(256) with the modulus 0x11d. The last term means that no tag has the same symbol more than k
times. Two animals' tags can agree in up to k − 1 places, and numbers that are close together usually
share their first symbol.

Choose `max_number` with room to grow. If you raise it enough to change k, the tags that are already
in ears can only be read with the old format.

## Thresholds

A threshold is high enough for a reading if it's above k, and the pairs of whole numbers i, j ≥ 0 with
i + (k − 1)j below it outnumber the readable symbols. That's **Sudan's condition**. The lowest threshold
that meets it is the reading's **own lowest**. You can state any threshold from there up, and a lower one
is refused.

If you state none, a shortlist uses the format's **default threshold**, which is the lowest for a reading
with no gaps. These are the defaults for 15-digit numbers:

| Symbols | Must be right | May be wrong |
|-:|-:|-:|
| 32 | 17 | 15 |
| 64 | 25 | 39 |
| 128 | 37 | 91 |
| 256 | 53 | 203 |

Report a symbol that you can't read as `none`, since gaps allow a lower threshold. With just 16
symbols left, `format.shortlist(reading, format.lowest_threshold(reading))` needs 12 to be right.

## Faulty readers

A fault that changes every symbol in the same way can turn one animal's tag into another's. If that
one is on the truck, **the wrong animal can be identified.** With `Format(64, max_number: 999)`:

| Fault | The tag of | Is identified as |
|-|-:|-:|
| The lowest bit is stuck at 1 | 533 | 789 |
| The tag is read backward | 222 | 478 |
| The first symbol is dropped, and the rest move up | 2 | 770 |

The first two readings are the other tag in all 64 symbols, so no decoder could tell. The reader has
to find the tag's start and direction, and test itself for stuck bits. The risk is greatest with a
small `max_number`, where the other number is likelier to be a real animal's, and with a short tag.

There is a **limit on stuck bits**. If the only damage is gaps and one stuck bit, and the threshold is at
least 2k − 1, then any other candidate is at least 256ᵏ⁻¹ away from the animal's number. For 15-digit
numbers, that's a threshold of 13 and a distance of 281 trillion. Give those numbers at least 18 symbols,
so that the default threshold is 13 or more. The animal's own number may still miss the threshold.

## Calling the roll

A roll call checks a whole truck against its consignment. A **head** is one beast at the reader. It has
any number of **passes**, each a reading, and none if its tag is lost. Give the heads in unloading order.
Heads and passes count from 0.

```stet
import sale/eartag { Format, Head }

// A pass over a worn tag, which reads 0 after its first few symbols.
fn pass(format: Format, animal: Int, symbols_left: Int) -> List<u8?> {
  var reading = format.encode(animal).map(symbol => some(symbol))
  for at in symbols_left..reading.size { reading[at] = 0 }
  reading
}

fn main() {
  format = Format(64)
  (daisy, clover, bramble) = (826_012_345_600_101, 826_012_345_600_102, 826_012_345_600_103)
  heads = [
    Head { passes: [pass(format, clover, 10), pass(format, clover, 40)] },
    Head { passes: [pass(format, daisy, 15)] },
    Head { passes: [] },
  ]

  roll = format.call_roll([daisy, clover, bramble], heads)
  for head, report in roll.reports { Console.print("Head {head}: {report.verdict}") }
  for animal in roll.animals { Console.print("{animal.number}: {animal.standing} {animal.heads}") }
  for pair in roll.suggestions {
    Console.print("Check whether head {pair.head} is {pair.animal} ({pair.agreement} symbols agree)")
  }

  Console.print(if roll.is_balanced { "The truck balances" } else { "The truck doesn't balance" })
}
```

That prints:

```text
Head 0: identified(826012345600102)
Head 1: no_candidates
Head 2: no_candidates
826012345600101: unseen []
826012345600102: present [0]
826012345600103: unseen []
Check whether head 1 is 826012345600101 (15 symbols agree)
The truck doesn't balance
```

- **`reports`** has one for each head. Each pass is shortlisted, and the head's candidates are those of
  all its passes, each once, with its best agreement on those shortlists. Its verdict is against the whole
  consignment, whatever the other heads read.
- **`animals`** lists each number on the consignment once, lowest first, with the `heads` that are
  identified as it. Its `standing` is `present` if there's exactly one, `disputed` if there are more,
  and `unseen` if there's none, as for a number outside the format's range.
- **`doubtful_heads`** lists the heads that may be strays, in order. A stray is a beast that isn't on the
  consignment. A head is doubtful if it's identified, and one of its candidates outside the consignment has
  an agreement as high as its animal's, or higher. Doubt changes no verdict, standing or suggestion.
- **`is_balanced`** is true exactly when every head is identified, none is doubtful, and every animal is
  present.
- **`suggestions`** tell the clerk which ear to check by eye, and are in order of their heads. They
  identify nobody, and change nothing else in the roll.

If any pass has the wrong size, or a threshold that you state is too low for it, the whole call is
refused. It fails with a `RefusedPass`, which has the first such `head` and `pass`, and the `problem`.

**A crowded reader can still make the wrong head count as an animal.** If it picks up a neighbor's tag
and too little of the head's own, the head is identified as the neighbor. The roll shows a dispute only
if another head is identified as that neighbor too, and doubt only if a candidate outside the consignment
agrees at least as well. If two heads are each read as the other, the truck even balances.

### A pass's threshold

A threshold that you state applies to every pass. If you state none, each pass is shortlisted at the
higher of its own lowest and the format's **floor**. The floor is the higher of 5 and 2k − 1, or the
default threshold if that's lower. So with 64 symbols it's 5 for numbers up to 999, and 13 for 15 digits.
A scrap with fewer symbols left identifies nobody, though it may be suggested. If the default threshold
is at least 2k − 1, the floor keeps the limit on stuck bits even for torn passes.

**The floor makes a wrong animal rarer without ruling one out,** above all on very short tags, where it
can be as low as k + 1. It doesn't apply to a stated threshold, or to a call on a single reading.

### Suggestions

Suggestions pair the **open** animals with the open heads. The open animals are the disputed and unseen
ones in the format's range, and the open heads are all but those identified as a present animal. A pair's
agreement is that of the animal's tag with the head's best pass for it, whatever the threshold.

A pair is suggested if its agreement meets the **least agreement**, and is higher than for every other
open pair with its head or its animal. Those two are then no longer open, and this repeats until no pair
qualifies. So a tie is never broken by order.

The least agreement is 9 in every format, which can be too much to ask of a short or torn tag. State a
lower `least_agreement` for more suggestions, or a higher one for fewer and surer ones.

```stet
import sale/eartag { Format, Head }

fn main() {
  format = Format(16, max_number: 99_999)

  // This tag is torn off after 4 symbols.
  var reading = format.encode(4101).map(symbol => some(symbol))
  for at in 4..16 { reading[at] = none }

  heads = [Head { passes: [reading] }]
  roll = format.call_roll([4100, 4101], heads, threshold: 8, least_agreement: 4)
  for pair in roll.suggestions {
    Console.print("Check whether head {pair.head} is {pair.animal} ({pair.agreement} symbols agree)")
  }
}
```

That prints:

```text
Check whether head 0 is 4101 (4 symbols agree)
```

You can state it with or without a threshold, and above or below that. Any whole number is accepted. One
below 1 counts as 1, and one above the tag's count of symbols gives no suggestions. It changes nothing in
a roll but its suggestions, and lowering it only adds to them.

**The lower it is, the likelier a suggestion is to be a chance fit.** Misread symbols can match by
chance, and so can those that two animals' tags share. For 15-digit numbers, that's up to 6.

### Blank passes

A pass, or any other reading, is **blank** if it doesn't read two different symbols. It agrees with any
animal in at most k places, and a threshold is always above k, so it has no candidates.

It has no part in suggestions either. A pair's agreement comes from the head's other passes, and a head
with no others is in no pair. So a tag that's worn blank is never identified or suggested, at any least
agreement. Adding a blank pass to a head changes nothing in a roll, except that the call is still refused
if that pass has the wrong size, or the stated threshold is too low for it.

If even one symbol differs from the rest, the pass isn't blank. It's treated like any other, and a low
least agreement can suggest its head by chance.

## The calls

| Call | What it does |
|-|-|
| `Format(symbol_count, max_number)` | Describes the tags. You can leave out `max_number`. |
| `format.encode(number)` | Returns a tag's symbols. |
| `format.shortlist(reading, threshold)` | Returns the `candidates`, best first, and the `threshold` that they meet. Each has a `number` and an `agreement`. You can leave out `threshold`. |
| `format.threshold()` | Returns the default threshold. |
| `format.lowest_threshold(reading)` | Returns the reading's own lowest threshold. |
| `shortlist.check(consignment)` | Returns a `verdict`, and the candidates `on_consignment` and `outside_consignment`. |
| `format.call_roll(consignment, heads, threshold, least_agreement)` | Returns `reports`, `animals`, `doubtful_heads`, `is_balanced` and `suggestions` for a whole truck. You can leave out `threshold`, `least_agreement` or both. |

A call that's refused fails with an `eartag.Problem`, which says what would be accepted. A roll call
wraps that in an `eartag.RefusedPass`.

## Speed

With 15-digit numbers, a reading takes 3 µs for 32 symbols, 6 µs for 64, 16 µs for 128 and 50 µs for 256.
Those times are from bench/main.stet, on one core with AVX2, and include checking a truck of 200. Its
slowest case, a two-byte number in 256 symbols, takes about 0.1 ms.

A truck of 1,000 animals and 1,000 heads, with three passes of 64 symbols each, takes under a second at
any least agreement. **That's promised only for optimized native builds,** and JavaScript or `--dev` can
take several seconds. bench/roll.stet measures about 20 ms if the truck balances, and 200 to 400 ms if no
head is identified. The time grows with the count of heads times the count of animals. At a low least
agreement, so does the memory.

## What's proved

These hold for every format, reading, threshold, least agreement, consignment and list of heads.
They're proved of the real code, down to its field arithmetic, and `stet prove --list-claims` lists them.

**Shortlists**
- Every number in the format's range that meets the threshold is on the shortlist.
- No other number is on it, and none is on it twice. Each agreement is the true count against the tag
  that the formula above gives.
- The best agreement comes first, and then the lowest number.
- A tag that isn't worn gives its own number and no other, at the default threshold.
- The limit on stuck bits holds for every shortlist whose threshold is at least 2k − 1.

**Thresholds**
- A shortlist has the threshold that you stated, or else the default, and never another.
- A stated threshold is accepted exactly when it meets Sudan's condition, and `lowest_threshold` is
  the lowest that does. A refusal names that one.
- The default is the lowest that does when every symbol is readable. It's accepted for every reading
  of the right size, and a reading of any other size is refused.

**Consignments**
- An animal is identified exactly when it's the only one on the consignment whose tag meets the
  threshold.
- Otherwise the verdict says whether several candidates are on the consignment, none is, or there are
  no candidates.
- A report shows every candidate, in the right one of its two lists, and in the shortlist's order.

**Roll calls**
- A pass's threshold is the one that you stated, or else the higher of the floor and its own lowest.
- A head's report shows every number that meets the threshold in any of its passes, and no other. Each
  is shown once, in the right list and in order, with its best agreement in the passes where it does.
- A head is identified as an animal exactly when that's the only one on the consignment which meets
  the threshold in any of its passes. Otherwise the verdict says why, as for one reading.
- Each number on the consignment is listed once, lowest first, with just the heads identified as it,
  in order. Its standing follows from how many those are.
- A head is listed as doubtful exactly when it's identified, and a candidate outside the consignment
  agrees as well as its animal, or better. The list is in order, and a truck with such a head never
  balances.
- The truck balances exactly when every head is identified, none is doubtful, and every animal is present.
  That's exactly when each head fits just one animal on the consignment, and fits it better than any other
  candidate, and each animal fits just one head. Suggestions have no part in any of that.
- Reordering heads, passes or the consignment changes nothing in a roll but the heads' numbers.
- A call is refused exactly when a pass has the wrong size, or the stated threshold is too low for it.
  The refusal names the first such head and pass, and the size or lowest threshold that it needs.
- With no threshold stated, the limit on stuck bits holds for every pass, in each format whose default
  threshold is at least 2k − 1. A nearer candidate can only come from a pass with other damage.

**Suggestions**
- An open head is suggested as an open animal exactly when all of these hold:
  - They meet the least agreement, in a pass that isn't blank.
  - Neither is in a suggestion with a higher agreement.
  - Each rival is ruled out. A rival is another open pair with the same head or animal, which agrees
    as well or better. It's ruled out if its head or animal is in a suggestion that beats it.
- A suggestion's agreement is the true count in the head's best pass for that animal, blank ones aside.
- Suggestions are in order of their heads, and no head or animal is in two.
- The least agreement is 9 if it's left out. A pair that agrees nowhere is never suggested, and a least
  agreement above the tag's count of symbols gives no suggestions.
- The least agreement changes nothing in a roll but its suggestions, and changes no refusal.
- Lowering it only adds suggestions. None that a higher one gives is lost or changed.

**Blank passes**
- A blank reading agrees with any number in at most k places, and its shortlist is empty.
- A head whose passes are all blank has no candidates, and is never suggested.
- Adding a blank pass to a head changes nothing in a roll, unless the call is then refused.

**Tags and formats**
- `encode` follows the formula above, and refuses just the numbers outside the format's range.
- A format is refused exactly when `max_number` is negative, or it has k symbols or fewer, or more
  than 256. The `Problem` says which.

**No call panics or runs forever.** The build still tests a few conditions as it runs, but they're
proved never to fail.

### Where the proofs stop

- The claims spell out the formula, Sudan's condition, the floor and a stuck bit in definitions.stet, using
  `times`, `value_at` and `term_count` from algebra/. The laws in proved.stet add a few terms of their own.
  A reader has to check that those all say what this page does. Tests pin a known tag, and the thresholds
  in the table.
- They say which pairs end up suggested, without going through the repeated steps of "Suggestions".
  That those steps give the same pairs is only tested, against a slow version that takes them.
- They say that an identified or suggested animal's tag fits the reading, and not that it's the animal
  at the reader. A neighbor's tag can be picked up, a tag can fit by chance, and a reader can be faulty.
  So a truck can balance with a stray aboard, if its own number isn't a candidate, or is a weaker one than
  the listed animal.
- The limit on stuck bits needs a threshold of 2k − 1. It doesn't cover a lower one that you state, a tag
  so short that its default is lower, or suggestions.
- They don't limit time or memory, and don't cover running out of memory.

## What's only tested

- Tests check the wording of each `Problem`, and of a `RefusedPass`.
- They check that `max_number` allows exactly 15 digits by default.
- They try the three examples of faulty readers, and the crowded reader that swaps two heads.
- test/optimized.sh checks that the optimized build's vector instructions give the same answers. It runs
  all the tests that way, on whichever processor it finds.
- test/importer.sh checks that a reading takes milliseconds, and allows 3 ms for one in the slowest format.
  The times under "Speed" are only measured.
- test/large_truck.sh checks that a roll call of 1,000 animals and 1,000 heads takes under a second, in an
  optimized native build. It tries five trucks, at least agreements of 9, 1 and the two extremes.
- test/readme.sh checks that every example on this page prints what's shown.

## Working on the package

A change has to pass `stet prove --thorough`, and then `stet test --thorough --scripts`. NOTES.md lists the
rules that it has to keep.

| Where | What's there |
|-|-|
| eartag.stet | It has the formats, and encodes and shortlists tags by the arithmetic in algebra/. |
| thresholds.stet | It decides which threshold applies when. |
| consignment.stet, roll.stet | They give the verdicts, for one reading and for a whole truck. |
| suggestions.stet, sweep.stet | The first finds the open pairs, and the second picks the suggestions. |
| definitions.stet | It defines the terms that the public claims use. |
| proved.stet, proofs/ | The first states the laws about several calls, and the second has the lemmas. |
| tests/ | The tests are filed by subject. They share helpers.tests, and the slow models in plain.tests and plain_roll.tests. |
| test/ | These scripts build and run whole programs. |
