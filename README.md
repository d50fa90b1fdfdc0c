# eartag

A Stet package that reads cattle ear tags with more wrong symbols than right ones. It encodes an
animal's number as many values of a polynomial. From a worn reading, Sudan's algorithm recovers a
shortlist of every number with enough agreement, without a register to search. The shortlist is then
checked against the truck's consignment, for one reading or in a roll call of the whole truck.

## Using it

Add this folder to your project with `stet add DIR sale/eartag`.

```stet
import sale/eartag { Format }

fn main() {
  format = Format(64)  // Tags of 64 bytes, for numbers of up to 15 digits.
  tag = format.encode(826_012_345_600_123)

  // 37 symbols are misread, and 2 can't be read at all.
  var reading = tag.map(symbol => some(symbol))
  for at in 0..37 { reading[at] = 0xff }
  for at in 37..39 { reading[at] = none }

  report = format.shortlist(reading).check([826_012_345_600_123, 826_012_345_600_124])
  match report.verdict {
    :identified(number) => Console.print("This is {number}")
    :ambiguous => Console.print("It could be any of {report.on_consignment.map(c => c.number)}")
    :not_on_consignment => Console.print("No candidate is on this truck")
    :no_candidates => Console.print("Read the tag again")
  }

  for other in report.outside_consignment { Console.print("Not on the truck: {other.number}") }
}
```

That prints `This is 826012345600123`. demo/main.stet shows the other verdicts too. Build it with
`stet build demo/main.stet -o tmp/demo`.

| Call | What it does |
|-|-|
| `Format(symbol_count, max_number)` | Describes tags of up to 256 symbols. `max_number` is optional, and allows 15 digits by default. |
| `format.encode(number)` | Returns a tag's symbols, which are bytes. |
| `format.shortlist(reading, threshold)` | Returns the `candidates`, best first, and the `threshold` that they meet. Each has a `number` and an `agreement`. |
| `format.threshold()` | Returns the threshold that `shortlist` uses if you leave it out. |
| `format.lowest_threshold(reading)` | Returns the lowest one that you can state for this reading. |
| `shortlist.check(consignment)` | Returns a `verdict`, and the candidates `on_consignment` and `outside_consignment`. |
| `format.call_roll(consignment, heads, threshold, least_agreement)` | Returns `reports`, `animals`, `doubtful_heads`, `is_balanced` and `suggestions` for a whole truck. You can leave out `threshold`, `least_agreement` or both. |

A call that's refused fails with an `eartag.Problem`, which says what would be accepted. A roll call
wraps that in an `eartag.RefusedPass`.

## Calling the roll

A head is one beast at the reader. It has any number of passes, each a reading, and none if its tag is
lost. Give the heads in unloading order. Heads and passes count from 0.

```stet
import sale/eartag { Format, Head }

// A pass over a tag that's worn blank after its first few symbols.
fn pass(format: Format, animal: Int, symbols_left: Int) -> List<u8?> {
  var reading = format.encode(animal).map(symbol => some(symbol))
  for at in symbols_left..reading.size { reading[at] = 0 }
  reading
}

fn main() {
  format = Format(64)
  (daisy, clover, bramble) = (826_012_345_600_101, 826_012_345_600_102, 826_012_345_600_103)
  heads = [
    Head { passes: [pass(format, clover, 10), pass(format, clover, 40)] },
    Head { passes: [pass(format, daisy, 15)] },
    Head { passes: [] },
  ]

  roll = format.call_roll([daisy, clover, bramble], heads)
  for head, report in roll.reports { Console.print("Head {head}: {report.verdict}") }
  for animal in roll.animals { Console.print("{animal.number}: {animal.standing} {animal.heads}") }
  for pair in roll.suggestions {
    Console.print("Check whether head {pair.head} is {pair.animal} ({pair.agreement} symbols agree)")
  }

  Console.print(if roll.is_balanced { "The truck balances" } else { "The truck doesn't balance" })
}
```

That prints:

```text
Head 0: identified(826012345600102)
Head 1: no_candidates
Head 2: no_candidates
826012345600101: unseen []
826012345600102: present [0]
826012345600103: unseen []
Check whether head 1 is 826012345600101 (15 symbols agree)
The truck doesn't balance
```

- **`reports`** has one for each head. Each pass is shortlisted at the stated threshold, or else at the
  higher of its own lowest and the format's floor (see "Thresholds"). The head's candidates are those of
  all its passes, each once, with its best agreement on those shortlists. Its verdict is against the whole
  consignment, whatever the other heads read.
- **`animals`** lists each number on the consignment once, lowest first, with the `heads` that are
  identified as it. Its `standing` is `present` if there's exactly one, `disputed` if there are more,
  and `unseen` if there's none, as for a number outside the format's range.
- **`doubtful_heads`** lists the heads that may be strays, in order. A head is doubtful if it's
  identified, and one of its candidates outside the consignment has an agreement as high as its animal's,
  or higher. Doubt changes no verdict, standing or suggestion.
- **`is_balanced`** is true exactly when every head is identified, none is doubtful, and every animal is
  present.
- **`suggestions`** tell the clerk which ear to check by eye, and are in order of their heads. They
  identify nobody, and change nothing else in the roll.

Suggestions come from the open animals, which are the disputed and unseen ones in the format's range,
and the open heads, which are all but those identified as a present animal. A pair's agreement is that
of the animal's tag with the head's best pass for it, whatever the threshold. A pair is suggested if
that meets the least agreement, which is 9 unless you state another, and is higher than for every other
open pair with its head or its animal. Those two are then no longer open, and this repeats until no pair
qualifies. So a tie is never broken by order.

A pass is blank if it doesn't read two different symbols. It has no part in suggestions: a pair's
agreement comes from the head's other passes, and a head with no others is in no pair. So a blank tag is
never suggested, at any least agreement.

If any pass has the wrong size, or the stated threshold is too low for it, the whole call is refused,
even if that pass is blank. The `RefusedPass` has the first such `head` and `pass`, and the `problem`.

**A crowded reader can still make the wrong head count as an animal.** If it picks up a neighbor's tag
and too little of the head's own, the head is identified as the neighbor. The roll shows a dispute only
if another head is identified as that neighbor too, and doubt only if a candidate outside the consignment
agrees at least as well. If two heads are each read as the other, the truck even balances.

A truck of 1,000 animals and 1,000 heads, with three passes of 64 symbols each, takes under a second at
any least agreement. **That's promised only for optimized native builds,** and JavaScript or `--dev` can
take several seconds. bench/roll.stet measures about 20 ms if the truck balances, and 200 to 400 ms if no
head is identified. The time grows with the count of heads times the count of animals. At a low least
agreement, so does the memory.

## Setting the least agreement

An agreement of 9 can be too much to ask of a short or torn tag. State a lower `least_agreement` for
more suggestions, or a higher one for fewer and surer ones.

```stet
import sale/eartag { Format, Head }

fn main() {
  format = Format(16, max_number: 99_999)

  // This tag is torn off after 4 symbols.
  var reading = format.encode(4101).map(symbol => some(symbol))
  for at in 4..16 { reading[at] = none }

  heads = [Head { passes: [reading] }]
  roll = format.call_roll([4100, 4101], heads, threshold: 8, least_agreement: 4)
  for pair in roll.suggestions {
    Console.print("Check whether head {pair.head} is {pair.animal} ({pair.agreement} symbols agree)")
  }
}
```

That prints:

```text
Check whether head 0 is 4101 (4 symbols agree)
```

You can state it with or without a threshold, and above or below that. Any whole number is accepted. One
below 1 counts as 1, and one above the tag's count of symbols gives no suggestions. It changes nothing in
a roll but its suggestions, and lowering it only adds to them.

**The lower it is, the likelier a suggestion is to be a chance fit.** Misread symbols can match by
chance, and two animals' tags can share up to k − 1 symbols (see "The tag"), which is 6 for 15-digit
numbers. Numbers that are close together usually share their first symbol.

## Thresholds

A number's agreement is the count of positions where the reading has that number's symbol. For
15-digit numbers:

| Symbols | Must be right | May be wrong | Time for a reading |
|-:|-:|-:|-:|
| 32 | 17 | 15 | 3 µs |
| 64 | 25 | 39 | 6 µs |
| 128 | 37 | 91 | 16 µs |
| 256 | 53 | 203 | 50 µs |

The times are from bench/main.stet, on one core with AVX2, and include checking a truck of 200. Its
slowest case, a two-byte number in 256 symbols, takes about 0.1 ms.

A threshold is high enough if it's above k (see below), and the pairs of whole numbers i, j ≥ 0 with
i + (k − 1)j below it outnumber the readable symbols. That's Sudan's condition.

Report a symbol that you can't read as `none`, since gaps allow a lower threshold. With just 16
symbols left, `format.shortlist(reading, format.lowest_threshold(reading))` needs 12 to be right.
A threshold below the lowest is refused.

A roll call with no stated threshold reads no pass below the format's **floor**. That's the higher of 5
and 2k − 1, or the default threshold if that's lower. So with 64 symbols it's 5 for numbers up to 999, and
13 for 15 digits. A scrap with fewer symbols left identifies nobody, though it may be suggested. **The
floor makes a wrong animal rarer without ruling one out,** above all on very short tags, where it can be
as low as k + 1. It doesn't apply to a stated threshold, or to a call on a single reading.

An animal whose tag falls below the threshold isn't a candidate. So if the reader picks up enough of
a neighbor's tag and too little of the animal's own, it's the neighbor that is identified.

## The tag

Let k be the count of bytes in `max_number`, or 2 if that's more. The number's k bytes, most
significant first, are b₀ to bₖ₋₁. The symbol at position x, counting from 0, is

    b₀ + b₁x + … + bₖ₋₁xᵏ⁻¹ + xᵏ

in GF(256) with the modulus 0x11d. A tag needs more than k symbols, and a threshold is always above
k. The last term means that no tag has the same symbol more than k times, so one that's worn blank
matches nobody.

Choose `max_number` with room to grow. If you raise it enough to change k, the tags that are already
in ears can only be read with the old format.

## Faulty readers

A fault that changes every symbol in the same way can turn one animal's tag into another's. If that
one is on the truck, **the wrong animal can be identified.** With `Format(64, max_number: 999)`:

| Fault | The tag of | Is identified as |
|-|-:|-:|
| The lowest bit is stuck at 1 | 533 | 789 |
| The tag is read backward | 222 | 478 |
| The first symbol is dropped, and the rest move up | 2 | 770 |

The first two readings are the other tag in all 64 symbols, so no decoder could tell. The reader has
to find the tag's start and direction, and test itself for stuck bits. The risk is greatest with a
small `max_number`, where the other number is likelier to be a real animal's, and with a short tag.
Give 15-digit numbers at least 18 symbols, so that the default threshold is 13 or more and the limit
on stuck bits below applies. In a roll call, the floor then keeps that limit on torn passes too, unless
you state a threshold below it.

## What's proved

These hold for every format, reading, threshold, least agreement, consignment and list of heads.
They're proved of the real code, down to its field arithmetic, and `stet prove --list-claims` lists them.

**Shortlists**
- Every number in the format's range that meets the threshold is on the shortlist.
- No other number is on it, and none is on it twice. Each agreement is the true count against the tag
  that the formula above gives.
- The best agreement comes first, and then the lowest number.
- A tag that isn't worn gives its own number and no other, at the default threshold.
- If all the readable symbols are the same, the shortlist is empty, and no number agrees in more
  than k places.
- If the only damage is gaps and one stuck bit, and the threshold is at least 2k − 1, then any other
  candidate is at least 256ᵏ⁻¹ away from the animal's number. For 15-digit numbers, that's a threshold
  of 13 and a distance of 281 trillion. The animal's own number may still miss the threshold.

**Thresholds**
- A shortlist has the threshold that you stated, or else the default, and never another.
- A stated threshold is accepted exactly when it meets Sudan's condition, and `lowest_threshold` is
  the lowest that does. A refusal names that one.
- The default is the lowest that does when every symbol is readable. It's accepted for every reading
  of the right size, and a reading of any other size is refused.

**Consignments**
- An animal is identified exactly when it's the only one on the consignment whose tag meets the
  threshold.
- Otherwise the verdict says whether several candidates are on the consignment, none is, or there are
  no candidates.
- A report shows every candidate, in the right one of its two lists, and in the shortlist's order.

**Roll calls**
- A pass's threshold is the one that you stated, or else the higher of the floor and its own lowest.
- A head's report shows every number that meets the threshold in any of its passes, and no other. Each
  is shown once, in the right list and in order, with its best agreement in the passes where it does.
- A head is identified as an animal exactly when that's the only one on the consignment which meets
  the threshold in any of its passes. Otherwise the verdict says why, as for one reading.
- Each number on the consignment is listed once, lowest first, with just the heads identified as it,
  in order. Its standing follows from how many those are.
- A head is listed as doubtful exactly when it's identified, and a candidate outside the consignment
  agrees as well as its animal, or better. The list is in order, and a truck with such a head never
  balances.
- The truck balances exactly when every head is identified, none is doubtful, and every animal is present.
  That's exactly when each head fits just one animal on the consignment, and fits it better than any other
  candidate, and each animal fits just one head. Suggestions have no part in any of that.
- Reordering heads, passes or the consignment changes nothing in a roll but the heads' numbers.
- A call is refused exactly when a pass has the wrong size, or the stated threshold is too low for it.
  The refusal names the first such head and pass, and the size or lowest threshold that it needs.
- With no threshold stated, the limit on stuck bits holds for every pass, in each format whose default
  threshold is at least 2k − 1. A nearer candidate can only come from a pass with other damage.
- A head whose passes are all blank has no candidates, and is never suggested.
- Adding a blank pass to a head changes nothing in a roll, unless the call is then refused.

**Suggestions**
- An open head is suggested as an open animal exactly when all of these hold:
  - They meet the least agreement, in a pass that isn't blank.
  - Neither is in a suggestion with a higher agreement.
  - Each rival is ruled out. A rival is another open pair with the same head or animal, which agrees
    as well or better. It's ruled out if its head or animal is in a suggestion that beats it.
- A suggestion's agreement is the true count in the head's best pass for that animal, blank ones aside.
- Suggestions are in order of their heads, and no head or animal is in two.
- The least agreement is 9 if it's left out. A pair that agrees nowhere is never suggested, and a least
  agreement above the tag's count of symbols gives no suggestions.
- The least agreement changes nothing in a roll but its suggestions, and changes no refusal.
- Lowering it only adds suggestions. None that a higher one gives is lost or changed.

**Tags and formats**
- `encode` follows the formula above, and refuses just the numbers outside the format's range.
- A format is refused exactly when `max_number` is negative, or it has k symbols or fewer, or more
  than 256. The `Problem` says which.

**No call panics or runs forever.** The build still tests a few conditions as it runs, but they're
proved never to fail.

### Where the proofs stop

- The claims spell out the formula, Sudan's condition, the floor and a stuck bit in definitions.stet, using
  `times`, `value_at` and `term_count` from algebra/. That those say what this page does is for a
  reader to check. Tests pin a known tag, and the thresholds in the table.
- They say which pairs end up suggested, without going through the repeated steps of "Calling the
  roll". That those steps give the same pairs is only tested, against a slow version that takes them.
- They say that an identified or suggested animal's tag fits the reading, and not that it's the animal
  at the reader. A neighbor's tag can be picked up, a tag can fit by chance, and a reader can be faulty.
  So a truck can balance with a stray aboard, if its own number isn't a candidate, or is a weaker one than
  the listed animal.
- The limit on stuck bits needs a threshold of 2k − 1. It doesn't cover a lower one that you state, a tag
  so short that its default is lower, or suggestions.
- A pass is only blank if it doesn't read two different symbols. With one stray symbol, it's treated like
  any other pass, and a low least agreement can suggest its head by chance.
- They don't limit time or memory, and don't cover running out of memory.

## What's only tested

- The wording of each `Problem`, and of a `RefusedPass`.
- That `max_number` allows exactly 15 digits by default.
- The three examples of faulty readers, and the crowded reader that swaps two heads.
- That the optimized build's vector instructions give the same answers. test/optimized.sh runs all the
  tests that way, on whichever processor it finds.
- That a reading takes milliseconds. test/importer.sh allows 3 ms for one in the slowest format. The
  times in the table are only measured.
- That a roll call of 1,000 animals and 1,000 heads takes under a second, in an optimized native build.
  test/large_truck.sh tries five trucks, at least agreements of 9, 1 and the two extremes.
- That this page's roll calls print what's shown, in test/readme.sh.
