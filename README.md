# eartag

A Stet package that reads cattle ear tags with more wrong symbols than right ones. It encodes an
animal's number as many values of a polynomial. From a worn reading, Sudan's algorithm recovers a
shortlist of every number with enough agreement, without a register to search. The shortlist is then
checked against the truck's consignment.

## Using it

Add this folder to your project with `stet add DIR sale/eartag`.

```stet
import sale/eartag { Format }

fn main() {
  format = Format(64)  // Tags of 64 bytes, for numbers of up to 15 digits.
  tag = format.encode(826_012_345_600_123)

  // 37 symbols are misread, and 2 can't be read at all.
  var reading = tag.map(symbol => some(symbol))
  for at in 0..37 { reading[at] = 0xff }
  for at in 37..39 { reading[at] = none }

  report = format.shortlist(reading).check([826_012_345_600_123, 826_012_345_600_124])
  match report.verdict {
    :identified(number) => Console.print("This is {number}")
    :ambiguous => Console.print("It could be any of {report.on_consignment.map(c => c.number)}")
    :not_on_consignment => Console.print("No candidate is on this truck")
    :no_candidates => Console.print("Read the tag again")
  }

  for other in report.outside_consignment { Console.print("Not on the truck: {other.number}") }
}
```

That prints `This is 826012345600123`. demo/main.stet shows the other verdicts too. Build it with
`stet build demo/main.stet -o tmp/demo`.

| Call | What it does |
|-|-|
| `Format(symbol_count, max_number)` | Describes tags of up to 256 symbols. `max_number` is optional, and allows 15 digits by default. |
| `format.encode(number)` | Returns a tag's symbols, which are bytes. |
| `format.shortlist(reading, threshold)` | Returns the `candidates`, best first, and the `threshold` that they meet. Each has a `number` and an `agreement`. |
| `format.threshold()` | Returns the threshold that's used if you leave it out. |
| `format.lowest_threshold(reading)` | Returns the lowest one that you can state for this reading. |
| `shortlist.check(consignment)` | Returns a `verdict`, and the candidates `on_consignment` and `outside_consignment`. |

A call that's refused fails with an `eartag.Problem`, which says what would be accepted.

## Thresholds

A number's agreement is the count of positions where the reading has that number's symbol. For
15-digit numbers:

| Symbols | Must be right | May be wrong | Time for a reading |
|-:|-:|-:|-:|
| 32 | 17 | 15 | 3 µs |
| 64 | 25 | 39 | 6 µs |
| 128 | 37 | 91 | 16 µs |
| 256 | 53 | 203 | 50 µs |

The times are from bench/main.stet, on one core with AVX2, and include checking a truck of 200. Its
slowest case, a two-byte number in 256 symbols, takes about 0.1 ms.

Report a symbol that you can't read as `none`, since gaps allow a lower threshold. With just 16
symbols left, `format.shortlist(reading, format.lowest_threshold(reading))` needs 12 to be right.
A threshold below the lowest is refused.

An animal whose tag falls below the threshold isn't a candidate. So if the reader picks up enough of
a neighbor's tag and too little of the animal's own, it's the neighbor that is identified.

## The tag

Let k be the count of bytes in `max_number`, or 2 if that's more. The number's k bytes, most
significant first, are b₀ to bₖ₋₁. The symbol at position x, counting from 0, is

    b₀ + b₁x + … + bₖ₋₁xᵏ⁻¹ + xᵏ

in GF(256) with the modulus 0x11d. A tag needs more than k symbols, and a threshold is always above
k. The last term means that no tag has the same symbol more than k times, so one that's worn blank
matches nobody.

## What's proved

These hold for every call that returns:

- Each candidate is within the format's range and meets the stated threshold. Its agreement is the
  true count against the tag that `encode` gives it. The decoder counts that on every call, so this
  doesn't depend on Sudan's algorithm being right.
- No number is on a shortlist twice.
- A shortlist has the threshold that you stated, and never another.
- An animal is identified when exactly one candidate is on the consignment, and only then. It's that
  candidate.
- A report shows every candidate, in the right one of its two lists.

## What's only tested

- **That no number which meets the threshold is missed.** Tests compare shortlists with a scan of
  every number in small formats. At every size of 15-digit tag, and in random other formats, they hide
  numbers that only just meet the threshold, and expect them all back.
- The values of the thresholds, the order of candidates, and that a blank tag matches nobody.
- The field arithmetic, and that `encode` follows the formula above.
- That nothing panics. Some of the decoder's indexes and sums are checked at run time.
