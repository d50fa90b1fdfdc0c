# Reviews

## 2027-01-08, of 3cb8829

**No bug was found in the code.** One piece of advice in README.md promised too much (gap 1).

### What was tried
Everything ran in an optimized program that imports the package.
- 12,000 random shortlists and roll calls matched a separate model, written from README.md and the
  tickets. They had numbers of 2 to 8 bytes, tags of up to 256 symbols, and planted numbers at and just
  below the threshold. They mixed torn, blank and crowded passes, ties, repeated heads, numbers out of
  range, wrong sizes, and extreme thresholds and least agreements. For small formats and short readings
  the model searched for every candidate. Otherwise it knew only those that were planted or returned.
- 17 trucks of 1,000 animals and 1,000 heads, with three passes of 64 symbols, at a least agreement of
  1. The slowest took 0.6 s. bench/roll.stet's slowest took 0.4 s, where README.md gives 200 ms.
- 50 heads against 200,000 animals took 4 s, and one head with 20,000 passes took 2 s. 4,000 heads and
  animals, at a least agreement of 1, took 8 s and 370 MB.
- README.md's first example, its thresholds, its three faulty readers, the swapped heads and the demo
  all do what it says.

### Gaps for the owner to decide
Each follows the rules as they're written, but could hurt a user. Unless it says otherwise, the format
is `Format(64)` and no threshold is stated. A and B are 826012345600101 and 826012345600102, and S is
372000987654321.

1. **In a roll call, a stuck bit on a torn tag can identify a nearer number than the proved limit.**
   README.md said that 18 symbols keep the threshold high enough for that limit. But a roll call uses
   each pass's own lowest threshold, which can be as low as k + 1.
   - The first 9 symbols of 826012345600513 with bit 0x04 stuck at 0, and the rest unreadable, are
     identified as 825030401764074 when both are aboard. They're 1 trillion apart, where the limit is
     281 trillion.
   - With `Format(16, 99_999)`, the first 5 symbols of 4995 with bit 0x80 stuck at 0 are identified as
     6152 when both are aboard.
   - At those two lengths, about 30% of stuck-bit readings had a wrong candidate within the limit. It
     only identifies if it's aboard. Stating a threshold of 25 or 8 left both examples with no candidates.

   Should a roll call's own threshold stay at 2k − 1 or more?
2. **A glimpse of a neighbor outweighs a head's whole tag, and the truck balances.** The consignment is
   A. Its one head has a pass with all 64 symbols of S, and another with just the first 8 of A and the
   rest unreadable. It's identified as A (8), and the truck balances. S (64) shows only in that head's
   `outside_consignment`. Two heads that are each read as the other also balance, as README.md warns.
   Should a truck balance when a head fits an outside number better?
3. **Blank passes still take part in suggestions below 9,** as NOTES.md asks. The consignment is A, at a
   least agreement of 1.
   - A head that reads 0x02 everywhere isn't suggested. With its last symbol misread as 0x03, it's
     suggested as A (1). The same happens if it has a second pass that reads just 0x07, 0x09.
   - A head that reads just 0x02, 0x00 is suggested as A (1), until that blank head joins the truck.
4. **A low least agreement suggests chance fits,** as README.md warns. On 20 trucks of 50 heads, with three
   passes of pure noise each, there were 175 suggestions at 3, 16 at 4, 2 at 5 and none at 6. A head that
   reads as B in all 64 symbols is suggested as A (1) at 1, if only A is aboard.
5. **A faulty reader can identify the wrong animal on a whole tag,** as in README.md's table. The owner has
   already left that to the reader.

## 2027-01-08, of 9754e01

**No bug was found.** This review looked where the one above didn't: at small formats, at other kinds of
build, and at what a caller can tamper with. Gaps 1 to 5 are still open, and weren't tried again.

### What was tried
- 17,570 readings, ten for every tag size with numbers of 2 to 8 bytes. Half were packed with numbers
  that only just meet the threshold, mostly numbers that differ in a byte or two. The rest were masked,
  backward, rotated, squared or patterned. For 2 and 3 bytes, all 5,070 lists of candidates matched a
  scan of every number. The longer ones were checked against the numbers that were planted or returned.
- Those readings and 18 trucks of 1,000 gave the same output from a release, a plain build, `--dev`,
  `--min`, `--no-avx512` and `--js`, and from calls on four cores at once. ARM and Wasm weren't tried.
- 28 trucks of 1,000 animals and 1,000 heads, with three passes of 64 symbols, took at most 0.8 s in a
  plain build or a release. They had numbers of 2 to 8 bytes, numbers spaced by 2³² or 2⁴⁴, scattered
  gaps, and passes packed with herdmates.
- Tags read with the wrong format, in six pairings, gave no candidate when whole. Only a two-byte format
  took any for a number, from 5 symbols or fewer, as in gap 6.
- Each of the 16 stuck-bit faults, on herds of 200 consecutive numbers in four formats, gave no wrong
  verdict or suggestion at `format.threshold()`.
- Six ways for a caller to forge or edit a `Format` or a `Shortlist` were all refused by the compiler.
- `stet release` passes, both for the package and for a program that imports it.

### Gaps for the owner to decide
6. **With numbers up to 65,535, a roll call can identify the wrong animal from three symbols.** It takes
   no faulty or crowded reader, only wear. With no stated threshold, a pass with 3 to 5 readable symbols
   needs just 3 to agree. These use `Format(64, 999)`, and the rest of each pass is unreadable.
   - The tag of 533 starts 2, 22, 44. With two bits misread, as 2, 23, 46, it's identified as 532 when
     both are aboard. On a truck of 500 to 549, 1.6% of all such two-bit errors named a herdmate. None
     did for 50 consecutive 5-digit or 15-digit numbers, torn to their own shortest length.
   - If that head also has a pass with all 64 symbols of 533, it's ambiguous, and is only suggested as 533.
   - A nearly blank pass, 0, 0, 0, 0, 20, is identified as animal 1, and a truck of just that animal
     balances.
   - With 0 to 999 aboard, 36 of 20,000 heads that had three passes of five random symbols were
     identified. With 50 aboard, none of 1,000 was. Stating the threshold, 11, left none identified.

   The owner has ruled that a bare fit identifies, but README.md doesn't warn of this. The floor that
   gap 1 asks about wouldn't help, since 2k − 1 is 3 here. Should a roll call's own threshold have a
   higher floor, or should README.md tell those with small numbers to state one?
7. **A truck of 1,000 takes over a second in JavaScript, or in a development build.** Rule 14 of NOTES.md
   and README.md name no kind of build. The trucks above took 1.4 to 6.5 s in a program built with `--js`,
   under Node, and 0.9 to 2.4 s with `--dev`. At the default least agreement, JavaScript took up to
   3.5 s. Is the second promised only for optimized native builds?
8. **A stuck bit can still suggest a nearer number when the threshold is stated,** as README.md warns.
   Gap 1's first example, at a threshold of 25 and a least agreement of 8, is suggested as
   825030401764074 (8). Its own number is aboard too, and agrees in 4. At 9 there's no suggestion.

## The owner's answers

All eight gaps are settled, and README.md has today's rules. A roll call has a floor (1 and 6), lists its
doubtful heads (2), and leaves blank passes out of suggestions (3). The second is promised only for
optimized native builds (7). Chance suggestions and faulty readers stay as they are, with their warnings
(4, 5 and 8).
