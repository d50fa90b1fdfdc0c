# Reviews

## 2027-01-08, of 3cb8829

**No bug was found in the code.** One piece of advice in README.md promised too much (gap 1).

### What was tried
Everything ran in an optimized program that imports the package.
- 12,000 random shortlists and roll calls matched a separate model, written from README.md and the
  tickets. They had numbers of 2 to 8 bytes, tags of up to 256 symbols, and planted numbers at and just
  below the threshold. They mixed torn, blank and crowded passes, ties, repeated heads, numbers out of
  range, wrong sizes, and extreme thresholds and least agreements. For small formats and short readings
  the model searched for every candidate. Otherwise it knew only those that were planted or returned.
- 17 trucks of 1,000 animals and 1,000 heads, with three passes of 64 symbols, at a least agreement of
  1. The slowest took 0.6 s. bench/roll.stet's slowest took 0.4 s, where README.md gives 200 ms.
- 50 heads against 200,000 animals took 4 s, and one head with 20,000 passes took 2 s. 4,000 heads and
  animals, at a least agreement of 1, took 8 s and 370 MB.
- README.md's first example, its thresholds, its three faulty readers, the swapped heads and the demo
  all do what it says.

### Gaps for the owner to decide
Each follows the rules as they're written, but could hurt a user. Unless it says otherwise, the format
is `Format(64)` and no threshold is stated. A and B are 826012345600101 and 826012345600102, and S is
372000987654321.

1. **In a roll call, a stuck bit on a torn tag can identify a nearer number than the proved limit.**
   README.md said that 18 symbols keep the threshold high enough for that limit. But a roll call uses
   each pass's own lowest threshold, which can be as low as k + 1.
   - The first 9 symbols of 826012345600513 with bit 0x04 stuck at 0, and the rest unreadable, are
     identified as 825030401764074 when both are aboard. They're 1 trillion apart, where the limit is
     281 trillion.
   - With `Format(16, 99_999)`, the first 5 symbols of 4995 with bit 0x80 stuck at 0 are identified as
     6152 when both are aboard.
   - At those two lengths, about 30% of stuck-bit readings had a wrong candidate within the limit. It
     only identifies if it's aboard. Stating a threshold of 25 or 8 left both examples with no candidates.

   Should a roll call's own threshold stay at 2k − 1 or more?
2. **A glimpse of a neighbor outweighs a head's whole tag, and the truck balances.** The consignment is
   A. Its one head has a pass with all 64 symbols of S, and another with just the first 8 of A and the
   rest unreadable. It's identified as A (8), and the truck balances. S (64) shows only in that head's
   `outside_consignment`. Two heads that are each read as the other also balance, as README.md warns.
   Should a truck balance when a head fits an outside number better?
3. **Blank passes still take part in suggestions below 9,** as NOTES.md asks. The consignment is A, at a
   least agreement of 1.
   - A head that reads 0x02 everywhere isn't suggested. With its last symbol misread as 0x03, it's
     suggested as A (1). The same happens if it has a second pass that reads just 0x07, 0x09.
   - A head that reads just 0x02, 0x00 is suggested as A (1), until that blank head joins the truck.
4. **A low least agreement suggests chance fits,** as README.md warns. On 20 trucks of 50 heads, with three
   passes of pure noise each, there were 175 suggestions at 3, 16 at 4, 2 at 5 and none at 6. A head that
   reads as B in all 64 symbols is suggested as A (1) at 1, if only A is aboard.
5. **A faulty reader can identify the wrong animal on a whole tag,** as in README.md's table. The owner has
   already left that to the reader.
