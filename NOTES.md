# Notes

## Rules that must always hold
1. Every number that meets the stated threshold is on the shortlist.
2. No other number is on it, and none is on it twice.
3. A threshold that's too low for a complete shortlist is refused, and never quietly raised.
4. An animal is identified when exactly one candidate is on the consignment, and only then.
5. Every candidate is shown, whether or not it's on the consignment.
6. A tag that's worn blank, so that every symbol reads the same, is neither identified nor suggested
   as any animal, at any least agreement.
7. A number's tag never changes, since it stays in an ear for years. README.md has the formula.
8. No format, reading, threshold, least agreement, consignment or list of heads can stop the caller's
   program.
9. A truck balances only when its heads and its animals match one to one, each head by having exactly
   one candidate on the consignment. It never balances while any head has a candidate outside the
   consignment that agrees as well as its animal, or better.
10. Reordering heads, passes or the consignment changes nothing in a roll but the heads' numbers.
11. A suggestion is never an identification: it changes no verdict, no animal's standing and no
    balance. No head or animal is in two suggestions.
12. The least agreement changes nothing in a roll but its suggestions.
13. Lowering the least agreement only adds suggestions. None that a higher one gives is lost or changed.
14. A truck of 1,000 animals and 1,000 heads, with three passes of 64 symbols each, takes under a second
    at any least agreement. That's promised only for optimized native builds.
15. With no threshold stated, README.md's limit on stuck bits holds for every pass of a roll call, in
    each format whose default threshold is at least 2k − 1.
16. Adding a blank pass to a head changes nothing in a roll, unless the call is then refused.

## Other rules
- A number that's listed twice on a consignment is one animal.
- Two candidates on the consignment are ambiguous, even if one agrees with the tag far better.
- A threshold above the number of readable symbols isn't an error. It gives an empty shortlist.
- A bare fit identifies an animal. It needs no margin over another, on a tag of any size.
- In a roll call, a head with no passes has no candidates, and a threshold is only too low if it's too
  low for some pass. So with no passes at all, any threshold is accepted.
- A pass that has the wrong size is refused for that, whatever the threshold.
- The least agreement is 9 in every format unless it's stated, so a tag of 8 symbols or fewer only gets
  a suggestion if a lower one is.
- An empty consignment with no heads balances.
