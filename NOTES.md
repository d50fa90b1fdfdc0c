# Notes

## Rules that must always hold
1. A shortlist has every number that meets the stated threshold, once each, and no other number.
2. A threshold that's too low for a complete shortlist is refused, and never quietly raised.
3. An animal is identified when exactly one candidate is on the consignment, and only then, however
   well or barely the candidates agree. Every candidate is shown, whether or not it's on the consignment.
4. A tag that's worn blank is neither identified nor suggested as any animal, at any least agreement.
   Adding a blank pass to a head changes nothing in a roll, unless the call is then refused.
5. A number's tag never changes, since it stays in an ear for years. README.md has the formula.
6. No format, reading, threshold, least agreement, consignment or list of heads can stop the caller's
   program.
7. A truck balances only when its heads and its animals match one to one, each head by having exactly
   one candidate on the consignment. It never balances while any head has a candidate outside the
   consignment that agrees as well as its animal, or better.
8. Reordering heads, passes or the consignment changes nothing in a roll but the heads' numbers.
9. A suggestion is never an identification. Neither it nor the least agreement changes anything else in
   a roll, and no head or animal is in two suggestions. Lowering the least agreement only adds
   suggestions, and none that a higher one gives is lost or changed.
10. A truck of 1,000 animals and 1,000 heads, with three passes of 64 symbols each, takes under a second
    at any least agreement. That's promised only for optimized native builds.
11. With no threshold stated, README.md's limit on stuck bits holds for every pass of a roll call, in
    each format whose default threshold is at least 2k − 1.

## Other rules
- A number that's listed twice on a consignment is one animal.
- A threshold above the number of readable symbols isn't an error. It gives an empty shortlist.
- In a roll call, a threshold is only too low if it's too low for some pass. So with no passes at all,
  any threshold is accepted.
- A pass that has the wrong size is refused for that, whatever the threshold.
- An empty consignment with no heads balances.
