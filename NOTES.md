# Notes

## Open questions
- **Which passes count toward a candidate's best agreement?** For now, those that shortlisted it. With
  no stated threshold, a pass with gaps may shortlist an animal at 16 while a full pass agrees with it
  in 20 and falls short of 25. The head's report then shows 16, and a suggestion would show 20. No
  verdict, standing or balance depends on the answer.

## Rules that must always hold
1. Every number that meets the stated threshold is on the shortlist.
2. No other number is on it, and none is on it twice.
3. A threshold that's too low for a complete shortlist is refused, and never quietly raised.
4. An animal is identified when exactly one candidate is on the consignment, and only then.
5. Every candidate is shown, whether or not it's on the consignment.
6. A tag that's worn blank, so that every symbol reads the same, is neither identified nor suggested
   as any animal.
7. A number's tag never changes, since it stays in an ear for years. README.md has the formula.
8. No format, reading, threshold, consignment or list of heads can stop the caller's program.
9. A truck balances only when its heads and its animals match one to one, each head by having exactly
   one candidate on the consignment.
10. Reordering heads, passes or the consignment changes nothing in a roll but the heads' numbers.
11. A suggestion is never an identification: it changes no verdict, no animal's standing and no
    balance. No head or animal is in two suggestions.

## Other rules
- A number that's listed twice on a consignment is one animal.
- Two candidates on the consignment are ambiguous, even if one agrees with the tag far better.
- A threshold above the number of readable symbols isn't an error. It gives an empty shortlist.
- A bare fit identifies an animal. It needs no margin over another, on a tag of any size.
- In a roll call, a head with no passes has no candidates, and a threshold is only too low if it's too
  low for some pass. So with no passes at all, any threshold is accepted.
- A pass that has the wrong size is refused for that, whatever the threshold.
- A suggestion needs an agreement of 9 in every format, so a tag of 8 symbols or fewer never gets one.
- An empty consignment with no heads balances.
