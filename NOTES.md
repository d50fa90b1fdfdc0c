# Notes

## Open questions
- **Should a tag withstand a faulty reader?** SPEC.md speaks only of wear. A stuck bit, or a reading
  that's backward or has slipped by one position, can identify the wrong animal (README.md, "Faulty
  readers"). For now the reader has to rule those out. Scrambling each position's symbol in its own
  way would make them look like ordinary wear, but would change every tag, against rule 7.
- **Should a weak fit identify an animal?** It does, as SPEC.md says. A neighbor with 25 symbols of
  64 is identified when the animal at the reader has 24. And tags as short as k + 1 symbols are
  allowed, where noise can fit: with `Format(5, 65_535)`, about 4% of random readings have a
  candidate. The alternatives are a margin over every other animal aboard, and a least tag size.
- **What is an animal number?** SPEC.md doesn't say. It's a whole number from 0 to a maximum that
  the caller chooses. The default allows the 15 digits of an ISO 11784 tag.
- **What is a symbol?** It's a byte, at a known position. A reader may report one as unreadable, but
  mustn't drop it, since that would move the rest.
- **Who states the threshold?** Each tag format has one, which is the lowest that Sudan's algorithm
  can honor when every symbol is readable. A caller may state another for one reading.

## Rules that must always hold
1. Every number that meets the stated threshold is on the shortlist.
2. No other number is on it, and none is on it twice.
3. A threshold that's too low for a complete shortlist is refused, and never quietly raised.
4. An animal is identified when exactly one candidate is on the consignment, and only then.
5. Every candidate is shown, whether or not it's on the consignment.
6. A tag that's worn blank, so that every symbol reads the same, isn't taken for any animal.
7. A number's tag never changes, since it stays in an ear for years. README.md has the formula.
8. No format, reading, threshold or consignment can stop the caller's program.

## Other rules
- A number that's listed twice on a consignment is one animal.
- Two candidates on the consignment are ambiguous, even if one agrees with the tag far better.
- A threshold above the number of readable symbols isn't an error. It gives an empty shortlist.
