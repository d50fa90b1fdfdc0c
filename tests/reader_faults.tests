// A reader's fault changes every symbol in the same way, and can turn one animal's tag into
// another's. These are README.md's examples.

import eartag { Candidate, Format }

fn readable(symbols: [u8]) -> List<u8?> { symbols.map(symbol => some(symbol)) }

test "a stuck bit can give another animal's whole tag" {
  format = Format(64, max_number: 999)
  reading = readable(format.encode(533).map(symbol => symbol | 1))
  expect format.shortlist(reading).candidates == [Candidate { number: 789, agreement: 64 }]
  expect format.shortlist(reading).check([533, 789]).verdict == :identified(789)
}

test "reading backward can give another animal's whole tag" {
  format = Format(64, max_number: 999)
  reading = readable(format.encode(222).reversed())
  expect format.shortlist(reading).candidates == [Candidate { number: 478, agreement: 64 }]
}

test "a reading that slips by one position can fit another animal" {
  format = Format(64, max_number: 999)
  var reading = readable(format.encode(2)[1..])
  reading.push(none)
  expect format.shortlist(reading).check([2, 770]).verdict == :identified(770)
}
