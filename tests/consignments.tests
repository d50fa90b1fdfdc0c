import eartag { Candidate, Format, Report, Shortlist }
import ./helpers { blank, nobody, readable }

const daisy = Candidate { number: 826_012_345_600_123, agreement: 39 }
const clover = Candidate { number: 826_012_345_600_007, agreement: 25 }
const stranger = 372_000_000_000_001

// The shortlist for a reading that starts as Daisy's tag and ends as Clover's.
fn daisy_or_clover() -> Shortlist {
  format = Format(64)

  // The two tags have the same first symbol, which counts for both.
  symbols = format.encode(daisy.number)[..39] + format.encode(clover.number)[39..]
  var reading = readable(symbols)
  reading[63] = none
  format.shortlist(reading)
}

test "the only candidate on the consignment is identified, and a better one outside is shown" {
  expect daisy_or_clover().check([stranger, clover.number]) == Report {
    verdict: :identified(clover.number),
    on_consignment: [clover],
    outside_consignment: [daisy],
  }
}

test "two candidates on the consignment are ambiguous, though one agrees better" {
  expect daisy_or_clover().check([clover.number, stranger, daisy.number])
    == Report { verdict: :ambiguous, on_consignment: [daisy, clover], outside_consignment: [] }
}

test "an animal that's listed twice is still identified" {
  expect daisy_or_clover().check([daisy.number, daisy.number]).verdict == :identified(daisy.number)
}

test "candidates are shown when none is on the consignment" {
  consignments: List<List<Int>> = [[], [stranger, -1]]
  for consignment in consignments {
    expect daisy_or_clover().check(consignment) == Report {
      verdict: :not_on_consignment,
      on_consignment: [],
      outside_consignment: [daisy, clover],
    }
  }
}

test "an unreadable tag isn't identified, even on a truck with one animal" {
  shortlist = Format(64).shortlist(blank(none))
  expect shortlist.check([daisy.number]) == nobody
}

test "an animal that's one symbol short doesn't stop its neighbor from being identified" {
  format = Format(64)
  var reading = blank(none)
  for at in 1..25 { reading[at] = format.encode(daisy.number)[at] }
  for at in 25..50 { reading[at] = format.encode(clover.number)[at] }
  expect format.shortlist(reading).check([daisy.number, clover.number]).verdict
    == :identified(clover.number)
  expect format.shortlist(reading, 24).check([daisy.number, clover.number]).verdict == :ambiguous
}
