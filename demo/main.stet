// A truck arrives at a sale, and five tags are read at the ramp.

import eartag { Format }
import random { Rng }

const daisy = 826_012_345_600_123
const clover = 826_012_345_600_124
const bramble = 826_012_345_600_125
const stray = 372_000_987_654_321
const truck = [daisy, clover, bramble]

// Reads some of the symbols wrongly, and can't read some others at all.
fn worn(tag: [u8], wrong: Size, unreadable: Size, edit rng: Rng) -> List<u8?> {
  var reading = tag.map(symbol => some(symbol))
  positions = List.filled_by(tag.size, at => at)
  for n, at in rng.sample(positions, wrong + unreadable) {
    reading[at] = if n < wrong { tag[at] ^ u8(1 + rng.below(255)) } else { none }
  }

  reading
}

fn print_report(title: Str, format: Format, reading: [u8?]) {
  report = format.shortlist(reading).check(truck)
  verdict = match report.verdict {
    :identified(number) => "identified as {number}"
    :ambiguous => "ambiguous"
    :not_on_consignment => "not on this truck"
    :no_candidates => "no candidates"
  }

  Console.print("{title}: {verdict}")
  for candidate in report.on_consignment {
    Console.print("  {candidate.number} agrees in {candidate.agreement}, on the truck")
  }

  for candidate in report.outside_consignment {
    Console.print("  {candidate.number} agrees in {candidate.agreement}, not on the truck")
  }
}

fn main() {
  format = Format(64)
  var rng = random.new(1)
  Console.print(
    "A candidate has to agree in {format.threshold()} of {format.symbol_count} symbols."
  )
  print_report("37 wrong, 2 unreadable", format, worn(format.encode(daisy), 37, 2, edit rng))
  print_report("45 wrong", format, worn(format.encode(bramble), 45, 0, edit rng))
  print_report("A stray, 30 wrong", format, worn(format.encode(stray), 30, 0, edit rng))

  // When two animals crowd the reader, it can pick up half of each tag.
  for (title, other) in [("Crowded by the stray", stray), ("Crowded by a herdmate", bramble)] {
    halves = format.encode(clover)[..32] + format.encode(other)[32..]
    print_report(title, format, worn(halves, 6, 0, edit rng))
  }
}
