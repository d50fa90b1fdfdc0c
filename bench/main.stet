// Times the decoder on the hardest readings, and checks the optimized build's answers as it goes.

import eartag { Format }
import random { Rng }

const readings_per_case = 20_000
const consignment_size = 200

data Sample { numbers: List<Int>, reading: List<u8?> }

// Hides some numbers in noise, each with just enough symbols to meet the threshold.
fn sample(format: Format, hidden: Size, edit rng: Rng) -> Sample {
  var positions = List.filled_by(format.symbol_count, at => at)
  rng.shuffle(edit positions)
  var reading = rng.bytes(format.symbol_count).map(symbol => some(symbol)), numbers = List<Int>()
  for share in positions[..hidden * format.threshold()].chunks(format.threshold()) {
    number = rng.below(format.max_number)
    tag = format.encode(number)
    for at in share { reading[at] = tag[at] }
    numbers.push(number)
  }

  Sample { numbers, reading }
}

fn time_case(format: Format, hidden: Size, edit rng: Rng) {
  var samples = List<Sample>(), consignment = List<Int>()
  for _ in 0..readings_per_case { samples.push(sample(format, hidden, edit rng)) }
  for _ in 0..consignment_size { consignment.push(rng.below(format.max_number)) }

  start = Clock.monotonic()
  reports = samples.map(each => format.shortlist(each.reading).check(consignment))
  micros = (Clock.monotonic() - start).float_seconds() * 1e6 / F64(readings_per_case)

  for n, report in reports {
    shown = (report.on_consignment + report.outside_consignment).map(candidate => candidate.number)
    if not samples[n].numbers.all(number => shown.has(number)) { panic("a number was missed") }
  }

  shape = "{format.threshold()} of {format.symbol_count} symbols, numbers to {format.max_number}"
  Console.print("{micros.to_fixed(1).pad_start(7)} us  {shape}, {hidden} hidden")
}

fn main() {
  var rng = random.new(1)
  for format in [
    Format(32),
    Format(64),
    Format(128),
    Format(256),
    Format(256, Int.max_value()),
    Format(256, 65_535),
  ] {
    time_case(format, 1, edit rng)
    most = format.symbol_count / format.threshold()
    if most > 1 { time_case(format, most, edit rng) }
  }
}
