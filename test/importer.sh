#!/bin/sh
# Adds the package to a new program that mustn't panic, and runs the optimized build on the largest
# tag. It has to give the right answer, and in milliseconds.
set -eu

package=$PWD
folder=$(mktemp -d)
trap 'rm -rf "$folder"' EXIT
cd "$folder"
stet new . tool empty > /dev/null

stet add "$package" sale/eartag > added.txt 2>&1 || { cat added.txt; exit 1; }
if grep -i -E 'panic|guard|loop' added.txt; then
  echo "A program that adds the package is warned about it."
  exit 1
fi

rm -f src/*.tests
cat > src/main.stet <<'END'
must not panic

import sale/eartag { Format }

// Eleven numbers share 256 symbols, and each has only the 23 that the threshold asks for.
fn main() {
  format = Format(256, 65_535)
  var reading = List<u8?>()
  for n in 0..11 {
    tag = format.encode(n * 6001)
    for at in n * 23..(n + 1) * 23 { reading.push(tag[at]) }
  }

  for _ in 0..3 { reading.push(0) }
  report = format.shortlist(reading).check([6001, 7])
  others = report.outside_consignment.map(candidate => candidate.number).sorted()
  Console.print("{report.verdict} {others}")

  // This is the slowest format, at about 0.1 ms. The machine may be busy, so the best try counts.
  var best = 1h
  for _ in 0..100 {
    start = Clock.monotonic()
    again = format.shortlist(reading).check([6001, 7])
    best = min(best, Clock.monotonic() - start)
    if again != report { Console.print("The answer changed.") }
  }

  if best > 3ms { Console.print("A reading took {best}.") }
}
END

stet prove
stet build -o reader
expected='identified(6001) [0, 12002, 18003, 24004, 30005, 36006, 42007, 48008, 54009, 60010]'
actual=$(./reader)
[ "$actual" = "$expected" ] || { echo "It printed: $actual"; exit 1; }
