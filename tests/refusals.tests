// Roll calls that are refused for one of their passes.

import eartag { Format, RefusedPass }
import ./helpers { a, head, pass, torn }

test "a pass of the wrong size refuses the whole call" {
  heads = [head([pass(a, 64)]), head([pass(a, 64), pass(a, 64)[..63]]), head([[]])]
  expect Format(64).call_roll([a], heads) fails RefusedPass {
    head: 1,
    pass: 1,
    problem: :wrong_reading_size(64),
  }
}

test "the first pass that's refused is named, whatever its reason" {
  gappy = torn(a, 16)
  short = pass(a, 64)[..63]
  expect Format(64)
    .call_roll([a], [head([gappy]), head([gappy, pass(a, 64), short])], 12) fails RefusedPass {
      head: 1,
      pass: 1,
      problem: :threshold_too_low(25),
    }

  expect Format(64).call_roll(
    [a],
    [head([]), head([gappy, gappy, short]), head([pass(a, 64)])],
    12,
  ) fails RefusedPass { head: 1, pass: 2, problem: :wrong_reading_size(64) }
}

test "a pass of the wrong size is refused for that, whatever the threshold" {
  threshold: Int? = each(none, 0, 25)
  expect Format(64).call_roll([a], [head([pass(a, 64) + [none]])], threshold) fails RefusedPass {
    head: 0,
    pass: 0,
    problem: :wrong_reading_size(64),
  }
}
