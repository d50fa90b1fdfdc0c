// A blank pass shows nothing of any animal, so it has no part in suggestions.

import eartag { Format, Head, RefusedPass }
import ./helpers { a, blank, head, scrap, suggested }

fn suggested_at_1(heads: [Head]) -> List<(Int, Int, Int)> {
  suggested(Format(64).call_roll([a], heads, least_agreement: 1))
}

// A's tag starts with 2, so a pass that reads 2 everywhere agrees with it.
test "a head isn't suggested as an animal that only its blank pass agrees with" {
  expect suggested_at_1([head([blank(2), scrap(Format(64), [7, 9])])]).is_empty()
}

test "a blank head doesn't take away another head's suggestion" {
  expect suggested_at_1([head([scrap(Format(64), [2, 0])]), head([blank(2)])]) == [(0, a, 1)]
}

test "a pass with one stray symbol isn't blank" {
  var reading = blank(2)
  reading[63] = 3
  expect suggested_at_1([head([reading])]) == [(0, a, 1)]
}

test "a blank pass is still refused for its size or the threshold" {
  expect Format(64).call_roll([a], [head([blank(2)[..63]])]) fails RefusedPass {
    head: 0,
    pass: 0,
    problem: :wrong_reading_size(64),
  }

  expect Format(64).call_roll([a], [head([blank(none), blank(2)])], 24) fails RefusedPass {
    head: 0,
    pass: 1,
    problem: :threshold_too_low(25),
  }
}
