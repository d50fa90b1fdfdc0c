// Roll calls that state the least agreement for a suggestion.

import eartag { Candidate, Format, RefusedPass, Roll }
import ./helpers {
  a, b, c, disputed, head, mixed, nobody, pass, present, readable, runs, scrap, stray, suggested,
  torn, unseen,
}

test "the least agreement takes the place of 9, and changes only the suggestions" {
  heads = [head([pass(a, 9)]), head([pass(b, 8)]), head([pass(c, 64)])]
  usual = Format(64).call_roll([a, b, c], heads)
  expect suggested(usual) == [(0, a, 9)]
  expect usual.animals == [unseen(a), unseen(b), present(c, 2)]
  expect not usual.is_balanced
  expect Format(64).call_roll([a, b, c], heads, least_agreement: 9) == usual

  lower = Format(64).call_roll([a, b, c], heads, least_agreement: 8)
  expect suggested(lower) == [(0, a, 9), (1, b, 8)]
  expect lower == Roll { ..usual, suggestions: lower.suggestions }

  higher = Format(64).call_roll([a, b, c], heads, least_agreement: 10)
  expect higher == Roll { ..usual, suggestions: [] }
}

test "a short tag gets a suggestion at a lower least agreement" {
  format = Format(16, 99_999)
  worn = readable(format.encode(4101)[..6] + List.filled(10, u8(0)))
  heads = [head([worn]), head([readable(format.encode(4100))])]
  usual = format.call_roll([4100, 4101], heads)
  expect usual.reports[1].verdict == :identified(4100)
  expect usual.suggestions.is_empty()
  expect suggested(format.call_roll([4100, 4101], heads, least_agreement: 5)) == [(0, 4101, 6)]
}

test "torn tags are suggested, though they have no candidates" {
  heads = [head([torn(b, 5)]), head([torn(a, 2), torn(a, 4)]), head([torn(c, 3)])]
  at_4 = Format(64).call_roll([a, b, c], heads, least_agreement: 4)
  at_3 = Format(64).call_roll([a, b, c], heads, least_agreement: 3)
  expect suggested(at_4) == [(0, b, 5), (1, a, 4)]
  expect suggested(at_3) == [(0, b, 5), (1, a, 4), (2, c, 3)]
  for roll in [at_4, at_3] {
    expect roll.reports == [nobody, nobody, nobody]
    expect roll.animals == [unseen(a), unseen(b), unseen(c)]
  }
}

test "weak pairs tie, and clear the way for others, as strong ones do" {
  tied = [head([torn(a, 5)]), head([torn(a, 5)])]
  expect Format(64).call_roll([a, b], tied, least_agreement: 3).suggestions.is_empty()

  heads = [head([torn(a, 6)]), head([scrap(Format(64), runs([(a, 4), (b, 2)]))])]
  roll = Format(64).call_roll([a, b], heads, least_agreement: 3)
  expect suggested(roll) == [(0, a, 6), (1, b, 3)]
}

test "a higher least agreement gives fewer suggestions, and none above the tag's size" {
  heads = [head([mixed([(a, 21), (b, 27)])]), head([pass(b, 64)])]
  least = each(21, 22, 64, 65, 66, Int.max_value())
  roll = Format(64).call_roll([a, b], heads, least_agreement: least)
  expected: List<(Int, Int, Int)> = match least {
    21 => [(0, a, 21), (1, b, 64)]
    22 | 64 => [(1, b, 64)]
    else => []
  }

  expect suggested(roll) == expected
  expect roll.animals == [unseen(a), disputed(b, [0, 1])]
}

test "a least agreement below 1 counts as 1" {
  heads = [head([torn(a, 2)]), head([torn(stray, 3)])]
  roll = Format(64).call_roll([a, b], heads, least_agreement: each(1, 0, -3, Int.min_value()))
  expect suggested(roll) == [(0, a, 2)]
}

test "a least agreement can be stated with a threshold, which is still refused if it's too low" {
  heads = [head([torn(a, 16)])]
  roll = Format(64).call_roll([a], heads, threshold: 25, least_agreement: 16)
  expect roll.reports == [nobody]
  expect suggested(roll) == [(0, a, 16)]
  expect Format(64).call_roll([a], heads, 25, 17) == Roll { ..roll, suggestions: [] }

  expect Format(64).call_roll([a], [head([pass(a, 64)])], 24, 4) fails RefusedPass {
    head: 0,
    pass: 0,
    problem: :threshold_too_low(25),
  }
}

test "a low least agreement doesn't count more passes toward a candidate" {
  heads = [head([torn(a, 16), pass(a, 20)])]
  roll = Format(64).call_roll([a], heads)
  expect roll.reports[0].verdict == :identified(a)
  expect roll.reports[0].on_consignment == [Candidate { number: a, agreement: 16 }]
  expect roll.suggestions.is_empty() and roll.is_balanced
  expect Format(64).call_roll([a], heads, least_agreement: 4) == roll
}
