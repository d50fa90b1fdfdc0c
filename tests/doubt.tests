// Heads that are identified, but fit a number outside the consignment as well or better.

import eartag { Candidate, Format, Report }
import ./helpers {
  a, b, c, disputed, head, identified, mixed, pass, present, stray, suggested, torn,
}

fn with_stray(report: Report, agreement: Size) -> Report {
  Report { ..report, outside_consignment: [Candidate { number: stray, agreement }] }
}

test "a stray doesn't balance a truck by a glimpse of the listed animal" {
  roll = Format(64).call_roll([a], [head([pass(stray, 64), torn(a, 16)])])
  expect roll.reports == [with_stray(identified(a, 16), 64)]
  expect roll.animals == [present(a, 0)]
  expect roll.doubtful_heads == [0]
  expect roll.suggestions.is_empty()
  expect not roll.is_balanced
}

test "a stray casts doubt if it ties with the animal or beats it, in any pass" {
  heads = [
    head([pass(a, 30), pass(stray, 30)]),
    head([pass(b, 31), pass(stray, 30)]),
    head([mixed([(c, 26), (stray, 38)])]),
  ]

  roll = Format(64).call_roll([a, b, c], heads)
  expect roll.reports == [
    with_stray(identified(a, 30), 30),
    with_stray(identified(b, 31), 30),
    with_stray(identified(c, 26), 38),
  ]

  expect roll.animals == [present(a, 0), present(b, 1), present(c, 2)]
  expect roll.doubtful_heads == [0, 2]
  expect roll.suggestions.is_empty()
  expect not roll.is_balanced
}

test "a truck balances if its animal beats the stray by one symbol" {
  roll = Format(64).call_roll([b], [head([pass(b, 31), pass(stray, 30)])])
  expect roll.doubtful_heads.is_empty()
  expect roll.is_balanced
}

test "a doubtful head still disputes its animal" {
  roll = Format(64).call_roll([a], [head([pass(a, 30), pass(stray, 30)]), head([pass(a, 64)])])
  expect roll.animals == [disputed(a, [0, 1])]
  expect roll.doubtful_heads == [0]
  expect suggested(roll) == [(1, a, 64)]
}

test "a head that isn't identified isn't doubtful" {
  heads = [head([pass(a, 30), pass(b, 30), pass(stray, 64)]), head([pass(stray, 64)])]
  roll = Format(64).call_roll([a, b], heads)
  expect roll.reports.map(report => report.verdict) == [:ambiguous, :not_on_consignment]
  expect roll.doubtful_heads.is_empty()
}
