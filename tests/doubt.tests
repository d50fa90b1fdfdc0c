// Heads that are identified, but fit a number outside the consignment as well or better.

import eartag { Candidate, Format, Report }
import ./helpers {
  a, b, c, disputed, head, identified, mixed, not_on_consignment, pass, present, stray, suggested,
  torn, unseen,
}

fn with_stray(report: Report, agreement: Size) -> Report {
  Report { ..report, outside_consignment: [Candidate { number: stray, agreement }] }
}

test "a stray doesn't balance a truck by a glimpse of the listed animal" {
  roll = Format(64).call_roll([a], [head([pass(stray, 64), torn(a, 16)])])
  expect roll.reports == [with_stray(identified(a, 16), 64)]
  expect roll.animals == [present(a, 0)]
  expect roll.doubtful_heads == [0]
  expect roll.suggestions.is_empty()
  expect not roll.is_balanced
}

test "a stray casts doubt if it ties with the animal or beats it, in any pass" {
  heads = [
    head([pass(a, 30), pass(stray, 30)]),
    head([pass(b, 31), pass(stray, 30)]),
    head([mixed([(c, 26), (stray, 38)])]),
  ]

  roll = Format(64).call_roll([a, b, c], heads)
  expect roll.reports == [
    with_stray(identified(a, 30), 30),
    with_stray(identified(b, 31), 30),
    with_stray(identified(c, 26), 38),
  ]

  expect roll.animals == [present(a, 0), present(b, 1), present(c, 2)]
  expect roll.doubtful_heads == [0, 2]
  expect roll.suggestions.is_empty()
  expect not roll.is_balanced
}

test "a truck balances if its animal beats the stray by one symbol" {
  roll = Format(64).call_roll([b], [head([pass(b, 31), pass(stray, 30)])])
  expect roll.doubtful_heads.is_empty()
  expect roll.is_balanced
}

test "a doubtful head still disputes its animal" {
  roll = Format(64).call_roll([a], [head([pass(a, 30), pass(stray, 30)]), head([pass(a, 64)])])
  expect roll.animals == [disputed(a, [0, 1])]
  expect roll.doubtful_heads == [0]
  expect suggested(roll) == [(1, a, 64)]
}

test "a head that isn't identified isn't doubtful" {
  heads = [head([pass(a, 30), pass(b, 30), pass(stray, 64)]), head([pass(stray, 64)])]
  roll = Format(64).call_roll([a, b], heads)
  expect roll.reports.map(report => report.verdict) == [:ambiguous, :not_on_consignment]
  expect roll.doubtful_heads.is_empty()
}

test "a head is doubtful once for its two strays, until its animal beats them both" {
  other_stray = 372_000_987_654_000
  (agreement, is_doubtful) = each((30, true), (41, false))
  heads = [head([pass(a, agreement), pass(other_stray, 26), pass(stray, 40)])]
  roll = Format(64).call_roll([a], heads)
  strays: List<Candidate> = [
    Candidate { number: stray, agreement: 40 },
    Candidate { number: other_stray, agreement: 26 },
  ]

  expect roll.reports == [Report { ..identified(a, agreement), outside_consignment: strays }]
  expect roll.doubtful_heads == if is_doubtful { [0] } else { [] }
  expect roll.is_balanced == not is_doubtful
}

test "a stray casts doubt only if it's a candidate" {
  missed = Format(64).call_roll([a], [head([pass(stray, 24), torn(a, 16)])])
  expect missed.reports == [identified(a, 16)]
  expect missed.doubtful_heads.is_empty()
  expect missed.is_balanced

  shown = Format(64).call_roll([a], [head([pass(stray, 25), torn(a, 16)])])
  expect shown.reports == [with_stray(identified(a, 16), 25)]
  expect shown.doubtful_heads == [0]
  expect not shown.is_balanced
}

test "a glimpse below the stated threshold gives a suggestion, and no doubt" {
  roll = Format(64).call_roll([a], [head([pass(stray, 64), torn(a, 16)])], threshold: 25)
  expect roll.reports == [not_on_consignment(stray, 64)]
  expect roll.doubtful_heads.is_empty()
  expect roll.animals == [unseen(a)]
  expect suggested(roll) == [(0, a, 16)]
}
