// How a head's passes make up its report.

import eartag { Candidate, Format, Report }
import ./helpers { a, b, c, head, nobody, pass, stray, torn }

test "a head has the candidates of all its passes, each once and at its best" {
  passes = [pass(c, 40), pass(a, 26), pass(stray, 50), pass(a, 40), pass(b, 41), pass(a, 30)]
  expect Format(64).call_roll([a, b, c], [head(passes)]).reports == [
    Report {
      verdict: :ambiguous,
      on_consignment: [
        Candidate { number: b, agreement: 41 },
        Candidate { number: a, agreement: 40 },
        Candidate { number: c, agreement: 40 },
      ],
      outside_consignment: [Candidate { number: stray, agreement: 50 }],
    },
  ]
}

test "a candidate's agreement is from the passes that shortlisted it" {
  heads = [head([torn(a, 16), pass(a, 20)])]
  expect Format(64).call_roll([a], heads).reports[0].on_consignment
    == [Candidate { number: a, agreement: 16 }]
}

test "a head with no passes has no candidates, at any threshold" {
  threshold: Int? = each(none, 25, 0, Int.min_value())
  expect Format(64).call_roll([a], [head([])], threshold).reports == [nobody]
}
