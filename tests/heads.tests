import eartag { Candidate, Format, RefusedPass, Report }
import ./helpers { a, b, c, head, nobody, pass, stray, torn }

test "a head has the candidates of all its passes, each once and at its best" {
  passes = [pass(c, 40), pass(a, 26), pass(stray, 50), pass(a, 40), pass(b, 41), pass(a, 30)]
  expect Format(64).call_roll([a, b, c], [head(passes)]).reports == [
    Report {
      verdict: :ambiguous,
      on_consignment: [
        Candidate { number: b, agreement: 41 },
        Candidate { number: a, agreement: 40 },
        Candidate { number: c, agreement: 40 },
      ],
      outside_consignment: [Candidate { number: stray, agreement: 50 }],
    },
  ]
}

test "each pass has its own lowest threshold, unless one is stated" {
  heads = [head([torn(a, 16), pass(b, 24)])]
  expect Format(64).call_roll([a, b], heads).reports[0].verdict == :identified(a)
  expect Format(64).call_roll([a, b], heads, 25).reports[0].verdict == :no_candidates
}

test "a candidate's agreement is from the passes that shortlisted it" {
  heads = [head([torn(a, 16), pass(a, 20)])]
  expect Format(64).call_roll([a], heads).reports[0].on_consignment
    == [Candidate { number: a, agreement: 16 }]
}

test "a head with no passes has no candidates, at any threshold" {
  threshold: Int? = each(none, 25, 0, Int.min_value())
  expect Format(64).call_roll([a], [head([])], threshold).reports == [nobody]
}

test "the first pass that's refused is named, whatever its reason" {
  gappy = torn(a, 16)
  short = pass(a, 64)[..63]
  expect Format(64)
    .call_roll([a], [head([gappy]), head([gappy, pass(a, 64), short])], 12) fails RefusedPass {
      head: 1,
      pass: 1,
      problem: :threshold_too_low(25),
    }

  expect Format(64).call_roll(
    [a],
    [head([]), head([gappy, gappy, short]), head([pass(a, 64)])],
    12,
  ) fails RefusedPass { head: 1, pass: 2, problem: :wrong_reading_size(64) }
}

test "a pass of the wrong size is refused for that, whatever the threshold" {
  threshold: Int? = each(none, 0, 25)
  expect Format(64).call_roll([a], [head([pass(a, 64) + [none]])], threshold) fails RefusedPass {
    head: 0,
    pass: 0,
    problem: :wrong_reading_size(64),
  }
}
