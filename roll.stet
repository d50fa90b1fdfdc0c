// Calls the roll of a whole truck, by checking all of its heads against the consignment.

part of eartag

// One beast at the reader. Each pass is a reading of its tag, and it has none if the tag is lost.
pub data Head { passes: List<List<u8?>> }

pub type Standing =
  | present   // Exactly one head is identified as the animal.
  | disputed  // Two or more are.
  | unseen    // None is.

// An animal on the consignment, and the heads that are identified as it, in order.
pub data Animal { number: Int, standing: Standing, heads: List<Size> }

pub data Roll {
  reports: List<Report>,  // There's one for each head, in unloading order.
  animals: List<Animal>,  // Each is listed once, lowest number first.
  doubtful_heads: List<Size>,  // These are in order. Each is identified, but may be a stray.
  is_balanced: Bool,  // Every head is identified and not doubtful, and every animal present.
  suggestions: List<Pair>,  // These are in order of their heads, and identify nobody.
}

// The first pass that couldn't be shortlisted. Heads and passes count from 0.
pub data RefusedPass { head: Size, pass: Size, problem: Problem }

pub RefusedPass is Shown {
  fn text(self) -> Text { "head {@head}, pass {@pass}: {@problem}" }
}

// The heads are in unloading order. Without a threshold, each pass is shortlisted at the higher of
// its own lowest and the format's floor. The floor is the higher of 5 and 2k - 1, for numbers of k
// bytes, or the default threshold if that's lower. A suggestion needs least_agreement, which counts
// as 1 if it's lower.
pub fn Format.call_roll(
  self,
  consignment: [Int],
  heads: [Head],
  threshold: Int? = none,
  least_agreement: Int = least_suggested_agreement,
) -> Roll fails RefusedPass {
  claim terminates
  claim succeeds == every head in heads { @accepts_all(head.passes, threshold) }
  claim if fails RefusedPass(refusal) {
    refusal.head < heads.size
      and @is_first_refusal(refusal, heads[refusal.head].passes, threshold)
      and every earlier in heads[..refusal.head] { @accepts_all(earlier.passes, threshold) }
  }

  claim if succeeds {
    result.reports.size == heads.size and every head, report in result.reports {
      @shows_all_fits(report, heads[head].passes, threshold) and report.is_sorted_out(consignment)
    }
  }

  claim if succeeds { lists_each_once(result.animals, consignment) }
  claim if succeeds {
    every animal in result.animals { animal.follows_from(result.reports) }
  }

  claim if succeeds { lists_doubtful_heads(result.doubtful_heads, result.reports) }
  claim if succeeds {
    result.is_balanced
      == ((every report in result.reports { report.verdict is :identified(_) })
        and result.doubtful_heads.is_empty()
        and every animal in result.animals { animal.standing == :present })
  }

  claim if succeeds { are_apart_by_head(result.suggestions) }
  claim if succeeds {
    every pair: Pair {
      result.suggestions.has(pair)
        == @qualifies(pair, heads, result.animals, least_agreement, result.suggestions)
    }
  }

  var reports = List<Report>()
  for at, head in heads {
    report = report_on(@head_candidates(at, head.passes, threshold), consignment)
    prove @shows_all_fits(report, head.passes, threshold)
    reports.push(report)
  }

  animals = call_animals(consignment, reports)
  doubtful_heads = find_doubtful_heads(reports)
  is_balanced = reports.all(report => report.verdict is :identified(_))
    and doubtful_heads.is_empty()
    and animals.all(animal => animal.standing == :present)

  suggestions = @suggestions(heads, animals, least_agreement)
  Roll { reports, animals, doubtful_heads, is_balanced, suggestions }
}

// Lists the candidates of all the passes, each once and with its best agreement.
fn Format.head_candidates(self, head: Size, passes: [List<u8?>], threshold: Int?) -> List<Candidate>
    fails RefusedPass {
  claim succeeds == @accepts_all(passes, threshold)
  claim if fails RefusedPass(refusal) {
    refusal.head == head and @is_first_refusal(refusal, passes, threshold)
  }

  claim if succeeds {
    are_best_first(result) and result.all_distinct(candidate => candidate.number)
  }

  claim if succeeds {
    every candidate in result { @is_from_a_pass(candidate, passes, threshold) }
  }

  claim if succeeds {
    every reading in passes { @has_all_fits(result, reading, threshold) }
  }

  var candidates = List<Candidate>()
  for pass, reading in passes {
    invariant every earlier in passes[..pass] { @has_all_fits(candidates, earlier, threshold) }

    shortlist = @shortlist(reading, @pass_threshold(reading, threshold)) catch problem {
      fail RefusedPass { head, pass, problem }
    }

    prove @has_all_fits(shortlist.candidates, reading, threshold)
    keep_best(edit candidates, shortlist.candidates)
  }

  sort_best_first(edit candidates)
  candidates
}

fn keep_best(edit candidates: List<Candidate>, found: [Candidate]) {
  proved require candidates.all_distinct(each => each.number)
  claim candidates.all_distinct(each => each.number)
  claim every kept in candidates { (old candidates).has(kept) or found.has(kept) }
  claim every known in old candidates { shows_at_least(candidates, known.number, known.agreement) }
  claim every each in found { shows_at_least(candidates, each.number, each.agreement) }

  for candidate in found {
    if candidates.find_where(known => known.number == candidate.number) is some(at) {
      if candidate.agreement > candidates[at].agreement { candidates[at] = candidate }
    } else {
      candidates.push(candidate)
    }
  }
}

fn call_animals(consignment: [Int], reports: [Report]) -> List<Animal> {
  claim lists_each_once(result, consignment)
  claim every animal in result { animal.follows_from(reports) }

  var numbers = consignment.sorted()
  numbers.dedup()
  numbers.map(number => call_animal(number, reports))
}

fn call_animal(number: Int, reports: [Report]) -> Animal {
  claim result.number == number and result.follows_from(reports)

  var heads = List<Size>()
  for head, report in reports {
    if report.verdict == :identified(number) { heads.push(head) }
  }

  standing: Standing = match heads.size {
    0 => :unseen
    1 => :present
    else => :disputed
  }

  Animal { number, standing, heads }
}

// A crowded reader can catch a listed animal's tag while a stray is at it. So a head is doubtful if
// a number outside the consignment agrees as well as the animal that it's identified as, or better.
fn find_doubtful_heads(reports: [Report]) -> List<Size> {
  claim lists_doubtful_heads(result, reports)

  var heads = List<Size>()
  for head, report in reports {
    [animal] = report.on_consignment else continue
    if report.outside_consignment.any(stray => stray.agreement >= animal.agreement) {
      heads.push(head)
    }
  }

  heads
}
