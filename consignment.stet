// Compares a shortlist with the list of animals that came on a truck.

part of eartag

pub type Verdict =
  | identified(Int)     // This is the only candidate on the consignment.
  | ambiguous           // Two or more candidates are on it.
  | not_on_consignment  // There are candidates, but none is on it.
  | no_candidates       // No number meets the threshold.

// Each candidate is in one of the two lists, which keep the shortlist's order.
pub data Report {
  verdict: Verdict,
  on_consignment: List<Candidate>,
  outside_consignment: List<Candidate>,
}

// The consignment's numbers can be in any order, and may repeat.
pub fn Shortlist.check(self, consignment: [Int]) -> Report {
  spec aboard = @candidates.count(candidate => consignment.has(candidate.number))

  claim terminates
  claim match result.verdict {
    :identified(_) => aboard == 1
    :ambiguous => aboard > 1
    :not_on_consignment => aboard == 0 and not @candidates.is_empty()
    :no_candidates => @candidates.is_empty()
  }

  // The animal that's named is on the truck and fits the tag, and no other candidate could be it.
  claim if result.verdict is :identified(number) {
    consignment.has(number)
      and (any candidate in @candidates { candidate.number == number })
      and every rival in @candidates { rival.number == number or not consignment.has(rival.number) }
  }

  claim result.on_consignment == @candidates.filter(each => consignment.has(each.number))
  claim result.outside_consignment == @candidates.filter(each => not consignment.has(each.number))

  report_on(@candidates, consignment)
}

fn report_on(candidates: [Candidate], consignment: [Int]) -> Report {
  claim result.on_consignment == candidates.filter(each => consignment.has(each.number))
  claim result.outside_consignment == candidates.filter(each => not consignment.has(each.number))
  claim if are_best_first(candidates) and candidates.all_distinct(each => each.number) {
    result.is_sorted_out(consignment)
  }

  var on_consignment = List<Candidate>(), outside_consignment = List<Candidate>()
  for candidate in candidates {
    if consignment.has(candidate.number) {
      on_consignment.push(candidate)
    } else {
      outside_consignment.push(candidate)
    }
  }

  verdict: Verdict = match on_consignment {
    [] => if outside_consignment.is_empty() { :no_candidates } else { :not_on_consignment }
    [only] => :identified(only.number)
    else => :ambiguous
  }

  Report { verdict, on_consignment, outside_consignment }
}
