// A slow and obvious roll call, which follows the rules word for word. It takes only types from the
// package, and finds candidates by scanning a register in which tags[n] is the tag of n.

import eartag { Animal, Candidate, Head, Pair, Report, Roll, Standing, Verdict }
import ./plain

pub fn call_roll(
  tags: [List<u8>],
  consignment: [Int],
  heads: [Head],
  least_agreement: Int,
  threshold_of: fn([u8?]) -> Int,
) -> Roll {
  reports = heads.map(head => report(tags, consignment, head, threshold_of))
  animals = Set.of(consignment).keys().sorted().map(number => animal(number, reports))
  doubtful_heads = List<Size>.filled_by(heads.size, at => at).filter(at => is_doubtful(reports[at]))
  Roll {
    reports,
    animals,
    doubtful_heads,
    is_balanced: reports.count(each => each.verdict is :identified(_)) == heads.size
      and doubtful_heads.size == 0
      and animals.count(each => each.standing == :present) == animals.size,
    suggestions: suggestions(tags, heads, reports, animals, least_agreement),
  }
}

fn report(
  tags: [List<u8>],
  consignment: [Int],
  head: Head,
  threshold_of: fn([u8?]) -> Int,
) -> Report {
  found = head.passes.flat_map(reading => plain.shortlist(tags, reading, threshold_of(reading)))
  var candidates = List<Candidate>()
  for (number, agreement) in found.sorted_by(((number, agreement)) => (-agreement, number)) {
    if not candidates.any(each => each.number == number) {
      candidates.push(Candidate { number, agreement })
    }
  }

  aboard = candidates.filter(each => consignment.has(each.number))
  verdict: Verdict = match aboard.size {
    0 if candidates.is_empty() => :no_candidates
    0 => :not_on_consignment
    1 => :identified(aboard[0].number)
    else => :ambiguous
  }

  Report {
    verdict,
    on_consignment: aboard,
    outside_consignment: candidates.filter(each => not aboard.has(each)),
  }
}

fn is_doubtful(head: Report) -> Bool {
  :identified(number) = head.verdict else return false
  head.on_consignment.any(own => {
    own.number == number and head.outside_consignment.any(other => other.agreement >= own.agreement)
  })
}

fn animal(number: Int, reports: [Report]) -> Animal {
  heads = List<Size>
    .filled_by(reports.size, at => at)
    .filter(at => reports[at].verdict == :identified(number))
  standing: Standing = if heads.size == 1 {
    :present
  } else if heads.size > 1 {
    :disputed
  } else {
    :unseen
  }

  Animal { number, standing, heads }
}

fn suggestions(
  tags: [List<u8>],
  heads: [Head],
  reports: [Report],
  animals: [Animal],
  least_agreement: Int,
) -> List<Pair> {
  present = animals.filter(each => each.standing == :present).map(each => each.number)
  var pairs = List<Pair>()
  for head, each in heads {
    if reports[head].verdict is :identified(number) and present.has(number) { continue }
    passes = each.passes.filter(reading => not is_blank(reading))
    if passes.is_empty() { continue }
    for open in animals {
      if open.standing == :present or open.number < 0 or open.number >= tags.size { continue }
      agreement = passes.map(reading => plain.agreement(tags[open.number], reading)).max() else 0
      pairs.push(Pair { head, animal: open.number, agreement })
    }
  }

  least = if least_agreement < 1 { 1 } else { least_agreement }
  var suggested = List<Pair>()
  while pairs.find_where(pair => qualifies(pair, pairs, least)) is some(at) {
    chosen = pairs.remove(at)
    pairs.retain(pair => pair.head != chosen.head and pair.animal != chosen.animal)
    suggested.push(chosen)
  }

  suggested.sorted_by(pair => pair.head)
}

fn qualifies(pair: Pair, pairs: [Pair], least: Int) -> Bool {
  rivals = pairs.filter(
    other => other != pair and (other.head == pair.head or other.animal == pair.animal)
  )
  pair.agreement >= least and rivals.all(rival => pair.agreement > rival.agreement)
}

fn is_blank(reading: [u8?]) -> Bool { Set.of(reading.filter_map(symbol => symbol)).size < 2 }
