// Whole trucks: each animal's standing, and whether the truck balances.

import eartag { Format, Head, RefusedPass }
import ./helpers {
  a, ambiguous, b, blank, c, disputed, head, identified, mixed, nobody, not_on_consignment, pass,
  present, stray, suggested, torn, unseen,
}

fn three_worn_heads() -> List<Head> {
  [head([pass(b, 64)]), head([pass(a, 10), pass(a, 30), pass(a, 26)]), head([torn(c, 16)])]
}

test "a truck balances when its heads and its animals match one to one" {
  roll = Format(64).call_roll([c, a, b, a], three_worn_heads())
  expect roll.reports == [identified(b, 64), identified(a, 30), identified(c, 16)]
  expect roll.animals == [present(a, 1), present(b, 0), present(c, 2)]
  expect roll.suggestions.is_empty()
  expect roll.is_balanced
}

test "a stated threshold applies to every pass" {
  roll = Format(64).call_roll([c, a, b, a], three_worn_heads(), threshold: 25)
  expect roll.reports == [identified(b, 64), identified(a, 30), nobody]
  expect roll.animals == [present(a, 1), present(b, 0), unseen(c)]
  expect suggested(roll) == [(2, c, 16)]
  expect not roll.is_balanced

  expect Format(64).call_roll([c, a, b, a], three_worn_heads(), threshold: 24) fails RefusedPass {
    head: 0,
    pass: 0,
    problem: :threshold_too_low(25),
  }
}

test "a crowded reader names one animal twice" {
  roll = Format(64).call_roll([a, b], [head([mixed([(a, 21), (b, 27)])]), head([pass(b, 64)])])
  expect roll.reports == [identified(b, 28), identified(b, 64)]
  expect roll.animals == [unseen(a), disputed(b, [0, 1])]
  expect suggested(roll) == [(0, a, 21), (1, b, 64)]
  expect not roll.is_balanced
}

test "a head stays ambiguous, though one of its candidates is present as another" {
  roll = Format(64).call_roll([a, b], [head([pass(a, 30), pass(b, 40)]), head([pass(b, 64)])])
  expect roll.reports == [ambiguous([(b, 40), (a, 30)]), identified(b, 64)]
  expect roll.animals == [unseen(a), present(b, 1)]
  expect suggested(roll) == [(0, a, 30)]
  expect not roll.is_balanced
}

test "two tags are nearly gone, and one is a stray's" {
  roll = Format(64)
    .call_roll([a, b, c], [head([pass(a, 9)]), head([pass(b, 8)]), head([pass(stray, 64)])])
  expect roll.reports == [nobody, nobody, not_on_consignment(stray, 64)]
  expect roll.animals == [unseen(a), unseen(b), unseen(c)]
  expect suggested(roll) == [(0, a, 9)]
  expect not roll.is_balanced
}

test "two heads fit one animal equally" {
  roll = Format(64).call_roll([a, b], [head([pass(a, 64)]), head([pass(a, 64)])])
  expect roll.animals == [disputed(a, [0, 1]), unseen(b)]
  expect roll.suggestions.is_empty()
  expect not roll.is_balanced
}

test "one head fits two animals equally" {
  roll = Format(64).call_roll([a, b], [head([mixed([(a, 16), (b, 15)])]), head([pass(a, 12)])])
  expect roll.animals == [unseen(a), unseen(b)]
  expect roll.suggestions.is_empty()
  expect not roll.is_balanced
}

test "a lost tag, a blank one and a number that no tag has" {
  roll = Format(64).call_roll([a, b, -5], [head([]), head([blank(0)])])
  expect roll.reports == [nobody, nobody]
  expect roll.animals == [unseen(-5), unseen(a), unseen(b)]
  expect roll.suggestions.is_empty()
  expect not roll.is_balanced
}

test "an empty truck balances" {
  roll = Format(64).call_roll([], [])
  expect roll.reports.is_empty() and roll.animals.is_empty()
  expect roll.suggestions.is_empty()
  expect roll.is_balanced
}

test "a head with an empty consignment doesn't balance" {
  roll = Format(64).call_roll([], [head([pass(a, 64)])])
  expect roll.reports == [not_on_consignment(a, 64)]
  expect roll.doubtful_heads.is_empty()
  expect roll.animals.is_empty()
  expect not roll.is_balanced
}

test "a consignment with no heads is listed in order, and doesn't balance" {
  roll = Format(64).call_roll([b, a, b], [])
  expect roll.animals == [unseen(a), unseen(b)]
  expect not roll.is_balanced
}

test "one head or one animal too many upsets the balance" {
  expect Format(64).call_roll([a], [head([pass(a, 64)])]).is_balanced
  extra_head = each(head([]), head([pass(a, 64)]), head([pass(stray, 64)]))
  expect not Format(64).call_roll([a], [head([pass(a, 64)]), extra_head]).is_balanced
  extra_animal = each(b, -1, Int.max_value())
  expect not Format(64).call_roll([a, extra_animal], [head([pass(a, 64)])]).is_balanced
}

// README.md warns of this. Head 0 is really A, and head 1 is really B.
test "a crowded reader can swap two heads, and the truck still balances" {
  heads = [head([mixed([(a, 21), (b, 27)])]), head([mixed([(b, 21), (a, 27)])])]
  roll = Format(64).call_roll([a, b], heads)
  expect roll.animals == [present(a, 1), present(b, 0)]
  expect roll.is_balanced
}
