// Which open pairs are suggested, at the default least agreement.

import eartag { Format }
import ./helpers { a, b, c, head, mixed, pass, readable, scrap, suggested }
import ./plain

test "a pair's agreement is its best pass's, and passes don't add up" {
  passes = [pass(a, 12), mixed([(b, 1), (a, 14)]), pass(a, 10), mixed([(c, 20), (a, 4)])]
  expect suggested(Format(64).call_roll([a], [head(passes)])) == [(0, a, 15)]
}

test "each suggestion can clear the way for a weaker one" {
  heads = [head([pass(b, 14), pass(c, 12)]), head([pass(a, 18), pass(b, 16)]), head([pass(a, 20)])]
  expect suggested(Format(64).call_roll([a, b, c], heads)) == [(0, c, 12), (1, b, 16), (2, a, 20)]
}

test "a tie ends when a better pair takes one side of it" {
  tied = head([pass(a, 16), pass(b, 16)])
  expect suggested(Format(64).call_roll([a, b], [tied, head([pass(b, 17)])]))
    == [(0, a, 16), (1, b, 17)]
  expect suggested(Format(64).call_roll([a, b], [tied, head([pass(b, 16)])])).is_empty()
}

test "a pair that's never suggested still stands in a weaker one's way" {
  heads = [head([pass(a, 20)]), head([pass(a, 20), pass(b, 15)]), head([pass(b, 12)])]
  expect suggested(Format(64).call_roll([a, b], heads)).is_empty()
}

test "a present animal and its head aren't open" {
  heads = [head([pass(a, 64), pass(b, 20)]), head([pass(a, 24), pass(b, 10)])]
  expect suggested(Format(64).call_roll([a, b], heads)) == [(1, b, 10)]
}

test "a number outside the format's range isn't suggested, though its bytes fit" {
  tag = plain.tag(1000, 64, 999)
  consignment = [1000, 1000 + 65_536, 1000 - 65_536]
  expect Format(64, 999).call_roll(consignment, [head([readable(tag)])]).suggestions.is_empty()
  worn = scrap(Format(64, 1000), tag[..9])
  expect suggested(Format(64, 1000).call_roll([1000], [head([worn])], 25)) == [(0, 1000, 9)]
}
