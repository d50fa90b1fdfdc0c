import ../tests/plain

type Coefficients = List<u8> where it.size <= max_degree + 1
type Roots = List<u8> where it.size <= max_degree
type Count = Int where 0 <= it <= order
type NonZero = u8 where it != 0

test "values agree with Horner's rule" (coefficients: Coefficients, count: Count) {
  expect values(coefficients, count)
    == List.filled_by(count, x => plain.evaluate(coefficients, u8(x)))
}

test "a product of linear factors has just their roots" (planted: Roots, leading: NonZero) {
  var product: List<u8> = [leading]
  for root in planted {
    product.insert(0, 0)
    for n in 0..product.size - 1 { product[n] ^= plain.multiply(root, product[n + 1]) }
  }

  expect roots(product) == Set.of(planted).keys().sorted()
}

test "roots are found at both ends of the field, under leading zeros" {
  expect roots([0, 255, 1, 0, 0]) == [0, 255]
}
