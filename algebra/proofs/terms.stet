// Counts the terms that a degree bound allows.

part of interpolation

pub proof fn terms_grow(lower: Int, higher: Int, weight: Weight) {
  decreases max(lower + 1, 0)
  claim if lower <= higher { term_count(lower, weight) <= term_count(higher, weight) }

  if 0 <= lower <= higher { terms_grow(lower - weight, higher - weight, weight) }
}

proof fn terms_of_one_degree(degree: Int, weight: Weight) {
  require degree >= 0
  decreases degree
  claim term_count(degree, weight) == term_count(degree - 1, weight) + degree / weight + 1

  if degree >= weight { terms_of_one_degree(degree - weight, weight) }
}

proof fn few_terms_bound_degree(degree: Int, weight: Weight) {
  require degree >= 0, term_count(degree - 1, weight) <= order
  claim degree < row_size and degree / weight <= polynomial.max_degree
}
