// The terms and lemmas that only the roll call's proofs use.

part of eartag

spec fn Format.has_all_fits(
  self,
  candidates: [Candidate],
  reading: [u8?],
  threshold: Int?,
) -> Bool {
  every number: Int {
    if @fits_pass(number, reading, threshold) {
      shows_at_least(candidates, number, @true_agreement(number, reading))
    }
  }
}
