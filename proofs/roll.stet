// The terms and lemmas that only the roll call's proofs use.

part of eartag

spec fn Format.has_all_fits(
  self,
  candidates: [Candidate],
  reading: [u8?],
  threshold: Int?,
) -> Bool {
  every number: Int {
    if @fits_pass(number, reading, threshold) {
      shows_at_least(candidates, number, @true_agreement(number, reading))
    }
  }
}

// A blank pass agrees in at most k places, and every threshold is above k.
internal proof fn blank_fits_nobody(format: Format, number: Int, reading: [u8?], threshold: Int?) {
  require number >= 0, is_blank(reading), format.accepts(reading, threshold)
  claim not format.fits_pass(number, reading, threshold)

  blank_agrees_little(format, number, reading)
}
