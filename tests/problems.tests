import eartag { Problem, RefusedPass }

fn message(problem: Problem) -> Text { "{problem}" }

test message {
  :negative_max_number      => "the largest animal number can't be negative"
  :too_few_symbols(8)       => "a tag for these numbers needs at least 8 symbols"
  :too_many_symbols         => "a tag can have at most 256 symbols"
  :number_out_of_range(999) => "an animal number has to be from 0 to 999"
  :wrong_reading_size(64)   => "a reading needs an entry for each of 64 symbols"
  :threshold_too_low(25)    => "this reading needs a threshold of at least 25"
}

test "a refused roll call names the head and the pass" {
  refusal = RefusedPass { head: 1, pass: 0, problem: :threshold_too_low(25) }
  expect "{refusal}" == "head 1, pass 0: this reading needs a threshold of at least 25"
}
