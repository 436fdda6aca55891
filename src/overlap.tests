fn of_hundred(shared: Size, borrowed: Size) -> Finding {
  Overlap { words: 100, shared, borrowed }.finding()
}

expect of_hundred(shared: 14, borrowed: 14) == :clear
expect of_hundred(shared: 15, borrowed: 15) == :shared_passages
expect of_hundred(shared: 49, borrowed: 0) == :shared_passages
expect of_hundred(shared: 50, borrowed: 0) == :likely_resubmission
expect of_hundred(shared: 100, borrowed: 14) == :likely_resubmission
expect of_hundred(shared: 100, borrowed: 15) == :shared_passages

// Here 3,000 words are under 15%.
fn of_long(shared: Size, borrowed: Size, is_old: Bool = false) -> Finding {
  Overlap { words: 28_000, shared, borrowed, goes_by_percent_alone: is_old }.finding()
}

expect of_long(shared: 2_999, borrowed: 2_999) == :clear
expect of_long(shared: 3_000, borrowed: 0) == :shared_passages
expect of_long(shared: 28_000, borrowed: 2_999) == :likely_resubmission
expect of_long(shared: 28_000, borrowed: 3_000) == :shared_passages
expect of_long(shared: 4_199, borrowed: 4_199, is_old: true) == :clear
expect of_long(shared: 4_200, borrowed: 4_200, is_old: true) == :shared_passages

// This text is all standard wording.
expect Overlap { words: 0, shared: 0, borrowed: 0 }.finding() == :clear

test "a word counts once, for the first source that has it" {
  var tally = Tally(30)
  tally.add([Match { at: 0, source_at: 0, length: 10 }], is_own_source: true)
  for _ in 0..3 {
    tally.add([Match { at: 5, source_at: 7, length: 12 }], is_own_source: false)
  }

  expect tally.shared == 17 and tally.borrowed == 7
}
