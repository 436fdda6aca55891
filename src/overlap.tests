fn of_hundred(shared: Size, borrowed: Size) -> Finding {
  Overlap { words: 100, shared, borrowed }.finding()
}

expect of_hundred(shared: 14, borrowed: 14) == :clear
expect of_hundred(shared: 15, borrowed: 15) == :shared_passages
expect of_hundred(shared: 49, borrowed: 0) == :shared_passages
expect of_hundred(shared: 50, borrowed: 0) == :likely_resubmission
expect of_hundred(shared: 100, borrowed: 14) == :likely_resubmission
expect of_hundred(shared: 100, borrowed: 15) == :shared_passages

// This text is all standard wording.
expect Overlap { words: 0, shared: 0, borrowed: 0 }.finding() == :clear

test "a word counts once, for the first source that has it" {
  var tally = Tally(30)
  tally.add([Match { at: 0, source_at: 0, length: 10 }], is_own_source: true)
  for _ in 0..3 {
    tally.add([Match { at: 5, source_at: 7, length: 12 }], is_own_source: false)
  }

  expect tally.shared == 17 and tally.borrowed == 7
}
