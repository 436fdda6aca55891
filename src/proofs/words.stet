// Lemmas about a text's letters.
part of words

// Reading a whole character at a time skips nothing that starts at any byte.
proof fn one_character(text: Str, from: Int, at: Int) {
  require from <= at
  claim if char_at(text, at) is some((_, size)) {
    (every inside in at + 1..at + size { char_at(text, inside) is none })
      and letters_in(text, from, at + size) == letters_in(text, from, at) + letter_at(text, at)
  }
}

proof fn letters_have_no_space(text: Str, from: Int, until: Int) {
  claim not letters_in(text, from, until).has(' ')
}
