// Shows that searching words that are joined by spaces is the same as searching each one.
part of search

proof fn found_in_one_word(words: [Text], part: [u8]) {
  require part.size > 0 and not part.has(' ')
  claim words.join(" ").bytes.contains(part) == any word in words { word.bytes.contains(part) }
  decreases words.size

  if words.size > 1 {
    found_in_one_word(words[..words.size - 1], part)
    found_on_one_side(words[..words.size - 1].join(" "), words[words.size - 1], part)
  }
}

proof fn found_on_one_side(left: [u8], right: [u8], part: [u8]) {
  require not part.has(' ')
  claim (left + [' '] + right).contains(part) == (left.contains(part) or right.contains(part))

  whole = left + [' '] + right
  prove every at in 0..=whole.size {
    if appears_at(whole, part, at) {
      appears_at(left, part, at) or appears_at(right, part, at - left.size - 1)
    }
  }

  prove every at in 0..=left.size {
    if appears_at(left, part, at) { appears_at(whole, part, at) }
  }

  prove every at in 0..=right.size {
    if appears_at(right, part, at) { appears_at(whole, part, at + left.size + 1) }
  }
}
