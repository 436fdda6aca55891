// Shows that searching words that are joined by spaces is the same as searching each one.
part of query

proof fn found_in_one_word(words: [Text], part: [u8]) {
  require part.size > 0 and not part.has(' ')
  claim words.join(" ").bytes.contains(part) == any word in words { word.bytes.contains(part) }
  decreases words.size

  if words.size > 1 { found_in_one_word(words[..words.size - 1], part) }
}
