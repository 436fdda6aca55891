fn split(text: Str) -> List<Text> {
  Words.of(text).spans.map(span => copy text[span.start..span.end])
}

expect split("") == []
expect split(" ።\n… ") == []
expect split("Teff, (Eragrostis tef)\r\nyield") == ["Teff", "Eragrostis", "tef", "yield"]
expect split("ይህ፡ጥናት፣የጤፍ ምርትን።፲፱፻") == ["ይህ", "ጥናት", "የጤፍ", "ምርትን", "፲፱፻"]
expect split("«ሰላም»::ነው") == ["ሰላም", "ነው"]
expect split("ta'e ta’e") == ["ta", "e", "ta", "e"]
expect split("a\u{2bc}b\u{2bb}c`d\u{b4}e") == ["a", "b", "c", "d", "e"]
expect split("p < 0.05") == ["p", "<", "0", "05"]
expect split("\u{feff}a\u{a0}b\u{200b}c\u{c}d") == ["a", "b", "c", "d"]

// A combining mark, such as Ethiopic gemination, stays with its word.
expect split("አለ\u{135f} cafe\u{301}") == ["አለ\u{135f}", "cafe\u{301}"]

test "every Ethiopic punctuation mark separates words" {
  mark = each("፠", "፡", "።", "፣", "፤", "፥", "፦", "፧", "፨")
  expect split("ሀ{mark}ለ") == ["ሀ", "ለ"]
}

test "every formatting character but the zero-width space is ignored, and offsets count it" {
  for code in 0..=0x10ffff {
    mark = Char.of(u32(code)) else continue
    if unicode.category(mark) is not :format or code == 0x200b { continue }
    (words, size) = (Words.of("{mark}a{mark}b{mark} {mark} {mark}{mark}c"), mark.utf8_size())
    expect words.spans
      == [Span { start: size, end: 2 * size + 2 }, Span { start: 6 * size + 4, end: 6 * size + 5 }]
    expect words.word(0) == "ab" and words.word(1) == "c"
  }
}

test "offsets count bytes" {
  expect Words.of("ሀለ። ab").spans == [Span { start: 0, end: 6 }, Span { start: 10, end: 12 }]
}
