// Finds matches in `text`, whose words in capitals are taken for standard wording.
fn matches(text: Str, source: Str, seeds: [(Size, Size)]) -> List<(Int, Int, Int)> {
  words = Words.of(text.lower_ascii())
  is_standard = words.spans.map(span => text[span.start] is 'A'..='Z')
  hints = seeds.map(((at, source_at)) => Seed { at, source_at })
  extend(Subject(words, is_standard), Words.of(source), hints)
    .map(found => (Int(found.at), Int(found.source_at), Int(found.length)))
}

const twelve = "a b c d e f g h i j k l"

test "a seed grows both ways, whatever the spacing and punctuation" {
  expect matches("x a b c d e f g h i j k l y", "z z a፡b፣c። d,e\nf g h i j k l z", [(3, 4)])
    == [(1, 2, 12)]
}

test "the seeds of one passage give one match" {
  expect matches(twelve, twelve, [(0, 0), (1, 1), (4, 4)]) == [(0, 0, 12)]
}

test "a match takes eight words" {
  expect matches("a b c d e f g h x", twelve, [(0, 0)]) == [(0, 0, 8)]
  expect matches("a b c d e f g x x", twelve, [(0, 0)]) == []
}

test "a wrong seed finds nothing" {
  expect matches(twelve, twelve, [(0, 1), (1, 99), (99, 0)]) == []
}

test "a match stops at standard wording" {
  expect matches("a B c d e f g h i j K l", twelve, [(0, 0), (2, 2)]) == [(2, 2, 8)]
  expect matches("a b c d e F g h i j k l", twelve, [(0, 0), (4, 4)]) == []
}

test "words that the source has in two places are in two matches" {
  expect matches(twelve, "a b c d e f g h x e f g h i j k l", [(0, 0), (4, 9)])
    == [(0, 0, 8), (4, 9, 8)]
}
