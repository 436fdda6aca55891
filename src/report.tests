import ./standard { StandardWording }

fn comparison_of(text: Str) -> Comparison {
  Comparison(StandardWording.of([]).mark(Words.of(text)))
}

fn source(id: Str, text: Str) -> Source { Source { id, is_own: false, words: Words.of(text) } }

test "a passage has each text's own offsets and punctuation" {
  var comparison = comparison_of("ሀ፡ለ፡ሐ፡መ፡ሠ፡ረ፡ሰ፡ሸ። end")
  comparison.add(source("1", "so ሀ ለ ሐ, መ ሠ ረ ሰ ሸ"), [Seed { at: 0, source_at: 1 }])
  expect comparison.report().passages == [
    Passage {
      source_id: "1",
      words: 8,
      in_deposit: Excerpt { start: 0, end: 45, text: "ሀ፡ለ፡ሐ፡መ፡ሠ፡ረ፡ሰ፡ሸ" },
      in_source: Excerpt { start: 3, end: 35, text: "ሀ ለ ሐ, መ ሠ ረ ሰ ሸ" },
    },
  ]
}

test "every source that matches is listed, and their words count once" {
  var comparison = comparison_of("a b c d e f g h i j k l m")
  start = Seed { at: 0, source_at: 0 }
  comparison.add(source("1", "a b c d e f g h x e f g h i j k l"), [
    start,
    Seed { at: 4, source_at: 9 },
  ])
  comparison.add(source("2", "nothing alike"), [start])
  comparison.add(source("3", "a b c d e f g h i j"), [start])

  report = comparison.report()
  expect report.overlap == Overlap { words: 13, shared: 12, borrowed: 12 }
  expect report.shares == [
    Share { source_id: "1", words: 12, is_own: false },
    Share { source_id: "3", words: 10, is_own: false },
  ]
  expect report.passages.map(passage => passage.words) == [10, 8, 8]
}

test "a long passage keeps its offsets, and its excerpt is cut between characters" {
  text = "ሀለ ".repeat(1_000)
  var comparison = comparison_of(text)
  comparison.add(source("1", text), [Seed { at: 0, source_at: 0 }])
  excerpt = comparison.report().passages[0].in_source
  expect excerpt == Excerpt { start: 0, end: 6_999, text: "ሀለ ".repeat(285) + "ሀ" }
}

test "past the limit, the longest passages are listed and all are counted" {
  var comparison = comparison_of("a b c d e f g h x ".repeat(1_001) + "a b c d e f g h i")
  seeds = List.filled_by(1_002, i => Seed { at: i * 9, source_at: 0 })
  comparison.add(source("1", "a b c d e f g h i"), seeds)

  report = comparison.report()
  expect report.passages.size == 1_000 and report.passages[0].words == 9
  expect report.passage_count == 1_002 and report.overlap.shared == 1_002 * 8 + 1
}
