import server/attachments
import ./deposit { Deposit, Document, Submission }
import ./overlap { Overlap }

// Submits and indexes a text. Its id is its number.
fn submit(edit state: State, owner: Str, text: Str) {
  state.last_submitted += 1
  number = state.last_submitted
  state.texts.insert("{number}", text)
  state.deposits.insert("{number}", Deposit {
    owner,
    title: "Teff",
    author: "Ann",
    word_count: Words.of(text).count(),
    document: Document { name: "teff.pdf", file: attachments.fake_file() },
    status: :checking,
    submission: Submission { number, at: Moment.epoch() },
  })

  runs = runs_to_index(state, number)
  index(edit state, number, runs)
  state.last_indexed = number
}

const chapter = "a b c d e f g h i j"

test "a text is compared with earlier ones, and not with itself or later ones" {
  var state = State {}
  submit(edit state, "ann", "{chapter} {chapter}")
  submit(edit state, "bo", "x {chapter}")
  expect compare(state, 1).overlap == Overlap { words: 20, shared: 0, borrowed: 0 }
  expect compare(state, 2).overlap == Overlap { words: 11, shared: 10, borrowed: 10 }
}

test "a passage that many theses have is traced to the oldest five" {
  var state = State {}
  for _ in 0..8 { submit(edit state, "ann", chapter) }
  expect compare(state, 8).shares.map(share => copy share.source_id) == ["1", "2", "3", "4", "5"]
}

test "a student isn't charged with borrowing from someone who copied them" {
  var state = State {}
  for owner in ["ann", "bo", "ann", "bo"] { submit(edit state, owner, chapter) }
  expect compare(state, 3).overlap.finding() == :likely_resubmission
  expect compare(state, 4).overlap.finding() == :shared_passages
}

test "a copy in other letter case isn't found, though standard wording is" {
  var state = State {}
  state.declarations.insert("1", "Ŝi ΛΈΞΙΣ Слово")
  submit(edit state, "ann", chapter)
  submit(edit state, "bo", "ŝI λέξις СЛОВО {chapter.upper_ascii()}")
  expect compare(state, 2).overlap == Overlap { words: 10, shared: 0, borrowed: 0 }
}

// The rest of this file compares the real thing with a slow model, which uses none of its code. A
// text is made of pieces of a short cycle of words, so that texts often match, in many places.
type Small = Int where 0 <= it <= 13
type Spacing = space | wordspace | full_stop
type Casing = lower | capitals
data Piece { from: Small, length: Small, spacing: Spacing, casing: Casing }
data Sample { is_by_ann: Bool, pieces: List<Piece> }

const cycle: List<Text> = "ጤፍ a b ነው a c ምርት a b d e ፲ f a".words().map(word => copy word)

fn words_of(pieces: [Piece]) -> List<Text> {
  pieces.flat_map(piece => List.filled_by(piece.length, i => {
    word = cycle[(piece.from + i) % cycle.size]
    if piece.casing is :capitals { word.upper_ascii() } else { word.lower_ascii() }
  }))
}

fn text_of(pieces: [Piece]) -> Text {
  pieces
    .map(piece => {
      gap = match piece.spacing {
        :space => " "
        :wordspace => "፡"
        :full_stop => "።\n"
      }

      words_of([piece]).join(gap) + gap
    })
    .join("")
}

fn unspaced(text: Str) -> List<Text> {
  text.replace("፡", " ").replace("።", " ").words().map(word => copy word)
}

// Whether the word at `position` is among `length` in a row that `test` accepts.
fn is_in_run(size: Int, position: Int, length: Int, test: fn(Int) -> Bool) -> Bool {
  for at in max(0, position - length + 1)..=min(position, size - length) {
    if test(at) { return true }
  }

  false
}

fn has_run(words: [Text], run: [Text]) -> Bool {
  " {words.join(" ")} ".contains(" {run.join(" ")} ")
}

// Says of each word whether it's standard wording, which it is in any letter case.
fn model_standard(words: [Text], declarations: [Piece]) -> List<Bool> {
  lowered = words.map(word => word.lower_ascii())
  declared = declarations.map(piece => words_of([Piece { ..piece, casing: :lower }]))
  List.filled_by(words.size, position => declared.any(declaration => {
    length = min(declaration.size, 8)
    is_in_run(words.size, position, length, at => has_run(declaration, lowered[at..at + length]))
  }))
}

fn model_overlap(ours: Sample, earlier: [Sample], declarations: [Piece]) -> Overlap {
  words = words_of(ours.pieces)
  is_standard = model_standard(words, declarations)
  sources = earlier.map(sample => (sample.is_by_ann, words_of(sample.pieces)))
  var shared: Size = 0, borrowed: Size = 0
  for position in 0..words.size {
    oldest = sources.first_where(source => is_in_run(words.size, position, 8, at => {
      not is_standard[at..at + 8].has(true) and has_run(source.1, words[at..at + 8])
    }))

    if oldest is some((is_by_ann, _)) {
      shared += 1
      if is_by_ann != ours.is_by_ann { borrowed += 1 }
    }
  }

  Overlap { words: is_standard.count(mark => not mark), shared, borrowed }
}

// Submits the samples in order, and checks each one's report.
fn expect_model_reports(samples: [Sample], declarations: [Piece]) {
  var state = State {}
  for i, piece in declarations {
    if piece.length > 0 { state.declarations.insert("{i}", text_of([piece])) }
  }

  texts = samples.map(sample => text_of(sample.pieces))
  for i, sample in samples {
    submit(edit state, if sample.is_by_ann { "ann" } else { "bo" }, texts[i])
  }

  for i, sample in samples {
    found = compare(state, i + 1)
    expect found.overlap == model_overlap(sample, samples[..i], declarations)
    expect found.shares.all(share => share.words <= found.overlap.shared)
    for passage in found.passages {
      source = texts[(passage.source_id.to_int() else panic("ids are numbers")) - 1]
      ours = unspaced(texts[i][passage.in_deposit.start..passage.in_deposit.end])
      expect ours == unspaced(source[passage.in_source.start..passage.in_source.end])
      expect ours.size == passage.words
    }
  }
}

type Declarations = List<Piece> where it.size <= 3

test "reports agree with a model, and their passages are in both texts" (
  samples: List<Sample>,
  declarations: Declarations,
) {
  // Several declarations often leave little to match, so this tries fewer of them too.
  for count in 0..=declarations.size { expect_model_reports(samples, declarations[..count]) }
}
