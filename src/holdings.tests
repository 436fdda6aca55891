import server/attachments
import ./clients { prose }
import ./deposit { Document, Submission }
import ./overlap { Overlap }
import ./report { Share }

// Submits and indexes a text. Its id is its number.
pub fn submit(edit state: State, owner: Str, text: Str, replaces: Text? = none) {
  state.last_submitted += 1
  number = state.last_submitted
  state.texts.insert("{number}", text)
  joined_thesis = replaces.map(earlier => state.thesis_of(earlier))
  state.deposits.insert("{number}", Deposit {
    owner,
    title: "Teff",
    author: "Ann",
    word_count: Words.of(text).count(),
    document: Document { name: "teff.pdf", file: attachments.fake_file() },
    status: :checking,
    submission: Submission { number, at: Moment.epoch() },
    replaces,
    joined_thesis,
  })

  runs = runs_to_index(state, number)
  index(edit state, number, runs)
  state.last_indexed = number
}

// With other hashes, every thesis in a stored index would silently stop being a source.
expect runs_in(Words.of("ጤፍ፡b c d e f g h i"))
  == [Run { hash: 12008010214341761683, at: 1 }, Run { hash: 17325778301281164242, at: 0 }]

const chapter = "a b c d e f g h i j"

test "a text is compared with earlier ones, and not with itself or later ones" {
  var state = State {}
  submit(edit state, "ann", "{chapter} {chapter}")
  submit(edit state, "bo", "x {chapter}")
  expect compare(state, "1").overlap == Overlap { words: 20, shared: 0, borrowed: 0 }
  expect compare(state, "2").overlap == Overlap { words: 11, shared: 10, borrowed: 10 }
}

test "a passage that many theses have is traced to the oldest five" {
  var state = State {}
  for _ in 0..8 { submit(edit state, "ann", chapter) }
  expect compare(state, "8").shares.map(share => copy share.source_id) == ["1", "2", "3", "4", "5"]
}

test "a student isn't charged with borrowing from someone who copied them" {
  var state = State {}
  for owner in ["ann", "bo", "ann", "bo"] { submit(edit state, owner, chapter) }
  expect compare(state, "3").overlap.finding() == :likely_resubmission
  expect compare(state, "4").overlap.finding() == :shared_passages
}

test "a thesis's other versions are the same student's, whoever deposited them" {
  var state = State {}
  submit(edit state, "ann", chapter)
  submit(edit state, "bo", "x", replaces: "1")
  submit(edit state, "cy", chapter, replaces: "2")
  submit(edit state, "cy", chapter)
  expect compare(state, "3").overlap == Overlap { words: 10, shared: 10, borrowed: 0 }
  expect compare(state, "4").overlap == Overlap { words: 10, shared: 10, borrowed: 10 }
}

test "a copy in other letter case isn't found, though standard wording is" {
  var state = State {}
  state.declarations.insert("1", "Ŝi ΛΈΞΙΣ Слово")
  submit(edit state, "ann", chapter)
  submit(edit state, "bo", "ŝI λέξις СЛОВО {chapter.upper_ascii()}")
  expect compare(state, "2").overlap == Overlap { words: 10, shared: 0, borrowed: 0 }
}

test "two filled-in declarations, one after the other, cause no hold" {
  var state = State {}
  state.declarations.insert("1", "I, ______, declare that this is my work.")
  state.declarations.insert("2", "Approved by the advisor, ______, on ______.")
  submit(
    edit state,
    "ann",
    "I, Ann, declare that this is my work. Approved by the advisor, Tola, on Monday.",
  )
  submit(
    edit state,
    "bo",
    "I, Bo, declare that this is my work. Approved by the advisor, Girma, on Friday.",
  )
  expect compare(state, "2").overlap.finding() == :clear
}

// A form is a declaration with blanks. Each stretch of its wording is followed by one, apart from
// the last. `is_filled` says whether students write in it, or leave it as it is.
type StretchLength = Int where 1 <= it <= 9
data Stretch { length: StretchLength, is_filled: Bool }
type Stretches = List<Stretch> where it.size <= 40  // so that it fits in a declaration
data Form { stretches: Stretches, last_length: StretchLength }

fn Form.text(self, number: Int, filling: Str) -> Text {
  var text = ""
  for i, stretch in @stretches {
    text.add(prose("form{number}part{i}word", stretch.length))
    text.add(if stretch.is_filled { "{filling} " } else { "____ " })
  }

  text + prose("form{number}end", @last_length)
}

// This says nothing of how standard wording is recognized, so it doesn't share a mistake in that.
test "two students who have only the librarians' forms in common share no words" (
  forms: List<Form>,
) {
  var state = State {}
  for number, form in forms {
    state.declarations.insert("{number}", form.text(number, "____"))
  }

  for student in ["ann", "bo"] {
    submit(edit state, student, List.filled_by(forms.size, i => forms[i].text(i, student)).join(""))
  }

  expect compare(state, "2").overlap.shared == 0
}

// Bo's thesis quotes the first `words` of an earlier one, `times` times over.
type QuoteLength = Int where 8 <= it <= 12
type Times = Int where 1 <= it <= 1_100
data Quote { words: QuoteLength, times: Times }
type Quotes = List<Quote> where it.size <= 3
data Quoted { is_own: Bool, quotes: Quotes }
type Bibliography = List<Quoted> where it.size <= 4

fn expect_others_first(sources: [Quoted]) {
  var state = State {}, text = "x ", passages = List<(Bool, Int, Text)>()
  for i, source in sources {
    submit(edit state, if source.is_own { "bo" } else { "ann" }, prose("source{i}x", 12))
    for quote in source.quotes {
      text.add("{prose("source{i}x", quote.words)} x ".repeat(quote.times))
      passages.grow_by(quote.times, (source.is_own, -quote.words, "{i + 1}"))
    }
  }

  submit(edit state, "bo", text)
  found = compare(state, "{sources.size + 1}")
  expect found.passage_count == passages.size
  expect found.passages.map(passage => (passage.source_id, Int(passage.words)))
    == passages.sorted().first_items(1_000).map(((_, negated, id)) => (id, -negated))
}

test "a report lists the first 1,000 passages: other people's, and then the student's own" (
  drawn: Bibliography,
  borrowed: Quote,
) {
  set_time_limit(5m)

  // Whatever is drawn, something is borrowed, and the student's own passages could fill the list.
  own = Quoted { is_own: true, quotes: [Quote { words: 12, times: 1_000 }] }
  expect_others_first([own] + drawn + [Quoted { is_own: false, quotes: [borrowed] }])
}

test "the student's own passages get just the room that other people's leave" {
  own = Quoted {
    is_own: true,
    quotes: [Quote { words: 9, times: 2 }, Quote { words: 12, times: 1 }],
  }

  older = Quoted { is_own: false, quotes: [Quote { words: 8, times: each(497, 499, 500, 501) }] }
  newer = Quoted { is_own: false, quotes: [Quote { words: 10, times: 500 }] }
  expect_others_first([older, own, newer])
}

// The rest of this file compares the real thing with a slow model, which uses none of its code. A
// text is made of pieces of a short cycle of words, so that texts often match, in many places.
type Small = Int where 0 <= it <= 13
type Spacing = space | wordspace | full_stop
type Casing = lower | capitals
data Piece { from: Small, length: Small, spacing: Spacing, casing: Casing }

// Samples that give the same `thesis` are versions of it, and each replaces the one before.
type Thesis = teff | coffee
data Sample { is_by_ann: Bool, pieces: List<Piece>, thesis: Thesis? = none }

fn Sample.is_version_of(self, other: Sample) -> Bool {
  @thesis is not none and @thesis == other.thesis
}

fn Sample.is_own(self, other: Sample) -> Bool {
  @is_by_ann == other.is_by_ann or @is_version_of(other)
}

const cycle: List<Text> = "ጤፍ a b ነው a c ምርት a b d e ፲ f a".words().map(word => copy word)

fn words_of(pieces: [Piece]) -> List<Text> {
  pieces.flat_map(piece => List.filled_by(piece.length, i => {
    word = cycle[(piece.from + i) % cycle.size]
    if piece.casing is :capitals { word.upper_ascii() } else { word.lower_ascii() }
  }))
}

fn text_of(pieces: [Piece]) -> Text {
  pieces
    .map(piece => {
      gap = match piece.spacing {
        :space => " "
        :wordspace => "፡"
        :full_stop => "።\n"
      }

      words_of([piece]).join(gap) + gap
    })
    .join("")
}

fn unspaced(text: Str) -> List<Text> {
  text.replace("፡", " ").replace("።", " ").words().map(word => copy word)
}

// Whether the word at `position` is among `length` in a row that `test` accepts.
fn is_in_run(size: Int, position: Int, length: Int, test: fn(Int) -> Bool) -> Bool {
  for at in max(0, position - length + 1)..=min(position, size - length) {
    if test(at) { return true }
  }

  false
}

fn has_run(words: [Text], run: [Text]) -> Bool {
  " {words.join(" ")} ".contains(" {run.join(" ")} ")
}

// Says of each word whether it's standard wording, which it is in any letter case.
fn model_standard(words: [Text], declarations: [Piece]) -> List<Bool> {
  lowered = words.map(word => word.lower_ascii())
  declared = declarations.map(piece => words_of([Piece { ..piece, casing: :lower }]))
  pairs = declared.flat_map(first => declared.map(second => first + second))
  List.filled_by(words.size, position => {
    declared.any(declaration => {
      length = min(declaration.size, 8)
      is_in_run(words.size, position, length, at => has_run(declaration, lowered[at..at + length]))
    })
      or is_in_run(
        words.size,
        position,
        8,
        at => pairs.any(pair => has_run(pair, lowered[at..at + 8])),
      )
  })
}

// Of each of a text's words: whether a source has it, in a run with no standard wording, and
// whether it's among the five oldest sources of such a run, so that the report has to show it.
data ModelSource { has: List<Bool>, is_traced: List<Bool> }

fn model_sources(words: [Text], is_standard: [Bool], earlier: [Sample]) -> List<ModelSource> {
  sources = earlier.map(sample => words_of(sample.pieces))
  holders = List.filled_by(Size(max(words.size - 7, 0)), at => {
    List.filled_by(sources.size, source => source).filter(source => {
      not is_standard[at..at + 8].has(true) and has_run(sources[source], words[at..at + 8])
    })
  })

  List.filled_by(sources.size, source => ModelSource {
    has: List.filled_by(words.size, position => {
      is_in_run(words.size, position, 8, at => holders[at].has(source))
    }),
    is_traced: List.filled_by(words.size, position => {
      is_in_run(words.size, position, 8, at => holders[at].first_items(5).has(source))
    }),
  })
}

fn model_overlap(
  ours: Sample,
  is_standard: [Bool],
  earlier: [Sample],
  sources: [ModelSource],
) -> Overlap {
  var shared: Size = 0, borrowed: Size = 0
  for position in 0..is_standard.size {
    oldest = sources.find_where(source => source.has[position]) else continue
    shared += 1
    if not earlier[oldest].is_own(ours) { borrowed += 1 }
  }

  Overlap { words: is_standard.count(mark => not mark), shared, borrowed }
}

// Says of each of a text's words whether it's in one of these passages, going by their offsets.
fn covered_by(passages: [Passage], text: Str) -> List<Bool> {
  var is_covered = List.filled(unspaced(text).size, false)
  for passage in passages {
    at = unspaced(text[..passage.in_deposit.start]).size
    for position in at..at + passage.words { is_covered[position] = true }
  }

  is_covered
}

fn expect_real(passage: Passage, text: Str, source: Str) {
  ours = text[passage.in_deposit.start..passage.in_deposit.end]
  theirs = source[passage.in_source.start..passage.in_source.end]
  expect unspaced(ours) == unspaced(theirs) and unspaced(ours).size == passage.words
  expect passage.in_deposit.text == ours.first_bytes(2_000)
  expect passage.in_source.text == theirs.first_bytes(2_000)
}

fn expect_model_report(found: Report, ours: Sample, earlier: [Sample], declarations: [Piece]) {
  (words, text) = (words_of(ours.pieces), text_of(ours.pieces))
  is_standard = model_standard(words, declarations)
  sources = model_sources(words, is_standard, earlier)
  expect found.overlap == model_overlap(ours, is_standard, earlier, sources)
  expect found.passages.size == min(found.passage_count, 1_000)
  own_ids =
    List.filled_by(earlier.size, i => i).filter(i => earlier[i].is_own(ours)).map(i => "{i + 1}")
  expect found.passages.map(passage => (own_ids.has(passage.source_id), -passage.words)).is_sorted()

  is_all_listed = found.passage_count <= 1_000
  if is_all_listed {
    expect covered_by(found.passages, text)
      == List.filled_by(words.size, position => sources.any(source => source.has[position]))
  }

  var shares = List<Share>(), passages_seen = 0
  for i, source in sources {
    (id, source_text) = ("{i + 1}", text_of(earlier[i].pieces))
    passages = found.passages.filter(passage => passage.source_id == id)
    for passage in passages { expect_real(passage, text, source_text) }
    passages_seen += passages.size

    share = found.shares.first_where(share => share.source_id == id)?.words else 0
    expect source.is_traced.count(mark => mark) <= share <= source.has.count(mark => mark)
    if is_all_listed {
      expect share == covered_by(passages, text).count(mark => mark)
    }

    if share > 0 {
      shares.push(Share { source_id: id, words: share, is_own: earlier[i].is_own(ours) })
    }
  }

  // The report has nothing from any other source, and has the oldest first.
  expect found.shares == shares and found.passages.size == passages_seen
}

// Submits the samples in order, and checks each one's report.
fn expect_model_reports(samples: [Sample], declarations: [Piece]) {
  var state = State {}
  for i, piece in declarations {
    if piece.length > 0 { state.declarations.insert("{i}", text_of([piece])) }
  }

  for i, sample in samples {
    replaces = samples[..i].find_last_where(it => it.is_version_of(sample)).map(at => "{at + 1}")
    submit(
      edit state,
      if sample.is_by_ann { "ann" } else { "bo" },
      text_of(sample.pieces),
      replaces,
    )
  }

  for i, sample in samples {
    expect_model_report(compare(state, "{i + 1}"), sample, samples[..i], declarations)
  }
}

type Declarations = List<Piece> where it.size <= 3

test "reports agree with a model, and their passages are in both texts" (
  samples: List<Sample>,
  declarations: Declarations,
) {
  // Several declarations often leave little to match, so this tries fewer of them too.
  for count in 0..=declarations.size { expect_model_reports(samples, declarations[..count]) }
}

// Generated samples seldom give a run more than five sources.
test "reports agree with the model when many theses have the same runs" {
  whole = Piece { from: 0, length: 13, spacing: :space, casing: :lower }
  samples = List.filled_by(9, i => Sample {
    is_by_ann: i % 2 == 0,
    pieces: [Piece { ..whole, from: Small(i % 3) }, Piece { ..whole, from: Small(i + 4) }],
  })

  expect_model_reports(samples, [])
}

test "past 1,000 passages, a report still has the model's overlap and shares" {
  source = Sample {
    is_by_ann: true,
    pieces: [Piece { from: 0, length: 8, spacing: :space, casing: :lower }],
  }

  repeats = Sample { is_by_ann: false, pieces: List.filled(201, source.pieces[0]) }
  expect_model_reports(List.filled(5, source) + [repeats], [])
}

// The ways in which students type an apostrophe.
table Apostrophe | text: Str {
  straight       | "'"
  curly          | "’"
  modifier       | "\u{2bc}"
  turned_comma   | "\u{2bb}"
  grave          | "`"
  acute          | "\u{b4}"
}

// What a text may have between any two characters, without anyone seeing it.
table Invisible    | text: Str {
  nothing          | ""
  soft_hyphen      | "\u{ad}"
  two_soft_hyphens | "\u{ad}\u{ad}"
  joiner           | "\u{200d}"
  direction_mark   | "\u{200e}"
  byte_order_mark  | "\u{feff}"
  tag              | "\u{e0041}"
}

// A typist goes round and round their habits, from one text to the next.
data Typist { apostrophes: List<Apostrophe> = [], invisibles: List<Invisible> = [], typed: u8 = 0 }

// Types the pieces' words with an apostrophe after each.
fn Typist.write(edit self, pieces: [Piece]) -> Text {
  var text = ""
  for character in words_of(pieces).map(word => "{word}'").join("").chars {
    @typed = @typed +% 1
    invisible = @invisibles.get(Int(@typed) % max(@invisibles.size, 1)) else Invisible.nothing
    apostrophe = @apostrophes.get(Int(@typed) % max(@apostrophes.size, 1)) else Apostrophe.straight
    text.add(invisible.text)
    if character == '\'' { text.add(apostrophe.text) } else { text.push_char(character) }
  }

  text
}

// Returns all that each sample's report says, apart from its offsets and excerpts.
fn results_of(
  take typist: Typist,
  samples: [Sample],
  declarations: [Piece],
) -> List<(Overlap, List<Share>, List<Size>)> {
  var state = State {}
  for i, piece in declarations {
    if piece.length > 0 { state.declarations.insert("{i}", typist.write([piece])) }
  }

  for sample in samples {
    submit(edit state, if sample.is_by_ann { "ann" } else { "bo" }, typist.write(sample.pieces))
  }

  List.filled_by(samples.size, i => {
    found = compare(state, "{i + 1}")
    (found.overlap, found.shares, found.passages.map(passage => passage.words))
  })
}

// This says nothing of how words are told apart, so it doesn't share a mistake in that.
test "how the theses and the declarations are typed changes nobody's overlap" (
  typist: Typist,
  samples: List<Sample>,
  declarations: Declarations,
) {
  for count in 0..=declarations.size {
    expect results_of(typist, samples, declarations[..count])
      == results_of(Typist {}, samples, declarations[..count])
  }
}
