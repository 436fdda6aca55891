// Recognizes the standard wording that librarians have supplied.
part proofs/standard

import unicode
import ./matching { run_length, Subject }
import ./words { letters_in, Words }

// A word without its letter case.
spec fn caseless(words: Words, position: Int) -> [u8] {
  span = words.spans.get(position) else return []
  unicode.folded(letters_in(words.text, span.start, span.end))
}

// Both texts have the same `length` words at these positions, apart from letter case.
spec fn are_alike(a: Words, a_at: Int, b: Words, b_at: Int, length: Int) -> Bool {
  0 <= a_at
    and 0 <= b_at
    and a_at + length <= a.count()
    and b_at + length <= b.count()
    and every i in 0..length { caseless(a, a_at + i) == caseless(b, b_at + i) }
}

// A phrase is any run of a declaration's words, or all of a declaration that's shorter than a run.
// Going by runs means that a declaration is still recognized once its blanks are filled in.
spec fn phrase_length(declaration: Words) -> Int { min(declaration.count(), 8) }

// One of the declaration's phrases starts at `at`.
spec fn quotes(words: Words, at: Int, declaration: Words) -> Bool {
  any from in 0..=declaration.count() {
    are_alike(words, at, declaration, from, phrase_length(declaration))
  }
}

type Edge = opening | ending

spec fn edge_start(declaration: Words, edge: Edge, length: Int) -> Int {
  if edge is :opening { 0 } else { declaration.count() - length }
}

// The `length` words from `at` are the first or the last of some declaration.
spec fn quotes_edge(words: Words, at: Int, length: Int, edge: Edge, declarations: [Words]) -> Bool {
  any declaration in declarations {
    are_alike(words, at, declaration, edge_start(declaration, edge, length), length)
  }
}

// The run at `at` is a seam: the end of one declaration, and then the start of the next. With a
// filled-in blank on each side, neither part is long enough to be a phrase.
spec fn has_seam_at(words: Words, at: Int, declarations: [Words]) -> Bool {
  any split in 1..8 { is_seam_split(words, at, split, declarations) }
}

spec fn is_seam_split(words: Words, at: Int, split: Int, declarations: [Words]) -> Bool {
  quotes_edge(words, at, split, :ending, declarations)
    and quotes_edge(words, at + split, 8 - split, :opening, declarations)
}

// The word at `position` is standard wording, since it's in a phrase or a seam.
pub spec fn is_declared(words: Words, position: Int, declarations: [Words]) -> Bool {
  (any declaration in declarations {
    any at in 0..=position {
      position < at + phrase_length(declaration) and quotes(words, at, declaration)
    }
  }) or any at in 0..=position { position < at + 8 and has_seam_at(words, at, declarations) }
}

// A student who puts in a whole declaration is never charged with any of it, whatever is around it.
pub proof fn whole_declaration_is_standard(
  words: Words,
  at: Int,
  declarations: [Words],
  declaration: Words,
  position: Int,
) {
  require declarations.has(declaration)
  require are_alike(words, at, declaration, 0, declaration.count())
  require at <= position < at + declaration.count()
  claim is_declared(words, position, declarations)

  spec from = min(position - at, declaration.count() - phrase_length(declaration))
  prove are_alike(words, at + from, declaration, from, phrase_length(declaration))
}

// The phrases and edges of some declarations, as `Folded` writes them.
pub type StandardWording {
  pub readonly declarations: ProofOnly<List<Words>>,
  phrases: Set<Text>,
  phrase_lengths: Set<Size>,
  openings: Set<Text>,
  endings: Set<Text>,
}
  claim lists_phrases(@phrases, @declarations) and lists_lengths(@phrase_lengths, @declarations)
  claim lists_edges(@openings, :opening, @declarations)
  claim lists_edges(@endings, :ending, @declarations)

pub fn StandardWording.of(declarations: [Words]) -> StandardWording {
  claim identical(result.declarations, declarations)

  var phrases = Set<Text>(), phrase_lengths = Set<Size>()
  for declaration in declarations {
    length = min(declaration.count(), run_length)
    phrase_lengths.add(length)
    add_phrases(edit phrases, declaration, length)
  }

  StandardWording {
    declarations: proof_only(copy declarations),
    phrases,
    phrase_lengths,
    openings: edges_of(declarations, :opening),
    endings: edges_of(declarations, :ending),
  }
}

// Returns each declaration's first or last words, at every length that's less than a run.
fn edges_of(declarations: [Words], edge: Edge) -> Set<Text> {
  claim lists_edges(result, edge, declarations)

  var edges = Set<Text>()
  for declaration in declarations { add_edges(edit edges, declaration, edge) }
  edges
}

fn add_edges(edit edges: Set<Text>, declaration: Words, edge: Edge) {
  claim every phrase: Text {
    edges.has(phrase) == ((old edges).has(phrase) or has_edge(declaration, edge, phrase, 8))
  }

  folded = Folded.of(declaration)
  for length in 1..min(declaration.count() + 1, run_length) {
    invariant every phrase: Text {
      edges.has(phrase) == ((old edges).has(phrase) or has_edge(declaration, edge, phrase, length))
    }

    at = if edge is :opening { 0 } else { declaration.count() - length }
    edges.add(folded.phrase(at, length))
  }
}

fn add_phrases(edit phrases: Set<Text>, declaration: Words, length: Size) {
  proved require length == phrase_length(declaration)
  claim folds_without_spaces(declaration)
  claim every phrase: Text {
    phrases.has(phrase) == ((old phrases).has(phrase) or has_phrase(declaration, phrase))
  }

  folded = Folded.of(declaration)
  for at in 0..declaration.count() - length + 1 {
    invariant every phrase: Text {
      phrases.has(phrase)
        == ((old phrases).has(phrase)
          or any from in 0..at { phrase.bytes == spelling(declaration, from, length) })
    }

    phrases.add(folded.phrase(at, length))
  }
}

// Marks each word that's part of a standard phrase or a seam, and no other.
pub fn StandardWording.mark(self, take words: Words) -> Subject {
  claim identical(result.words, old words)
  claim every position, is_standard in result.is_standard {
    is_standard == is_declared(old words, position, @declarations)
  }

  folded = Folded.of(words)
  var is_standard = List.filled(words.count(), false)
  for length in @phrase_lengths {
    invariant every position in 0..words.count() {
      is_standard[position] == any done in @phrase_lengths {
        not _rest.has(done)
          and is_quoted(words, position, @declarations, done, words.count() - done + 1)
      }
    }

    @mark_phrases(folded, length, edit is_standard)
  }

  @mark_seams(folded, edit is_standard)
  Subject(words, is_standard)
}

fn StandardWording.mark_seams(self, folded: Folded, edit is_standard: List<Bool>) {
  require is_standard.size + 1 == folded.starts.size
  claim is_standard.size == old is_standard.size
  claim every position in 0..is_standard.size {
    is_standard[position]
      == ((old is_standard)[position]
        or is_in_seam(folded.words, position, @declarations, is_standard.size - 7))
  }

  for at in 0..is_standard.size - run_length + 1 {
    invariant every position in 0..is_standard.size {
      is_standard[position]
        == ((old is_standard)[position] or is_in_seam(folded.words, position, @declarations, at))
    }

    if @is_seam(folded, at) {
      for position in at..at + run_length { is_standard[position] = true }
    }
  }
}

fn StandardWording.is_seam(self, folded: Folded, at: Size) -> Bool {
  require at + run_length < folded.starts.size
  claim result == has_seam_at(folded.words, at, @declarations)

  for split in 1..run_length {
    invariant every done in 1..split { not is_seam_split(folded.words, at, done, @declarations) }

    proof edge_is_quotation(folded.words, at, split, :ending, @declarations)
    proof edge_is_quotation(folded.words, at + split, 8 - split, :opening, @declarations)
    if @endings.has(folded.phrase(at, split))
        and @openings.has(folded.phrase(at + split, run_length - split)) {
      return true
    }
  }

  false
}

// Marks the phrases that have `length` words.
fn StandardWording.mark_phrases(self, folded: Folded, length: Size, edit is_standard: List<Bool>) {
  require is_standard.size + 1 == folded.starts.size
  claim is_standard.size == old is_standard.size
  claim every position in 0..is_standard.size {
    is_standard[position]
      == ((old is_standard)[position]
        or is_quoted(folded.words, position, @declarations, length, is_standard.size - length + 1))
  }

  for at in 0..is_standard.size - length + 1 {
    invariant every position in 0..is_standard.size {
      is_standard[position]
        == ((old is_standard)[position]
          or is_quoted(folded.words, position, @declarations, length, at))
    }

    prove every declaration in @declarations {
      has_phrase(declaration, spelling(folded.words, at, length))
        == (phrase_length(declaration) == length and quotes(folded.words, at, declaration))
    } by {
      phrase_is_quotation(folded.words, at, length, declaration)
    }

    if @phrases.has(folded.phrase(at, length)) {
      for position in at..at + length { is_standard[position] = true }
    }
  }
}

// Words without their case, since title pages often put standard wording in capitals. Each is
// followed by a space, so that a phrase is one slice. `starts` ends with the text's size.
type Folded { words: ProofOnly<Words>, text: Text, starts: List<Size> }
  claim folds_without_spaces(@words) and @text.bytes == spelling(@words, 0, @words.count())
  claim @starts.size == @words.count() + 1
  claim every i, start in @starts { start == spelling(@words, 0, i).size }

fn Folded.of(words: Words) -> Folded {
  claim identical(result.words, words)

  var text = "", starts: List<Size> = [0]
  for done in 0..words.count() {
    invariant text.bytes == spelling(words, 0, done) and starts.size == done + 1
    invariant every i, start in starts { start == spelling(words, 0, i).size }
    invariant every position in 0..done { not caseless(words, position).has(' ') }

    text.add(unicode.fold_simple(words.word(done)))
    text.push(' ')
    starts.push(text.size)
  }

  Folded { words: proof_only(words), text, starts }
}

fn Folded.phrase(self, at: Size, length: Size) -> Str {
  require at + length < @starts.size
  claim result.bytes == spelling(@words, at, length)

  proof spelling_splits(@words, 0, at, length)
  proof spelling_splits(@words, 0, at + length, @words.count() - at - length)

  @text[@starts[at]..@starts[at + length]]
}
