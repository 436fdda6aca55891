// Recognizes the standard wording that librarians have supplied.
part proofs/standard

import unicode
import ./matching { run_length, Subject }
import ./words { Words }

// A word without its letter case.
spec fn caseless(words: Words, position: Int) -> [u8] {
  span = words.spans.get(position) else return []
  unicode.folded(words.text.bytes[span.start..span.end])
}

// Both texts have the same `length` words at these positions, apart from letter case.
spec fn are_alike(a: Words, a_at: Int, b: Words, b_at: Int, length: Int) -> Bool {
  0 <= a_at
    and 0 <= b_at
    and a_at + length <= a.count()
    and b_at + length <= b.count()
    and every i in 0..length { caseless(a, a_at + i) == caseless(b, b_at + i) }
}

// A phrase is any run of a declaration's words, or all of a declaration that's shorter than a run.
// Going by runs means that a declaration is still recognized once its blanks are filled in.
spec fn phrase_length(declaration: Words) -> Int { min(declaration.count(), 8) }

// One of the declaration's phrases starts at `at`.
spec fn quotes(words: Words, at: Int, declaration: Words) -> Bool {
  any from in 0..=declaration.count() {
    are_alike(words, at, declaration, from, phrase_length(declaration))
  }
}

// The word at `position` is standard wording.
pub spec fn is_declared(words: Words, position: Int, declarations: [Words]) -> Bool {
  any declaration in declarations {
    any at in 0..=position {
      position < at + phrase_length(declaration) and quotes(words, at, declaration)
    }
  }
}

// A student who puts in a whole declaration is never charged with any of it, whatever is around it.
pub proof fn whole_declaration_is_standard(
  words: Words,
  at: Int,
  declarations: [Words],
  declaration: Words,
  position: Int,
) {
  require declarations.has(declaration)
  require are_alike(words, at, declaration, 0, declaration.count())
  require at <= position < at + declaration.count()
  claim is_declared(words, position, declarations)

  spec from = min(position - at, declaration.count() - phrase_length(declaration))
  prove are_alike(words, at + from, declaration, from, phrase_length(declaration))
}

// The phrases of some declarations, as `Folded` writes them.
pub type StandardWording {
  pub readonly declarations: ProofOnly<List<Words>>,
  phrases: Set<Text>,
  phrase_lengths: Set<Size>,
}
  claim lists_phrases(@phrases, @declarations) and lists_lengths(@phrase_lengths, @declarations)

pub fn StandardWording.of(declarations: [Words]) -> StandardWording {
  claim result.declarations == declarations

  var phrases = Set<Text>(), phrase_lengths = Set<Size>()
  for declaration in declarations {
    length = min(declaration.count(), run_length)
    phrase_lengths.add(length)
    add_phrases(edit phrases, declaration, length)
  }

  StandardWording { declarations: proof_only(copy declarations), phrases, phrase_lengths }
}

fn add_phrases(edit phrases: Set<Text>, declaration: Words, length: Size) {
  proved require length == phrase_length(declaration)
  claim folds_without_spaces(declaration)
  claim every phrase: Text {
    phrases.has(phrase) == ((old phrases).has(phrase) or has_phrase(declaration, phrase))
  }

  folded = Folded.of(declaration)
  for at in 0..declaration.count() - length + 1 {
    invariant every phrase: Text {
      phrases.has(phrase)
        == ((old phrases).has(phrase)
          or any from in 0..at { phrase.bytes == spelling(declaration, from, length) })
    }

    phrases.add(folded.phrase(at, length))
  }
}

// Marks each word that's part of a standard phrase, and no other.
pub fn StandardWording.mark(self, take words: Words) -> Subject {
  claim result.words == old words
  claim every position, is_standard in result.is_standard {
    is_standard == is_declared(old words, position, @declarations)
  }

  folded = Folded.of(words)
  var is_standard = List.filled(words.count(), false)
  for length in @phrase_lengths {
    invariant every position in 0..words.count() {
      is_standard[position] == any done in @phrase_lengths {
        not _rest.has(done)
          and is_quoted(words, position, @declarations, done, words.count() - done + 1)
      }
    }

    @mark_phrases(folded, length, edit is_standard)
  }

  Subject(words, is_standard)
}

// Marks the phrases that have `length` words.
fn StandardWording.mark_phrases(self, folded: Folded, length: Size, edit is_standard: List<Bool>) {
  require is_standard.size + 1 == folded.starts.size
  claim is_standard.size == old is_standard.size
  claim every position in 0..is_standard.size {
    is_standard[position]
      == ((old is_standard)[position]
        or is_quoted(folded.words, position, @declarations, length, is_standard.size - length + 1))
  }

  for at in 0..is_standard.size - length + 1 {
    invariant every position in 0..is_standard.size {
      is_standard[position]
        == ((old is_standard)[position]
          or is_quoted(folded.words, position, @declarations, length, at))
    }

    prove every declaration in @declarations {
      has_phrase(declaration, spelling(folded.words, at, length))
        == (phrase_length(declaration) == length and quotes(folded.words, at, declaration))
    } by {
      phrase_is_quotation(folded.words, at, length, declaration)
    }

    if @phrases.has(folded.phrase(at, length)) {
      for position in at..at + length { is_standard[position] = true }
    }
  }
}

// Words without their case, since title pages often put standard wording in capitals. Each is
// followed by a space, so that a phrase is one slice. `starts` ends with the text's size.
type Folded { words: ProofOnly<Words>, text: Text, starts: List<Size> }
  claim folds_without_spaces(@words) and @text.bytes == spelling(@words, 0, @words.count())
  claim @starts.size == @words.count() + 1
  claim every i, start in @starts { start == spelling(@words, 0, i).size }

fn Folded.of(words: Words) -> Folded {
  claim result.words == words

  var text = "", starts: List<Size> = [0]
  for done, span in words.spans {
    invariant text.bytes == spelling(words, 0, done) and starts.size == done + 1
    invariant every i, start in starts { start == spelling(words, 0, i).size }
    invariant every position in 0..done { not caseless(words, position).has(' ') }

    prove not words.text.bytes[span.start..span.end].has(' ')
    text.add(unicode.fold_simple(words.text[span.start..span.end]))
    text.push(' ')
    starts.push(text.size)
  }

  Folded { words: proof_only(words), text, starts }
}

fn Folded.phrase(self, at: Size, length: Size) -> Str {
  require at + length < @starts.size
  claim result.bytes == spelling(@words, at, length)

  proof spelling_splits(@words, 0, at, length)
  proof spelling_splits(@words, 0, at + length, @words.count() - at - length)

  @text[@starts[at]..@starts[at + length]]
}
