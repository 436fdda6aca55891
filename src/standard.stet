// Recognizes the standard wording that librarians have supplied.
import unicode
import ./matching { run_length, Subject }
import ./words { Words }

// A phrase is any run of a declaration's words, or all of a declaration that's shorter than a run.
// Going by runs means that a declaration is still recognized once its blanks are filled in.
pub type StandardWording { phrases: Set<Text>, phrase_lengths: Set<Size> }

pub fn StandardWording.of(declarations: [Text]) -> StandardWording {
  var phrases = Set<Text>(), phrase_lengths = Set<Size>()
  for declaration in declarations {
    words = Words.of(declaration)
    length = min(words.count(), run_length)
    folded = Folded.of(words)
    phrase_lengths.add(length)
    for at in 0..=words.count() - length { phrases.add(folded.phrase(at, length)) }
  }

  StandardWording { phrases, phrase_lengths }
}

// Marks each word that's part of a standard phrase.
pub fn StandardWording.mark(self, take words: Words) -> Subject {
  claim result.words == old words

  folded = Folded.of(words)
  var is_standard = List.filled(words.count(), false)
  for length in @phrase_lengths {
    for at in 0..=words.count() - length {
      if @phrases.has(folded.phrase(at, length)) {
        for position in at..at + length { is_standard[position] = true }
      }
    }
  }

  Subject(words, is_standard)
}

// Words without their case, since title pages often put standard wording in capitals. Each is
// followed by a space, so that a phrase is one slice. `starts` ends with the text's size.
type Folded { text: Text, starts: List<Size> }

fn Folded.of(words: Words) -> Folded {
  var text = "", starts: List<Size> = [0]
  for span in words.spans {
    text.add(unicode.fold_simple(words.text[span.start..span.end]))
    text.push(' ')
    starts.push(text.size)
  }

  Folded { text, starts }
}

fn Folded.phrase(self, at: Size, length: Size) -> Str { @text[@starts[at]..@starts[at + length]] }
