// Decides whether a title and an author have the words that a reader is looking for.
import unicode
import ./words { Words }

pub type Query { words: List<Text> }

// This is none if the text has no words.
pub fn Query.of(text: Str) -> Query? {
  words = folded_words(text)
  if words.is_empty() { none } else { Query { words } }
}

// Whether each of the query's words is somewhere inside a word of the title or the author.
pub fn Query.matches(self, title: Str, author: Str) -> Bool {
  // No word has a space, so none is found across two of these.
  line = (folded_words(title) + folded_words(author)).join(" ")
  @words.all(word => line.contains(word))
}

fn folded_words(text: Str) -> List<Text> {
  words = Words.of(text)
  List.filled_by(words.count(), position => unicode.fold_simple(words.word(position)))
}
