// Decides whether a title and an author have the words that a reader is looking for.
part proofs/query

import unicode
import ./words { Words }

pub type Query { words: List<Text> }
  claim every word in @words { word.size > 0 and not word.bytes.has(' ') }

// This is none if the text has no words.
pub fn Query.of(text: Str) -> Query? {
  claim (result is none) == (Words.of(text).count() == 0)
  claim if result is some(query) { query.words == folded_words(text) }

  words = folded_words(text)
  if words.is_empty() { none } else { Query { words } }
}

// Whether each of the query's words is somewhere inside a word of the title or the author.
pub fn Query.matches(self, title: Str, author: Str) -> Bool {
  claim result == every part in @words {
    any word in folded_words(title) + folded_words(author) { word.bytes.contains(part) }
  }

  // No word has a space, so none is found across two of these.
  words = folded_words(title) + folded_words(author)
  line = words.join(" ")
  prove every part in @words {
    line.bytes.contains(part) == any word in words { word.bytes.contains(part) }
  } by {
    found_in_one_word(words, part)
  }

  @words.all(part => line.contains(part))
}

// A title with no words is no query, and then the whole catalog is listed.
pub proof fn title_finds_itself(title: Str, author: Str) {
  claim if Query.of(title) is some(query) and query.matches(title, author) returns is_match {
    is_match
  }

  words = folded_words(title)
  prove every i, word in words {
    appears_at(word, word, 0) and (words + folded_words(author))[i] == word
  }
}

fn folded_words(text: Str) -> List<Text> {
  claim result.size == Words.of(text).count()
  claim every position, word in result {
    word.bytes == unicode.folded(Words.of(text).word(position))
      and word.size > 0
      and not word.bytes.has(' ')
  }

  words = Words.of(text)
  List.filled_by(words.count(), position => unicode.fold_simple(words.word(position)))
}
