// Splits a text into words, in any script. The stored index has to be rebuilt if what makes a word
// changes, and state.stet says how.
import unicode

// A word's place in its text, as offsets into the UTF-8 bytes. `end` is just past the word.
pub data Span { start: Size, end: Size } where start < end

pub type Words { pub readonly text: Text, pub readonly spans: List<Span> }
  // The words are in order, and each is a whole run of characters between separators.
  claim every span in @spans { is_whole_word(@text, span) }
  claim every j in 0..@spans.size {
    every i in 0..j { @spans[i].end < @spans[j].start }
  }
  // Nothing but separators is left out.
  claim every at in 0..@text.size {
    if has_letter_at(@text, at) {
      any span in @spans { span.start <= at < span.end }
    }
  }

// Spacing and punctuation separate words. That includes the Ethiopic marks, from ፠ to ፨, of which
// the wordspace ፡ is often all that there is between two words. Symbols aren't punctuation, so
// "p < 0.05" differs from "p > 0.05".
pub fn is_separator(character: Char) -> Bool {
  // Students type ʻ, ʼ, ` and ´ as apostrophes, though Unicode calls them letters and symbols.
  if character is '\u{2bb}' | '\u{2bc}' | '`' | '\u{b4}' { return true }

  unicode.category(character) is :space_separator | :line_separator | :paragraph_separator
    | :control | :format | :connector_punctuation | :dash_punctuation | :open_punctuation
    | :close_punctuation | :initial_punctuation | :final_punctuation | :other_punctuation
}

spec fn has_separator_at(text: Str, at: Int) -> Bool {
  text.bytes.decode_char(at) is some((character, _)) and is_separator(character)
}

// Here a letter is any character that isn't a separator.
spec fn has_letter_at(text: Str, at: Int) -> Bool {
  text.bytes.decode_char(at) is some((character, _)) and not is_separator(character)
}

spec fn is_whole_word(text: Str, span: Span) -> Bool {
  span.end <= text.size
    and has_letter_at(text, span.start)
    and (span.end == text.size or has_separator_at(text, span.end))
    and every at in span.start..span.end { not has_separator_at(text, at) }
}

pub fn Words.of(take text: Text) -> Words {
  claim result.text == old text

  var spans = List<Span>(), word_start: Size? = none
  for at in 0..text.size {
    invariant every span in spans {
      is_whole_word(text, span) and span.end < (word_start else at)
    }

    invariant if word_start is some(start) {
      start < at
        and has_letter_at(text, start)
        and every inside in start..at { not has_separator_at(text, inside) }
    }

    invariant every done in 0..(word_start else at) {
      if has_letter_at(text, done) {
        any span in spans { span.start <= done < span.end }
      }
    }

    (character, _) = text.bytes.decode_char(at) else continue  // This byte is inside a character.
    if not is_separator(character) {
      if word_start is none { word_start = at }
    } else if word_start is some(start) {
      spans.push(Span { start, end: at })
      word_start = none
    }
  }

  if word_start is some(start) { spans.push(Span { start, end: text.size }) }
  Words { text, spans }
}

pub fn Words.count(self) -> Size { @spans.size }

// The word at a position, exactly as it's written.
pub fn Words.word(self, position: Size) -> [u8] {
  require position < @count()

  // The claims about passages compare words through this function, so it has one of its own.
  claim result.size == @spans[position].end - @spans[position].start
  claim every i in 0..result.size { result[i] == @text.bytes[@spans[position].start + i] }

  @text.bytes[@spans[position].start..@spans[position].end]
}
