// Splits a text into words, in any script. The stored index has to be rebuilt if what makes a word
// changes, and state.stet says how.
part proofs/words

import unicode

// A word's place in its text, as offsets into the UTF-8 bytes. `end` is just past the word.
pub data Span { start: Size, end: Size } where start < end

// `visible_letters` has the letters of each word that has invisible characters inside it, by its
// position. Any other word is just what its span has.
pub type Words {
  pub readonly text: Text,
  pub readonly spans: List<Span>,
  visible_letters: Map<Size, Text>,
}
  // The words are in order, with a separator between each two, and none inside any.
  claim every span in @spans { is_word(@text, span) }
  claim every j in 0..@spans.size {
    every i in 0..j { @spans[i].end < @spans[j].start }
  }
  claim every i in 1..@spans.size { has_separator_in(@text, @spans[i - 1].end, @spans[i].start) }
  // No letter is left out.
  claim every at in 0..@text.size {
    if has_at(@text, at, :letter) {
      any span in @spans { span.start <= at < span.end }
    }
  }
  claim every position, span in @spans {
    if @visible_letters.get(position) is some(letters) {
      letters.bytes == letters_in(@text, span.start, span.end)
    } else {
      is_plain(@text, span)
    }
  }

// Here a letter is any character that's neither of the others.
type Kind = letter | separator | invisible

// Spacing and punctuation separate words. That includes the Ethiopic marks, from ፠ to ፨, of which
// the wordspace ፡ is often all that there is between two words. Symbols aren't punctuation, so
// "p < 0.05" differs from "p > 0.05".
fn kind_of(character: Char) -> Kind {
  // Students type ʻ, ʼ, ` and ´ as apostrophes, though Unicode calls them letters and symbols.
  if character is '\u{2bb}' | '\u{2bc}' | '`' | '\u{b4}' { return :separator }
  if character == '\u{200b}' { return :separator }  // the zero-width space

  match unicode.category(character) {
    :space_separator | :line_separator | :paragraph_separator | :control | :connector_punctuation
      | :dash_punctuation | :open_punctuation | :close_punctuation | :initial_punctuation
      | :final_punctuation | :other_punctuation => :separator
    :format => :invisible
    else => :letter
  }
}

// A proof's text may have any length, though no real one is too long to decode.
spec fn char_at(text: Str, at: Int) -> (Char, Size)? {
  if text.size > Size.max_items() { return none }
  (character, size) = text.bytes.decode_char(at) else return none
  (character, size)
}

// A character of this kind starts at `at`.
spec fn has_at(text: Str, at: Int, kind: Kind) -> Bool {
  char_at(text, at) is some((character, _)) and kind_of(character) == kind
}

spec fn has_separator_in(text: Str, from: Int, until: Int) -> Bool {
  any at in from..until { has_at(text, at, :separator) }
}

// The bytes of the letter that starts at `at`, if one does.
spec fn letter_at(text: Str, at: Int) -> [u8] {
  (_, size) = char_at(text, at) else return []
  if has_at(text, at, :letter) { text.bytes[at..at + size] } else { [] }
}

// The letters that start in this part of the text, and nothing else.
pub spec fn letters_in(text: Str, from: Int, until: Int) -> [u8] {
  decreases until - from

  if until <= from { return [] }
  letters_in(text, from, until - 1) + letter_at(text, until - 1)
}

// It starts and ends on a letter, and has no separator.
spec fn is_word(text: Str, span: Span) -> Bool {
  span.end <= text.size
    and has_at(text, span.start, :letter)
    and (any last in span.start..span.end { letter_at(text, last).size == span.end - last })
    and not has_separator_in(text, span.start, span.end)
}

// It has nothing but letters.
spec fn is_plain(text: Str, span: Span) -> Bool {
  span.end <= text.size
    and text.bytes[span.start..span.end] == letters_in(text, span.start, span.end)
}

pub fn Words.of(take text: Text) -> Words {
  claim result.text == old text

  var spans = List<Span>(), with_invisibles = Set<Size>(), word: Span? = none, at: Size = 0
  while at < text.size {
    invariant at <= text.size
    invariant every span in spans { is_word(text, span) and span.end < (word?.start else at) }
    invariant every j in 0..spans.size {
      every i in 0..j { spans[i].end < spans[j].start }
    }

    invariant every i in 1..spans.size { has_separator_in(text, spans[i - 1].end, spans[i].start) }
    invariant if spans.last() is some(last) {
      has_separator_in(text, last.end, word?.start else at)
    }

    invariant every position, span in spans {
      with_invisibles.has(position) or is_plain(text, span)
    }

    invariant every position in with_invisibles { position < spans.size + Int(word is not none) }
    invariant if word is some(span) {
      span.end <= at
        and is_word(text, span)
        and not has_separator_in(text, span.start, at)
        and (with_invisibles.has(spans.size) or is_plain(text, span))
    }

    invariant every done in 0..at {
      if has_at(text, done, :letter) {
        (word is some(last) and last.start <= done < last.end)
          or any span in spans { span.start <= done < span.end }
      }
    }

    proof one_character(text, word?.start else at, at)
    (character, size) = text.bytes.decode_char(at) else panic("a text is made of characters")
    match kind_of(character) {
      :letter => {
        if word is some(so_far) and so_far.end < at { with_invisibles.add(spans.size) }
        word = Span { start: word?.start else at, end: at + size }
      }
      :separator => if word.take() is some(span) { spans.push(span) }
      :invisible => {}
    }

    at += size
  }

  if word is some(span) { spans.push(span) }
  var visible_letters = Map<Size, Text>()
  for position in with_invisibles {
    invariant every i, span in spans {
      if visible_letters.get(i) is some(letters) {
        letters.bytes == letters_in(text, span.start, span.end)
      } else {
        _rest.has(i) or is_plain(text, span)
      }
    }

    visible_letters[position] = letters_of(text, spans[position])
  }

  Words { text, spans, visible_letters }
}

fn letters_of(text: Str, span: Span) -> Text {
  claim result.bytes == letters_in(text, span.start, span.end)

  var letters = ""
  for at in span.start..span.end {
    // This byte is inside a character.
    (character, size) = text.bytes.decode_char(at) else continue
    if kind_of(character) is :letter { letters.add(text[at..at + size]) }
  }

  letters
}

pub fn Words.count(self) -> Size { @spans.size }

// The word at a position, as it's written but for any invisible characters.
pub fn Words.word(self, position: Size) -> Str {
  require position < @count()

  // The claims about passages compare words through this function, so it has one of its own.
  claim result.bytes == letters_in(@text, @spans[position].start, @spans[position].end)
  claim not result.bytes.has(' ')

  proof letters_have_no_space(@text, @spans[position].start, @spans[position].end)
  if @visible_letters.get(position) is some(letters) { return letters }
  @text[@spans[position].start..@spans[position].end]
}
