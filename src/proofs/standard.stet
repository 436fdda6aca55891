// Shows that comparing phrases as slices of text is the same as comparing their words.
part of standard

// How `Folded` writes `length` words from `at`.
spec fn spelling(words: Words, at: Int, length: Int) -> [u8] {
  if length <= 0 { return [] }
  spelling(words, at, length - 1) + caseless(words, at + length - 1) + [' ']
}

spec fn has_phrase(declaration: Words, phrase: [u8]) -> Bool {
  length = phrase_length(declaration)
  any from in 0..declaration.count() - length + 1 { phrase == spelling(declaration, from, length) }
}

spec fn lists_phrases(phrases: Set<Text>, declarations: [Words]) -> Bool {
  declarations.all(declaration => folds_without_spaces(declaration)) and every phrase: Text {
    phrases.has(phrase) == any declaration in declarations { has_phrase(declaration, phrase) }
  }
}

spec fn lists_lengths(lengths: Set<Size>, declarations: [Words]) -> Bool {
  every declaration in declarations { lengths.has(min(declaration.count(), 8)) }
}

// The phrase is the declaration's first or last words, and has fewer than `until` of them.
spec fn has_edge(declaration: Words, edge: Edge, phrase: [u8], until: Int) -> Bool {
  any length in 1..until {
    length <= declaration.count()
      and phrase == spelling(declaration, edge_start(declaration, edge, length), length)
  }
}

spec fn lists_edges(edges: Set<Text>, edge: Edge, declarations: [Words]) -> Bool {
  every phrase: Text {
    edges.has(phrase) == any declaration in declarations { has_edge(declaration, edge, phrase, 8) }
  }
}

// The word at `position` is in a seam that starts before `until`.
spec fn is_in_seam(words: Words, position: Int, declarations: [Words], until: Int) -> Bool {
  any at in 0..until {
    at <= position < at + 8 and has_seam_at(words, at, declarations)
  }
}

// The word at `position` is in a phrase of `length` words that starts before `until`.
spec fn is_quoted(
  words: Words,
  position: Int,
  declarations: [Words],
  length: Int,
  until: Int,
) -> Bool {
  any at in 0..until {
    at <= position < at + length and any declaration in declarations {
      phrase_length(declaration) == length and quotes(words, at, declaration)
    }
  }
}

// This is true of any words, but it's only known of those that the code has folded.
spec fn folds_without_spaces(words: Words) -> Bool {
  every position in 0..words.count() { not caseless(words, position).has(' ') }
}

proof fn spelling_splits(words: Words, at: Int, first: Int, second: Int) {
  require first >= 0 and second >= 0
  claim spelling(words, at, first + second)
    == spelling(words, at, first) + spelling(words, at + first, second)
}

// No word has a space in it, so a phrase can be split into words in only one way.
proof fn spelling_is_unique(
  a: Words,
  a_at: Int,
  a_length: Int,
  b: Words,
  b_at: Int,
  b_length: Int,
) {
  require a_length >= 0 and b_length >= 0
  require folds_without_spaces(a) and folds_without_spaces(b)
  claim (spelling(a, a_at, a_length) == spelling(b, b_at, b_length))
    == (a_length == b_length
      and every i in 0..a_length { caseless(a, a_at + i) == caseless(b, b_at + i) })
  decreases a_length

  if a_length > 0 and b_length > 0 {
    spelling_splits(a, a_at, 1, a_length - 1)
    spelling_splits(b, b_at, 1, b_length - 1)
    first_word_is_unique(
      caseless(a, a_at),
      spelling(a, a_at + 1, a_length - 1),
      caseless(b, b_at),
      spelling(b, b_at + 1, b_length - 1),
    )
    spelling_is_unique(a, a_at + 1, a_length - 1, b, b_at + 1, b_length - 1)
  }
}

proof fn first_word_is_unique(a: [u8], a_rest: [u8], b: [u8], b_rest: [u8]) {
  require not a.has(' ') and not b.has(' ')
  claim (a + [' '] + a_rest == b + [' '] + b_rest) == (a == b and a_rest == b_rest)
}

proof fn phrase_is_quotation(words: Words, at: Int, length: Int, declaration: Words) {
  require 0 <= at and 0 <= length and at + length <= words.count()
  require folds_without_spaces(words) and folds_without_spaces(declaration)
  claim has_phrase(declaration, spelling(words, at, length))
    == (phrase_length(declaration) == length and quotes(words, at, declaration))

  spec wanted = phrase_length(declaration)
  prove every from in 0..declaration.count() - wanted + 1 {
    (spelling(words, at, length) == spelling(declaration, from, wanted))
      == (length == wanted and are_alike(words, at, declaration, from, length))
  } by {
    spelling_is_unique(words, at, length, declaration, from, wanted)
  }
}

proof fn edge_is_quotation(words: Words, at: Int, length: Int, edge: Edge, declarations: [Words]) {
  require 0 <= at and 1 <= length < 8 and at + length <= words.count()
  require folds_without_spaces(words)
  require every declaration in declarations { folds_without_spaces(declaration) }
  claim quotes_edge(words, at, length, edge, declarations) == any declaration in declarations {
    has_edge(declaration, edge, spelling(words, at, length), 8)
  }

  prove every declaration in declarations {
    has_edge(declaration, edge, spelling(words, at, length), 8)
      == are_alike(words, at, declaration, edge_start(declaration, edge, length), length)
  } by {
    prove every wanted in 1..min(declaration.count() + 1, 8) {
      (spelling(words, at, length)
          == spelling(declaration, edge_start(declaration, edge, wanted), wanted))
        == (length == wanted
          and are_alike(words, at, declaration, edge_start(declaration, edge, wanted), length))
    } by {
      spelling_is_unique(
        words,
        at,
        length,
        declaration,
        edge_start(declaration, edge, wanted),
        wanted,
      )
    }
  }
}
