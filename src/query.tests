fn finds(q: Str, title: Str, author: Str = "Abebe Kebede") -> Bool {
  (Query.of(q) else panic("it has a word")).matches(title, author)
}

expect Query.of(each("", "፡ ,", "\u{ad}", "\u{2bc}")) is none

expect finds("ጤፍ", "የጤፍ፡ምርት") and finds("ምርት፡ጤፍ", "የጤፍ፡ምርት") and finds("ff ff", "Teff")
expect finds("kebede TEFF", "Teff") and not finds("kebede coffee", "Teff")
expect not finds("ጤፍምርት", "የጤፍ፡ምርት") and not finds("teffabebe", "Teff")
expect finds("qon\u{ad}naa", "Qonnaa") and finds("qonnaa", "Qon\u{ad}naa")
expect finds("ÉTÉ", "été") and finds("ΟΔΟΣ", "οδος") and not finds("ete", "été")
expect not finds("strasse", "Straße") and not finds("ሠላም", "ሰላም")

// Few enough that drawn texts often share words, or parts of them.
table Key    | typed: Str | letter: Str? {
  a          | "a"        | "a"
  capital_a  | "A"        | "a"
  te         | "ጤ"        | "ጤ"
  plus       | "+"        | "+"
  shy        | "\u{ad}"   | ""
  space      | " "        | none
  wordspace  | "፡"        | none
  apostrophe | "\u{2bc}"  | none
}

fn typed(keys: [Key]) -> Text { keys.map(key => key.typed).join("") }

fn plain_words(keys: [Key]) -> List<Text> {
  spaced = keys.map(key => key.letter else " ").join("")
  spaced.words().map(word => copy word)
}

type ShortKeys = List<Key> where it.size <= 6

test "a query agrees with a plain comparison of words" (
  q: ShortKeys,
  title: List<Key>,
  author: List<Key>,
) {
  (wanted, words) = (plain_words(q), plain_words(title) + plain_words(author))
  expect Query.of(typed(q)).map(query => query.matches(typed(title), typed(author)))
    == if wanted.is_empty() {
      none
    } else {
      some(wanted.all(part => words.any(word => word.contains(part))))
    }
}
