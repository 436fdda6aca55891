fn marked(text: Str, declarations: [Text]) -> Subject {
  StandardWording.of(declarations.map(declaration => Words.of(declaration))).mark(Words.of(text))
}

// Returns the words of `text` that aren't standard wording.
fn own_words(text: Str, declarations: [Text]) -> Text {
  subject = marked(text, declarations)
  var kept = List<Str>()
  for position, span in subject.words.spans {
    if not subject.is_standard[position] { kept.push(text[span.start..span.end]) }
  }

  kept.join(" ")
}

const pledge = "I, ______, declare that this thesis is my own original work."

test "a declaration is recognized with its blanks filled in" {
  text = "I, Abebe Kebede, declare that this thesis is my own original work. Teff is a grain."
  expect own_words(text, [pledge]) == "I Abebe Kebede Teff is a grain"
}

test "case, spacing and punctuation don't hide a declaration" {
  expect own_words("I DECLARE that this\nthesis is: my own original work", [pledge]) == ""
  expect own_words("ይህ፡ሥራ፡የራሴ፡ነው።ጤፍ", ["ይህ ሥራ የራሴ ነው"]) == "ጤፍ"
}

test "a few words from a declaration are the student's own" {
  expect own_words("this thesis is my own", [pledge]) == "this thesis is my own"
  expect own_words("Addis Ababa", ["Addis Ababa University"]) == "Addis Ababa"
}

test "8 words that run from the end of one declaration into the next are standard" {
  forms: List<Text> = ["I, ____, did this work myself.", "It was seen by ____ today."]
  expect own_words("I, Ann, did this work myself. IT WAS SEEN BY Bo today.", forms)
    == "I Ann Bo today"
  expect own_words("this work myself. It was seen by", forms) == "this work myself It was seen by"
}

test "a phrase is made of whole words" {
  expect own_words("ab c", ["a bc", "b c", "..."]) == "ab c"
}

type Word = a | b

fn spelled(words: [Word]) -> Text { words.map(word => word.name).join(" ") }

test "a declaration is standard wherever it stands" (
  before: List<Word>,
  declaration: List<Word>,
  after: List<Word>,
  others: List<List<Word>>,
) {
  declarations = others.map(other => spelled(other)) + [spelled(declaration)]
  subject = marked(spelled(before + declaration + after), declarations)
  expect subject.is_standard[before.size..before.size + declaration.size].all(mark => mark)
}

// Words that are often alike, in another case or when they're run together.
table Spelling | text: Str | lowered: Str {
  a            | "a"       | "a"
  capital_a    | "A"       | "a"
  double_a     | "aA"      | "aa"
  e            | "é"       | "é"
  capital_e    | "É"       | "é"
}

// Some of a declaration's words, followed by one of the student's own.
data Quotation { declaration: u8, from: u8, length: u8, next: Spelling }

fn written(words: [Spelling]) -> Text { words.map(word => word.text).join("፡") }

// Whether the word at `position` is among 8 in a row from the declaration, or all of a shorter one.
fn is_quoted(words: [Spelling], position: Int, declaration: [Spelling]) -> Bool {
  length = min(declaration.size, 8)
  lowered = words.map(word => word.lowered)
  declared = declaration.map(word => word.lowered)
  for at in max(0, position - length + 1)..=min(position, words.size - length) {
    for from in 0..=declaration.size - length {
      if lowered[at..at + length] == declared[from..from + length] { return true }
    }
  }

  false
}

test "just the words that a slow model finds are marked" (
  declarations: List<List<Spelling>>,
  quotations: List<Quotation>,
) {
  var words = List<Spelling>()
  for quotation in quotations {
    if declarations.get(Int(quotation.declaration) % max(declarations.size, 1)) is some(quoted) {
      rest = quoted[Int(quotation.from) % (quoted.size + 1)..]
      words.extend(rest.first_items(Size(Int(quotation.length) % 12)))
    }

    words.push(quotation.next)
  }

  subject = marked(written(words), declarations.map(written))
  pairs = declarations.flat_map(first => declarations.map(second => first + second))
  quotable = declarations + pairs.filter(pair => pair.size >= 8)
  expect subject.is_standard == List.filled_by(words.size, position => {
    quotable.any(wording => is_quoted(words, position, wording))
  })
}
