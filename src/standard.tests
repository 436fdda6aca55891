// Returns the words of `text` that aren't standard wording.
fn own_words(text: Str, declarations: [Text]) -> Text {
  subject = StandardWording.of(declarations).mark(Words.of(text))
  var kept = List<Str>()
  for position, span in subject.words.spans {
    if not subject.is_standard[position] { kept.push(text[span.start..span.end]) }
  }

  kept.join(" ")
}

const pledge = "I, ______, declare that this thesis is my own original work."

test "a declaration is recognized with its blanks filled in" {
  text = "I, Abebe Kebede, declare that this thesis is my own original work. Teff is a grain."
  expect own_words(text, [pledge]) == "I Abebe Kebede Teff is a grain"
}

test "case, spacing and punctuation don't hide a declaration" {
  expect own_words("I DECLARE that this\nthesis is: my own original work", [pledge]) == ""
  expect own_words("ይህ፡ሥራ፡የራሴ፡ነው።ጤፍ", ["ይህ ሥራ የራሴ ነው"]) == "ጤፍ"
}

test "a few words from a declaration are the student's own" {
  expect own_words("this thesis is my own", [pledge]) == "this thesis is my own"
  expect own_words("Addis Ababa", ["Addis Ababa University"]) == "Addis Ababa"
}

test "a phrase is made of whole words" {
  expect own_words("ab c", ["a bc", "b c", "..."]) == "ab c"
}

type Word = a | b

fn spelled(words: [Word]) -> Text { words.map(word => word.name).join(" ") }

test "a declaration is standard wherever it stands" (
  before: List<Word>,
  declaration: List<Word>,
  after: List<Word>,
  others: List<List<Word>>,
) {
  wording = StandardWording.of(others.map(other => spelled(other)) + [spelled(declaration)])
  subject = wording.mark(Words.of(spelled(before + declaration + after)))
  expect subject.is_standard[before.size..before.size + declaration.size].all(mark => mark)
}
