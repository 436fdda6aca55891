// Copies that have to be held, though they're typed in another way or lost in a long thesis, and
// the passages that a librarian is shown of them.
import json
import server/scenarios { Reply }
import ./clients {
  deposit, expect_one_passage, expect_whole_copy, log_in, oromo, series, sign_up, status_of,
}
import ./main { with_server }

with scenarios

test "an Afaan Oromo copy is held, whichever apostrophe it's typed with" {
  (apostrophe, end) = each(("\u{2bc}", 100), ("\u{2bb}", 100), ("\u{b4}", 100), ("`", 96))
  with_server(() => {
    head = log_in("head")
    _ = deposit(sign_up("abebe"), oromo)
    copied = deposit(sign_up("bontu"), oromo.replace("'", apostrophe))
    expect_whole_copy(head, copied, words: 17)
    expect_one_passage(head.get("{copied}/report"), ours: (0, end), theirs: (0, 96))
  })
}

test "3,000 shared words hold a deposit, however long it is" {
  with_server(() => {
    head = log_in("head")
    _ = deposit(sign_up("abebe"), series("a", 4_000))
    light = deposit(sign_up("bontu"), "{series("a", 2_999)} {series("b", 25_001)}")
    heavy = deposit(sign_up("chaltu"), "{series("a", 3_000)} {series("c", 25_000)}")
    for (path, finding, status) in [
      (light, "clear", "published"),
      (heavy, "shared_passages", "held"),
    ] {
      report = head.get("{path}/report")
      expect report.text_at("overlap.finding") == finding and report.int_at("overlap.percent") == 10
      expect status_of(head, path) == status
    }
  })
}

test "3,000 borrowed words are no resubmission, however much else is the student's own" {
  with_server(() => {
    (head, bontu) = (log_in("head"), sign_up("bontu"))
    _ = deposit(sign_up("abebe"), series("a", 4_000))
    _ = deposit(bontu, series("r", 25_000))
    for (borrowed, finding) in [(2_999, "likely_resubmission"), (3_000, "shared_passages")] {
      path = deposit(bontu, "{series("r", 25_000)} {series("a", Size(borrowed))}")
      report = head.get("{path}/report")
      expect report.text_at("overlap.finding") == finding
      expect report.int_at("overlap.borrowed_words") == borrowed
    }
  })
}

test "a copy is held though it has a soft hyphen in a word, or zero-width spaces between them" {
  with_server(() => {
    (head, text) =
      (log_in("head"), "Teff is grown widely across the highlands of Ethiopia and Eritrea today")
    _ = deposit(sign_up("abebe"), text)
    hyphenated = deposit(sign_up("bontu"), text.replace("high", "high\u{ad}"))
    expect_whole_copy(head, hyphenated, words: 12)
    expect_one_passage(head.get("{hyphenated}/report"), ours: (0, 73), theirs: (0, 71))
    expect_whole_copy(head, deposit(sign_up("chaltu"), text.replace(" ", "\u{200b}")), words: 12)
  })
}

// Returns `series(letter, count)` with every `period`th word changed to one that's nowhere else.
fn revised(letter: Str, count: Size, period: Int) -> Text {
  List
    .filled_by(count, i => if (i + 1) % period == 0 { "new{letter}{i}" } else { "{letter}{i + 1}" })
    .join(" ")
}

// Returns the path of each passage's source, and its number of words.
fn passages_in(report: Reply) -> List<(Text, Int)> {
  json.parse(report.body).at("passages").items().map(passage => {
    ("/deposits/{passage.at("source_id").text()}", passage.at("words").int())
  })
}

test "borrowed passages are listed, however many longer ones are the student's own" {
  with_server(() => {
    (head, bontu) = (log_in("head"), sign_up("bontu"))
    (a, b) = (deposit(sign_up("abebe"), series("a", 4_000)), deposit(bontu, series("b", 40_000)))
    b2 = deposit(bontu, "{revised("b", 40_000, 40)} {revised("a", 4_000, 16)}", replaces: b)

    report = head.get("{b2}/report")
    expect status_of(head, b2) == "held" and report.text_at("overlap.finding") == "shared_passages"
    expect report.int_at("overlap.borrowed_words") == 3_750
    expect report.int_at("passage_count") == 1_250
    expect passages_in(report) == List.filled(250, (a, 15)) + List.filled(750, (b, 39))
    expect bontu.get("{b2}/report").json_at("passages") == report.json_at("passages")
  })
}

test "a report has other people's passages first, and then the student's own, each longest first" {
  with_server(() => {
    bontu = sign_up("bontu")
    (a, b) = (deposit(sign_up("abebe"), series("a", 100)), deposit(bontu, series("b", 100)))
    later = series("a", 20, from: 21)
    b2 = deposit(bontu, "{series("b", 100)} {series("a", 10)} x {later}", replaces: b)
    expect passages_in(bontu.get("{b2}/report")) == [(a, 20), (a, 10), (b, 100)]
  })
}
