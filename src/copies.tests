// Copies that have to be held, though they're typed in another way or lost in a long thesis.
import server/scenarios
import ./clients {
  deposit, expect_one_passage, expect_whole_copy, log_in, oromo, series, sign_up, status_of,
}
import ./main { with_server }

with scenarios

test "an Afaan Oromo copy is held, whichever apostrophe it's typed with" {
  (apostrophe, end) = each(("\u{2bc}", 100), ("\u{2bb}", 100), ("\u{b4}", 100), ("`", 96))
  with_server(() => {
    head = log_in("head")
    _ = deposit(sign_up("abebe"), oromo)
    copied = deposit(sign_up("bontu"), oromo.replace("'", apostrophe))
    expect_whole_copy(head, copied, words: 17)
    expect_one_passage(head.get("{copied}/report"), ours: (0, end), theirs: (0, 96))
  })
}

test "3,000 shared words hold a deposit, however long it is" {
  with_server(() => {
    head = log_in("head")
    _ = deposit(sign_up("abebe"), series("a", 4_000))
    light = deposit(sign_up("bontu"), "{series("a", 2_999)} {series("b", 25_001)}")
    heavy = deposit(sign_up("chaltu"), "{series("a", 3_000)} {series("c", 25_000)}")
    for (path, finding, status) in [
      (light, "clear", "published"),
      (heavy, "shared_passages", "held"),
    ] {
      report = head.get("{path}/report")
      expect report.text_at("overlap.finding") == finding and report.int_at("overlap.percent") == 10
      expect status_of(head, path) == status
    }
  })
}

test "3,000 borrowed words are no resubmission, however much else is the student's own" {
  with_server(() => {
    (head, bontu) = (log_in("head"), sign_up("bontu"))
    _ = deposit(sign_up("abebe"), series("a", 4_000))
    _ = deposit(bontu, series("r", 25_000))
    for (borrowed, finding) in [(2_999, "likely_resubmission"), (3_000, "shared_passages")] {
      path = deposit(bontu, "{series("r", 25_000)} {series("a", Size(borrowed))}")
      report = head.get("{path}/report")
      expect report.text_at("overlap.finding") == finding
      expect report.int_at("overlap.borrowed_words") == borrowed
    }
  })
}

test "a copy is held though it has a soft hyphen in a word, or zero-width spaces between them" {
  with_server(() => {
    (head, text) =
      (log_in("head"), "Teff is grown widely across the highlands of Ethiopia and Eritrea today")
    _ = deposit(sign_up("abebe"), text)
    hyphenated = deposit(sign_up("bontu"), text.replace("high", "high\u{ad}"))
    expect_whole_copy(head, hyphenated, words: 12)
    expect_one_passage(head.get("{hyphenated}/report"), ours: (0, 73), theirs: (0, 71))
    expect_whole_copy(head, deposit(sign_up("chaltu"), text.replace(" ", "\u{200b}")), words: 12)
  })
}
