// What a report says, and to whom.
import server/scenarios
import ./clients {
  deposit, expect_one_passage, expect_whole_copy, log_in, reject, series, sign_up, status_of,
}
import ./main { with_server }

with scenarios

test "an excerpt is cut at 2,000 bytes, but its offsets cover the whole passage" {
  with_server(() => {
    (bontu, chaltu, text) = (sign_up("bontu"), sign_up("chaltu"), series("w", 1_000))
    _ = deposit(sign_up("abebe"), text)
    long = bontu.get("{deposit(bontu, text)}/report")
    expect_one_passage(long, ours: (0, 4_892), theirs: (0, 4_892))
    expect long.int_at("passages.0.words") == 1_000

    short = chaltu.get("{deposit(chaltu, series("w", 8))}/report")
    expect_one_passage(short, ours: (0, 23), theirs: (0, 23))
    for side in ["passages.0.in_deposit", "passages.0.in_source"] {
      expect long.text_at("{side}.excerpt") == text[..2_000]
      expect short.text_at("{side}.excerpt") == series("w", 8)
      expect long.json_at("{side}.is_cut") == "true" and short.json_at("{side}.is_cut") == "false"
    }
  })
}

test "a dismissed librarian's deposits are still other people's theses, and still hers to read" {
  with_server(() => {
    (head, almaz, text) = (log_in("head"), sign_up("almaz"), series("a", 100))
    expect head.put("/librarians/almaz", "").status() == 204
    loaded = deposit(almaz, text, author: "Abebe")
    expect status_of(almaz, loaded) == "published"

    expect head.delete("/librarians/almaz").status() == 204
    expect_whole_copy(head, deposit(almaz, text, author: "Bontu"), words: 100)
    expect reject(head, loaded).status() == 200
    expect almaz.get("{loaded}/document").body == "%PDF of almaz"
  })
}
