// What a report says, and to whom.
import server/scenarios
import ./clients { deposit, expect_one_passage, series, sign_up }
import ./main { with_server }

with scenarios

test "an excerpt is cut at 2,000 bytes, but its offsets cover the whole passage" {
  with_server(() => {
    (bontu, chaltu, text) = (sign_up("bontu"), sign_up("chaltu"), series("w", 1_000))
    _ = deposit(sign_up("abebe"), text)
    long = bontu.get("{deposit(bontu, text)}/report")
    expect_one_passage(long, ours: (0, 4_892), theirs: (0, 4_892))
    expect long.int_at("passages.0.words") == 1_000

    short = chaltu.get("{deposit(chaltu, series("w", 8))}/report")
    expect_one_passage(short, ours: (0, 23), theirs: (0, 23))
    for side in ["passages.0.in_deposit", "passages.0.in_source"] {
      expect long.text_at("{side}.excerpt") == text[..2_000]
      expect short.text_at("{side}.excerpt") == series("w", 8)
      expect long.json_at("{side}.is_cut") == "true" and short.json_at("{side}.is_cut") == "false"
    }
  })
}
