// Copies that have to be held, though they're typed in another way or lost in a long thesis.
import server/scenarios
import ./clients { deposit, expect_one_passage, expect_whole_copy, log_in, oromo, sign_up }
import ./main { with_server }

with scenarios

test "an Afaan Oromo copy is held, whichever apostrophe it's typed with" {
  (apostrophe, end) = each(("\u{2bc}", 100), ("\u{2bb}", 100), ("\u{b4}", 100), ("`", 96))
  with_server(() => {
    head = log_in("head")
    _ = deposit(sign_up("abebe"), oromo)
    copied = deposit(sign_up("bontu"), oromo.replace("'", apostrophe))
    expect_whole_copy(head, copied, words: 17)
    expect_one_passage(head.get("{copied}/report"), ours: (0, end), theirs: (0, 96))
  })
}
