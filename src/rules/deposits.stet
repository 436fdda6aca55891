// The rules on whose a deposit is, and on what may become of it.
part of state

// A draft is its owner's alone.
fn keep_ownership(before: State, after: State, edit tx: Tx) {
  State { deposits, texts, .. } = after

  true_owner = deposits.all_new_values(before.deposits, row => row.owner, id => id == tx.user_id)
  kept_true_owner = tx.keeps_rule("a deposit belongs to the member who made it", true_owner)
  proved require kept_true_owner

  own_drafts = deposits.all_old_rows(
    before.deposits,
    row => row.status is not :draft or row.owner == tx.user_id,
  )
  kept_own_drafts = tx.keeps_rule("only its owner can change a draft", own_drafts)
  proved require kept_own_drafts

  own_texts = texts.all_changes(before.texts, (id, _, _) => {
    before.deposits.get(id) is some(row) and row.status is :draft and row.owner == tx.user_id
  })

  kept_own_texts = tx.keeps_rule("only a draft's owner can change its text", own_texts)
  proved require kept_own_texts
}

// A submission is kept whole, takes its turn to be checked, and only goes forward.
fn keep_submissions(before: State, after: State, edit tx: Tx) {
  State { deposits, texts, last_submitted, .. } = after

  submissions = deposits.all_changes(before.deposits, (_, old_row, new_row) => {
    was = old_row else return true
    was.status is :draft or (new_row is some(now) and now.is_same_submission(was))
  })

  kept_submissions = tx.keeps_rule("a submitted thesis is never changed or removed", submissions)
  proved require kept_submissions

  // It may still join another thesis.
  finality = deposits.all_changes(before.deposits, (_, old_row, new_row) => {
    was = old_row else return true
    was.status is not :rejected | :returned or (new_row is some(now) and now.has_same_outcome(was))
  })

  kept_finality = tx.keeps_rule("a rejection or a return is final", finality)
  proved require kept_finality

  steps = deposits.all_changes(before.deposits, (_, old_row, new_row) => {
    may_follow(old_row?.status, new_row?.status)
  })

  kept_steps = tx.keeps_rule("a deposit goes through its steps in order", steps)
  proved require kept_steps

  // Only a deposit that has a word count can be submitted, so every submission has its text.
  counted = deposits.all_changes(before.deposits, (id, old_row, new_row) => {
    old_row?.word_count == new_row?.word_count or texts.has(id) == (new_row?.word_count is not none)
  })
    and texts.all_changes(
      before.texts,
      (id, _, text) => (text is none) == (deposits.get(id)?.word_count is none),
    )

  kept_counted = tx.keeps_rule("a deposit has a text just if it has a word count", counted)
  proved require kept_counted

  // A submission is compared with lower numbers only, so a late one mustn't get a low number. A
  // gap would stop the indexing for good.
  added = deposits.total_change(before.deposits, row => Int(row.submission is not none))
  numbering = added <= 1
    and added == i128(last_submitted) - i128(before.last_submitted)
    and deposits.all_changes(before.deposits, (_, old_row, new_row) => {
      old_row?.submission == new_row?.submission or new_row?.submission?.number == last_submitted
    })

  kept_numbering = tx.keeps_rule("each submission takes the next number", numbering)
  proved require kept_numbering

  queued = deposits.all_changes(before.deposits, (id, old_row, new_row) => {
    old_row?.submission == new_row?.submission or screening.is_queued(tx, id)
  })

  tx.guard_rule("a submission is saved with the job that will check it", queued)
}

// Whether one change may take a deposit from one status to another. None is no deposit.
fn may_follow(from: Status?, to: Status?) -> Bool {
  match (from, to) {
    (none, some(:draft))
      | (some(:draft), none | some(:checking))
      | (some(:checking), some(:held | :published))
      | (some(:held), some(:published | :rejected | :returned))
      | (some(:published), some(:replaced | :rejected))
      | (some(:replaced), some(:published | :rejected)) => true
    else => from == to
  }
}
