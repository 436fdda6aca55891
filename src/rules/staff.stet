// The rules on what's left to the librarians.
part of state

fn is_by_librarian(tx: Tx) -> Bool { tx.role >= roles.librarian }

// A check publishes what needs no review, and a librarian decides the rest.
fn keep_decisions(before: State, after: State, edit tx: Tx) {
  State { deposits, .. } = after

  approvals = deposits.all_changes(before.deposits, (_, _, new_row) => {
    now = new_row else return true
    now.status is not :published or not needs_review(now) or is_by_librarian(tx)
  })

  kept_approvals =
    tx.keeps_rule("only a librarian can publish heavy overlap or a new version", approvals)
  proved require kept_approvals

  holds = deposits.all_changes(before.deposits, (_, _, new_row) => {
    now = new_row else return true
    now.status is not :held or needs_review(now)
  })

  kept_holds = tx.keeps_rule("only heavy overlap or a new version is held", holds)
  proved require kept_holds

  rejections = deposits.all_new_values(
    before.deposits,
    row => row.status,
    status => status is not :rejected | :returned or is_by_librarian(tx),
  )
  kept_rejections = tx.keeps_rule("only a librarian can reject or return a deposit", rejections)
  proved require kept_rejections

  decisions = deposits.all_changes(before.deposits, (_, old_row, new_row) => {
    now = new_row else return true
    is_newly_published = now.status is :published and old_row?.status != Status.replaced
    is_decided = now.decision != old_row?.decision
      or (now.status is :rejected | :returned and now.status != old_row?.status)
      or (is_newly_published and needs_review(now))
    not is_decided or (is_by_librarian(tx) and now.decision?.librarian == tx.user_id)
  })

  kept_decisions = tx.keeps_rule("a decision names the librarian who made it", decisions)
  proved require kept_decisions
}

// `Deposit.record_check` decides this for itself, so that a slip there breaks a rule here.
fn needs_review(deposit: Deposit) -> Bool { not deposit.is_clear() or deposit.replaces is not none }

// Librarians keep the declarations, and the settings name their head.
fn keep_administration(before: State, after: State, edit tx: Tx) {
  State { declarations, head, .. } = after

  wording = declarations.all_changes(before.declarations, (_, _, _) => is_by_librarian(tx))
  kept_wording = tx.keeps_rule("only a librarian can change the declarations", wording)
  proved require kept_wording

  // `head.install` runs before the server takes requests, so its change is for no member. That
  // keeps every member's request from naming a head, though not a job or a public route.
  is_for_no_member = tx.user_id == ""
  heads = tx.members.new_roles().all(new => new.role < roles.head_librarian or new.id == head?.id)
    and (head == before.head or is_for_no_member)
  tx.guard_rule("only the settings make a head librarian", heads)
}
