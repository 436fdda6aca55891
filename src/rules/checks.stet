// The rules on what the background check may save.
part of state

fn is_by_check(tx: Tx) -> Bool { tx.user_id == checker }

// `keep_decisions` trusts the recorded overlap, so these rules say where it comes from.
fn keep_findings(before: State, after: State, edit tx: Tx) {
  State { deposits, reports, .. } = after

  findings = deposits.all_changes(before.deposits, (id, old_row, new_row) => {
    old_row?.overlap == new_row?.overlap or (is_by_check(tx) and before.is_undecided(id))
  })
    and reports.all_changes(
      before.reports,
      (id, _, _) => is_by_check(tx) and before.is_undecided(id),
    )

  kept_findings =
    tx.keeps_rule("only the check of an undecided deposit records its overlap and report", findings)
  proved require kept_findings

  in_step = deposits.all_changes(before.deposits, (id, old_row, new_row) => {
    old_row?.overlap == new_row?.overlap or reports.get(id)?.overlap == new_row?.overlap
  })
    and reports.all_changes(
      before.reports,
      (id, _, report) => report?.overlap == deposits.get(id)?.overlap,
    )

  kept_in_step = tx.keeps_rule("a deposit's overlap is that of its report", in_step)
  proved require kept_in_step
}

fn State.is_undecided(self, id: Str) -> Bool {
  @deposits.get(id) is some(row) and row.is_undecided()
}

// A check has every earlier submission to compare with.
fn keep_index(before: State, after: State, edit tx: Tx) {
  State { deposits, runs, last_indexed, .. } = after

  // What's in the index stays there, since nothing would notice that a source had dropped out.
  next = i128(before.last_indexed) + 1
  is_indexing = is_by_check(tx) and next <= before.last_submitted
  indexing = (last_indexed == before.last_indexed or (is_indexing and last_indexed == next))
    and runs.all_changes(
      before.runs,
      ((_, number), _, at) => is_indexing and number == next and at is not none,
    )

  kept_indexing =
    tx.keeps_rule("the index only grows, as the check adds the next submission", indexing)
  proved require kept_indexing

  // So a copy can't be cleared while its source is still waiting to be indexed.
  indexed = deposits.all_changes(before.deposits, (_, old_row, new_row) => {
    old_row?.overlap == new_row?.overlap or (new_row is some(now) and before.has_indexed(now))
  })

  kept_indexed = tx.keeps_rule("a deposit is checked only once it's in the index", indexed)
  proved require kept_indexed
}
