// Proves that showing or downloading a deposit or a report gives away nothing of a hidden deposit,
// even by a refusal. Each proof makes a reply, changes the secret, and makes the reply again.
// Nothing calls this code. The lists and the search have claims of their own.
import error
import ./access { is_hidden_from, is_outsider, Viewer }
import ./deposit { Deposit, Document }
import ./history { Version }
import ./lists { DepositList, Paging }
import ./reading
import ./report { Excerpt, Report }
import ./report_views { open_passages, open_shares, ReportView }
import ./state { State }
import ./views { DepositView }

// Each GET under /deposits/:id but the history, whose proof is at the end. Add a case for any new
// one.
pub type Part = deposit | report | text | document

type Outcome =
  | deposit(DepositView)
  | report(ReportView)
  | text(Text)
  | document(Document)
  | refused(error.Error)

fn outcome_of(state: State, viewer: Viewer, id: Str, part: Part) -> Outcome {
  reply_to(state, viewer, id, part) catch error.Error(refusal) { :refused(refusal) }
}

fn reply_to(state: State, viewer: Viewer, id: Str, part: Part) -> Outcome {
  match part {
    :deposit => :deposit(reading.deposit_for(state, viewer, id))
    :report => :report(reading.report_for(state, viewer, id))
    :text => :text(reading.text_for(state, viewer, id))
    :document => :document(reading.document_for(state, viewer, id))
  }
}

// Asking for a hidden deposit gets just the refusal that asking for a missing one does.
pub fn hidden_deposit_seems_missing(
  edit state: State,
  viewer: Viewer,
  id: Str,
  part: Part,
) -> ProofOnly<Bool> fails nothing {
  claim result

  hidden = state.deposits.get(id) else return proof_only(true)
  before = outcome_of(state, viewer, id, part)
  state.deposits.remove(id)
  state.texts.remove(id)
  state.reports.remove(id)
  after = outcome_of(state, viewer, id, part)
  proof_only(not is_hidden_from(hidden, viewer) or identical(before, after))
}

// No reply to a student or a guest depends on a hidden deposit's owner, title, status, text or
// report, even if it's a source of the deposit that they ask about.
pub fn hidden_deposit_changes_no_reply(
  edit state: State,
  viewer: Viewer,
  asked_id: Str,
  part: Part,
  id: Str,
  other: Deposit,
  other_text: Text,
  other_report: Report,
) -> ProofOnly<Bool> fails nothing {
  claim result

  hidden = state.deposits.get(id) else return proof_only(true)
  spec is_secret = is_hidden_from(hidden, viewer) and is_hidden_from(other, viewer)
  before = outcome_of(state, viewer, asked_id, part)
  state.deposits.put(id, other)
  state.texts.put(id, other_text)
  state.reports.put(id, other_report)
  after = outcome_of(state, viewer, asked_id, part)
  proof_only(viewer.is_librarian() or not is_secret or identical(before, after))
}

// A stored report has a copy of its source's excerpt, which may have been public when it was made.
pub fn hidden_excerpt_changes_no_report(
  edit state: State,
  viewer: Viewer,
  id: Str,
  passage: Size,
  other: Excerpt,
) -> ProofOnly<Bool> fails nothing {
  claim result

  var report = state.reports.get(id) else return proof_only(true)
  if passage >= report.passages.size { return proof_only(true) }
  source = state.deposits.get(report.passages[passage].source_id) else return proof_only(true)
  before = outcome_of(state, viewer, id, :report)
  report.passages[passage].in_source = other
  state.reports.put(id, report)
  after = outcome_of(state, viewer, id, :report)
  proof_only(not is_hidden_from(source, viewer) or identical(before, after))
}

// Two reports agree in what a student may know: the finding, the percent, the counted words, and
// what was found in the sources that they may see.
spec fn look_alike(state: State, viewer: Viewer, a: Report, b: Report) -> Bool {
  a.overlap.finding() == b.overlap.finding()
    and a.overlap.words == b.overlap.words
    and a.overlap.shared * 100 / max(a.overlap.words, 1)
      == b.overlap.shared * 100 / max(b.overlap.words, 1)
    and open_shares(state, viewer, a) == open_shares(state, viewer, b)
    and open_passages(state, viewer, a) == open_passages(state, viewer, b)
}

// Beyond that, a student can't tell which of their words hidden deposits have, or how many, or
// whether the stored report has such a source at all.
pub fn hidden_matches_change_no_report(
  state: State,
  viewer: Viewer,
  checked: Deposit,
  report: Report,
  other: Report,
) -> ProofOnly<Bool> fails nothing {
  claim result

  before = report_views.of_report(state, viewer, checked, report)
  after = report_views.of_report(state, viewer, checked, other)
  proof_only(
    viewer.is_librarian()
      or not look_alike(state, viewer, report, other)
      or identical(before, after)
  )
}

// The public can't tell how a public deposit's check went, or whether a librarian approved it.
pub fn check_changes_no_public_reply(
  edit state: State,
  viewer: Viewer,
  id: Str,
  part: Part,
  other_report: Report,
  other_decision: deposit.Decision?,
) -> ProofOnly<Bool> fails nothing {
  claim result

  published = state.deposits.get(id) else return proof_only(true)
  if published.status is not :published | :replaced { return proof_only(true) }
  spec is_secret = is_outsider(viewer, published)
  before = outcome_of(state, viewer, id, part)
  state.deposits.put(id, Deposit {
    ..published,
    overlap: other_report.overlap,
    decision: other_decision,
  })

  state.reports.put(id, other_report)
  after = outcome_of(state, viewer, id, part)
  proof_only(not is_secret or identical(before, after))
}

type History = listed(DepositList) | refused(error.Error)

fn history_of(state: State, viewer: Viewer, id: Str, paging: Paging) -> History {
  :listed(history.versions_for(state, viewer, id, paging) catch error.Error(refusal) {
    return :refused(refusal)
  })
}

// The versions that a history is made from. It takes a lemma to show that a table that has changed
// gives the same ones in the same order.
fn versions_in(state: State, viewer: Viewer, id: Str) -> List<Version> {
  history.visible_versions(state, viewer, history.visible_thesis(state, viewer, id) catch _ {
    return []
  })
}

// No page of a history shows that there's a hidden deposit at all, even by its cursor or a refusal.
pub fn hidden_deposit_changes_no_history(
  edit state: State,
  viewer: Viewer,
  asked_id: Str,
  paging: Paging,
  id: Str,
) -> ProofOnly<Bool> fails nothing {
  claim result

  hidden = state.deposits.get(id) else return proof_only(true)
  spec is_secret = is_hidden_from(hidden, viewer)
  before = history_of(state, viewer, asked_id, paging)
  versions_before = versions_in(state, viewer, asked_id)
  page = history.page_of_versions(versions_before, paging)
  list_before = DepositList.of(state, viewer, page)
  prove if before is :listed(list) { identical(list, list_before) }
  state.deposits.remove(id)
  list_after = DepositList.of(state, viewer, page)
  prove if is_secret { identical(list_before, list_after) }
  versions_after = versions_in(state, viewer, asked_id)
  prove if is_secret { identical(versions_before, versions_after) } by {
    same_members_sorted(versions_before, versions_after, (a, b) => a.id < b.id)
  }

  after = history_of(state, viewer, asked_id, paging)
  prove if is_secret and after is :listed(list) { identical(list, list_after) }
  proof_only(not is_secret or identical(before, after))
}
