// What clients are shown of a deposit.
import json { Json }
import ./access { Viewer }
import ./deposit { Decision, Deposit, Status }
import ./overlap { Finding, Overlap }
import ./state { State }

data DocumentView { name: Text, bytes: Int, sha256: Text }

pub data OverlapView {
  finding: Finding,
  percent: Int,  // rounded down, so that it reaches 15 only if the overlap is heavy
  counted_words: Int,
  shared_words: Int?,  // Only a librarian is shown these two.
  borrowed_words: Int?,
}

// The view has exact counts of what was found just if it's for a librarian.
pub spec fn OverlapView.is_fit_for(self, viewer: Viewer) -> Bool {
  (@shared_words is not none) == viewer.is_librarian()
    and (@borrowed_words is not none) == viewer.is_librarian()
}

data DecisionView { librarian_id: Text, at: Moment, reason: Text? }

data VersionView { id: Text, title: Text }

// The overlap, the decision and `replaces` are left out for the public.
pub data DepositView is Json {
  id: Text,
  title: Text,
  author: Text,
  status: Status,
  submitted_at: Moment?,
  word_count: Int?,
  document: DocumentView?,
  overlap: OverlapView?,
  decision: DecisionView?,
  replaces: Text?,
  replaced_by: Text?,             // the version that's published now, if this one is replaced
  found_as: VersionView? = none,  // the version that a search matched, if it isn't this one
}

pub spec fn DepositView.is_fit_for(self, state: State, viewer: Viewer, deposit: Deposit) -> Bool {
  @status == deposit.status
    and (not access.is_outsider(viewer, deposit)
      or (@overlap is none and @decision is none and @replaces is none))
    and (if @overlap is some(overlap) { overlap.is_fit_for(viewer) })
    and (@replaced_by is not none) == (deposit.status is :replaced)
    and (if @replaced_by is some(id) { state.is_published_in(id, deposit.thesis(@id)) })
    and if @found_as is some(version) {
      state.deposits.row(version.id) is some(row)
        and not access.is_hidden_from(row, viewer)
        and row.thesis(version.id) == deposit.thesis(@id)
        and row.title == version.title
    }
}

pub fn of_deposit(state: State, viewer: Viewer, id: Str, deposit: Deposit) -> DepositView {
  claim result.id == id and result.is_fit_for(state, viewer, deposit)

  may_inspect = viewer.may_inspect(deposit)
  DepositView {
    id,
    title: deposit.title,
    author: deposit.author,
    status: deposit.status,
    submitted_at: deposit.submission?.at,
    word_count: deposit.word_count,
    document: deposit.document.map(document => DocumentView {
      name: document.name,
      bytes: document.file.blob.size,
      sha256: document.file.sha256,
    }),
    overlap: if may_inspect {
      deposit.overlap.map(overlap => of_overlap(viewer, overlap))
    } else {
      none
    },
    decision: if may_inspect { deposit.decision.map(of_decision) } else { none },
    replaces: if may_inspect { deposit.replaces } else { none },
    replaced_by: if deposit.status is :replaced {
      successor(state, deposit.thesis(id))
    } else {
      none
    },
  }
}

// A deposit that a search lists. If it doesn't match, `other` is the id of the version that does.
pub fn of_found(state: State, viewer: Viewer, id: Str, other: Str?) -> DepositView {
  DepositView {
    ..of_deposit(state, viewer, id, state.submitted(id)),
    found_as: other.map(version => VersionView {
      id: version,
      title: state.submitted(version).title,
    }),
  }
}

fn successor(state: State, thesis: Str) -> Text {
  claim state.is_published_in(result, thesis)

  (state.published_version(thesis) else panic("a replaced version's thesis is in the catalog")).0
}

pub fn of_overlap(viewer: Viewer, overlap: Overlap) -> OverlapView {
  claim result.is_fit_for(viewer) and result.counted_words == overlap.words
  claim if viewer.is_librarian() {
    result.shared_words == overlap.shared and result.borrowed_words == overlap.borrowed
  }

  claim (result.finding is :clear)
    == (result.percent < 15 and (overlap.shared < 3_000 or overlap.goes_by_percent_alone))

  OverlapView {
    finding: overlap.finding(),
    percent: if overlap.words == 0 { 0 } else { overlap.shared * 100 / overlap.words },
    counted_words: overlap.words,
    shared_words: if viewer.may_see_totals() { overlap.shared } else { none },
    borrowed_words: if viewer.may_see_totals() { overlap.borrowed } else { none },
  }
}

fn of_decision(decision: Decision) -> DecisionView {
  DecisionView { librarian_id: decision.librarian, at: decision.at, reason: decision.reason }
}
