// What clients are shown of a deposit.
import json { Json }
import ./access { Viewer }
import ./deposit { Decision, Deposit, Status }
import ./overlap { Finding, Overlap }

data DocumentView { name: Text, bytes: Int, sha256: Text }

pub data OverlapView {
  finding: Finding,
  percent: Int,  // rounded down, so that it reaches 15 only if the overlap is heavy
  counted_words: Int,
  shared_words: Int,
  borrowed_words: Int,
}

data DecisionView { librarian_id: Text, at: Moment, reason: Text? }

// The overlap and the decision are left out for the public.
pub data DepositView is Json {
  id: Text,
  title: Text,
  author: Text,
  status: Status,
  submitted_at: Moment?,
  word_count: Int?,
  document: DocumentView?,
  overlap: OverlapView?,
  decision: DecisionView?,
}

pub fn of_deposit(viewer: Viewer, id: Str, deposit: Deposit) -> DepositView {
  claim result.id == id and result.status == deposit.status
  claim if access.is_outsider(viewer, deposit) {
    result.overlap is none and result.decision is none
  }

  may_inspect = viewer.may_inspect(deposit)
  DepositView {
    id,
    title: deposit.title,
    author: deposit.author,
    status: deposit.status,
    submitted_at: deposit.submission?.at,
    word_count: deposit.word_count,
    document: deposit.document.map(document => DocumentView {
      name: document.name,
      bytes: document.file.blob.size,
      sha256: document.file.sha256,
    }),
    overlap: if may_inspect { deposit.overlap.map(of_overlap) } else { none },
    decision: if may_inspect { deposit.decision.map(of_decision) } else { none },
  }
}

pub fn of_overlap(overlap: Overlap) -> OverlapView {
  claim result.counted_words == overlap.words and result.shared_words == overlap.shared
  claim (result.finding is :clear)
    == (result.percent < 15 and (overlap.shared < 3_000 or overlap.goes_by_percent_alone))

  OverlapView {
    finding: overlap.finding(),
    percent: if overlap.words == 0 { 0 } else { overlap.shared * 100 / overlap.words },
    counted_words: overlap.words,
    shared_words: overlap.shared,
    borrowed_words: overlap.borrowed,
  }
}

fn of_decision(decision: Decision) -> DecisionView {
  DecisionView { librarian_id: decision.librarian, at: decision.at, reason: decision.reason }
}
