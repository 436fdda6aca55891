// What clients are shown of a deposit.
import json { Json }
import ./deposit { Deposit, Status }

data DocumentView { name: Text, bytes: Int, sha256: Text }

pub data DepositView is Json {
  id: Text,
  title: Text,
  author: Text,
  status: Status,
  submitted_at: Moment?,
  word_count: Int?,
  document: DocumentView?,
}

pub fn of_deposit(id: Str, deposit: Deposit) -> DepositView {
  DepositView {
    id,
    title: deposit.title,
    author: deposit.author,
    status: deposit.status,
    submitted_at: deposit.submission?.at,
    word_count: deposit.word_count,
    document: deposit.document.map(document => DocumentView {
      name: document.name,
      bytes: document.file.blob.size,
      sha256: document.file.sha256,
    }),
  }
}
