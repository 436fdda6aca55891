// What clients are shown of a deposit.
import json { Json }
import ./deposit { Deposit }

data DocumentView { name: Text, bytes: Int, sha256: Text }

pub data DepositView is Json {
  id: Text,
  title: Text,
  author: Text,
  word_count: Int?,
  document: DocumentView?,
}

pub fn of_deposit(id: Str, deposit: Deposit) -> DepositView {
  DepositView {
    id,
    title: deposit.title,
    author: deposit.author,
    word_count: deposit.word_count,
    document: deposit.document.map(document => DocumentView {
      name: document.name,
      bytes: document.file.blob.size,
      sha256: document.file.sha256,
    }),
  }
}
