// The stored data, and the rules that every change to it has to follow.
import server/saved_state { Tx }
import server/store
import ./deposit { Deposit }
import ./roles
import ./words { Words }

pub type Declaration = Text
  where it.size <= 10_000 and Words.of(it).count() > 0, "must have a word, and at most 10,000 bytes"

pub data DepositIndexes { owner: store.Index<Text> }

pub DepositIndexes is store.Indexes<Text, Deposit> {
  fn add_keys(edit self, _id: Text, deposit: Deposit) { @owner.add(deposit.owner) }
}

pub type State {
  pub deposits: store.Table<Text, Deposit, store.InMemory, DepositIndexes> = store.Table(),
  pub texts: store.Table<Text, Text, store.OnDisk> = store.Table(),  // by deposit
  pub declarations: store.Table<Text, Declaration> = store.Table(),
}

pub State is store.Tables

pub const database = saved_state.Database<State>.new()

pub State is saved_state.Stored {
  keeps_members = true
  keeps_files = true

  fn rules(before: State, after: State, edit tx: Tx) {
    State { deposits, texts, declarations } = after

    true_owner = deposits.all_new_values(before.deposits, row => row.owner, id => id == tx.user_id)
    tx.guard_rule("a deposit belongs to the member who made it", true_owner)

    only_own_drafts = deposits.all_old_rows(before.deposits, row => row.owner == tx.user_id)
    tx.guard_rule("only its owner can change a draft", only_own_drafts)

    only_own_texts = texts.all_changes(before.texts, (id, _, _) => {
      before.deposits.get(id) is some(row) and row.owner == tx.user_id
    })

    tx.guard_rule("only a draft's owner can change its text", only_own_texts)

    by_librarian =
      declarations.all_changes(before.declarations, (_, _, _) => tx.role >= roles.librarian)
    tx.guard_rule("only a librarian can change the declarations", by_librarian)
  }
}
