// The stored data, and the rules that every change to it has to follow.
import server/saved_state { Tx }
import server/store
import ./deposit { Deposit }

pub data DepositIndexes { owner: store.Index<Text> }

pub DepositIndexes is store.Indexes<Text, Deposit> {
  fn add_keys(edit self, _id: Text, deposit: Deposit) { @owner.add(deposit.owner) }
}

pub type State {
  pub deposits: store.Table<Text, Deposit, store.InMemory, DepositIndexes> = store.Table(),
  pub texts: store.Table<Text, Text, store.OnDisk> = store.Table(),  // by deposit
}

pub State is store.Tables

pub const database = saved_state.Database<State>.new()

pub State is saved_state.Stored {
  keeps_members = true
  keeps_files = true

  fn rules(before: State, after: State, edit tx: Tx) {
    State { deposits, texts } = after

    true_owner = deposits.all_new_values(before.deposits, row => row.owner, id => id == tx.user_id)
    tx.guard_rule("a deposit belongs to the member who made it", true_owner)

    only_own_drafts = deposits.all_old_rows(before.deposits, row => row.owner == tx.user_id)
    tx.guard_rule("only its owner can change a draft", only_own_drafts)

    only_own_texts = texts.all_changes(before.texts, (id, _, _) => {
      before.deposits.get(id) is some(row) and row.owner == tx.user_id
    })

    tx.guard_rule("only a draft's owner can change its text", only_own_texts)
  }
}
