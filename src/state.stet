// The stored data, and the rules that every change to it has to follow.
import server/saved_state { Tx }
import server/store
import ./deposit { Deposit }

pub type State { pub deposits: store.Table<Text, Deposit> = store.Table() }
pub State is store.Tables

pub const database = saved_state.Database<State>.new()

pub State is saved_state.Stored {
  keeps_members = true

  fn rules(before: State, after: State, edit tx: Tx) {
    State { deposits } = after

    true_owner = deposits.all_new_values(before.deposits, row => row.owner, id => id == tx.user_id)
    tx.guard_rule("a deposit belongs to the member who made it", true_owner)
  }
}
