// These tests break each rule in `State.rules` on purpose. The routes never do, so nothing else
// would notice if a rule were weakened or removed.

test "a deposit belongs to the member who made it" {
  var after = State {}, tx = saved_state.fake_tx(each("ann", "bo"), Moment.epoch())
  after.deposits.insert("1", Deposit { owner: "ann", title: "Teff", author: "Ann" })
  saved_state.run_rules(State {}, after, edit tx)
  expect (tx.broken_rule is none) == (tx.user_id == "ann")
}
