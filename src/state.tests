// These tests break each rule in `State.rules` on purpose. The routes never do, so nothing else
// would notice if a rule were weakened or removed.
import server/attachments
import ./deposit { Document, Status, Submission }
import ./overlap { Overlap }

fn draft() -> Deposit { Deposit { owner: "ann", title: "Teff", author: "Ann" } }

fn submitted(status: Status, shared: Size = 100) -> Deposit {
  Deposit {
    ..draft(),
    word_count: 100,
    document: Document { name: "teff.pdf", file: attachments.fake_file("teff") },
    status,
    submission: Submission { number: 1, at: Moment.epoch() },
    overlap: if status is :checking {
      none
    } else {
      Overlap { words: 100, shared, borrowed: shared }
    },
  }
}

// Returns whether the rules let `user_id` make this edit to a State that has `row` as deposit "1".
fn is_allowed(user_id: Str, row: Deposit, make_edit: fn(edit State)) -> Bool {
  var before = State {}
  before.deposits.insert("1", row)
  before.texts.insert("1", "teff")
  role = if user_id == "librarian" { roles.librarian } else { roles.student }
  var after = copy before, tx = saved_state.fake_tx(user_id, Moment.epoch(), role)
  make_edit(edit after)
  saved_state.run_rules(before, after, edit tx)
  tx.broken_rule is none
}

test "a deposit belongs to the member who made it" {
  who = each("ann", "bo")
  expect is_allowed(who, draft(), state => state.deposits.insert("2", draft())) == (who == "ann")
}

test "only its owner can change a draft or its text" {
  who = each("ann", "bo")
  expect is_allowed(who, draft(), state => state.deposits.remove("1")) == (who == "ann")
  expect is_allowed(who, draft(), state => state.texts.put("1", "barley")) == (who == "ann")
}

test "only a librarian can change the declarations" {
  who = each("ann", "", "librarian")
  is_added = is_allowed(who, draft(), state => state.declarations.insert("1", "my own work"))
  expect is_added == (who == "librarian")
}

test "nobody can change or remove a submitted thesis" {
  (who, row) = (each("ann", "", "librarian"), submitted(:checking))
  document = Document { name: "teff.pdf", file: attachments.fake_file("barley") }
  expect not is_allowed(who, row, state => state.deposits.remove("1"))
  expect not is_allowed(who, row, state => state.deposits.put("1", draft()))
  expect not is_allowed(who, row, state => state.deposits.put("1", Deposit { ..row, document }))
  expect not is_allowed(who, row, state => state.texts.put("1", "barley"))
  expect not is_allowed(who, row, state => state.texts.remove("1"))
}

// Returns whether the rules let `user_id` replace one row with another.
fn may_change(user_id: Str, from: Deposit, to: Deposit) -> Bool {
  is_allowed(user_id, from, state => state.deposits.put("1", to))
}

test "only a librarian can publish a deposit with heavy overlap" {
  (who, from) = (each("ann", "", "librarian"), submitted(each(:checking, :held)))
  expect may_change(who, from, submitted(:published, shared: 15)) == (who == "librarian")
  expect may_change("", from, submitted(:published, shared: 14))
}

test "only heavy overlap holds a deposit" {
  expect may_change("", submitted(:checking), submitted(:held, shared: 15))
  expect not may_change("", submitted(:checking), submitted(:held, shared: 14))
}

test "only a librarian can reject a deposit" {
  (who, from) = (each("ann", "", "librarian"), submitted(each(:held, :published)))
  expect may_change(who, from, submitted(:rejected)) == (who == "librarian")
}

test "a rejection is final" {
  expect not may_change("librarian", submitted(:rejected), submitted(:published))
}
