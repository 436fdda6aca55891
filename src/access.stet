// Who may do what. Handlers find deposits through these functions, and don't test the caller
// themselves.
import error
import server/http
import server/saved_state { Tx }
import ./deposit { Deposit }
import ./report { Report }
import ./roles
import ./state { State }

// Who is asking. A guest has no id.
pub check Viewer { id: Text?, role: Int }

pub fn visitor(asker: http.IfSignedIn<Text>) -> Viewer {
  caller = asker.caller else return Viewer { id: none, role: roles.student }
  Viewer { id: caller.id, role: caller.role }
}

pub fn member(caller: http.SignedIn<Text>) -> Viewer { Viewer { id: caller.id, role: caller.role } }

// Who a change is for.
pub fn writer(tx: Tx) -> Viewer { Viewer { id: tx.user_id, role: tx.role } }

// The claims about privacy are in these terms. They don't call `may_inspect` or `may_see`, so that
// a slip in those can't change the rule too.
pub spec fn is_outsider(viewer: Viewer, deposit: Deposit) -> Bool {
  viewer.id != deposit.owner and (not viewer.is_librarian() or deposit.status is :draft)
}

pub spec fn Viewer.is_librarian(self) -> Bool { @role >= roles.librarian }

pub spec fn is_hidden_from(deposit: Deposit, viewer: Viewer) -> Bool {
  deposit.status is not :published | :replaced and is_outsider(viewer, deposit)
}

// Whether the viewer may see how a deposit's check went.
pub fn Viewer.may_inspect(self, deposit: Deposit) -> Bool {
  @id == deposit.owner or (@role >= roles.librarian and deposit.status is not :draft)
}

pub fn Viewer.may_see(self, deposit: Deposit) -> Bool {
  deposit.is_public() or @may_inspect(deposit)
}

// Whether the viewer may see a report's exact totals. They take in hidden sources, so they would
// tell a student which of their guesses at a hidden text was right.
pub fn Viewer.may_see_totals(self) -> Bool { @role >= roles.librarian }

// A deposit that the viewer may not see gets 404, as if it didn't exist.
pub fn find(state: State, viewer: Viewer, id: Str) -> Deposit {
  claim succeeds == (state.deposits.row(id) is some(row) and not is_hidden_from(row, viewer))
  claim if succeeds { state.deposits.row(id) == result }

  deposit = error.found(state.deposits.get(id))
  if not viewer.may_see(deposit) { fail error.not_found() }
  deposit
}

pub fn find_report(state: State, viewer: Viewer, id: Str) -> (Deposit, Report) {
  claim succeeds
    == (state.deposits.row(id) is some(row)
      and not is_outsider(viewer, row)
      and state.reports.row(id) is not none)
  claim if succeeds {
    state.deposits.row(id) == result.0 and state.reports.row(id) == result.1
  }

  deposit = find(state, viewer, id)
  if not viewer.may_inspect(deposit) { fail error.forbidden() }
  report = state.reports.get(id)
    else fail error.conflict("It hasn't been checked yet.", code: "not_checked")
  (deposit, report)
}

fn own_deposit(state: State, tx: Tx, id: Str) -> Deposit {
  deposit = find(state, writer(tx), id)
  if deposit.owner != tx.user_id { fail error.forbidden() }
  deposit
}

// Returns a draft that the change may edit.
pub fn own_draft(state: State, tx: Tx, id: Str) -> Deposit {
  deposit = own_deposit(state, tx, id)
  if deposit.status is not :draft {
    fail error.conflict("It has been submitted, so it can't be changed.", code: "submitted")
  }

  deposit
}

// Refuses a new draft, unless the deposit that it replaces is one of its owner's submissions.
pub fn require_own_submission(state: State, tx: Tx, id: Str) {
  if own_deposit(state, tx, id).status is :draft {
    fail error.conflict("A draft can't be replaced.", code: "not_submitted")
  }
}

// Returns a deposit that the change may approve, reject or return.
pub fn for_decision(state: State, tx: Tx, id: Str) -> Deposit {
  require_librarian(tx)
  find(state, writer(tx), id)
}

pub fn require_librarian(tx: Tx) {
  if tx.role < roles.librarian { fail error.forbidden() }
}

pub fn require_head_librarian(tx: Tx) {
  if tx.role < roles.head_librarian { fail error.forbidden() }
}

// Librarians may deposit the back catalog, so what they send may be anyone's work, and they have no
// quota.
pub fn deposits_for_others(tx: Tx) -> Bool { tx.role >= roles.librarian }

pub fn has_quota(tx: Tx) -> Bool { not deposits_for_others(tx) }
