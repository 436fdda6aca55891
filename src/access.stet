// Who may do what. Handlers find deposits through these functions, and don't test the caller
// themselves.
import error
import server/http
import server/saved_state { Tx }
import ./deposit { Deposit }
import ./roles
import ./state { State }

// Who is asking. A guest has no id.
pub check Viewer { id: Text? }

pub fn visitor(asker: http.IfSignedIn<Text>) -> Viewer {
  Viewer { id: asker.caller.map(caller => copy caller.id) }
}

// Who a change is for.
pub fn writer(tx: Tx) -> Viewer { Viewer { id: tx.user_id } }

pub fn Viewer.may_see(self, deposit: Deposit) -> Bool {
  deposit.status is :published or @id == deposit.owner
}

// A deposit that the viewer may not see gets 404, as if it didn't exist.
pub fn find(state: State, viewer: Viewer, id: Str) -> Deposit {
  deposit = error.found(state.deposits.get(id))
  if not viewer.may_see(deposit) { fail error.not_found() }
  deposit
}

// Returns a draft that the change may edit.
pub fn own_draft(state: State, tx: Tx, id: Str) -> Deposit {
  deposit = find(state, writer(tx), id)
  if deposit.status is not :draft {
    fail error.conflict("It has been submitted, so it can't be changed.", code: "submitted")
  }

  deposit
}

pub fn require_librarian(tx: Tx) {
  if tx.role < roles.librarian { fail error.forbidden() }
}

pub fn require_head_librarian(tx: Tx) {
  if tx.role < roles.head_librarian { fail error.forbidden() }
}

// Librarians may deposit the back catalog, so they have no quota.
pub fn has_quota(tx: Tx) -> Bool { tx.role < roles.librarian }
