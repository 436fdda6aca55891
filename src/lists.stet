// The routes that list deposits, a page at a time.
import json { Json }
import server/http { IfSignedIn, Request, SignedIn, Staff }
import server/store
import server/verbs { Verbs }
import ./access { Viewer }
import ./deposit { Deposit, Status }
import ./overlap { Finding }
import ./state { database, State }
import ./views { DepositView }

pub fn add_routes(edit router: http.Router<Text>) {
  router.read("GET /theses", list_published)
  router.read("GET /deposits", list_own)
  router.read("GET /reviews", list_held)
}

type PageSize = Int where 1 <= it <= 200

// `from` is the `next` of the page before.
data Paging is http.Query { from: Text = "", limit: PageSize = 50 }
data HeldPaging is http.Query { from: Text = "", limit: PageSize = 50, finding: Finding? }

data DepositList is Json { deposits: List<DepositView>, next: Text? }

// Each item is the viewer's view of a stored deposit that isn't hidden from them.
spec fn DepositList.is_fit_for(self, state: State, viewer: Viewer) -> Bool {
  every item in @deposits {
    state.deposits.row(item.id) is some(row)
      and not access.is_hidden_from(row, viewer)
      and item.status == row.status
      and (not access.is_outsider(viewer, row)
        or (item.overlap is none and item.decision is none and item.replaces is none))
      and if item.overlap is some(overlap) { overlap.is_fit_for(viewer) }
  }
}

fn DepositList.of(take page: store.Page<DepositView>) -> DepositList {
  DepositList { deposits: page.items, next: page.next }
}

fn view_if_visible(state: State, viewer: Viewer, id: Str, deposit: Deposit) -> DepositView? {
  if viewer.may_see(deposit) { views.of_deposit(state, viewer, id, deposit) } else { none }
}

// The catalog, newest first.
fn list_published(asker: IfSignedIn<Text>, request: Request, paging: Paging) -> DepositList {
  viewer = access.visitor(asker)
  database.read(request, state => published_page(state, viewer, paging))
}

fn published_page(state: State, viewer: Viewer, paging: Paging) -> DepositList {
  claim result.is_fit_for(state, viewer)

  rows = state.deposits.all_by(it => it.catalog).reversed()
  DepositList.of(
    rows.page(paging.from, paging.limit, (id, row) => view_if_visible(state, viewer, id, row))
  )
}

fn list_own(caller: SignedIn<Text>, request: Request, paging: Paging) -> DepositList {
  viewer = access.member(caller)
  database.read(request, state => own_page(state, viewer, caller.id, paging))
}

fn own_page(state: State, viewer: Viewer, owner: Str, paging: Paging) -> DepositList {
  claim result.is_fit_for(state, viewer)

  rows = state.deposits.all_with_key(it => it.owner, owner)
  DepositList.of(
    rows.page(paging.from, paging.limit, (id, row) => view_if_visible(state, viewer, id, row))
  )
}

// The deposits that wait for review, oldest first.
fn list_held(caller: Staff<Text>, request: Request, paging: HeldPaging) -> DepositList {
  viewer = access.member(http.caller_of_staff(caller))
  database.read(request, state => held_page(state, viewer, paging))
}

fn held_page(state: State, viewer: Viewer, paging: HeldPaging) -> DepositList {
  claim result.is_fit_for(state, viewer)

  rows = match paging.finding {
    some(finding) => state.deposits.all_by(it => it.held_as).under(finding.name)
    none => state.deposits.all_by(it => it.status).under(Status.held.name)
  }

  DepositList.of(
    rows.page(paging.from, paging.limit, (id, row) => view_if_visible(state, viewer, id, row))
  )
}
