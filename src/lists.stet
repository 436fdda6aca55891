// The routes that list deposits, a page at a time.
import json { Json }
import server/http { IfSignedIn, Request, SignedIn, Staff }
import server/store
import server/verbs { Verbs }
import ./access { Viewer }
import ./deposit { Deposit, Status }
import ./overlap { Finding }
import ./state { database }
import ./views { DepositView }

pub fn add_routes(edit router: http.Router<Text>) {
  router.read("GET /theses", list_published)
  router.read("GET /deposits", list_own)
  router.read("GET /reviews", list_held)
}

type PageSize = Int where 1 <= it <= 200

// `from` is the `next` of the page before.
data Paging is http.Query { from: Text = "", limit: PageSize = 50 }
data HeldPaging is http.Query { from: Text = "", limit: PageSize = 50, finding: Finding? }

data DepositList is Json { deposits: List<DepositView>, next: Text? }

fn DepositList.of(take page: store.Page<DepositView>) -> DepositList {
  DepositList { deposits: page.items, next: page.next }
}

fn view_if_visible(viewer: Viewer, id: Str, deposit: Deposit) -> DepositView? {
  if viewer.may_see(deposit) { views.of_deposit(viewer, id, deposit) } else { none }
}

// The catalog, newest first.
fn list_published(asker: IfSignedIn<Text>, request: Request, paging: Paging) -> DepositList {
  viewer = access.visitor(asker)
  database.read(request, state => {
    rows = state.deposits.all_by(it => it.status).under(Status.published.name).reversed()
    DepositList.of(
      rows.page(paging.from, paging.limit, (id, row) => view_if_visible(viewer, id, row))
    )
  })
}

fn list_own(caller: SignedIn<Text>, request: Request, paging: Paging) -> DepositList {
  viewer = access.member(caller)
  database.read(request, state => {
    rows = state.deposits.all_with_key(it => it.owner, caller.id)
    DepositList.of(
      rows.page(paging.from, paging.limit, (id, row) => view_if_visible(viewer, id, row))
    )
  })
}

// The deposits that wait for review, oldest first.
fn list_held(caller: Staff<Text>, request: Request, paging: HeldPaging) -> DepositList {
  viewer = access.member(http.caller_of_staff(caller))
  database.read(request, state => {
    rows = match paging.finding {
      some(finding) => state.deposits.all_by(it => it.held_as).under(finding.name)
      none => state.deposits.all_by(it => it.status).under(Status.held.name)
    }

    DepositList.of(
      rows.page(paging.from, paging.limit, (id, row) => view_if_visible(viewer, id, row))
    )
  })
}
