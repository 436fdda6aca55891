// The routes that list the catalog, a member's deposits and the review queue, a page at a time.
import json { Json }
import server/http { IfSignedIn, Request, SignedIn, Staff }
import server/store
import server/verbs { Verbs }
import ./access { Viewer }
import ./deposit { Deposit, Status }
import ./overlap { Finding }
import ./query { Query }
import ./search
import ./state { database, State }
import ./views { DepositView }

pub fn add_routes(edit router: http.Router<Text>) {
  router.read("GET /theses", list_published)
  router.read("GET /deposits", list_own)
  router.read("GET /reviews", list_held)
}

type PageSize = Int where 1 <= it <= 200

// `from` is the `next` of the page before.
pub data Paging is http.Query { from: Text = "", limit: PageSize = 50 }
data HeldPaging is http.Query { from: Text = "", limit: PageSize = 50, finding: Finding? }

type SearchText = Text where it.size <= 1_000, "may have up to 1,000 bytes"
data Search is http.Query { q: SearchText = "" }

pub data DepositList is Json { deposits: List<DepositView>, next: Text? }

// Each item is the viewer's view of a stored deposit that isn't hidden from them.
pub spec fn DepositList.is_fit_for(self, state: State, viewer: Viewer) -> Bool {
  every item in @deposits {
    state.deposits.row(item.id) is some(row)
      and not access.is_hidden_from(row, viewer)
      and item.is_fit_for(state, viewer, row)
  }
}

spec fn are_open(ids: [Text], state: State, viewer: Viewer) -> Bool {
  every id in ids {
    state.deposits.row(id) is some(row) and not access.is_hidden_from(row, viewer)
  }
}

pub fn DepositList.of(state: State, viewer: Viewer, page: store.Page<Text>) -> DepositList {
  claim if are_open(page.items, state, viewer) { result.is_fit_for(state, viewer) }

  deposits = page.items.map(id => {
    views.of_deposit(state, viewer, id, state.deposits.get(id) else panic("it was just listed"))
  })

  DepositList { deposits, next: page.next }
}

fn if_visible(viewer: Viewer, id: Str, deposit: Deposit) -> Text? {
  if viewer.may_see(deposit) { copy id } else { none }
}

// The catalog, newest first, or the part of it that a search finds.
fn list_published(
  asker: IfSignedIn<Text>,
  request: Request,
  paging: Paging,
  given: Search,
) -> DepositList {
  viewer = access.visitor(asker)
  database.read(request, state => match Query.of(given.q) {
    some(query) => search.page_of_matches(state, viewer, query, paging)
    none => published_page(state, viewer, paging)
  })
}

fn published_page(state: State, viewer: Viewer, paging: Paging) -> DepositList {
  claim result.is_fit_for(state, viewer)

  rows = state.deposits.all_by(it => it.catalog).reversed()
  page = rows.page(paging.from, paging.limit, (id, row) => if_visible(viewer, id, row))
  DepositList.of(state, viewer, page)
}

fn list_own(caller: SignedIn<Text>, request: Request, paging: Paging) -> DepositList {
  viewer = access.member(caller)
  database.read(request, state => own_page(state, viewer, caller.id, paging))
}

fn own_page(state: State, viewer: Viewer, owner: Str, paging: Paging) -> DepositList {
  claim result.is_fit_for(state, viewer)

  rows = state.deposits.all_with_key(it => it.owner, owner)
  page = rows.page(paging.from, paging.limit, (id, row) => if_visible(viewer, id, row))
  DepositList.of(state, viewer, page)
}

// The deposits that wait for review, oldest first.
fn list_held(caller: Staff<Text>, request: Request, paging: HeldPaging) -> DepositList {
  viewer = access.member(http.caller_of_staff(caller))
  database.read(request, state => held_page(state, viewer, paging))
}

fn held_page(state: State, viewer: Viewer, paging: HeldPaging) -> DepositList {
  claim result.is_fit_for(state, viewer)

  rows = match paging.finding {
    some(finding) => state.deposits.all_by(it => it.held_as).under(finding.name)
    none => state.deposits.all_by(it => it.status).under(Status.held.name)
  }

  page = rows.page(paging.from, paging.limit, (id, row) => if_visible(viewer, id, row))
  DepositList.of(state, viewer, page)
}
