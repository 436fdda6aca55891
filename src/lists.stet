// The routes that list deposits, a page at a time.
import json { Json }
import server/http { IfSignedIn, Request, SignedIn, Staff }
import server/store
import server/verbs { Verbs }
import ./access { Viewer }
import ./deposit { Deposit, Status }
import ./overlap { Finding }
import ./state { database, State }
import ./views { DepositView }

pub fn add_routes(edit router: http.Router<Text>) {
  router.read("GET /theses", list_published)
  router.read("GET /deposits", list_own)
  router.read("GET /reviews", list_held)
  router.read("GET /deposits/:id/versions", list_versions)
}

type PageSize = Int where 1 <= it <= 200

// `from` is the `next` of the page before.
pub data Paging is http.Query { from: Text = "", limit: PageSize = 50 }
data HeldPaging is http.Query { from: Text = "", limit: PageSize = 50, finding: Finding? }

pub data DepositList is Json { deposits: List<DepositView>, next: Text? }

// Each item is the viewer's view of a stored deposit that isn't hidden from them.
spec fn DepositList.is_fit_for(self, state: State, viewer: Viewer) -> Bool {
  every item in @deposits {
    state.deposits.row(item.id) is some(row)
      and not access.is_hidden_from(row, viewer)
      and item.is_fit_for(state, viewer, row)
  }
}

// A deposit, and its id.
type Row = (Text, Deposit)

spec fn are_open(rows: [Row], state: State, viewer: Viewer) -> Bool {
  every (id, row) in rows {
    state.deposits.row(id) == row and not access.is_hidden_from(row, viewer)
  }
}

fn DepositList.of(state: State, viewer: Viewer, page: store.Page<Row>) -> DepositList {
  claim if are_open(page.items, state, viewer) { result.is_fit_for(state, viewer) }

  deposits = page.items.map(((id, row)) => views.of_deposit(state, viewer, id, row))
  DepositList { deposits, next: page.next }
}

fn if_visible(viewer: Viewer, id: Str, deposit: Deposit) -> Row? {
  if viewer.may_see(deposit) { (id, deposit) } else { none }
}

// The catalog, newest first.
fn list_published(asker: IfSignedIn<Text>, request: Request, paging: Paging) -> DepositList {
  viewer = access.visitor(asker)
  database.read(request, state => published_page(state, viewer, paging))
}

fn published_page(state: State, viewer: Viewer, paging: Paging) -> DepositList {
  claim result.is_fit_for(state, viewer)

  rows = state.deposits.all_by(it => it.catalog).reversed()
  page = rows.page(paging.from, paging.limit, (id, row) => if_visible(viewer, id, row))
  DepositList.of(state, viewer, page)
}

fn list_own(caller: SignedIn<Text>, request: Request, paging: Paging) -> DepositList {
  viewer = access.member(caller)
  database.read(request, state => own_page(state, viewer, caller.id, paging))
}

fn own_page(state: State, viewer: Viewer, owner: Str, paging: Paging) -> DepositList {
  claim result.is_fit_for(state, viewer)

  rows = state.deposits.all_with_key(it => it.owner, owner)
  page = rows.page(paging.from, paging.limit, (id, row) => if_visible(viewer, id, row))
  DepositList.of(state, viewer, page)
}

// The deposits that wait for review, oldest first.
fn list_held(caller: Staff<Text>, request: Request, paging: HeldPaging) -> DepositList {
  viewer = access.member(http.caller_of_staff(caller))
  database.read(request, state => held_page(state, viewer, paging))
}

fn held_page(state: State, viewer: Viewer, paging: HeldPaging) -> DepositList {
  claim result.is_fit_for(state, viewer)

  rows = match paging.finding {
    some(finding) => state.deposits.all_by(it => it.held_as).under(finding.name)
    none => state.deposits.all_by(it => it.status).under(Status.held.name)
  }

  page = rows.page(paging.from, paging.limit, (id, row) => if_visible(viewer, id, row))
  DepositList.of(state, viewer, page)
}

// A thesis's submitted versions, oldest first.
fn list_versions(
  asker: IfSignedIn<Text>,
  request: Request,
  id: Str,
  paging: Paging,
) -> DepositList {
  database.read(request, state => versions_for(state, access.visitor(asker), id, paging))
}

pub fn versions_for(state: State, viewer: Viewer, id: Str, paging: Paging) -> DepositList {
  claim if succeeds { result.is_fit_for(state, viewer) }

  rows = visible_versions(state, viewer, thesis_of(state, viewer, id))
  DepositList.of(state, viewer, page_of(rows, paging))
}

// A draft belongs to the thesis of the deposit that it replaces.
fn thesis_of(state: State, viewer: Viewer, id: Str) -> Text {
  deposit = access.find(state, viewer, id)
  if deposit.status is :draft and deposit.replaces is some(earlier) {
    return access.find(state, viewer, earlier).thesis(earlier)
  }

  deposit.thesis(id)
}

fn visible_versions(state: State, viewer: Viewer, thesis: Str) -> List<Row> {
  rows = state.deposits.all_by(it => it.versions).under(thesis).to_list()
  rows.filter(((_, row)) => viewer.may_see(row))
}

// The store's cursor would show the index's key, which names the first version and counts the
// hidden submissions. This one has just the time and the id of the version that comes next.
fn page_of(versions: [Row], paging: Paging) -> store.Page<Row> {
  rest = versions[start_of(versions, paging.from)..]
  store.Page {
    items: copy rest.first_items(paging.limit),
    next: rest.get(paging.limit).map(((id, row)) => "{submitted_micros(row)}_{id}"),
  }
}

// If the cursor's version has been hidden since, its time says where to go on. Anything that isn't
// a cursor gets the first page, as in the other lists.
fn start_of(versions: [Row], cursor: Str) -> Size {
  claim result <= versions.size

  (time, id) = cursor.cut('_')
  (some(micros), some(next_id)) = (time.to_int(), id) else return 0
  versions.find_where(version => version.0 == next_id)
    else versions.find_where(version => submitted_micros(version.1) >= micros)
    else versions.size
}

fn submitted_micros(version: Deposit) -> Int {
  (version.submission?.at else panic("only submissions are listed")).micros()
}
