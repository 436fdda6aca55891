// The routes that list deposits, a page at a time.
import json { Json }
import server/http { IfSignedIn, Request, SignedIn, Staff }
import server/store
import server/verbs { Verbs }
import ./access { Viewer }
import ./deposit { Deposit, Status }
import ./overlap { Finding }
import ./state { database, State }
import ./views { DepositView }

pub fn add_routes(edit router: http.Router<Text>) {
  router.read("GET /theses", list_published)
  router.read("GET /deposits", list_own)
  router.read("GET /reviews", list_held)
  router.read("GET /deposits/:id/versions", list_versions)
}

type PageSize = Int where 1 <= it <= 200

// `from` is the `next` of the page before.
pub data Paging is http.Query { from: Text = "", limit: PageSize = 50 }
data HeldPaging is http.Query { from: Text = "", limit: PageSize = 50, finding: Finding? }

pub data DepositList is Json { deposits: List<DepositView>, next: Text? }

// Each item is the viewer's view of a stored deposit that isn't hidden from them.
spec fn DepositList.is_fit_for(self, state: State, viewer: Viewer) -> Bool {
  every item in @deposits {
    state.deposits.row(item.id) is some(row)
      and not access.is_hidden_from(row, viewer)
      and item.status == row.status
      and (not access.is_outsider(viewer, row)
        or (item.overlap is none and item.decision is none and item.replaces is none))
      and if item.overlap is some(overlap) { overlap.is_fit_for(viewer) }
  }
}

fn DepositList.of(take page: store.Page<DepositView>) -> DepositList {
  DepositList { deposits: page.items, next: page.next }
}

fn view_if_visible(state: State, viewer: Viewer, id: Str, deposit: Deposit) -> DepositView? {
  if viewer.may_see(deposit) { views.of_deposit(state, viewer, id, deposit) } else { none }
}

// The catalog, newest first.
fn list_published(asker: IfSignedIn<Text>, request: Request, paging: Paging) -> DepositList {
  viewer = access.visitor(asker)
  database.read(request, state => published_page(state, viewer, paging))
}

fn published_page(state: State, viewer: Viewer, paging: Paging) -> DepositList {
  claim result.is_fit_for(state, viewer)

  rows = state.deposits.all_by(it => it.catalog).reversed()
  DepositList.of(
    rows.page(paging.from, paging.limit, (id, row) => view_if_visible(state, viewer, id, row))
  )
}

fn list_own(caller: SignedIn<Text>, request: Request, paging: Paging) -> DepositList {
  viewer = access.member(caller)
  database.read(request, state => own_page(state, viewer, caller.id, paging))
}

fn own_page(state: State, viewer: Viewer, owner: Str, paging: Paging) -> DepositList {
  claim result.is_fit_for(state, viewer)

  rows = state.deposits.all_with_key(it => it.owner, owner)
  DepositList.of(
    rows.page(paging.from, paging.limit, (id, row) => view_if_visible(state, viewer, id, row))
  )
}

// The deposits that wait for review, oldest first.
fn list_held(caller: Staff<Text>, request: Request, paging: HeldPaging) -> DepositList {
  viewer = access.member(http.caller_of_staff(caller))
  database.read(request, state => held_page(state, viewer, paging))
}

fn held_page(state: State, viewer: Viewer, paging: HeldPaging) -> DepositList {
  claim result.is_fit_for(state, viewer)

  rows = match paging.finding {
    some(finding) => state.deposits.all_by(it => it.held_as).under(finding.name)
    none => state.deposits.all_by(it => it.status).under(Status.held.name)
  }

  DepositList.of(
    rows.page(paging.from, paging.limit, (id, row) => view_if_visible(state, viewer, id, row))
  )
}

// A thesis's submitted versions, oldest first.
fn list_versions(
  asker: IfSignedIn<Text>,
  request: Request,
  id: Str,
  paging: Paging,
) -> DepositList {
  database.read(request, state => versions_for(state, access.visitor(asker), id, paging))
}

pub fn versions_for(state: State, viewer: Viewer, id: Str, paging: Paging) -> DepositList {
  claim if succeeds { result.is_fit_for(state, viewer) }

  rows = visible_versions(state, viewer, thesis_of(state, viewer, id))
  page_of(rows.map(((version_id, row)) => views.of_deposit(state, viewer, version_id, row)), paging)
}

// A draft belongs to the thesis of the deposit that it replaces.
fn thesis_of(state: State, viewer: Viewer, id: Str) -> Text {
  deposit = access.find(state, viewer, id)
  if deposit.status is :draft and deposit.replaces is some(earlier) {
    return access.find(state, viewer, earlier).thesis(earlier)
  }

  deposit.thesis(id)
}

fn visible_versions(state: State, viewer: Viewer, thesis: Str) -> List<(Text, Deposit)> {
  rows = state.deposits.all_by(it => it.versions).under(thesis).to_list()
  rows.filter(((_, row)) => viewer.may_see(row))
}

// The store's cursor would show the index's key, which names the first version and counts the
// hidden submissions. This one has just the time and the id of the version that comes next.
fn page_of(versions: [DepositView], paging: Paging) -> DepositList {
  rest = versions[start_of(versions, paging.from)..]
  DepositList {
    deposits: copy rest.first_items(paging.limit),
    next: rest.get(paging.limit).map(next => "{submitted_micros(next)}_{next.id}"),
  }
}

// If the cursor's version has been hidden since, its time says where to go on. Anything that isn't
// a cursor gets the first page, as in the other lists.
fn start_of(versions: [DepositView], cursor: Str) -> Size {
  claim result <= versions.size

  (time, id) = cursor.cut('_')
  (some(micros), some(next_id)) = (time.to_int(), id) else return 0
  versions.find_where(version => version.id == next_id)
    else versions.find_where(version => submitted_micros(version) >= micros)
    else versions.size
}

fn submitted_micros(version: DepositView) -> Int {
  (version.submitted_at else panic("only submissions are listed")).micros()
}
