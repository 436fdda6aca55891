// The routes that list deposits, a page at a time.
import json { Json }
import server/http { IfSignedIn, Request, SignedIn, Staff }
import server/store
import server/verbs { Verbs }
import ./access { Viewer }
import ./deposit { Deposit, Status, Submission }
import ./overlap { Finding }
import ./search { Query }
import ./state { database, State }
import ./views { DepositView }

pub fn add_routes(edit router: http.Router<Text>) {
  router.read("GET /theses", list_published)
  router.read("GET /deposits", list_own)
  router.read("GET /reviews", list_held)
  router.read("GET /deposits/:id/versions", list_versions)
}

type PageSize = Int where 1 <= it <= 200

// `from` is the `next` of the page before.
pub data Paging is http.Query { from: Text = "", limit: PageSize = 50 }
data HeldPaging is http.Query { from: Text = "", limit: PageSize = 50, finding: Finding? }

type SearchText = Text where it.size <= 1_000, "may have up to 1,000 bytes"
data Search is http.Query { q: SearchText = "" }

pub data DepositList is Json { deposits: List<DepositView>, next: Text? }

// Each item is the viewer's view of a stored deposit that isn't hidden from them.
spec fn DepositList.is_fit_for(self, state: State, viewer: Viewer) -> Bool {
  every item in @deposits {
    state.deposits.row(item.id) is some(row)
      and not access.is_hidden_from(row, viewer)
      and item.is_fit_for(state, viewer, row)
  }
}

spec fn are_open(ids: [Text], state: State, viewer: Viewer) -> Bool {
  every id in ids {
    state.deposits.row(id) is some(row) and not access.is_hidden_from(row, viewer)
  }
}

pub fn DepositList.of(state: State, viewer: Viewer, page: store.Page<Text>) -> DepositList {
  claim if are_open(page.items, state, viewer) { result.is_fit_for(state, viewer) }

  deposits = page.items.map(id => {
    views.of_deposit(state, viewer, id, state.deposits.get(id) else panic("it was just listed"))
  })

  DepositList { deposits, next: page.next }
}

fn if_visible(viewer: Viewer, id: Str, deposit: Deposit) -> Text? {
  if viewer.may_see(deposit) { copy id } else { none }
}

// The catalog, newest first, or the part of it that a search finds.
fn list_published(
  asker: IfSignedIn<Text>,
  request: Request,
  paging: Paging,
  given: Search,
) -> DepositList {
  viewer = access.visitor(asker)
  database.read(request, state => match Query.of(given.q) {
    some(query) => found_page(state, viewer, query, paging)
    none => published_page(state, viewer, paging)
  })
}

fn published_page(state: State, viewer: Viewer, paging: Paging) -> DepositList {
  claim result.is_fit_for(state, viewer)

  rows = state.deposits.all_by(it => it.catalog).reversed()
  page = rows.page(paging.from, paging.limit, (id, row) => if_visible(viewer, id, row))
  DepositList.of(state, viewer, page)
}

fn found_page(state: State, viewer: Viewer, query: Query, paging: Paging) -> DepositList {
  claim result.is_fit_for(state, viewer)
  claim every item in result.deposits { item.status is :published }

  rows = state.deposits.all_by(it => it.catalog).reversed()
  page = rows.page(paging.from, paging.limit, (id, row) => {
    // The index has no other rows, but the proof can't tell that.
    if row.status is :published { if_found(state, viewer, query, id, row) } else { none }
  })

  prove every found in page.items {
    state.deposits.row(found.id) is some(row) and row.status is :published
  }

  prove every found in page.items {
    state.deposits.row(found.id) is some(row)
      and if found.other is some(other) { other.is_shown(state, viewer, row.thesis(found.id)) }
  }

  deposits = page.items.map(found => views.of_found(state, viewer, found.id, found.other?.id))
  DepositList { deposits, next: page.next }
}

// A published deposit that a search lists. If it doesn't match, `other` is the version that does.
data Found { id: Text, other: Version? }

// A thesis is found by any version that the viewer may see. The published one comes first, and then
// the latest.
fn if_found(state: State, viewer: Viewer, query: Query, id: Str, published: Deposit) -> Found? {
  spec thesis = published.thesis(id)
  claim if result is some(found) { found.id == id }
  claim (result is some(found) and found.other is none)
    == query.matches(published.title, published.author)
  claim if result?.other is some(other) {
    other.is_shown(state, viewer, thesis)
      and state.deposits.row(other.id) is some(row)
      and query.matches(row.title, row.author)
  }

  claim every other: Version {
    if other.id != id
        and other.is_shown(state, viewer, thesis)
        and state.deposits.row(other.id) is some(row)
        and query.matches(row.title, row.author) {
      result is some(found)
        and if found.other is some(latest) { other.submission.number <= latest.submission.number }
    }
  }

  if query.matches(published.title, published.author) { return Found { id, other: none } }

  var latest: Version? = none
  versions = visible_versions(state, viewer, published.thesis(id))
  for done, version in versions {
    invariant every other in versions[..done] {
      if other.id != id
          and state.deposits.row(other.id) is some(row)
          and query.matches(row.title, row.author) {
        latest is some(found) and other.submission.number <= found.submission.number
      }
    }

    if version.id == id { continue }
    if latest is some(found) and found.submission.number > version.submission.number { continue }
    row = state.submitted(version.id)
    if query.matches(row.title, row.author) { latest = version }
  }

  Found { id, other: try latest }
}

fn list_own(caller: SignedIn<Text>, request: Request, paging: Paging) -> DepositList {
  viewer = access.member(caller)
  database.read(request, state => own_page(state, viewer, caller.id, paging))
}

fn own_page(state: State, viewer: Viewer, owner: Str, paging: Paging) -> DepositList {
  claim result.is_fit_for(state, viewer)

  rows = state.deposits.all_with_key(it => it.owner, owner)
  page = rows.page(paging.from, paging.limit, (id, row) => if_visible(viewer, id, row))
  DepositList.of(state, viewer, page)
}

// The deposits that wait for review, oldest first.
fn list_held(caller: Staff<Text>, request: Request, paging: HeldPaging) -> DepositList {
  viewer = access.member(http.caller_of_staff(caller))
  database.read(request, state => held_page(state, viewer, paging))
}

fn held_page(state: State, viewer: Viewer, paging: HeldPaging) -> DepositList {
  claim result.is_fit_for(state, viewer)

  rows = match paging.finding {
    some(finding) => state.deposits.all_by(it => it.held_as).under(finding.name)
    none => state.deposits.all_by(it => it.status).under(Status.held.name)
  }

  page = rows.page(paging.from, paging.limit, (id, row) => if_visible(viewer, id, row))
  DepositList.of(state, viewer, page)
}

// A thesis's submitted versions, oldest first.
fn list_versions(
  asker: IfSignedIn<Text>,
  request: Request,
  id: Str,
  paging: Paging,
) -> DepositList {
  database.read(request, state => versions_for(state, access.visitor(asker), id, paging))
}

// privacy.stet proves that this gives nothing away, so put any new logic here and not in the
// handler.
pub fn versions_for(state: State, viewer: Viewer, id: Str, paging: Paging) -> DepositList {
  claim if succeeds { result.is_fit_for(state, viewer) }

  versions = visible_versions(state, viewer, visible_thesis(state, viewer, id))
  DepositList.of(state, viewer, page_of(versions, paging))
}

// Returns the thesis of a deposit, or refuses if the answer would come from one that's hidden.
pub fn visible_thesis(state: State, viewer: Viewer, id: Str) -> Text {
  deposit = access.find(state, viewer, id)
  if deposit.status is :draft and deposit.replaces is some(earlier) {
    // It's the viewer's own, but the proof can't tell that.
    _ = access.find(state, viewer, earlier)
  }

  state.thesis_of(id)
}

pub data Version { id: Text, submission: Submission }

pub spec fn Version.is_shown(self, state: State, viewer: Viewer, thesis: Str) -> Bool {
  state.deposits.row(@id) is some(row)
    and row.submission == @submission
    and row.true_thesis(@id) == thesis
    and not access.is_hidden_from(row, viewer)
}

// They come in the order of their ids.
pub fn visible_versions(state: State, viewer: Viewer, thesis: Str) -> List<Version> {
  claim every version: Version {
    result.has(version) == version.is_shown(state, viewer, thesis)
  }

  claim result.strictly_sorted((a, b) => a.id < b.id)

  rows = state.deposits.all_with_key(it => it.versions, thesis).to_list()
  var versions = List<Version>()
  for done, (id, row) in rows {
    invariant versions.strictly_sorted((a, b) => a.id < b.id)
    invariant every version in versions { version.is_shown(state, viewer, thesis) }
    invariant every version in versions {
      every i in done..rows.size { version.id < rows[i].0 }
    }

    invariant every i in 0..done {
      if rows[i].1.submission is some(submission) and not access.is_hidden_from(rows[i].1, viewer) {
        versions.has(Version { id: rows[i].0, submission })
      }
    }

    if viewer.may_see(row) and row.submission is some(submission) {
      versions.push(Version { id, submission })
    }
  }

  versions
}

// The store's cursor would show the index's key, which names the first version even if that's
// hidden. This one has just the time and the id of the version that comes next.
pub fn page_of(versions: [Version], paging: Paging) -> store.Page<Text> {
  claim every id in result.items { versions.any(version => version.id == id) }

  in_order = versions.sorted_by(version => version.submission.number)
  rest = in_order[start_of(in_order, paging.from)..]
  store.Page {
    items: rest.first_items(paging.limit).map(version => version.id),
    next: rest.get(paging.limit).map(next => "{next.submission.at.micros()}_{next.id}"),
  }
}

// If the cursor's version has been hidden since, its time says where to go on. Anything that isn't
// a cursor gets the first page, as in the other lists.
fn start_of(versions: [Version], cursor: Str) -> Size {
  claim result <= versions.size

  (time, id) = cursor.cut('_')
  (some(micros), some(next_id)) = (time.to_int(), id) else return 0
  versions.find_where(version => version.id == next_id)
    else versions.find_where(version => version.submission.at.micros() >= micros)
    else versions.size
}
