// The route that lists a thesis's submitted versions, oldest first.
import server/http { IfSignedIn, Request }
import server/store
import server/verbs { Verbs }
import ./access { Viewer }
import ./deposit { Submission }
import ./lists { DepositList, Paging }
import ./state { database, State }

pub fn add_routes(edit router: http.Router<Text>) {
  router.read("GET /deposits/:id/versions", list_versions)
}

fn list_versions(
  asker: IfSignedIn<Text>,
  request: Request,
  id: Str,
  paging: Paging,
) -> DepositList {
  database.read(request, state => versions_for(state, access.visitor(asker), id, paging))
}

// privacy.stet proves that this gives nothing away, so put any new logic here and not in the
// handler.
pub fn versions_for(state: State, viewer: Viewer, id: Str, paging: Paging) -> DepositList {
  claim if succeeds { result.is_fit_for(state, viewer) }

  versions = visible_versions(state, viewer, visible_thesis(state, viewer, id))
  DepositList.of(state, viewer, page_of_versions(versions, paging))
}

// Returns the thesis of a deposit, or refuses if the answer would come from one that's hidden.
pub fn visible_thesis(state: State, viewer: Viewer, id: Str) -> Text {
  deposit = access.find(state, viewer, id)
  if deposit.status is :draft and deposit.replaces is some(earlier) {
    // It's the viewer's own, but the proof can't tell that.
    _ = access.find(state, viewer, earlier)
  }

  state.thesis_of(id)
}

pub data Version { id: Text, submission: Submission }

pub spec fn Version.is_shown(self, state: State, viewer: Viewer, thesis: Str) -> Bool {
  state.deposits.row(@id) is some(row)
    and row.submission == @submission
    and row.true_thesis(@id) == thesis
    and not access.is_hidden_from(row, viewer)
}

// They come in the order of their ids.
pub fn visible_versions(state: State, viewer: Viewer, thesis: Str) -> List<Version> {
  claim every version: Version {
    result.has(version) == version.is_shown(state, viewer, thesis)
  }

  claim result.strictly_sorted((a, b) => a.id < b.id)

  rows = state.deposits.all_with_key(it => it.versions, thesis).to_list()
  var versions = List<Version>()
  for done, (id, row) in rows {
    invariant versions.strictly_sorted((a, b) => a.id < b.id)
    invariant every version in versions { version.is_shown(state, viewer, thesis) }
    invariant every version in versions {
      every i in done..rows.size { version.id < rows[i].0 }
    }

    invariant every i in 0..done {
      if rows[i].1.submission is some(submission) and not access.is_hidden_from(rows[i].1, viewer) {
        versions.has(Version { id: rows[i].0, submission })
      }
    }

    if viewer.may_see(row) and row.submission is some(submission) {
      versions.push(Version { id, submission })
    }
  }

  versions
}

// The store's cursor would show the index's key, which is the thesis's id, and that may be a hidden
// deposit's. This one has just the time and the id of the version that comes next.
pub fn page_of_versions(versions: [Version], paging: Paging) -> store.Page<Text> {
  claim every id in result.items { versions.any(version => version.id == id) }

  in_order = versions.sorted_by(version => version.submission.number)
  rest = in_order[position_of_cursor(in_order, paging.from)..]
  store.Page {
    items: rest.first_items(paging.limit).map(version => version.id),
    next: rest.get(paging.limit).map(next => "{next.submission.at.micros()}_{next.id}"),
  }
}

// If the cursor's version has been hidden since, its time says where to go on. Anything that isn't
// a cursor gets the first page, as in the other lists.
fn position_of_cursor(versions: [Version], cursor: Str) -> Size {
  claim result <= versions.size

  (time, id) = cursor.cut('_')
  (some(micros), some(next_id)) = (time.to_int(), id) else return 0
  versions.find_where(version => version.id == next_id)
    else versions.find_where(version => version.submission.at.micros() >= micros)
    else versions.size
}
