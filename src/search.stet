// Finds the theses in the catalog that match a query, by any version that the reader may see.
import ./access { Viewer }
import ./deposit { Deposit }
import ./history { Version }
import ./lists { DepositList, Paging }
import ./query { Query }
import ./state { State }
import ./views

pub fn page_of_matches(state: State, viewer: Viewer, query: Query, paging: Paging) -> DepositList {
  claim result.is_fit_for(state, viewer)
  claim every item in result.deposits { item.status is :published }

  rows = state.deposits.all_by(it => it.catalog).reversed()
  page = rows.page(paging.from, paging.limit, (id, row) => {
    // The index has no other rows, but the proof can't tell that.
    if row.status is :published { match_thesis(state, viewer, query, id, row) } else { none }
  })

  prove every found in page.items {
    state.deposits.row(found.id) is some(row) and row.status is :published
  }

  prove every found in page.items {
    state.deposits.row(found.id) is some(row)
      and if found.other is some(other) { other.is_shown(state, viewer, row.thesis(found.id)) }
  }

  deposits = page.items.map(found => views.of_found(state, viewer, found.id, found.other?.id))
  DepositList { deposits, next: page.next }
}

// A published deposit that a search lists. If it doesn't match, `other` is the version that does.
data Found { id: Text, other: Version? }

// A thesis is found by any version that the viewer may see. The published one comes first, and then
// the latest.
fn match_thesis(state: State, viewer: Viewer, query: Query, id: Str, published: Deposit) -> Found? {
  spec thesis = published.thesis(id)
  claim if result is some(found) { found.id == id }
  claim (result is some(found) and found.other is none)
    == query.matches(published.title, published.author)
  claim if result?.other is some(other) {
    other.is_shown(state, viewer, thesis)
      and state.deposits.row(other.id) is some(row)
      and query.matches(row.title, row.author)
  }

  claim every other: Version {
    if other.id != id
        and other.is_shown(state, viewer, thesis)
        and state.deposits.row(other.id) is some(row)
        and query.matches(row.title, row.author) {
      result is some(found)
        and if found.other is some(latest) { other.submission.number <= latest.submission.number }
    }
  }

  if query.matches(published.title, published.author) { return Found { id, other: none } }

  var latest: Version? = none
  versions = history.visible_versions(state, viewer, published.thesis(id))
  for done, version in versions {
    invariant every other in versions[..done] {
      if other.id != id
          and state.deposits.row(other.id) is some(row)
          and query.matches(row.title, row.author) {
        latest is some(found) and other.submission.number <= found.submission.number
      }
    }

    if version.id == id { continue }
    if latest is some(found) and found.submission.number > version.submission.number { continue }
    row = state.submitted(version.id)
    if query.matches(row.title, row.author) { latest = version }
  }

  Found { id, other: try latest }
}
