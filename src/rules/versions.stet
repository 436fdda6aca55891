// The rules on the versions of a thesis.
part of state

// Deposits become versions of one thesis only as their owner or a librarian says, and stay so.
fn keep_links(before: State, after: State, edit tx: Tx) {
  State { deposits, .. } = after

  links = deposits.all_changes(before.deposits, (_, old_row, new_row) => {
    now = new_row else return true
    if now.replaces == old_row?.replaces { return true }
    earlier = before.deposits.get(now.replaces else return false) else return false
    was = old_row else return earlier.owner == tx.user_id and earlier.status is not :draft
    is_approval = is_by_librarian(tx) and was.status is :held and now.status is :published
    is_approval and was.replaces is none and earlier.status is :published
  })

  kept_links = tx.keeps_rule("a deposit is linked once, by its owner or at its approval", links)
  proved require kept_links

  // A deposit joins a thesis as it's submitted, or as its approval gives it `replaces`.
  theses = deposits.all_changes(before.deposits, (_, old_row, new_row) => {
    now = new_row else return true
    is_submitted = old_row?.submission is none and now.submission is not none
    is_linked = old_row is some(was) and now.replaces != was.replaces
    if not (is_submitted or is_linked) { return true }
    earlier = now.replaces else return now.joined_thesis is none
    before.deposits.get(earlier) is some(row) and now.joined_thesis == row.thesis(earlier)
  })

  kept_theses = tx.keeps_rule("a version joins the thesis of the one that it replaces", theses)
  proved require kept_theses

  // Once it's submitted, it changes its thesis only by a link, which takes the whole thesis.
  moves = deposits.all_changes(before.deposits, (id, old_row, new_row) => {
    (some(was), some(now)) = (old_row, new_row) else return true
    was.status is :draft
      or now.joined_thesis == was.joined_thesis
      or (is_by_librarian(tx)
        and not was.is_public()
        and before.published_version(now.thesis(id)) is not none)
  })

  kept_moves = tx.keeps_rule(
    "only a librarian moves a version, if it's hidden, to a thesis in the catalog",
    moves,
  )
  proved require kept_moves

  together = deposits.all_changes(before.deposits, (id, old_row, new_row) => {
    (some(was), some(now)) = (old_row, new_row) else return true
    was.status is :draft
      or now.thesis(id) == was.thesis(id)
      or deposits.count_by(it => it.versions, was.thesis(id)) == 0
  })

  tx.guard_rule("a thesis's versions move together", together)
}

// The catalog has one version of each public thesis, and librarians choose which.
fn keep_catalog(before: State, after: State, edit tx: Tx) {
  State { deposits, .. } = after

  public = deposits.all_old_rows(before.deposits, row => not row.is_public() or is_by_librarian(tx))
  kept_public = tx.keeps_rule("only a librarian can change a public version", public)
  proved require kept_public

  in_catalog = deposits.all_changes(before.deposits, (id, _, new_row) => {
    thesis = (new_row else return true).thesis(id)
    deposits.count_by(it => it.published, thesis) == 1
      or deposits.count_by(it => it.published, thesis)
          + deposits.count_by(it => it.replaced, thesis)
        == 0
  })

  tx.guard_rule("a thesis with a public version has exactly one in the catalog", in_catalog)
}

// If any version of a thesis is public, exactly one is in the catalog.
spec fn State.has_one_in_catalog(self) -> Bool {
  (every id: Text, other: Text {
    if @deposits.row(id) is some(row)
        and row.status is :published
        and @is_published_in(other, row.true_thesis(id)) {
      other == id
    }
  })
    and every id: Text {
      if @deposits.row(id) is some(row) and row.status is :replaced {
        any other: Text { @is_published_in(other, row.true_thesis(id)) }
      }
    }
}

// Nothing joins a thesis while the deposit that began it is undecided, so a check can publish that
// one without looking for other versions. A draft replaces one of its owner's submissions.
spec fn State.has_sound_links(self) -> Bool {
  every id: Text {
    if @deposits.row(id) is some(row) {
      (if row.joined_thesis is some(thesis) {
        @deposits.row(thesis) is some(founder) and founder.status is not :draft | :checking | :held
      })
        and if row.status is :draft and row.replaces is some(named) {
          @deposits.row(named) is some(earlier)
            and earlier.status is not :draft
            and earlier.owner == row.owner
        }
    }
  }
}

// A submission is a version of the same thesis as the one that it replaces, so a link leaves none
// behind.
spec fn State.has_whole_theses(self) -> Bool {
  every id: Text {
    if @deposits.row(id) is some(row) and row.status is not :draft and row.replaces is some(named) {
      @is_version_in(named, row.true_thesis(id))
    }
  }
}

// This covers a new server, and data from before there were versions.
pub proof fn unlinked_state_is_valid(state: State) {
  require every id: Text {
    if state.deposits.row(id) is some(row) {
      row.replaces is none and row.joined_thesis is none and row.status is not :replaced
    }
  }

  claim state.has_sound_links() and state.has_one_in_catalog() and state.has_whole_theses()
}
