// The stored data, and the rules that every change to it has to follow.
import server/saved_state { Tx }
import server/store
import ./deposit { Deposit, Status, Submission }
import ./report { Report }
import ./roles
import ./screening

// It may have no word, if it was saved under other rules for words. Then it marks nothing.
pub type Declaration = Text where it.size <= 10_000

pub data DepositIndexes {
  owner: store.Index<Text>,
  number: store.Index<Int>,
  status: store.Index<(Text, Int)>,   // by status, and then by number
  held_as: store.Index<(Text, Int)>,  // the held deposits by finding, and then by number
  // The published deposits, by when they were submitted. A page's cursor has its index key, so a
  // number here would let anyone count the hidden submissions.
  catalog: store.Index<Moment>,
  pending: store.Index<(Text, Text)>,  // the undecided deposits by thesis, and then by owner
  versions: store.Index<Text>,         // These three are by thesis.
  published: store.Index<Text>,
  replaced: store.Index<Text>,
}

pub DepositIndexes is store.Indexes<Text, Deposit> {
  fn add_keys(edit self, id: Text, deposit: Deposit) {
    @owner.add(deposit.owner)
    Submission { number, at, .. } = deposit.submission else return
    @number.add_unique(number)
    @status.add((deposit.status.name, number))
    if deposit.status is :published { @catalog.add(at) }
    if deposit.status is :held and deposit.overlap is some(overlap) {
      @held_as.add((overlap.finding().name, number))
    }

    thesis = deposit.thesis(id)
    @versions.add(thesis)
    if deposit.is_undecided() { @pending.add((thesis, deposit.owner)) }
    if deposit.status is :published { @published.add_unique(thesis) }
    if deposit.status is :replaced { @replaced.add(thesis) }
  }
}

// The member whom the settings last named. server/members can't say whether a password is theirs,
// so this has another hash of it, by which a start tells whether it has changed.
pub data Head { id: Text, password_hash: Text }

pub type State {
  pub deposits: store.Table<Text, Deposit, store.InMemory, DepositIndexes> = store.Table(),
  pub texts: store.Table<Text, Text, store.OnDisk> = store.Table(),      // by deposit
  pub reports: store.Table<Text, Report, store.OnDisk> = store.Table(),  // by deposit
  pub declarations: store.Table<Text, Declaration> = store.Table(),
  pub last_submitted: Int = 0,  // the number of the latest submission
  // Where a run of words first stands in a submission, by the run's hash and that one's number.
  pub runs: store.Table<(u64, Int), Size, store.OnDisk> = store.Table(),
  pub last_indexed: Int = 0,  // The submissions up to this number have all their runs there.
  pub head: Head? = none,
}

// The index depends on the rules for words. To change those, save its two fields under new names,
// and remove the old ones. It then starts empty, and a check indexes all that came before it.
pub State is store.Tables {
  runs as "runs_2"
  last_indexed as "last_indexed_2"
  removed = ["runs", "last_indexed"]
}

// The deposit that a report, a job or a later version names.
pub fn State.submitted(self, id: Str) -> Deposit {
  @deposits.get(id) else panic("submissions are kept")
}

pub spec fn State.is_published_in(self, id: Str, thesis: Str) -> Bool {
  @deposits.row(id) is some(row)
    and row.status is :published
    and (row.first_version else id) == thesis
}

// Returns the version of the thesis that's in the catalog, and its id.
pub fn State.published_version(self, thesis: Str) -> (Text, Deposit)? {
  claim if result is some((id, row)) { @deposits.row(id) == row and @is_published_in(id, thesis) }
  claim every id: Text {
    if @is_published_in(id, thesis) { result is some(found) and found.0 == id }
  }

  @deposits.find(it => it.published, thesis)
}

pub spec fn State.is_version_in(self, id: Str, thesis: Str) -> Bool {
  @deposits.row(id) is some(row)
    and row.status is not :draft
    and (row.first_version else id) == thesis
}

pub fn State.has_public_version(self, thesis: Str) -> Bool {
  claim result == any id: Text {
    @is_version_in(id, thesis) and @deposits.row(id) is some(row) and row.is_public()
  }

  @deposits.all_with_key(it => it.versions, thesis).values().any(row => row.is_public())
}

pub fn State.has_pending_version(self, thesis: Str, owner: Str) -> Bool {
  @deposits.count_by(it => it.pending, (thesis, owner)) > 0
}

// Whether the deposit is in the index, with every submission before it.
pub fn State.has_indexed(self, deposit: Deposit) -> Bool {
  deposit.submission is some(submission) and submission.number <= @last_indexed
}

fn State.is_undecided(self, id: Str) -> Bool {
  @deposits.get(id) is some(row) and row.is_undecided()
}

// If any version of a thesis is public, exactly one is in the catalog.
spec fn State.has_one_in_catalog(self) -> Bool {
  (every id: Text, other: Text {
    if @deposits.row(id) is some(row)
        and row.status is :published
        and @is_published_in(other, row.first_version else id) {
      other == id
    }
  })
    and every id: Text {
      if @deposits.row(id) is some(row) and row.status is :replaced {
        any other: Text { @is_published_in(other, row.first_version else id) }
      }
    }
}

// A first version has no later ones while it's undecided, so a check can publish it without looking
// for others.
spec fn State.has_sound_links(self) -> Bool {
  every id: Text {
    if @deposits.row(id) is some(row) {
      (if row.first_version is some(first) {
        @deposits.row(first) is some(earliest) and earliest.status is not :draft | :checking | :held
      })
        and if row.status is :draft and row.replaces is some(named) {
          @deposits.row(named) is some(earlier)
            and earlier.status is not :draft
            and earlier.owner == row.owner
        }
    }
  }
}

// A submission is a version of the same thesis as the one that it replaces, so a link leaves none
// behind.
spec fn State.has_whole_theses(self) -> Bool {
  every id: Text {
    if @deposits.row(id) is some(row) and row.status is not :draft and row.replaces is some(named) {
      @is_version_in(named, row.first_version else id)
    }
  }
}

// This covers a new server, and data from before there were versions.
pub proof fn unlinked_state_is_valid(state: State) {
  require every id: Text {
    if state.deposits.row(id) is some(row) {
      row.replaces is none and row.first_version is none and row.status is not :replaced
    }
  }

  claim state.has_sound_links() and state.has_one_in_catalog() and state.has_whole_theses()
}

// Whether one change may take a deposit from one status to another. None is no deposit.
fn may_follow(from: Status?, to: Status?) -> Bool {
  match (from, to) {
    (none, some(:draft))
      | (some(:draft), none | some(:checking))
      | (some(:checking), some(:held | :published))
      | (some(:held), some(:published | :rejected | :returned))
      | (some(:published), some(:replaced | :rejected))
      | (some(:replaced), some(:published | :rejected)) => true
    else => from == to
  }
}

// Who the background check acts for. No member has this id, and no route can act for it.
pub const checker = "the overlap check"

pub const database = saved_state.Database<State>.new()

pub State is saved_state.Stored {
  keeps_members = true
  keeps_jobs = true
  keeps_files = true

  fn rules(before: State, after: State, edit tx: Tx) {
    State { deposits, texts, reports, declarations, last_submitted, runs, last_indexed, head } =
      after

    is_by_librarian = tx.role >= roles.librarian
    is_by_check = tx.user_id == checker

    true_owner = deposits.all_new_values(before.deposits, row => row.owner, id => id == tx.user_id)
    kept_true_owner = tx.keeps_rule("a deposit belongs to the member who made it", true_owner)
    proved require kept_true_owner

    own_drafts = deposits.all_old_rows(
      before.deposits,
      row => row.status is not :draft or row.owner == tx.user_id,
    )
    kept_own_drafts = tx.keeps_rule("only its owner can change a draft", own_drafts)
    proved require kept_own_drafts

    own_texts = texts.all_changes(before.texts, (id, _, _) => {
      before.deposits.get(id) is some(row) and row.status is :draft and row.owner == tx.user_id
    })

    kept_own_texts = tx.keeps_rule("only a draft's owner can change its text", own_texts)
    proved require kept_own_texts

    submissions = deposits.all_changes(before.deposits, (_, old_row, new_row) => {
      was = old_row else return true
      was.status is :draft or (new_row is some(now) and now.is_same_submission(was))
    })

    kept_submissions = tx.keeps_rule("a submitted thesis is never changed or removed", submissions)
    proved require kept_submissions

    // It may still join another thesis.
    finality = deposits.all_changes(before.deposits, (_, old_row, new_row) => {
      was = old_row else return true
      was.status is not :rejected | :returned
        or (new_row is some(now) and now.has_same_outcome(was))
    })

    kept_finality = tx.keeps_rule("a rejection or a return is final", finality)
    proved require kept_finality

    steps = deposits.all_changes(before.deposits, (_, old_row, new_row) => {
      may_follow(old_row?.status, new_row?.status)
    })

    kept_steps = tx.keeps_rule("a deposit goes through its steps in order", steps)
    proved require kept_steps

    // Only a deposit that has a word count can be submitted, so every submission has its text.
    counted = deposits.all_changes(before.deposits, (id, old_row, new_row) => {
      old_row?.word_count == new_row?.word_count
        or texts.has(id) == (new_row?.word_count is not none)
    })
      and texts.all_changes(
        before.texts,
        (id, _, text) => (text is none) == (deposits.get(id)?.word_count is none),
      )

    kept_counted = tx.keeps_rule("a deposit has a text just if it has a word count", counted)
    proved require kept_counted

    // A submission is compared with lower numbers only, so a late one mustn't get a low number. A
    // gap would stop the indexing for good.
    added = deposits.total_change(before.deposits, row => Int(row.submission is not none))
    numbering = added <= 1
      and added == i128(last_submitted) - i128(before.last_submitted)
      and deposits.all_changes(before.deposits, (_, old_row, new_row) => {
        old_row?.submission == new_row?.submission or new_row?.submission?.number == last_submitted
      })

    kept_numbering = tx.keeps_rule("each submission takes the next number", numbering)
    proved require kept_numbering

    queued = deposits.all_changes(before.deposits, (id, old_row, new_row) => {
      old_row?.submission == new_row?.submission or screening.is_queued(tx, id)
    })

    tx.guard_rule("a submission is saved with the job that will check it", queued)

    // The rules on publishing trust the recorded overlap, so these two say where it comes from.
    findings = deposits.all_changes(before.deposits, (id, old_row, new_row) => {
      old_row?.overlap == new_row?.overlap or (is_by_check and before.is_undecided(id))
    })
      and reports.all_changes(before.reports, (id, _, _) => is_by_check and before.is_undecided(id))

    kept_findings = tx.keeps_rule(
      "only the check of an undecided deposit records its overlap and report",
      findings,
    )
    proved require kept_findings

    in_step = deposits.all_changes(before.deposits, (id, old_row, new_row) => {
      old_row?.overlap == new_row?.overlap or reports.get(id)?.overlap == new_row?.overlap
    })
      and reports.all_changes(
        before.reports,
        (id, _, report) => report?.overlap == deposits.get(id)?.overlap,
      )

    kept_in_step = tx.keeps_rule("a deposit's overlap is that of its report", in_step)
    proved require kept_in_step

    approvals = deposits.all_changes(before.deposits, (_, _, new_row) => {
      now = new_row else return true
      now.status is not :published or (now.is_clear() and now.replaces is none) or is_by_librarian
    })

    kept_approvals =
      tx.keeps_rule("only a librarian can publish heavy overlap or a new version", approvals)
    proved require kept_approvals

    holds = deposits.all_changes(before.deposits, (_, _, new_row) => {
      not (new_row is some(now) and now.status is :held and now.is_clear() and now.replaces is none)
    })

    kept_holds = tx.keeps_rule("only heavy overlap or a new version is held", holds)
    proved require kept_holds

    rejections = deposits.all_new_values(
      before.deposits,
      row => row.status,
      status => status is not :rejected | :returned or is_by_librarian,
    )
    kept_rejections = tx.keeps_rule("only a librarian can reject or return a deposit", rejections)
    proved require kept_rejections

    decisions = deposits.all_changes(before.deposits, (_, old_row, new_row) => {
      now = new_row else return true
      is_newly_published = now.status is :published and old_row?.status != Status.replaced
      is_decided = now.decision != old_row?.decision
        or (now.status is :rejected | :returned and now.status != old_row?.status)
        or (is_newly_published and not (now.is_clear() and now.replaces is none))
      not is_decided or (is_by_librarian and now.decision?.librarian == tx.user_id)
    })

    kept_decisions = tx.keeps_rule("a decision names the librarian who made it", decisions)
    proved require kept_decisions

    links = deposits.all_changes(before.deposits, (_, old_row, new_row) => {
      now = new_row else return true
      if now.replaces == old_row?.replaces { return true }
      earlier = before.deposits.get(now.replaces else return false) else return false
      was = old_row else return earlier.owner == tx.user_id and earlier.status is not :draft
      is_approval = is_by_librarian and was.status is :held and now.status is :published
      is_approval and was.replaces is none and earlier.status is :published
    })

    kept_links = tx.keeps_rule("a deposit is linked once, by its owner or at its approval", links)
    proved require kept_links

    theses = deposits.all_changes(before.deposits, (_, old_row, new_row) => {
      now = new_row else return true
      if now.first_version == old_row?.first_version { return true }

      // A submission that keeps its `replaces` is going with its thesis. The next rules cover that.
      if old_row is some(was) and was.status is not :draft and now.replaces == was.replaces {
        return true
      }

      earlier = now.replaces else return false
      now.first_version == before.deposits.get(earlier).map(row => row.thesis(earlier))
    })

    kept_theses = tx.keeps_rule("a version joins the thesis of the one that it replaces", theses)
    proved require kept_theses

    moves = deposits.all_changes(before.deposits, (id, old_row, new_row) => {
      (some(was), some(now)) = (old_row, new_row) else return true
      was.status is :draft
        or now.first_version == was.first_version
        or (is_by_librarian
          and not was.is_public()
          and before.published_version(now.thesis(id)) is not none)
    })

    kept_moves = tx.keeps_rule(
      "only a librarian moves a version, if it's hidden, to a thesis in the catalog",
      moves,
    )
    proved require kept_moves

    together = deposits.all_changes(before.deposits, (id, old_row, new_row) => {
      (some(was), some(now)) = (old_row, new_row) else return true
      was.status is :draft
        or now.thesis(id) == was.thesis(id)
        or deposits.count_by(it => it.versions, was.thesis(id)) == 0
    })

    tx.guard_rule("a thesis's versions move together", together)

    public = deposits.all_old_rows(before.deposits, row => not row.is_public() or is_by_librarian)
    kept_public = tx.keeps_rule("only a librarian can change a public version", public)
    proved require kept_public

    in_catalog = deposits.all_changes(before.deposits, (id, _, new_row) => {
      thesis = (new_row else return true).thesis(id)
      deposits.count_by(it => it.published, thesis) == 1
        or deposits.count_by(it => it.published, thesis)
            + deposits.count_by(it => it.replaced, thesis)
          == 0
    })

    tx.guard_rule("a thesis with a public version has exactly one in the catalog", in_catalog)

    // What's in the index stays there, since nothing would notice that a source had dropped out.
    next = i128(before.last_indexed) + 1
    is_indexing = is_by_check and next <= before.last_submitted
    indexing = (last_indexed == before.last_indexed or (is_indexing and last_indexed == next))
      and runs.all_changes(
        before.runs,
        ((_, number), _, at) => is_indexing and number == next and at is not none,
      )

    kept_indexing =
      tx.keeps_rule("the index only grows, as the check adds the next submission", indexing)
    proved require kept_indexing

    // So a copy can't be cleared while its source is still waiting to be indexed.
    indexed = deposits.all_changes(before.deposits, (_, old_row, new_row) => {
      old_row?.overlap == new_row?.overlap or (new_row is some(now) and before.has_indexed(now))
    })

    kept_indexed = tx.keeps_rule("a deposit is checked only once it's in the index", indexed)
    proved require kept_indexed

    wording = declarations.all_changes(before.declarations, (_, _, _) => is_by_librarian)
    kept_wording = tx.keeps_rule("only a librarian can change the declarations", wording)
    proved require kept_wording

    heads = tx.members.new_roles().all(new => new.role < roles.head_librarian or new.id == head?.id)
      and (head == before.head or tx.user_id == "")
    tx.guard_rule("only the settings make a head librarian", heads)

    if not tx.skips_proof {
      proved require if before.has_sound_links() { after.has_sound_links() }
      proved require if before.has_sound_links() and before.has_one_in_catalog() {
        after.has_one_in_catalog()
      }

      proved require if before.has_sound_links() and before.has_whole_theses() {
        after.has_whole_theses()
      }
    }
  }
}
