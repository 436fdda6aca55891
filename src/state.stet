// The stored data, and the rules that every change to it has to follow. `State.rules`, at the end,
// lists those by subject.
part rules/deposits, rules/checks, rules/versions, rules/staff

import server/saved_state { Tx }
import server/store
import ./deposit { Deposit, Status, Submission }
import ./report { Report }
import ./roles
import ./screening

pub const max_declaration_bytes = 10_000

// It may have no word, if it was saved under other rules for words. Then it marks nothing.
pub type Declaration = Text where it.size <= max_declaration_bytes

pub data DepositIndexes {
  owner: store.Index<Text>,
  number: store.Index<Int>,
  status: store.Index<(Text, Int)>,   // by status, and then by number
  held_as: store.Index<(Text, Int)>,  // the held deposits by finding, and then by number
  // The published deposits, by when they were submitted. A page's cursor has its index key, so a
  // number here would let anyone count the hidden submissions.
  catalog: store.Index<Moment>,
  pending: store.Index<(Text, Text)>,  // the undecided deposits by thesis, and then by owner
  versions: store.Index<Text>,         // These three are by thesis.
  published: store.Index<Text>,
  replaced: store.Index<Text>,
}

pub DepositIndexes is store.Indexes<Text, Deposit> {
  fn add_keys(edit self, id: Text, deposit: Deposit) {
    @owner.add(deposit.owner)
    Submission { number, at, .. } = deposit.submission else return
    @number.add_unique(number)
    @status.add((deposit.status.name, number))
    if deposit.status is :published { @catalog.add(at) }
    if deposit.status is :held and deposit.overlap is some(overlap) {
      @held_as.add((overlap.finding().name, number))
    }

    thesis = deposit.thesis(id)
    @versions.add(thesis)
    if deposit.is_undecided() { @pending.add((thesis, deposit.owner)) }
    if deposit.status is :published { @published.add_unique(thesis) }
    if deposit.status is :replaced { @replaced.add(thesis) }
  }
}

// The member whom the settings last named. server/members can't say whether a password is theirs,
// so this has another hash of it, by which a start tells whether it has changed.
pub data Head { id: Text, password_hash: Text }

pub type State {
  pub deposits: store.Table<Text, Deposit, store.InMemory, DepositIndexes> = store.Table(),
  pub texts: store.Table<Text, Text, store.OnDisk> = store.Table(),      // by deposit
  pub reports: store.Table<Text, Report, store.OnDisk> = store.Table(),  // by deposit
  pub declarations: store.Table<Text, Declaration> = store.Table(),
  pub last_submitted: Int = 0,  // the number of the latest submission
  // Where a run of words first stands in a submission, by the run's hash and that one's number.
  pub runs: store.Table<(u64, Int), Size, store.OnDisk> = store.Table(),
  pub last_indexed: Int = 0,  // The submissions up to this number have all their runs there.
  pub head: Head? = none,
}

// The index depends on the rules for words. To change those, save its two fields under new names,
// and remove the old ones. It then starts empty, and a check indexes all that came before it.
pub State is store.Tables {
  runs as "runs_2"
  last_indexed as "last_indexed_2"
  removed = ["runs", "last_indexed"]
}

// The deposit that a report, a job or a later version names.
pub fn State.submitted(self, id: Str) -> Deposit {
  @deposits.get(id) else panic("submissions are kept")
}

// A draft goes with the deposit that it replaces, even if that has been linked since it was made.
pub fn State.thesis_of(self, id: Str) -> Text {
  row = @deposits.get(id) else panic("the caller has found it")
  if row.status is :draft and row.replaces is some(earlier) {
    return @submitted(earlier).thesis(earlier)
  }

  row.thesis(id)
}

pub spec fn State.is_published_in(self, id: Str, thesis: Str) -> Bool {
  @deposits.row(id) is some(row) and row.status is :published and row.true_thesis(id) == thesis
}

// Returns the version of the thesis that's in the catalog, and its id.
pub fn State.published_version(self, thesis: Str) -> (Text, Deposit)? {
  claim if result is some((id, row)) { @deposits.row(id) == row and @is_published_in(id, thesis) }
  claim every id: Text {
    if @is_published_in(id, thesis) { result is some(found) and found.0 == id }
  }

  @deposits.find(it => it.published, thesis)
}

pub spec fn State.is_version_in(self, id: Str, thesis: Str) -> Bool {
  @deposits.row(id) is some(row) and row.status is not :draft and row.true_thesis(id) == thesis
}

pub fn State.has_public_version(self, thesis: Str) -> Bool {
  claim result == any id: Text {
    @is_version_in(id, thesis) and @deposits.row(id) is some(row) and row.is_public()
  }

  @deposits.all_with_key(it => it.versions, thesis).values().any(row => row.is_public())
}

pub fn State.has_pending_version(self, thesis: Str, owner: Str) -> Bool {
  @deposits.count_by(it => it.pending, (thesis, owner)) > 0
}

// Whether the deposit is in the index, with every submission before it.
pub fn State.has_indexed(self, deposit: Deposit) -> Bool {
  deposit.submission is some(submission) and submission.number <= @last_indexed
}

// Who the background check acts for. No member has this id, and no route can act for it.
pub const checker = "the overlap check"

pub const database = saved_state.Database<State>.new()

pub State is saved_state.Stored {
  keeps_members = true
  keeps_jobs = true
  keeps_files = true

  fn rules(before: State, after: State, edit tx: Tx) {
    keep_ownership(before, after, edit tx)
    keep_submissions(before, after, edit tx)
    keep_findings(before, after, edit tx)
    keep_decisions(before, after, edit tx)
    keep_links(before, after, edit tx)
    keep_catalog(before, after, edit tx)
    keep_index(before, after, edit tx)
    keep_administration(before, after, edit tx)

    // These are about all the versions, and not just those that changed. Keep them here: a helper's
    // `proved require` is left to the routes only if this function has one too.
    if not tx.skips_proof {
      proved require if before.has_sound_links() { after.has_sound_links() }
      proved require if before.has_sound_links() and before.has_one_in_catalog() {
        after.has_one_in_catalog()
      }

      proved require if before.has_sound_links() and before.has_whole_theses() {
        after.has_whole_theses()
      }
    }
  }
}
