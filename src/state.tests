// These tests break each rule in `State.rules` on purpose. The routes never do, so nothing else
// would notice if a rule were weakened or removed.
import server/attachments
import server/members
import ./deposit { Decision, Document }
import ./overlap { Overlap }

fn draft() -> Deposit { Deposit { owner: "ann", title: "Teff", author: "Ann" } }

fn draft_with_text() -> Deposit { Deposit { ..draft(), word_count: 100 } }

fn report_of(shared: Size) -> Report {
  overlap = Overlap { words: 100, shared, borrowed: shared }
  Report { overlap, shares: [], passages: [], passage_count: 0 }
}

fn submitted(status: Status, shared: Size = 100) -> Deposit {
  Deposit {
    ..draft(),
    word_count: 100,
    document: Document { name: "teff.pdf", file: attachments.fake_file("teff") },
    status,
    submission: Submission { number: 1, at: Moment.epoch() },
    overlap: if status is :checking { none } else { report_of(shared).overlap },
  }
}

fn decided(status: Status, librarian: Str) -> Deposit {
  Deposit {
    ..submitted(status),
    decision: Decision { librarian, at: Moment.epoch(), reason: none },
  }
}

// Everyone that a change can be for. "" is a public route, or a job other than the check.
fn anyone() -> Text { each("ann", "bo", "", "librarian", checker) }

// Saves deposit "1", with the report that goes with it.
fn save(edit state: State, row: Deposit) {
  state.deposits.put("1", row)
  if row.overlap is some(overlap) { state.reports.put("1", report_of(overlap.shared)) }
}

// A State that has `row` as deposit "1", which is indexed if it has been submitted.
fn state_with(row: Deposit) -> State {
  var state = State {}
  save(edit state, row)
  if row.word_count is not none { state.texts.insert("1", "teff") }
  state.last_submitted = row.submission?.number else 0
  state.last_indexed = state.last_submitted
  state
}

// Returns the first rule that `user_id` breaks by this edit, or "" if it's allowed.
fn broken_rule(user_id: Str, row: Deposit, make_edit: fn(edit State)) -> Text {
  broken_rule_in(state_with(row), user_id, (state, _) => make_edit(edit state))
}

fn broken_rule_in(before: State, user_id: Str, make_edit: fn(edit State, edit Tx)) -> Text {
  role = if user_id == "librarian" { roles.librarian } else { roles.student }
  var after = copy before, tx = saved_state.fake_tx(user_id, Moment.epoch(), role)
  make_edit(edit after, edit tx)
  saved_state.run_rules(before, after, edit tx)
  if tx.broken_rule is some(rule) { "{rule.text()}" } else { "" }
}

fn broken_by_change(user_id: Str, from: Deposit, to: Deposit) -> Text {
  broken_rule(user_id, from, state => save(edit state, to))
}

fn unless(is_allowed: Bool, rule: Str) -> Text {
  if is_allowed { "" } else { rule }
}

test "a deposit belongs to the member who made it" {
  who = anyone()
  expect broken_rule(who, draft(), state => state.deposits.insert("2", draft()))
    == unless(who == "ann", "a deposit belongs to the member who made it")
}

test "only its owner can change a draft or its text" {
  who = anyone()
  expect broken_rule(who, draft(), state => state.deposits.remove("1"))
    == unless(who == "ann", "only its owner can change a draft")
  expect broken_rule(who, draft_with_text(), state => state.texts.put("1", "barley"))
    == unless(who == "ann", "only a draft's owner can change its text")
}

test "only a librarian can change the declarations" {
  who = anyone()
  expect broken_rule(who, draft(), state => state.declarations.insert("1", "my own work"))
    == unless(who == "librarian", "only a librarian can change the declarations")
}

test "nobody can change or remove a submitted thesis" {
  (who, row) = (anyone(), submitted(:checking))
  document = Document { name: "teff.pdf", file: attachments.fake_file("barley") }
  for rule in [
    broken_rule(who, row, state => state.deposits.remove("1")),
    broken_by_change(who, row, draft()),
    broken_by_change(who, row, Deposit { ..row, document }),
    broken_by_change(who, row, Deposit { ..row, title: "Barley" }),
    broken_by_change(who, row, Deposit { ..row, author: "Bo" }),
    broken_by_change(who, row, Deposit { ..row, word_count: 1 }),
    broken_by_change(who, row, Deposit {
      ..row,
      submission: Submission { number: 0, at: Moment.epoch() },
    }),
  ] {
    expect rule == "a submitted thesis is never changed or removed"
  }

  for rule in [
    broken_rule(who, row, state => state.texts.put("1", "barley")),
    broken_rule(who, row, state => state.texts.remove("1")),
  ] {
    expect rule == "only a draft's owner can change its text"
  }
}

test "a deposit goes through its steps in order" {
  for rule in [
    broken_rule("ann", draft(), state => state.deposits.insert("2", submitted(:checking))),
    broken_by_change("ann", draft_with_text(), submitted(:published, shared: 0)),
    broken_by_change(anyone(), submitted(:held), submitted(:checking)),
    broken_by_change(checker, submitted(:published), submitted(:held)),
    broken_by_change("librarian", submitted(:checking), decided(:rejected, "librarian")),
    broken_by_change("librarian", submitted(:published), decided(:returned, "librarian")),
    broken_by_change("librarian", submitted(:held), submitted(:replaced)),
  ] {
    expect rule == "a deposit goes through its steps in order"
  }
}

test "a deposit has a text just if it has a word count" {
  for rule in [
    broken_by_change("ann", draft(), draft_with_text()),
    broken_by_change("ann", draft(), submitted(:checking)),
    broken_rule("ann", draft(), state => state.texts.put("1", "teff")),
    broken_rule("ann", draft_with_text(), state => state.texts.remove("1")),
    broken_rule("ann", draft_with_text(), state => state.deposits.remove("1")),
  ] {
    expect rule == "a deposit has a text just if it has a word count"
  }
}

// Submits the first deposit, under `number`.
fn broken_by_submitting(number: Int, last_submitted: Int, is_queued: Bool = true) -> Text {
  broken_rule_in(state_with(draft_with_text()), "ann", (state, tx) => {
    submission = Submission { number, at: Moment.epoch() }
    state.deposits.put("1", Deposit { ..submitted(:checking), submission })
    state.last_submitted = last_submitted
    if is_queued { screening.request_check(edit tx, "1") }
  })
}

test "each submission takes the next number" {
  (number, last_submitted, rule) =
    (each(0, 1, 2), each(0, 1, 2), "each submission takes the next number")
  expect broken_by_submitting(number, last_submitted)
    == unless(number == 1 and last_submitted == 1, rule)
  expect broken_rule(anyone(), submitted(:checking), state => state.last_submitted = last_submitted)
    == unless(last_submitted == 1, rule)
}

test "a submission is saved with the job that will check it" {
  expect broken_by_submitting(1, 1, is_queued: false)
    == "a submission is saved with the job that will check it"
}

const only_the_check = "only the check of an undecided deposit records its overlap and report"

test "only the check records an overlap, so nobody can publish by rewriting one" {
  (who, from) = (anyone(), submitted(each(:checking, :held)))
  cleared = submitted(:published, shared: 14)
  expect broken_by_change(who, from, cleared) == unless(who == checker, only_the_check)
  if who != checker {
    expect broken_rule(who, from, state => state.deposits.put("1", cleared)) == only_the_check
  }
}

test "only the check changes a report, and only until its deposit is decided" {
  (who, status) = (anyone(), each(Status.held, :published, :rejected, :returned))
  report = Report { ..report_of(100), passage_count: 7 }
  expect broken_rule(who, submitted(status), state => state.reports.put("1", report))
    == unless(who == checker and status is :held, only_the_check)
  expect broken_by_change(checker, submitted(:published), submitted(:published, shared: 0))
    == only_the_check
}

test "a deposit's overlap is that of its report" {
  (held, cleared) = (submitted(:held), submitted(:published, shared: 14))
  for rule in [
    broken_rule(checker, submitted(:checking), state => state.deposits.put("1", held)),
    broken_rule(checker, submitted(:checking), state => state.reports.put("1", report_of(100))),
    broken_rule(checker, held, state => state.deposits.put("1", cleared)),
    broken_rule(checker, held, state => state.reports.put("1", report_of(14))),
    broken_rule(checker, held, state => state.reports.remove("1")),
  ] {
    expect rule == "a deposit's overlap is that of its report"
  }
}

// Makes the row a later version of deposit "0".
fn version(row: Deposit) -> Deposit { Deposit { ..row, replaces: "0", joined_thesis: "0" } }

test "only a librarian can publish heavy overlap or a new version" {
  (who, rule) = (anyone(), "only a librarian can publish heavy overlap or a new version")
  expect broken_by_change(who, submitted(:held), decided(:published, who))
    == unless(who == "librarian", rule)
  from = submitted(each(:checking, :held))
  expect broken_by_change(checker, from, submitted(:published, shared: 15)) == rule
  expect broken_by_change(checker, version(from), version(submitted(:published, shared: 0))) == rule
}

test "only heavy overlap or a new version is held" {
  expect broken_by_change(checker, submitted(:checking), submitted(:held, shared: 15)) == ""
  expect broken_by_change(checker, submitted(:checking), submitted(:held, shared: 14))
    == "only heavy overlap or a new version is held"
  expect broken_by_change(
    checker,
    version(submitted(:checking)),
    version(submitted(:held, shared: 0)),
  ) == ""
}

test "only a librarian can reject or return a deposit" {
  who = anyone()
  (from, to) = each(
    (Status.held, Status.rejected),
    (:published, :rejected),
    (:replaced, :rejected),
    (:held, :returned),
  )
  expect broken_by_change(who, submitted(from), decided(to, who))
    == unless(who == "librarian", "only a librarian can reject or return a deposit")
}

test "a decision names the librarian who made it" {
  (held, status) = (submitted(:held), each(Status.published, :rejected, :returned))
  for rule in [
    broken_by_change("librarian", held, submitted(status)),
    broken_by_change("librarian", held, decided(status, "another")),
    broken_by_change("ann", held, decided(:held, "ann")),
  ] {
    expect rule == "a decision names the librarian who made it"
  }
}

test "a rejection or a return is final" {
  (who, row) = (anyone(), decided(each(:rejected, :returned), "librarian"))
  for changed in [
    submitted(:published),
    decided(row.status, "another"),
    Deposit { ..row, overlap: report_of(0).overlap },
    Deposit { ..row, edition: 1 },
  ] {
    expect broken_by_change(who, row, changed) == "a rejection or a return is final"
  }
}

const links = "a deposit is linked once, by its owner or at its approval"

test "a new draft may replace one of its owner's submissions" {
  (who, earlier, id) = (each("ann", "bo"), each(draft(), submitted(:held)), each("1", "unknown"))
  new = Deposit { ..draft(), owner: who, replaces: id }
  expect broken_rule(who, earlier, state => state.deposits.insert("2", new))
    == unless(who == "ann" and earlier.status is :held and id == "1", links)
  expect broken_by_change(anyone(), version(submitted(:held)), submitted(:held)) == links
}

test "an approval may link a deposit to a published one, unless it's linked already" {
  (earlier, to) = (each(Status.published, :rejected), each(Status.published, :held))
  held = each(submitted(:held), Deposit { ..submitted(:held), replaces: "9", joined_thesis: "9" })
  var before = state_with(held)
  first = Deposit { ..submitted(earlier), submission: Submission { number: 0, at: Moment.epoch() } }
  before.deposits.insert("0", first)
  expect broken_rule_in(before, "librarian", (state, _) => {
    if earlier is :published {
      state.deposits.put("0", Deposit { ..first, status: :replaced })
    }

    state.deposits.put("1", version(decided(to, "librarian")))
  }) == unless(earlier is :published and to is :published and held.replaces is none, links)
}

test "a version joins the thesis of the one that it replaces" {
  joined_thesis = each("0", "1", "2")
  var before = state_with(version(submitted(:returned)))
  before.deposits.insert("2", Deposit { ..draft_with_text(), replaces: "1" })
  submission = Submission { number: 2, at: Moment.epoch() }
  expect broken_rule_in(before, "ann", (state, tx) => {
    state.deposits.put("2", Deposit {
      ..submitted(:checking),
      submission,
      replaces: "1",
      joined_thesis,
    })

    state.last_submitted = 2
    screening.request_check(edit tx, "2")
  }) == unless(joined_thesis == "0", "a version joins the thesis of the one that it replaces")
}

// Deposit "0" is a thesis of its own, and "2" replaces "1". Returns the first rule that's broken by
// moving some of those two to the thesis of "0".
fn broken_by_moving(user_id: Str, ids: [Str], target: Status, second: Status = :returned) -> Text {
  var before = state_with(decided(:returned, "another"))
  for (number, row) in [
    (0, decided(target, user_id)),
    (2, Deposit { ..decided(second, user_id), replaces: "1", joined_thesis: "1" }),
  ] {
    submission = Submission { number, at: Moment.epoch() }
    before.deposits.insert("{number}", Deposit { ..row, submission })
  }

  broken_rule_in(
    before,
    user_id,
    (state, _) => for id in ids {
      state.deposits.put(id, Deposit { ..state.submitted(id), joined_thesis: "0" })
    },
  )
}

test "only a librarian moves a version, if it's hidden, to a thesis in the catalog" {
  (who, target) = (anyone(), each(Status.published, :rejected))
  rule = "only a librarian moves a version, if it's hidden, to a thesis in the catalog"
  expect broken_by_moving(who, ["1", "2"], target)
    == unless(who == "librarian" and target is :published, rule)
  expect broken_by_moving("librarian", ["1", "2"], :published, second: :replaced) == rule
}

test "a thesis's versions move together" {
  expect broken_by_moving("librarian", [each("1", "2")], :published)
    == "a thesis's versions move together"
}

// Returns the first rule that's broken by changing the statuses of a thesis's two versions.
fn broken_by_versions(user_id: Str, from: (Status, Status), to: (Status, Status)) -> Text {
  var before = state_with(version(decided(from.1, user_id)))
  submission = Submission { number: 0, at: Moment.epoch() }
  first = Deposit { ..decided(from.0, user_id), submission }
  before.deposits.insert("0", first)
  broken_rule_in(before, user_id, (state, _) => {
    state.deposits.put("0", Deposit { ..first, status: to.0 })
    state.deposits.put("1", version(decided(to.1, user_id)))
  })
}

test "only a librarian can change a public version" {
  who = anyone()
  expect broken_by_versions(who, (:published, :held), (:replaced, :held))
    == if who == "librarian" {
      one_in_catalog
    } else {
      "only a librarian can change a public version"
    }
}

const one_in_catalog = "a thesis with a public version has exactly one in the catalog"

test "a thesis with a public version has exactly one in the catalog" {
  expect broken_by_versions("librarian", (:published, :held), (:replaced, :published)) == ""
  expect broken_by_versions("librarian", (:published, :held), (:published, :published))
    == one_in_catalog
  for first in [Status.published, :rejected, :replaced] {
    expect broken_by_versions("librarian", (:replaced, :published), (first, :rejected))
      == unless(first is not :replaced, one_in_catalog)
  }
}

test "only the settings make a head librarian" {
  (who, rule) = (anyone(), "only the settings make a head librarian")
  expect broken_rule(who, draft(), state => state.head = Head { id: who, password_hash: "" })
    == unless(who == "", rule)

  (role, is_named) = (each(roles.librarian, roles.head_librarian), each(false, true))
  expect broken_rule_in(State {}, "", (state, tx) => {
    id = members.add_account(edit tx, "ann", members.no_password(), database).id
    members.set_role(edit tx, id, role, members.allowed_by_app(), database)
    if is_named { state.head = Head { id, password_hash: "" } }
  }) == unless(role == roles.librarian or is_named, rule)
}

// Of three submissions, the first is indexed, and the second has one of its runs there.
fn broken_by_indexing(user_id: Str, make_edit: fn(edit State)) -> Text {
  var before = State { last_submitted: 3, last_indexed: 1 }
  for number in 1..=2 { before.runs.insert((7, number), 0) }
  broken_rule_in(before, user_id, (state, _) => make_edit(edit state))
}

test "the index only grows, as the check adds the next submission" {
  (who, number, rule) =
    (anyone(), each(0..=3), "the index only grows, as the check adds the next submission")
  is_next = who == checker and number == 2
  expect broken_by_indexing(who, state => state.runs.put((7, number), 5)) == unless(is_next, rule)
  expect broken_by_indexing(who, state => state.last_indexed = number)
    == unless(is_next or number == 1, rule)
  expect broken_by_indexing(who, state => state.runs.remove((7, each(1, 2)))) == rule
  expect broken_rule(checker, submitted(:checking), state => state.last_indexed = 2) == rule
}

test "a deposit is checked only once it's in the index" {
  before = State { ..state_with(submitted(:checking)), last_indexed: 0 }
  expect broken_rule_in(
    before,
    checker,
    (state, _) => save(edit state, submitted(:published, shared: 0)),
  ) == "a deposit is checked only once it's in the index"
}
