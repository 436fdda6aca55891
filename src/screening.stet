// The background job that checks each submission, and then publishes it or holds it for review.
import tasks
import server/http
import server/jobs
import server/rules
import server/saved_state { Tx }
import server/store
import ./deposit { Status }
import ./holdings
import ./report { Report }
import ./state { checker, database, State }

// A job's value and its owner are both the deposit's id, so jobs usually go in the order they came.
data Checks {}
Checks is jobs.Queue { name = "checks" }

// A job here asks for a new check of every undecided deposit. Its value is a new declaration's id.
data Rechecks {}
Rechecks is jobs.Queue { name = "rechecks" }

// Other writers wait for each change, so long work is split among several.
const runs_per_change = 10_000
const jobs_per_change = 1_000

pub fn add_workers(edit router: http.Router<Text>) {
  options = jobs.Options {
    give_up: :not_ever,
    max_concurrent: 1,
    try_timeout: 30m,
    limits: tasks.Limits { cpu: :total(30m), memory: 1 << 30 },
  }

  database.background(
    edit router,
    operator => Checks {}.run(database, :exact, check, (state, tx, id, report) => {
      tx.act_for(operator, checker)
      save(edit state, id, report)
    }, options),
  )

  router.background(() => Rechecks {}.run_calls(database, :exact, _ => recheck_all(), options))
}

// If a deposit has one job, that may have read the declarations already. If it has two, the second
// hasn't begun.
pub fn request_check(edit tx: Tx, id: Str) {
  if Checks {}.count_for(tx, id) < 2 { Checks {}.add(edit tx, id, id) }
}

pub fn is_queued(tx: Tx, id: Str) -> Bool { Checks {}.count_for(tx, id) > 0 }

// A deposit may be held for nothing but the wording of a new declaration.
pub fn request_rechecks(edit tx: Tx, declaration_id: Str) {
  Rechecks {}.add(edit tx, "declarations", declaration_id)
}

fn recheck_all() {
  ids = read_at_length(state => [Status.checking, Status.held].flat_map(status => {
    state.deposits.all_by(it => it.status).under(status.name).keys()
  }))

  for batch in ids.chunks(jobs_per_change) {
    database.change(rules.no_caller(), (_, tx) => for id in batch { request_check(edit tx, id) })
  }
}

// Returns none if there's no longer anything to decide.
fn check(job: jobs.Job<Text>) -> Report? {
  deposit = database.state().submitted(job.value)
  if not deposit.is_undecided() { return none }
  submission = deposit.submission else panic("only submissions are checked")

  // After a failure, jobs may run in another order, so each one first indexes all that came before.
  while database.state().last_indexed < submission.number { index_next() }
  read_at_length(state => holdings.compare(state, job.value))
}

// If this is cut short, it's done again from the start.
fn index_next() {
  number = database.state().last_indexed + 1
  runs = read_at_length(state => holdings.runs_to_index(state, number))
  for batch in runs.chunks(runs_per_change) {
    database.change(rules.no_caller(), (state, _) => holdings.index(edit state, number, batch))
  }

  database.change(rules.no_caller(), (state, _) => state.last_indexed = number)
}

// Reads the State while requests go on being served.
fn read_at_length<T: Copy + Owned>(f: fn(State) -> T) -> T { store.read_state(database.state(), f) }

fn save(edit state: State, id: Str, checked: Report?) {
  report = checked else return
  var deposit = state.submitted(id)
  if not deposit.is_undecided() { return }  // A librarian decided during the check.

  deposit.record_check(report.overlap)
  state.deposits.put(id, deposit)
  state.reports.put(id, report)
}
