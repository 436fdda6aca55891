// The background job that checks each submission, and then publishes it or holds it for review.
import error
import tasks
import server/http
import server/jobs
import server/rules
import server/saved_state { Operator, Tx }
import server/store
import ./deposit { Status }
import ./holdings { Run }
import ./report { Report }
import ./state { checker, database, State }

// A job's value and its owner are both the deposit's id, so jobs usually go in the order they came.
data Checks {}
Checks is jobs.Queue { name = "checks" }

// A job here asks for a new check of every undecided deposit. Its value is a new declaration's id.
data Rechecks {}
Rechecks is jobs.Queue { name = "rechecks" }

// Other writers wait for each change, so long work is split among several.
const runs_per_change = 10_000
const jobs_per_change = 1_000

pub fn add_workers(edit router: http.Router<Text>) {
  options = jobs.Options {
    give_up: :not_ever,
    max_concurrent: 1,
    try_timeout: 30m,
    limits: tasks.Limits { cpu: :total(30m), memory: 1 << 30 },
  }

  database.background(edit router, operator => run_checks(operator, options))
  router.background(() => Rechecks {}.run_calls(database, :exact, _ => recheck_all(), options))
}

fn run_checks(operator: Operator, options: jobs.Options) {
  Checks {}.run(
    database,
    :exact,
    job => check(operator, job.value),
    (state, tx, id, report) => {
      tx.act_for(operator, checker)
      save(edit state, id, report)
    },
    options,
  )
}

// If a deposit has one job, that may have read the declarations already. If it has two, the second
// hasn't begun.
pub fn request_check(edit tx: Tx, id: Str) {
  if Checks {}.count_for(tx, id) < 2 { Checks {}.add(edit tx, id, id) }
}

pub fn is_queued(tx: Tx, id: Str) -> Bool { Checks {}.count_for(tx, id) > 0 }

// A deposit may be held for nothing but the wording of a new declaration.
pub fn request_rechecks(edit tx: Tx, declaration_id: Str) {
  Rechecks {}.add(edit tx, "declarations", declaration_id)
}

fn recheck_all() {
  ids = read_at_length(state => [Status.checking, Status.held].flat_map(status => {
    state.deposits.all_by(it => it.status).under(status.name).keys()
  }))

  for batch in ids.chunks(jobs_per_change) {
    database.change(rules.no_caller(), (_, tx) => for id in batch { request_check(edit tx, id) })
  }
}

// Returns none if there's no longer anything to decide.
fn check(operator: Operator, id: Str) -> Report? {
  claim if succeeds and result is some(report) { holdings.compare(_, id) returned report }

  deposit = database.state().submitted(id)
  if not deposit.is_undecided() { return none }

  // After a failure, jobs may run in another order, so each one first indexes all that came before.
  while not database.state().has_indexed(deposit) { index_next(operator) }
  read_at_length(state => holdings.compare(state, id))
}

// If this is cut short, it's done again from the start.
fn index_next(operator: Operator) {
  // A submission counts as indexed only once every one of its runs has been saved.
  claim before finish_indexing(_, finished) {
    any holdings.runs_to_index(_, listed) returned all {
      listed == finished and every run in all {
        any save_runs(_, saved, batch) returned _ { saved == finished and batch.has(run) }
      }
    }
  }

  number = database.state().last_indexed + 1
  runs = read_at_length(state => holdings.runs_to_index(state, number))
  var done: Size = 0
  while done < runs.size {
    invariant done <= runs.size and every i in 0..done {
      any save_runs(_, saved, batch) returned _ { saved == number and batch.has(runs[i]) }
    }

    part = runs[done..].first_items(runs_per_change)
    save_runs(operator, number, part)
    done += part.size
  }

  finish_indexing(operator, number)
}

fn save_runs(operator: Operator, number: Int, runs: [Run]) {
  claim if succeeds { holdings.index(_, number, runs) returned _ }

  database.change(rules.no_caller(), (state, tx) => {
    tx.act_for(operator, checker)
    require_next(state, number)
    holdings.index(edit state, number, runs)
  })
}

fn finish_indexing(operator: Operator, number: Int) {
  database.change(rules.no_caller(), (state, tx) => {
    tx.act_for(operator, checker)
    require_next(state, number)
    state.last_indexed = number
  })
}

// Checks run one at a time. If two ever overlapped, the slower one would be tried again.
fn require_next(state: State, number: Int) {
  if state.last_indexed != number - 1 or number > state.last_submitted {
    fail error.other("this isn't the next submission to index")
  }
}

// Reads the State while requests go on being served.
fn read_at_length<T: Copy + Owned>(f: fn(State) -> T) -> T { store.read_state(database.state(), f) }

fn save(edit state: State, id: Str, checked: Report?) {
  report = checked else return
  var deposit = state.submitted(id)
  if not deposit.is_undecided() { return }  // A librarian decided during the check.
  if not state.has_indexed(deposit) { panic("a check indexes its deposit first") }

  deposit.record_check(report.overlap)
  state.deposits.put(id, deposit)
  state.reports.put(id, report)
}
