// The background job that checks each submission, and then publishes it or holds it for review.
import tasks
import server/http
import server/jobs
import server/rules
import server/saved_state { Tx }
import server/store
import ./holdings
import ./report { Report }
import ./state { database, State }

// A job's value and its owner are both the deposit's id, so jobs usually go in the order they came.
data Checks {}
Checks is jobs.Queue { name = "checks" }

// Other writers wait for each change, so a long text is indexed in several.
const runs_per_change = 10_000

pub fn add_worker(edit router: http.Router<Text>) {
  options = jobs.Options {
    give_up: :not_ever,
    max_concurrent: 1,
    try_timeout: 30m,
    limits: tasks.Limits { cpu: :total(30m), memory: 1 << 30 },
  }

  router.background(() => Checks {}.run(database, :exact, check, save, options))
}

pub fn request_check(edit tx: Tx, id: Str) { Checks {}.add(edit tx, id, id) }

fn check(job: jobs.Job<Text>) -> Report {
  deposit = database.state().deposits.get(job.value) else panic("submissions are kept")
  submission = deposit.submission else panic("only submissions are checked")

  // After a failure, jobs may run in another order, so each one first indexes all that came before.
  while database.state().last_indexed < submission.number { index_next() }
  read_at_length(state => holdings.compare(state, submission.number))
}

// If this is cut short, it's done again from the start.
fn index_next() {
  number = database.state().last_indexed + 1
  runs = read_at_length(state => holdings.runs_to_index(state, number))
  for batch in runs.chunks(runs_per_change) {
    database.change(rules.no_caller(), (state, _) => holdings.index(edit state, number, batch))
  }

  database.change(rules.no_caller(), (state, _) => state.last_indexed = number)
}

// Reads the State while requests go on being served.
fn read_at_length<T: Copy + Owned>(f: fn(State) -> T) -> T { store.read_state(database.state(), f) }

fn save(edit state: State, edit _tx: Tx, id: Str, report: Report) {
  _ = state.deposits.update(id, deposit => deposit.record_check(report.overlap))
  state.reports.put(id, report)
}
