// How a scene runs the real server on a simulated network, disk and clock, and the tests that try
// every route. The other scenes are in a file for each subject.
import server/access_test { Customer }
import server/request_search
import server/scenarios
import ./clients {
  approve, catalog, complete_draft, declare, deposit, log_in, prose, reject, sign_up, start_draft,
  wait_for_check,
}

with scenarios

pub fn with_server(scene: fn()) {
  scenarios.run(main, settings: ["LIBRARIAN_NAME=head", "LIBRARIAN_PASSWORD=head password"], scene)
}

// The disk has these files, and the server hasn't started yet.
pub fn with_files(files: [(Str, [u8])], scene: fn()) {
  scenarios.run(main, autostart: false, files: files, scene)
}

fn with_holdings(scene: fn()) {
  with_server(() => {
    head = log_in("head")
    _ = declare(head, "This thesis is my own work.")
    _ = deposit(head, prose("teff", 20))
    scene()
  })
}

// One student, with two drafts, a held deposit and a rejected one. None is published, so nobody
// else may see any of them. The tests below find the routes by themselves.
fn set_up_customer(name: Str) -> Customer {
  (head, student, spare) = (log_in("head"), sign_up(name), log_in(name))
  text = prose("teff", 20) + prose(name, 8)
  _ = complete_draft(student, text)

  // The held one is made first and submitted last, so that its report has a source that's theirs.
  held = complete_draft(student, text)
  rejected = deposit(student, text)
  _ = approve(head, rejected, replaces: catalog()[0])
  _ = reject(head, rejected)
  _ = student.post("{held}/submit", "")
  wait_for_check(student, held)
  _ = start_draft(student, replaces: held)
  Customer {
    people: [student],
    staff: [head],
    staff_only: [
      "/reviews",
      "/librarians/*",
      "POST DELETE /declarations/*",
      "/deposits/:id/approve",
      "/deposits/:id/reject",
      "/deposits/:id/return",
    ],
    leavers: [(spare, spare.new_request("POST", "/logout", ""))],
  }
}

test "each route keeps students apart" {
  set_time_limit(5m)
  access_test.run(with_holdings, set_up_customer, [
    :shared_reply("GET /declarations"),
    // One student's report names another's deposit as a source. The next test covers this table.
    :shared_table("reports"),
  ])
}

// A run is traced to its five oldest sources, so here no report names another student's deposit.
fn with_five_sources(scene: fn()) {
  with_holdings(() => {
    head = log_in("head")
    for _ in 0..4 { _ = deposit(head, prose("teff", 20)) }
    scene()
  })
}

test "no route lets a student change another's report" {
  set_time_limit(5m)
  access_test.run(with_five_sources, set_up_customer, [:shared_reply("GET /declarations")])
}

// This fails if a generated request breaks one of `State.rules`, panics or gets a 500.
test "no sequence of requests breaks a rule" (seed: request_search.Seed) {
  set_time_limit(5m)
  request_search.run(with_holdings, seed, set_up_customer)
}
