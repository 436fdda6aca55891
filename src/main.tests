// These tests run the real server on a simulated network, disk and clock.
import json
import tasks
import server/access_test { Customer }
import server/request_search
import server/scenarios { Reply, anonymous, wait }
import ./clients {
  approve, catalog, complete_draft, declare, deposit, held_deposit, id_of, listed, log_in, prose,
  reject, send_back, sign_up, start_draft, status_of, wait_for_check,
}

with scenarios

pub fn with_server(scene: fn()) {
  scenarios.run(main, settings: ["LIBRARIAN_NAME=head", "LIBRARIAN_PASSWORD=head password"], scene)
}

// The disk has these files, and the server hasn't started yet.
pub fn with_files(files: [(Str, [u8])], scene: fn()) {
  scenarios.run(main, autostart: false, files: files, scene)
}

test "a report pairs each passage's excerpts, with offsets into both texts" {
  with_server(() => {
    (head, ann, bo) = (log_in("head"), sign_up("ann"), sign_up("bo"))
    source_excerpt = "ጤፍ በኢትዮጵያ ውስጥ በስፋት የሚመረት፣ የእህል ዓይነት ነው"
    copied_excerpt = "ጤፍ፡በኢትዮጵያ፡ውስጥ፡በስፋት፡የሚመረት፡የእህል፡ዓይነት፡ነው"
    source = deposit(ann, "መግቢያ። {source_excerpt}። ሌላ")
    copied = deposit(bo, "One two: {copied_excerpt}።")

    report = head.get("{copied}/report")
    expect report.json_at("overlap")
      == `{"finding":"shared_passages","percent":80,"counted_words":10,"shared_words":8,"borrowed_words":8}`
    expect report.text_at("sources.0.deposit.title") == "Thesis of ann"
    expect report.int_at("passages.size") == 1
    expect report.text_at("passages.0.source_id") == id_of(source)
    for (side, start, excerpt) in [
      ("in_deposit", 9, copied_excerpt),
      ("in_source", 16, source_excerpt),
    ] {
      expect report.text_at("passages.0.{side}.excerpt") == excerpt
      expect report.int_at("passages.0.{side}.start") == start
      expect report.int_at("passages.0.{side}.end") == start + excerpt.size
    }
  })
}

test "a report is for its depositor and the librarians, and hides a source that isn't published" {
  with_server(() => {
    (head, ann, bo, cy) = (log_in("head"), sign_up("ann"), sign_up("bo"), sign_up("cy"))
    published = deposit(ann, prose("teff", 20))
    expect bo.get("{published}/report").status() == 403
      and not bo.get(published).contains("overlap")
    expect ann.get("{start_draft(ann)}/report").text_at("error") == "not_checked"
    expect head.get(start_draft(ann)).status() == 404

    held = deposit(bo, prose("teff", 20) + prose("coffee", 20))
    copied = deposit(cy, prose("coffee", 20))
    expect head.get("{copied}/report").contains(id_of(held))
    own = cy.get("{copied}/report")
    expect own.int_at("overlap.percent") == 100 and own.int_at("passages.size") == 0
    for secret in [id_of(held), "Thesis of bo", "in_source"] { expect not own.contains(secret) }
  })
}

test "a report shows a source only while it's published, whatever it was when the report was made" {
  with_server(() => {
    (head, ann, bo, cy) = (log_in("head"), sign_up("ann"), sign_up("bo"), sign_up("cy"))
    published = deposit(ann, prose("teff", 20))
    held = deposit(bo, prose("teff", 20) + prose("coffee", 20))
    report = "{deposit(cy, prose("teff", 10) + prose("coffee", 20))}/report"
    expect shown_sources(cy.get(report)) == [published]

    expect approve(head, held).status() == 200
    expect shown_sources(cy.get(report)) == [published, held]
    expect reject(head, published).status() == 200
    expect shown_sources(cy.get(report)) == [held]
    expect reject(head, held).status() == 200
    for secret in [id_of(published), id_of(held), "Thesis of", "in_source", "rejected"] {
      expect not cy.get(report).contains(secret)
    }

    expect cy.get(report).int_at("overlap.percent") == 100
    expect head.get(report).int_at("overlap.shared_words") == 30
    expect shown_sources(head.get(report)) == [published, held]
  })
}

// Returns the paths of the sources that a report names, which its passages have to name too.
fn shown_sources(reply: Reply) -> List<Text> {
  report = json.parse(reply.body)
  ids = report.at("sources").items().map(source => source.at("deposit").at("id").text())
  quoted = Set.of(report.at("passages").items().map(passage => passage.at("source_id").text()))
  for passage in report.at("passages").items() {
    expect not passage.at("in_source").at("excerpt").text().is_empty()
  }

  expect quoted == Set.of(ids)
  ids.map(id => "/deposits/{id}")
}

test "a librarian's approval makes a held deposit downloadable" {
  with_server(() => {
    (head, ann) = (log_in("head"), sign_up("ann"))
    path = held_deposit(ann)
    expect approve(ann, path).status() == 403
    expect approve(head, path).text_at("status") == "published"
    expect anonymous().get("{path}/document").body == "%PDF of ann"
    expect not anonymous().get(path).contains("decision")
    expect approve(head, path).text_at("error") == "not_held"
  })
}

test "only a librarian can reject a deposit, and the student is told why" {
  with_server(() => {
    (head, ann) = (log_in("head"), sign_up("ann"))
    path = held_deposit(ann)
    expect reject(ann, path).status() == 403 and reject(anonymous(), path).status() == 401
    expect reject(head, path).text_at("status") == "rejected"
    expect ann.get(path).text_at("decision.reason") == "Chapter 2 is copied."
    expect approve(head, path).text_at("error") == "not_held"
    expect reject(head, path).text_at("error") == "not_rejectable"
  })
}

test "a published deposit that's rejected is withdrawn, and sending it again doesn't publish it" {
  with_server(() => {
    ann = sign_up("ann")
    path = deposit(ann, prose("teff", 20))
    expect reject(log_in("head"), path).status() == 200
    expect anonymous().get("{path}/document").status() == 404
    expect status_of(ann, deposit(ann, prose("teff", 20))) == "held"
  })
}

test "an approval that races with a rejection never undoes it" {
  with_server(() => {
    (head, ann) = (log_in("head"), sign_up("ann"))
    path = held_deposit(ann)
    replies = simulate(only: [], () => {
      tasks.map_index(2, i => if i == 0 { reject(head, path) } else { approve(head, path) })
    })

    expect replies[0].status() == 200 and status_of(ann, path) == "rejected"
  })
}

test "a librarian can return a held deposit, which stays private and tells its owner why" {
  with_server(() => {
    (head, ann, bo) = (log_in("head"), sign_up("ann"), sign_up("bo"))
    path = held_deposit(ann)
    expect send_back(ann, path).status() == 403 and send_back(anonymous(), path).status() == 401
    expect head.post("{path}/return", `{"reason":" "}`).status() == 400
    expect send_back(head, path).text_at("status") == "returned"
    expect listed(head.get("/reviews")) == []
    expect ann.get(path).text_at("decision.reason") == "Cite chapter 2"
    for part in ["", "/text", "/document"] {
      expect anonymous().get(path + part).status() == 404 and bo.get(path + part).status() == 404
    }

    expect send_back(head, deposit(bo, prose("teff", 20))).text_at("error") == "not_held"
  })
}

test "a returned deposit is never checked or decided again" {
  with_server(() => {
    (head, ann) = (log_in("head"), sign_up("ann"))
    path = held_deposit(ann)
    sent_back = send_back(head, path)
    expect approve(head, path).text_at("error") == "not_held"
    expect send_back(head, path).text_at("error") == "not_held"
    expect reject(head, path).text_at("error") == "not_rejectable"

    expect declare(head, prose("ann", 20)).status() == 201
    wait(1m)
    expect head.get(path).body == sent_back.body
  })
}

test "the review queue separates likely resubmissions from shared passages" {
  with_server(() => {
    (head, ann, bo) = (log_in("head"), sign_up("ann"), sign_up("bo"))
    again = held_deposit(ann)
    copied = deposit(bo, prose("ann", 20))
    expect listed(head.get("/reviews")) == [again, copied]
    expect listed(head.get("/reviews?finding=likely_resubmission")) == [again]
    expect listed(head.get("/reviews?finding=shared_passages")) == [copied]
    expect ann.get("/reviews").status() == 403

    expect approve(head, again).status() == 200 and reject(head, copied).status() == 200
    expect listed(head.get("/reviews{each("", "?finding=shared_passages")}")) == []
  })
}

test "the catalog has only what's published, and a student's list only their own" {
  with_server(() => {
    (ann, bo) = (sign_up("ann"), sign_up("bo"))
    (older, newer) = (deposit(ann, prose("teff", 20)), deposit(ann, prose("coffee", 20)))
    (held, draft) = (deposit(bo, prose("teff", 20)), start_draft(bo))
    expect listed(bo.get("/theses")) == [newer, older]
    expect listed(bo.get("/deposits")).sorted() == [held, draft].sorted()

    first_page = anonymous().get("/theses?limit=1")
    expect listed(first_page) == [newer]
    expect listed(anonymous().get("/theses?from={first_page.text_at("next")}")) == [older]
  })
}

fn with_holdings(scene: fn()) {
  with_server(() => {
    head = log_in("head")
    _ = declare(head, "This thesis is my own work.")
    _ = deposit(head, prose("teff", 20))
    scene()
  })
}

// One student, with two drafts, a held deposit and a rejected one. None is published, so nobody
// else may see any of them. The tests below find the routes by themselves.
fn set_up_customer(name: Str) -> Customer {
  (head, student, spare) = (log_in("head"), sign_up(name), log_in(name))
  text = prose("teff", 20) + prose(name, 8)
  _ = complete_draft(student, text)

  // The held one is made first and submitted last, so that its report has a source that's theirs.
  held = complete_draft(student, text)
  rejected = deposit(student, text)
  _ = approve(head, rejected, replaces: catalog()[0])
  _ = reject(head, rejected)
  _ = student.post("{held}/submit", "")
  wait_for_check(student, held)
  _ = start_draft(student, replaces: held)
  Customer {
    people: [student],
    staff: [head],
    staff_only: [
      "/reviews",
      "/librarians/*",
      "POST DELETE /declarations/*",
      "/deposits/:id/approve",
      "/deposits/:id/reject",
      "/deposits/:id/return",
    ],
    leavers: [(spare, spare.new_request("POST", "/logout", ""))],
  }
}

test "each route keeps students apart" {
  set_time_limit(5m)
  access_test.run(with_holdings, set_up_customer, [
    :shared_reply("GET /declarations"),
    // One student's report names another's deposit as a source. The next test covers this table.
    :shared_table("reports"),
  ])
}

// A run is traced to its five oldest sources, so here no report names another student's deposit.
fn with_five_sources(scene: fn()) {
  with_holdings(() => {
    head = log_in("head")
    for _ in 0..4 { _ = deposit(head, prose("teff", 20)) }
    scene()
  })
}

test "no route lets a student change another's report" {
  set_time_limit(5m)
  access_test.run(with_five_sources, set_up_customer, [:shared_reply("GET /declarations")])
}

// This fails if a generated request breaks a rule in state.stet, panics or gets a 500.
test "no sequence of requests breaks a rule" (seed: request_search.Seed) {
  set_time_limit(5m)
  request_search.run(with_holdings, seed, set_up_customer)
}
