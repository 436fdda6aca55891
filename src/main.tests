// These tests run the real server on a simulated network, disk and clock.
import json
import tasks
import server/access_test { Customer }
import server/request_search
import server/scenarios { Reply, anonymous, wait }
import ./clients {
  approve, catalog, complete_draft, declare, deposit, held_deposit, id_of, listed, log_in, prose,
  reject, send_back, sign_up, start_draft, status_of, wait_for_check,
}

with scenarios

pub fn with_server(scene: fn()) {
  scenarios.run(main, settings: ["LIBRARIAN_NAME=head", "LIBRARIAN_PASSWORD=head password"], scene)
}

// The disk has these files, and the server hasn't started yet.
pub fn with_files(files: [(Str, [u8])], scene: fn()) {
  scenarios.run(main, autostart: false, files: files, scene)
}

test "librarians keep a list of declarations that anyone can read" {
  with_server(() => {
    (head, ann) = (log_in("head"), sign_up("ann"))
    path = "/declarations/{declare(head, "ይህ ሥራ የራሴ ነው።").text_at("id")}"
    for wordless in ["።", "\u{2bc}"] { expect declare(head, wordless).status() == 400 }
    expect anonymous().get("/declarations").text_at("declarations.0.text") == "ይህ ሥራ የራሴ ነው።"
    expect ann.delete(path).status() == 403
    expect head.delete(path).status() == 204 and head.delete(path).status() == 404

    for i in 0..200 { expect declare(head, "form {i}").status() == 201 }
    expect declare(head, "one more").text_at("error") == "too_many_declarations"
  })
}

test "a deposit is published below 15% overlap, and held from there on" {
  with_server(() => {
    (ann, bo, cy) = (sign_up("ann"), sign_up("bo"), sign_up("cy"))
    original = deposit(ann, prose("ጤፍ", 100))
    expect anonymous().get("{original}/document").body == "%PDF of ann"

    light = deposit(bo, prose("ጤፍ", 14) + prose("coffee", 86))
    expect status_of(anonymous(), light) == "published"

    heavy = deposit(cy, prose("ጤፍ", 15).replace(" ", "፡") + prose("enset", 85))
    expect status_of(cy, heavy) == "held"
    for part in ["", "/text", "/document"] {
      expect anonymous().get(heavy + part).status() == 404 and ann.get(heavy + part).status() == 404
    }
  })
}

test "standard wording doesn't cause a hold, or hide one" {
  with_server(() => {
    (ann, bo, pledge) = (sign_up("ann"), sign_up("bo"), prose("pledge", 200))
    expect declare(log_in("head"), pledge).status() == 201
    _ = deposit(ann, pledge + prose("teff", 20))
    expect status_of(bo, deposit(bo, pledge)) == "published"
    expect status_of(bo, deposit(bo, pledge + prose("coffee", 20))) == "published"
    expect status_of(bo, deposit(bo, pledge + prose("teff", 20))) == "held"
  })
}

test "every part of a thesis is found, though it's indexed in several changes" {
  with_server(() => {
    (ann, bo) = (sign_up("ann"), sign_up("bo"))
    _ = deposit(ann, prose("teff", 24_000))

    // With its runs in reverse order, no match can grow, so each needs its own row of the index.
    runs = List.filled_by(3_000, run => List.filled_by(8, i => "teff{run * 8 + i}").join(" "))
    copied = deposit(bo, runs.reversed().join(" "))
    expect log_in("head").get(copied).int_at("overlap.shared_words") == 24_000
  })
}

test "a draft is no source" {
  with_server(() => {
    (ann, bo) = (sign_up("ann"), sign_up("bo"))
    _ = complete_draft(ann, prose("teff", 20))
    expect status_of(bo, deposit(bo, prose("teff", 20))) == "published"
  })
}

test "of the same thesis submitted three times at once, just one is published" {
  with_server(() => {
    ann = sign_up("ann")
    paths = List.filled_by(3, _ => complete_draft(ann, prose("teff", 20)))
    simulate(only: [], () => tasks.each_index(3, i => { _ = ann.post("{paths[i]}/submit", "") }))
    for path in paths { wait_for_check(ann, path) }
    expect paths.map(path => status_of(ann, path)).sorted() == ["held", "held", "published"]
  })
}

// This runs many times, with a crash, a power loss, a full disk or a failed sync at each write.
test "whatever fails, a submission is kept and checked, and a copy of it is held" {
  set_time_limit(5m)
  with_server(() => {
    ann = sign_up("ann")
    paths = List.filled_by(2, _ => complete_draft(ann, prose("teff", 20)))
    replies = simulate(() => {
      sent = paths.map(path => ann.post("{path}/submit", ""))
      wait(1s)
      sent
    })

    for i, path in paths {
      if replies[i].end is :status(202) { expect status_of(ann, path) != "draft" }
      if status_of(ann, path) == "draft" { expect ann.post("{path}/submit", "").status() == 202 }
      wait_for_check(ann, path)
      expect ann.get("{path}/document").body == "%PDF of ann"
    }

    expect paths.map(path => status_of(ann, path)).sorted() == ["held", "published"]
  })
}

test "a report pairs each passage's excerpts, with offsets into both texts" {
  with_server(() => {
    (head, ann, bo) = (log_in("head"), sign_up("ann"), sign_up("bo"))
    source_excerpt = "ጤፍ በኢትዮጵያ ውስጥ በስፋት የሚመረት፣ የእህል ዓይነት ነው"
    copied_excerpt = "ጤፍ፡በኢትዮጵያ፡ውስጥ፡በስፋት፡የሚመረት፡የእህል፡ዓይነት፡ነው"
    source = deposit(ann, "መግቢያ። {source_excerpt}። ሌላ")
    copied = deposit(bo, "One two: {copied_excerpt}።")

    report = head.get("{copied}/report")
    expect report.json_at("overlap")
      == `{"finding":"shared_passages","percent":80,"counted_words":10,"shared_words":8,"borrowed_words":8}`
    expect report.text_at("sources.0.deposit.title") == "Thesis of ann"
    expect report.int_at("passages.size") == 1
    expect report.text_at("passages.0.source_id") == id_of(source)
    for (side, start, excerpt) in [
      ("in_deposit", 9, copied_excerpt),
      ("in_source", 16, source_excerpt),
    ] {
      expect report.text_at("passages.0.{side}.excerpt") == excerpt
      expect report.int_at("passages.0.{side}.start") == start
      expect report.int_at("passages.0.{side}.end") == start + excerpt.size
    }
  })
}

test "a student's own thesis sent again is a likely resubmission" {
  with_server(() => {
    ann = sign_up("ann")
    _ = deposit(ann, prose("teff", 80))
    again = ann.get(deposit(ann, prose("teff", 80) + prose("corrections", 20)))
    expect again.text_at("status") == "held"
    expect again.text_at("overlap.finding") == "likely_resubmission"
  })
}

test "a copy of another author's thesis is no resubmission, though one librarian deposited both" {
  with_server(() => {
    head = log_in("head")
    _ = deposit(head, prose("teff", 80), author: "Abebe Kebede")
    copied = deposit(head, prose("teff", 80), author: "Chaltu Tola")
    expect head.get(copied).text_at("overlap.finding") == "shared_passages"
    expect listed(head.get("/reviews?finding=shared_passages")) == [copied]
  })
}

// Who wrote a thesis, which account deposits it, and the author that it gives. A student may write
// their name in any way, and a librarian deposits anyone's work.
table Sending       | writer: Str | account: Str | author: Str {
  ann_in_latin      | "Ann"       | "ann"        | "Ann Alemu"
  ann_in_ethiopic   | "Ann"       | "ann"        | "አን ዓለሙ"
  namesake          | "Bo"        | "bo"         | "Ann Alemu"
  abebe             | "Abebe"     | "head"       | "Abebe Kebede"
  abebe_in_capitals | "Abebe"     | "head"       | "ABEBE KEBEDE "
  chaltu            | "Chaltu"    | "head"       | "Chaltu Tola"
}

test "a thesis sent twice is a resubmission just if the same person wrote both" {
  first = each(Sending.all)
  with_server(() => {
    head = log_in("head")
    people = Map.of([head, sign_up("ann"), sign_up("bo")], person => (copy person.name, person))
    for second in Sending.all {
      paths = [first, second].map(sending => {
        depositor = people.get(sending.account) else panic("each account has signed in")
        deposit(depositor, prose("topic{Int(second)}x", 20), sending.author)
      })

      (report, is_own) = (head.get("{paths[1]}/report"), first.writer == second.writer)
      expect report.text_at("overlap.finding")
        == if is_own { "likely_resubmission" } else { "shared_passages" }
      expect report.int_at("overlap.borrowed_words") == if is_own { 0 } else { 20 }
      expect report.json_at("sources.0.is_own") == "{is_own}"
    }
  })
}

test "a report is for its depositor and the librarians, and hides a source that isn't published" {
  with_server(() => {
    (head, ann, bo, cy) = (log_in("head"), sign_up("ann"), sign_up("bo"), sign_up("cy"))
    published = deposit(ann, prose("teff", 20))
    expect bo.get("{published}/report").status() == 403
      and not bo.get(published).contains("overlap")
    expect ann.get("{start_draft(ann)}/report").text_at("error") == "not_checked"
    expect head.get(start_draft(ann)).status() == 404

    held = deposit(bo, prose("teff", 20) + prose("coffee", 20))
    copied = deposit(cy, prose("coffee", 20))
    expect head.get("{copied}/report").contains(id_of(held))
    own = cy.get("{copied}/report")
    expect own.int_at("overlap.percent") == 100 and own.int_at("passages.size") == 0
    for secret in [id_of(held), "Thesis of bo", "in_source"] { expect not own.contains(secret) }
  })
}

test "a report shows a source only while it's published, whatever it was when the report was made" {
  with_server(() => {
    (head, ann, bo, cy) = (log_in("head"), sign_up("ann"), sign_up("bo"), sign_up("cy"))
    published = deposit(ann, prose("teff", 20))
    held = deposit(bo, prose("teff", 20) + prose("coffee", 20))
    report = "{deposit(cy, prose("teff", 10) + prose("coffee", 20))}/report"
    expect shown_sources(cy.get(report)) == [published]

    expect approve(head, held).status() == 200
    expect shown_sources(cy.get(report)) == [published, held]
    expect reject(head, published).status() == 200
    expect shown_sources(cy.get(report)) == [held]
    expect reject(head, held).status() == 200
    for secret in [id_of(published), id_of(held), "Thesis of", "in_source", "rejected"] {
      expect not cy.get(report).contains(secret)
    }

    expect cy.get(report).int_at("overlap.percent") == 100
    expect head.get(report).int_at("overlap.shared_words") == 30
    expect shown_sources(head.get(report)) == [published, held]
  })
}

// Returns the paths of the sources that a report names, which its passages have to name too.
fn shown_sources(reply: Reply) -> List<Text> {
  report = json.parse(reply.body)
  ids = report.at("sources").items().map(source => source.at("deposit").at("id").text())
  quoted = Set.of(report.at("passages").items().map(passage => passage.at("source_id").text()))
  for passage in report.at("passages").items() {
    expect not passage.at("in_source").at("excerpt").text().is_empty()
  }

  expect quoted == Set.of(ids)
  ids.map(id => "/deposits/{id}")
}

test "a librarian's approval makes a held deposit downloadable" {
  with_server(() => {
    (head, ann) = (log_in("head"), sign_up("ann"))
    path = held_deposit(ann)
    expect approve(ann, path).status() == 403
    expect approve(head, path).text_at("status") == "published"
    expect anonymous().get("{path}/document").body == "%PDF of ann"
    expect not anonymous().get(path).contains("decision")
    expect approve(head, path).text_at("error") == "not_held"
  })
}

test "only a librarian can reject a deposit, and the student is told why" {
  with_server(() => {
    (head, ann) = (log_in("head"), sign_up("ann"))
    path = held_deposit(ann)
    expect reject(ann, path).status() == 403 and reject(anonymous(), path).status() == 401
    expect reject(head, path).text_at("status") == "rejected"
    expect ann.get(path).text_at("decision.reason") == "Chapter 2 is copied."
    expect approve(head, path).text_at("error") == "not_held"
    expect reject(head, path).text_at("error") == "not_rejectable"
  })
}

test "a published deposit that's rejected is withdrawn, and sending it again doesn't publish it" {
  with_server(() => {
    ann = sign_up("ann")
    path = deposit(ann, prose("teff", 20))
    expect reject(log_in("head"), path).status() == 200
    expect anonymous().get("{path}/document").status() == 404
    expect status_of(ann, deposit(ann, prose("teff", 20))) == "held"
  })
}

test "an approval that races with a rejection never undoes it" {
  with_server(() => {
    (head, ann) = (log_in("head"), sign_up("ann"))
    path = held_deposit(ann)
    replies = simulate(only: [], () => {
      tasks.map_index(2, i => if i == 0 { reject(head, path) } else { approve(head, path) })
    })

    expect replies[0].status() == 200 and status_of(ann, path) == "rejected"
  })
}

test "a librarian can return a held deposit, which stays private and tells its owner why" {
  with_server(() => {
    (head, ann, bo) = (log_in("head"), sign_up("ann"), sign_up("bo"))
    path = held_deposit(ann)
    expect send_back(ann, path).status() == 403 and send_back(anonymous(), path).status() == 401
    expect head.post("{path}/return", `{"reason":" "}`).status() == 400
    expect send_back(head, path).text_at("status") == "returned"
    expect listed(head.get("/reviews")) == []
    expect ann.get(path).text_at("decision.reason") == "Cite chapter 2"
    for part in ["", "/text", "/document"] {
      expect anonymous().get(path + part).status() == 404 and bo.get(path + part).status() == 404
    }

    expect send_back(head, deposit(bo, prose("teff", 20))).text_at("error") == "not_held"
  })
}

test "a returned deposit is never checked or decided again" {
  with_server(() => {
    (head, ann) = (log_in("head"), sign_up("ann"))
    path = held_deposit(ann)
    sent_back = send_back(head, path)
    expect approve(head, path).text_at("error") == "not_held"
    expect send_back(head, path).text_at("error") == "not_held"
    expect reject(head, path).text_at("error") == "not_rejectable"

    expect declare(head, prose("ann", 20)).status() == 201
    wait(1m)
    expect head.get(path).body == sent_back.body
  })
}

test "the review queue separates likely resubmissions from shared passages" {
  with_server(() => {
    (head, ann, bo) = (log_in("head"), sign_up("ann"), sign_up("bo"))
    again = held_deposit(ann)
    copied = deposit(bo, prose("ann", 20))
    expect listed(head.get("/reviews")) == [again, copied]
    expect listed(head.get("/reviews?finding=likely_resubmission")) == [again]
    expect listed(head.get("/reviews?finding=shared_passages")) == [copied]
    expect ann.get("/reviews").status() == 403

    expect approve(head, again).status() == 200 and reject(head, copied).status() == 200
    expect listed(head.get("/reviews{each("", "?finding=shared_passages")}")) == []
  })
}

test "the catalog has only what's published, and a student's list only their own" {
  with_server(() => {
    (ann, bo) = (sign_up("ann"), sign_up("bo"))
    (older, newer) = (deposit(ann, prose("teff", 20)), deposit(ann, prose("coffee", 20)))
    (held, draft) = (deposit(bo, prose("teff", 20)), start_draft(bo))
    expect listed(bo.get("/theses")) == [newer, older]
    expect listed(bo.get("/deposits")).sorted() == [held, draft].sorted()

    first_page = anonymous().get("/theses?limit=1")
    expect listed(first_page) == [newer]
    expect listed(anonymous().get("/theses?from={first_page.text_at("next")}")) == [older]
  })
}

test "a new declaration releases the deposits that were held only for its wording" {
  with_server(() => {
    (head, ann, bo, pledge) = (log_in("head"), sign_up("ann"), sign_up("bo"), prose("pledge", 30))
    _ = deposit(ann, pledge + prose("teff", 20))
    paths = ["coffee", "teff", "enset"].map(topic => deposit(bo, pledge + prose(topic, 20)))
    expect reject(head, paths[2]).status() == 200
    expect paths.map(path => status_of(bo, path)) == ["held", "held", "rejected"]

    expect declare(head, pledge).status() == 201
    wait(1m)
    expect paths.map(path => status_of(bo, path)) == ["published", "held", "rejected"]
    expect bo.get("{paths[1]}/report").int_at("passages.0.words") == 20
  })
}

test "once a declaration is withdrawn, its wording counts again" {
  with_server(() => {
    (head, ann, bo, pledge) = (log_in("head"), sign_up("ann"), sign_up("bo"), prose("pledge", 30))
    id = declare(head, pledge).text_at("id")
    _ = deposit(ann, pledge)
    expect head.delete("/declarations/{id}").status() == 204
    expect status_of(bo, deposit(bo, pledge)) == "held"
  })
}

test "a declaration still frees a deposit that's being checked, and never undoes a rejection" {
  with_server(() => {
    (head, ann, bo) = (log_in("head"), sign_up("ann"), sign_up("bo"))
    held = held_deposit(ann)
    draft = complete_draft(bo, prose("ann", 20))
    replies = simulate(only: [], () => {
      sent = tasks.map_index(3, i => match i {
        0 => bo.post("{draft}/submit", "")
        1 => declare(head, prose("ann", 20))
        else => reject(head, held)
      })

      wait(1s)
      sent
    })

    wait(1m)
    expect replies.map(reply => reply.status()) == [202, 201, 200]
    expect status_of(bo, draft) == "published" and status_of(ann, held) == "rejected"
  })
}

test "whatever fails, a declaration that was saved frees the deposit that's held for its wording" {
  set_time_limit(5m)
  with_server(() => {
    (head, ann) = (log_in("head"), sign_up("ann"))
    held = held_deposit(ann)
    reply = simulate(() => {
      sent = declare(head, prose("ann", 20))
      wait(1s)
      sent
    })

    wait(10m)
    is_saved = anonymous().get("/declarations").int_at("declarations.size") > 0
    if reply.end is :status(201) { expect is_saved }
    expect status_of(ann, held) == if is_saved { "published" } else { "held" }
    expect head.get("{held}/report").int_at("overlap.shared_words") == if is_saved { 0 } else { 20 }
  })
}

fn with_holdings(scene: fn()) {
  with_server(() => {
    head = log_in("head")
    _ = declare(head, "This thesis is my own work.")
    _ = deposit(head, prose("teff", 20))
    scene()
  })
}

// One student, with two drafts, a held deposit and a rejected one. None is published, so nobody
// else may see any of them. The tests below find the routes by themselves.
fn set_up_customer(name: Str) -> Customer {
  (head, student, spare) = (log_in("head"), sign_up(name), log_in(name))
  text = prose("teff", 20) + prose(name, 8)
  _ = complete_draft(student, text)

  // The held one is made first and submitted last, so that its report has a source that's theirs.
  held = complete_draft(student, text)
  rejected = deposit(student, text)
  _ = approve(head, rejected, replaces: catalog()[0])
  _ = reject(head, rejected)
  _ = student.post("{held}/submit", "")
  wait_for_check(student, held)
  _ = start_draft(student, replaces: held)
  Customer {
    people: [student],
    staff: [head],
    staff_only: [
      "/reviews",
      "/librarians/*",
      "POST DELETE /declarations/*",
      "/deposits/:id/approve",
      "/deposits/:id/reject",
      "/deposits/:id/return",
    ],
    leavers: [(spare, spare.new_request("POST", "/logout", ""))],
  }
}

test "each route keeps students apart" {
  set_time_limit(5m)
  access_test.run(with_holdings, set_up_customer, [
    :shared_reply("GET /declarations"),
    // One student's report names another's deposit as a source. The next test covers this table.
    :shared_table("reports"),
  ])
}

// A run is traced to its five oldest sources, so here no report names another student's deposit.
fn with_five_sources(scene: fn()) {
  with_holdings(() => {
    head = log_in("head")
    for _ in 0..4 { _ = deposit(head, prose("teff", 20)) }
    scene()
  })
}

test "no route lets a student change another's report" {
  set_time_limit(5m)
  access_test.run(with_five_sources, set_up_customer, [:shared_reply("GET /declarations")])
}

// This fails if a generated request breaks a rule in state.stet, panics or gets a 500.
test "no sequence of requests breaks a rule" (seed: request_search.Seed) {
  set_time_limit(5m)
  request_search.run(with_holdings, seed, set_up_customer)
}
