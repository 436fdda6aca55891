// Corrected versions of a thesis, from the draft to the catalog.
import tasks
import server/scenarios { Reply, TestClient, anonymous, start, wait }
import ./clients {
  approve, catalog, complete_draft, declare, deposit, id_of, listed, log_in, post_draft, reject,
  send_back, series, sign_up, start_draft, status_of, wait_for_check,
}
import ./main { with_server }

with scenarios

fn expect_conflict(reply: Reply, code: Str) {
  expect reply.status() == 409 and reply.text_at("error") == code
}

fn versions(client: TestClient, path: Str) -> List<Text> { listed(client.get("{path}/versions")) }

fn expect_held(librarian: TestClient, path: Str, finding: Str, percent: Int) {
  shown = librarian.get(path)
  expect shown.text_at("status") == "held"
  expect shown.text_at("overlap.finding") == finding and shown.int_at("overlap.percent") == percent
}

test "a draft may replace only one of its owner's submissions" {
  with_server(() => {
    (head, abebe, bontu) = (log_in("head"), sign_up("abebe"), sign_up("bontu"))
    a1 = deposit(abebe, series("a", 100))
    a2 = deposit(abebe, series("a", 100), replaces: a1)
    for path in [a1, a2] {
      expect post_draft(abebe, replaces: path).text_at("replaces") == id_of(path)
      expect post_draft(head, replaces: path).status() == 403
    }

    expect post_draft(bontu, replaces: a1).status() == 403
    for path in [a2, start_draft(abebe), "unknown", "", "x".repeat(60_000)] {
      expect post_draft(bontu, replaces: path).status() == 404
    }

    draft = start_draft(bontu)
    expect_conflict(post_draft(bontu, replaces: draft), "not_submitted")
    expect listed(bontu.get("/deposits")) == [draft]
  })
}

test "a new version is held even if it's clear, and a declaration doesn't release it" {
  with_server(() => {
    (head, abebe) = (log_in("head"), sign_up("abebe"))
    a1 = deposit(abebe, series("a", 100))
    a2 = deposit(abebe, series("z", 100), replaces: a1)
    expect_held(head, a2, "clear", 0)
    expect listed(head.get("/reviews?finding=clear")) == [a2]

    expect declare(head, series("z", 10)).status() == 201
    wait(1m)
    expect head.get(a2).int_at("overlap.counted_words") == 90
    expect_held(head, a2, "clear", 0)
    expect catalog() == [a1]
  })
}

test "of two versions that are submitted at once, one has to wait until the other is decided" {
  with_server(() => {
    (head, abebe) = (log_in("head"), sign_up("abebe"))
    a1 = deposit(abebe, series("a", 100))
    paths = List.filled_by(2, _ => complete_draft(abebe, series("a", 100), replaces: a1))
    drafts = paths.map(path => abebe.get(path).body)
    replies = simulate(only: [], () => tasks.map_index(2, i => abebe.post("{paths[i]}/submit", "")))

    (first, second) = if replies[0].status() == 202 { (0, 1) } else { (1, 0) }
    expect replies[first].status() == 202
    expect_conflict(replies[second], "version_pending")
    wait_for_check(abebe, paths[first])
    expect_conflict(abebe.post("{paths[second]}/submit", ""), "version_pending")
    expect abebe.get(paths[second]).body == drafts[second]

    expect send_back(head, paths[first]).status() == 200
    expect abebe.post("{paths[second]}/submit", "").status() == 202
  })
}

test "a first version that's held keeps its correction waiting, but not another thesis's" {
  with_server(() => {
    abebe = sign_up("abebe")
    (published, held) = (deposit(abebe, series("a", 100)), deposit(abebe, series("a", 100)))
    correction = complete_draft(abebe, series("b", 100), replaces: held)
    expect_conflict(abebe.post("{correction}/submit", ""), "version_pending")
    expect status_of(abebe, deposit(abebe, series("c", 100), replaces: published)) == "held"
  })
}

test "every version counts toward a student's 20 deposits" {
  with_server(() => {
    (head, abebe) = (log_in("head"), sign_up("abebe"))
    a1 = deposit(abebe, "teff")
    for _ in 0..19 {
      expect send_back(head, deposit(abebe, "teff", replaces: a1)).status() == 200
    }

    expect_conflict(post_draft(abebe, replaces: a1), "too_many_deposits")
  })
}

test "a new version is a resubmission, whatever author a librarian gives it" {
  with_server(() => {
    head = log_in("head")
    first = deposit(head, series("l", 100), author: "Ga'ee")
    second = deposit(head, series("l", 100), author: "Ga\u{2bc}ee", replaces: first)
    expect_held(head, second, "likely_resubmission", 100)
    expect head.get("{second}/report").json_at("sources.0.is_own") == "true"
    expect_held(
      head,
      deposit(head, series("l", 100), author: "Ga\u{2bc}ee"),
      "shared_passages",
      100,
    )
  })
}

fn expect_replaced(path: Str, successor: Str) {
  shown = anonymous().get(path)
  expect shown.text_at("status") == "replaced" and shown.text_at("replaced_by") == id_of(successor)
}

test "an approved version takes the published one's place, which can still be read and is a source" {
  with_server(() => {
    (head, abebe, bontu) = (log_in("head"), sign_up("abebe"), sign_up("bontu"))
    a1 = deposit(abebe, series("a", 100))
    a2 = deposit(abebe, "{series("a", 90)} {series("n", 10)}", replaces: a1)
    expect_held(head, a2, "likely_resubmission", 90)
    expect catalog() == [a1]
    expect versions(abebe, a1) == [a1, a2] and versions(anonymous(), a1) == [a1]

    expect approve(head, a2).text_at("status") == "published"
    expect catalog() == [a2]
    expect_replaced(a1, a2)
    expect anonymous().get("{a1}/document").body == "%PDF of abebe"
    expect not abebe.get(a1).contains("decision") and not bontu.get(a2).contains("replace")
    expect versions(anonymous(), a1) == [a1, a2]
    expect not anonymous().get("{a1}/versions").contains("replaces")

    ending = series("a", 20, from: 81)
    b1 = deposit(bontu, "{ending} {series("b", 80)}")
    expect_held(head, b1, "shared_passages", 20)
    report = bontu.get("{b1}/report")
    expect report.int_at("sources.size") == 2
    for i, (source, words) in [(a1, 20), (a2, 10)] {
      expect report.text_at("sources.{i}.deposit.id") == id_of(source)
      expect report.int_at("sources.{i}.shared_words") == words
    }
  })
}

test "a returned deposit stays returned once its correction is approved" {
  with_server(() => {
    (head, bontu) = (log_in("head"), sign_up("bontu"))
    a1 = deposit(sign_up("abebe"), series("a", 100))
    b1 = deposit(bontu, "{series("a", 40)} {series("b", 60)}")
    expect send_back(bontu, b1).status() == 403 and send_back(head, b1).status() == 200
    expect listed(head.get("/reviews")) == []
    expect bontu.get(b1).text_at("decision.reason") == "Cite chapter 2"
    expect_conflict(approve(head, b1), "not_held")
    expect_conflict(reject(head, b1), "not_rejectable")
    for part in ["", "/versions"] { expect anonymous().get(b1 + part).status() == 404 }

    b2 = deposit(bontu, "{series("b", 60)} {series("c", 40)}", replaces: b1)
    expect_held(head, b2, "likely_resubmission", 60)
    expect head.get(b2).int_at("overlap.borrowed_words") == 0
    expect approve(head, b2).status() == 200
    expect status_of(bontu, b1) == "returned" and catalog() == [b2, a1]
    expect versions(anonymous(), b2) == [b2] and versions(bontu, b2) == [b1, b2]
  })
}

test "rejecting the published version brings back the one that was replaced most recently" {
  with_server(() => {
    (head, abebe, text) = (log_in("head"), sign_up("abebe"), series("a", 100))
    a1 = deposit(abebe, text)
    a2 = deposit(abebe, text, replaces: a1)
    expect send_back(head, a2).status() == 200
    a3 = deposit(abebe, text, replaces: a2)
    expect approve(head, a3).status() == 200
    expect_replaced(a1, a3)

    a4 = deposit(abebe, text, replaces: a1)
    expect approve(head, a4).status() == 200
    for path in [a1, a3] { expect_replaced(path, a4) }

    expect reject(head, a4).status() == 200 and catalog() == [a3]
    expect_replaced(a1, a3)
    expect reject(head, a1).status() == 200 and catalog() == [a3]
    expect anonymous().get(a1).status() == 404
    expect reject(head, a3).status() == 200 and catalog() == []
  })
}

test "a version that's published again has its old place and its own decision, whoever brings it back" {
  with_server(() => {
    (head, abebe, keeper) = (log_in("head"), sign_up("abebe"), sign_up("keeper"))
    expect head.put("/librarians/keeper", "").status() == 204
    a1 = deposit(abebe, series("a", 100))
    a2 = deposit(abebe, series("a", 100), replaces: a1)
    approved = approve(head, a2)
    other = deposit(abebe, series("b", 100))

    a3 = deposit(abebe, series("a", 100), replaces: a2)
    expect approve(keeper, a3).status() == 200 and catalog() == [a3, other]
    expect head.get(a2).json_at("decision") == approved.json_at("decision")
    expect reject(keeper, a3).status() == 200 and catalog() == [other, a2]
    expect head.get(a2).body == approved.body
  })
}

test "a librarian can link a deposit to anyone's published one as they approve it" {
  with_server(() => {
    (head, chaltu) = (log_in("head"), sign_up("chaltu"))
    loaded = deposit(head, series("l", 100))
    c1 = deposit(chaltu, "{series("l", 95)} {series("c", 5)}")
    expect_conflict(approve(head, c1, replaces: c1), "not_published")
    expect_held(head, c1, "shared_passages", 95)

    report = head.get("{c1}/report")
    expect approve(head, c1, replaces: loaded).text_at("overlap.finding") == "shared_passages"
    expect catalog() == [c1] and chaltu.get(c1).text_at("replaces") == id_of(loaded)
    expect_replaced(loaded, c1)
    expect head.get("{c1}/report").body == report.body.replace("published", "replaced")

    c2 = deposit(chaltu, "{series("l", 95)} {series("d", 5)}", replaces: c1)
    expect_held(head, c2, "likely_resubmission", 95)
    expect head.get(c2).int_at("overlap.shared_words") == 95
    expect head.get(c2).int_at("overlap.borrowed_words") == 0
    expect chaltu.get("{c2}/report").json_at("sources.0.is_own") == "true"
    for path in [c1, "unknown"] {
      expect_conflict(approve(head, c2, replaces: path), "already_linked")
    }

    expect status_of(chaltu, c2) == "held" and catalog() == [c1]
  })
}

test "an approval that's refused changes nothing, and one that names no deposit links none" {
  with_server(() => {
    (head, abebe, text) = (log_in("head"), sign_up("abebe"), series("a", 100))
    a1 = deposit(abebe, text)
    a2 = deposit(abebe, text, replaces: a1)
    (rejected, returned, held) = (deposit(abebe, text), deposit(abebe, text), deposit(abebe, text))
    for reply in [approve(head, a2), reject(head, rejected), send_back(head, returned)] {
      expect reply.status() == 200
    }

    before = abebe.get(held).body
    for path in [a1, rejected, returned, start_draft(abebe), "unknown", "", "x".repeat(60_000)] {
      expect_conflict(approve(head, held, replaces: path), "not_published")
    }

    for body in ["\{", `{"replaces":7}`, `{"replace":"x"}`] {
      expect head.post("{held}/approve", body).status() == 400
    }

    expect approve(abebe, held, replaces: a2).status() == 403
    expect_conflict(approve(head, returned, replaces: a2), "not_held")
    expect abebe.get(held).body == before and catalog() == [a2]

    expect head.post("{held}/approve", each("", `{}`, `{"replaces":null}`)).status() == 200
    expect catalog() == [held, a2]
  })
}

test "a draft follows the deposit that it replaces into the thesis that a librarian links it to" {
  with_server(() => {
    (head, chaltu, text) = (log_in("head"), sign_up("chaltu"), series("l", 100))
    loaded = deposit(head, text)
    c1 = deposit(chaltu, text)
    c2 = complete_draft(chaltu, text, replaces: c1)
    expect versions(chaltu, c2) == [c1] and versions(chaltu, start_draft(chaltu)) == []
    expect approve(head, c1, replaces: loaded).status() == 200
    expect versions(chaltu, c2) == [loaded, c1] and head.get("{c2}/versions").status() == 404
    expect chaltu.post("{c2}/submit", "").status() == 202
    wait_for_check(chaltu, c2)
    expect approve(head, c2).status() == 200 and catalog() == [c2]
    expect_replaced(loaded, c2)
  })
}

test "a correction of a returned deposit can be linked, and its other versions and drafts go with it" {
  with_server(() => {
    (head, chaltu, text) = (log_in("head"), sign_up("chaltu"), series("a", 100))
    loaded = deposit(head, text)
    c1 = deposit(chaltu, text)
    returned = send_back(head, c1)
    c2 = deposit(chaltu, text, replaces: c1)
    c3 = complete_draft(chaltu, text, replaces: c1)
    expect_conflict(approve(head, c2, replaces: c1), "not_published")
    expect status_of(chaltu, c2) == "held" and versions(chaltu, c2) == [c1, c2]

    expect approve(head, c2, replaces: loaded).status() == 200 and catalog() == [c2]
    expect_replaced(loaded, c2)
    expect chaltu.get(c2).text_at("replaces") == id_of(c1) and head.get(c1).body == returned.body
    for path in [loaded, c1, c2, c3] { expect versions(chaltu, path) == [loaded, c1, c2] }
    expect versions(anonymous(), loaded) == [loaded, c2] and anonymous().get(c1).status() == 404

    start([])
    expect chaltu.post("{c3}/submit", "").status() == 202
    wait_for_check(chaltu, c3)
    expect approve(head, c3).status() == 200 and catalog() == [c3]
  })
}

test "a thesis whose public versions were all rejected can be linked, with everyone's versions" {
  with_server(() => {
    (head, abebe, bontu, keeper) =
      (log_in("head"), sign_up("abebe"), sign_up("bontu"), sign_up("keeper"))
    expect head.put("/librarians/keeper", "").status() == 204
    (loaded, text) = (deposit(head, series("l", 100)), series("a", 100))
    (a1, b1) = (deposit(abebe, text), deposit(bontu, text))
    expect approve(head, b1, replaces: a1).status() == 200
    (a2, b2) = (deposit(abebe, text, replaces: a1), deposit(bontu, text, replaces: b1))
    for path in [b1, a1] {
      expect_conflict(approve(keeper, b2, replaces: loaded), "already_linked")
      expect reject(head, path).status() == 200
    }

    others = [a1, b1, a2].map(path => head.get(path).body)
    expect approve(keeper, b2, replaces: loaded).status() == 200 and catalog() == [b2]
    expect [a1, b1, a2].map(path => head.get(path).body) == others
    expect versions(head, loaded) == [loaded, a1, b1, a2, b2]
    expect versions(abebe, loaded) == [loaded, a1, a2, b2]

    expect approve(head, a2).status() == 200 and catalog() == [a2]
    for (path, next) in [(a2, b2), (b2, loaded)] {
      expect reject(head, path).status() == 200 and catalog() == [next]
    }
  })
}

test "a thesis can be linked to one that was submitted after its first version" {
  with_server(() => {
    (head, chaltu) = (log_in("head"), sign_up("chaltu"))
    c1 = deposit(chaltu, series("c", 100))
    expect status_of(chaltu, c1) == "published" and reject(head, c1).status() == 200
    loaded = deposit(head, series("l", 100))
    c2 = deposit(chaltu, series("l", 100), replaces: c1)
    expect approve(head, c2, replaces: loaded).status() == 200

    start([])
    expect versions(chaltu, loaded) == [c1, loaded, c2]
    expect versions(anonymous(), loaded) == [loaded, c2]
    expect reject(head, c2).status() == 200 and catalog() == [loaded]
  })
}

test "a correction of a published thesis can't be linked to another" {
  with_server(() => {
    (head, dawit) = (log_in("head"), sign_up("dawit"))
    (loaded, d1) = (deposit(head, series("a", 100)), deposit(dawit, series("d", 100)))
    d2 = deposit(dawit, series("d", 100), replaces: d1)
    expect_conflict(approve(head, d2, replaces: loaded), "already_linked")
    expect status_of(dawit, d2) == "held" and catalog() == [d1, loaded]
  })
}

test "versions come back in the order they were replaced, and not the order they were submitted" {
  with_server(() => {
    (head, chaltu, text) = (log_in("head"), sign_up("chaltu"), series("l", 100))
    loaded = deposit(head, text)
    (c1, c2, c3) = (deposit(chaltu, text), deposit(chaltu, text), deposit(chaltu, text))
    for (path, replaces) in [(c3, loaded), (c2, c3), (c1, c2)] {
      expect approve(head, path, replaces).status() == 200
    }

    expect versions(anonymous(), c2) == [loaded, c1, c2, c3]
    for (path, next) in [(c1, c2), (c2, c3), (c3, loaded)] {
      expect reject(head, path).status() == 200 and catalog() == [next]
    }
  })
}

test "versions are paged in the order of submission, even if the next one is rejected meanwhile" {
  with_server(() => {
    (head, abebe, guest) = (log_in("head"), sign_up("abebe"), anonymous())
    a1 = deposit(abebe, "teff")
    later = List.filled_by(4, _ => complete_draft(abebe, "teff", replaces: a1)).reversed()
    for i, path in later {
      expect abebe.post("{path}/submit", "").status() == 202
      wait_for_check(abebe, path)
      expect (if i == 1 { send_back(head, path) } else { approve(head, path) }).status() == 200
    }

    list = "{a1}/versions?limit=2"
    first = guest.get(list)
    expect listed(first) == [a1, later[0]] and not first.contains(id_of(later[1]))
    second = "{list}&from={first.text_at("next")}"
    expect listed(guest.get(second)) == later[2..] and not guest.get(second).contains(`"next"`)
    expect reject(head, later[2]).status() == 200
    expect listed(guest.get(second)) == [later[3]]
    expect reject(head, later[3]).status() == 200
    expect listed(guest.get(second)) == []

    for cursor in ["", "nonsense", "99999999999999999", "x_{id_of(later[0])}"] {
      expect listed(guest.get("{list}&from={cursor}")) == [a1, later[0]]
    }

    expect guest.get("{a1}/versions?limit={each(0, 201)}").status() == 400
  })
}

// Returns the version that's in the catalog, which each replaced one has to name.
fn only_published(librarian: TestClient, paths: [Text]) -> Text {
  published = paths.filter(path => status_of(librarian, path) == "published")
  expect published.size == 1 and catalog() == published
  for path in paths {
    if status_of(librarian, path) == "replaced" { expect_replaced(path, published[0]) }
  }

  published[0]
}

test "whatever is decided on a thesis at once, just one of its versions is in the catalog" {
  set_time_limit(5m)
  with_server(() => {
    (head, abebe, text) = (log_in("head"), sign_up("abebe"), series("a", 20))
    a1 = deposit(abebe, text)
    a2 = deposit(abebe, text, replaces: a1)
    expect approve(head, a2).status() == 200
    (a3, unlinked) = (deposit(abebe, text, replaces: a2), deposit(sign_up("bontu"), text))
    replies = simulate(only: [], () => tasks.map_index(3, i => match i {
      0 => approve(head, a3)
      1 => reject(head, a2)
      else => approve(head, unlinked, replaces: a2)
    }))

    expect replies[0].status() == 200 and replies[1].status() == 200
    is_linked = replies[2].status() == 200
    if not is_linked { expect_conflict(replies[2], "not_published") }

    // The link is accepted only if it came first, so A3 took its place.
    expect only_published(head, [a1, a2, a3, unlinked]) == a3
    expect status_of(head, unlinked) == if is_linked { "replaced" } else { "held" }
  })
}

test "a declaration that races with a link never publishes a second version" {
  set_time_limit(5m)
  delay = each(0ms, 5ms, 500ms)  // so that the check sometimes comes first
  with_server(() => {
    (head, abebe, text) = (log_in("head"), sign_up("abebe"), series("a", 20))
    (a1, a2) = (deposit(abebe, text), deposit(abebe, text))
    replies = simulate(only: [], () => {
      sent = tasks.map_index(2, i => {
        if i == 0 { return declare(head, text) }
        _ = tasks.sleep(delay)
        approve(head, a2, replaces: a1)
      })

      wait(1s)
      sent
    })

    wait(1m)
    if replies[1].status() == 200 {
      expect only_published(head, [a1, a2]) == a2
    } else {
      expect_conflict(replies[1], "not_held")
      expect versions(abebe, a2) == [a2] and catalog() == [a2, a1]
    }
  })
}

// This runs many times, with a crash, a power loss, a full disk or a failed sync at each write.
test "whatever fails during an approval or a rejection, just one version is in the catalog" {
  set_time_limit(5m)
  with_server(() => {
    (head, abebe, text) = (log_in("head"), sign_up("abebe"), series("a", 20))
    (a1, a2) = (deposit(abebe, text), deposit(abebe, text))
    (approval, rejection) = simulate(() => (approve(head, a2, replaces: a1), reject(head, a2)))

    status = status_of(head, a2)
    if approval.end is :status(200) { expect status != "held" }
    if rejection.end is :status(200) { expect status == "rejected" }
    expect only_published(head, [a1, a2]) == if status == "published" { a2 } else { a1 }
  })
}

// This runs many times, with a crash, a power loss, a full disk or a failed sync at each write.
test "whatever fails as a link races with a submission, a thesis's versions stay together" {
  set_time_limit(5m)
  with_server(() => {
    (head, chaltu, text) = (log_in("head"), sign_up("chaltu"), series("a", 20))
    (loaded, c1) = (deposit(head, text), deposit(chaltu, text))
    expect send_back(head, c1).status() == 200
    (c2, c3) = (deposit(chaltu, text, replaces: c1), complete_draft(chaltu, text, replaces: c1))
    replies = simulate(() => tasks.map_index(2, i => {
      if i == 0 { approve(head, c2, replaces: loaded) } else { chaltu.post("{c3}/submit", "") }
    }))

    is_linked = status_of(head, c2) == "published"
    if replies[0].end is :status(200) { expect is_linked }
    later: List<Text> = if status_of(chaltu, c3) == "draft" { [c1, c2] } else { [c1, c2, c3] }
    expect versions(chaltu, c3) == if is_linked { [loaded] + later } else { [c1, c2] }
    expect only_published(head, [loaded, c1, c2]) == if is_linked { c2 } else { loaded }
  })
}
