// Corrected versions of a thesis, from the draft to the catalog.
import tasks
import server/scenarios { Reply, TestClient, anonymous, wait }
import ./clients {
  catalog, complete_draft, declare, deposit, id_of, listed, log_in, post_draft, send_back, series,
  sign_up, start_draft, status_of, wait_for_check,
}
import ./main { with_server }

with scenarios

fn expect_conflict(reply: Reply, code: Str) {
  expect reply.status() == 409 and reply.text_at("error") == code
}

fn expect_held(librarian: TestClient, path: Str, finding: Str, percent: Int) {
  shown = librarian.get(path)
  expect shown.text_at("status") == "held"
  expect shown.text_at("overlap.finding") == finding and shown.int_at("overlap.percent") == percent
}

test "a draft may replace only one of its owner's submissions" {
  with_server(() => {
    (head, abebe, bontu) = (log_in("head"), sign_up("abebe"), sign_up("bontu"))
    a1 = deposit(abebe, series("a", 100))
    a2 = deposit(abebe, series("a", 100), replaces: a1)
    for path in [a1, a2] {
      expect post_draft(abebe, replaces: path).text_at("replaces") == id_of(path)
      expect post_draft(head, replaces: path).status() == 403
    }

    expect post_draft(bontu, replaces: a1).status() == 403
    for path in [a2, start_draft(abebe), "unknown", "", "x".repeat(60_000)] {
      expect post_draft(bontu, replaces: path).status() == 404
    }

    draft = start_draft(bontu)
    expect_conflict(post_draft(bontu, replaces: draft), "not_submitted")
    expect listed(bontu.get("/deposits")) == [draft]
  })
}

test "a new version is held even if it's clear, and a declaration doesn't release it" {
  with_server(() => {
    (head, abebe) = (log_in("head"), sign_up("abebe"))
    a1 = deposit(abebe, series("a", 100))
    a2 = deposit(abebe, series("z", 100), replaces: a1)
    expect_held(head, a2, "clear", 0)
    expect listed(head.get("/reviews?finding=clear")) == [a2]

    expect declare(head, series("z", 10)).status() == 201
    wait(1m)
    expect head.get(a2).int_at("overlap.counted_words") == 90
    expect_held(head, a2, "clear", 0)
    expect catalog() == [a1]
  })
}

test "of two versions that are submitted at once, one has to wait until the other is decided" {
  with_server(() => {
    (head, abebe) = (log_in("head"), sign_up("abebe"))
    a1 = deposit(abebe, series("a", 100))
    paths = List.filled_by(2, _ => complete_draft(abebe, series("a", 100), replaces: a1))
    drafts = paths.map(path => abebe.get(path).body)
    replies = simulate(only: [], () => tasks.map_index(2, i => abebe.post("{paths[i]}/submit", "")))

    (first, second) = if replies[0].status() == 202 { (0, 1) } else { (1, 0) }
    expect replies[first].status() == 202
    expect_conflict(replies[second], "version_pending")
    wait_for_check(abebe, paths[first])
    expect_conflict(abebe.post("{paths[second]}/submit", ""), "version_pending")
    expect abebe.get(paths[second]).body == drafts[second]

    expect send_back(head, paths[first]).status() == 200
    expect abebe.post("{paths[second]}/submit", "").status() == 202
  })
}

test "a first version that's held keeps its correction waiting, but not another thesis's" {
  with_server(() => {
    abebe = sign_up("abebe")
    (published, held) = (deposit(abebe, series("a", 100)), deposit(abebe, series("a", 100)))
    correction = complete_draft(abebe, series("b", 100), replaces: held)
    expect_conflict(abebe.post("{correction}/submit", ""), "version_pending")
    expect status_of(abebe, deposit(abebe, series("c", 100), replaces: published)) == "held"
  })
}

test "every version counts toward a student's 20 deposits" {
  with_server(() => {
    (head, abebe) = (log_in("head"), sign_up("abebe"))
    a1 = deposit(abebe, "teff")
    for _ in 0..19 {
      expect send_back(head, deposit(abebe, "teff", replaces: a1)).status() == 200
    }

    expect_conflict(post_draft(abebe, replaces: a1), "too_many_deposits")
  })
}

test "a new version is a resubmission, whatever author a librarian gives it" {
  with_server(() => {
    head = log_in("head")
    first = deposit(head, series("l", 100), author: "Ga'ee")
    second = deposit(head, series("l", 100), author: "Ga\u{2bc}ee", replaces: first)
    expect_held(head, second, "likely_resubmission", 100)
    expect head.get("{second}/report").json_at("sources.0.is_own") == "true"
    expect_held(
      head,
      deposit(head, series("l", 100), author: "Ga\u{2bc}ee"),
      "shared_passages",
      100,
    )
  })
}
