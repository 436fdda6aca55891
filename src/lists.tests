// The catalog, a member's deposits and the review queue.
import server/scenarios { anonymous }
import ./clients {
  approve, deposit, held_deposit, listed, log_in, prose, reject, series, sign_up, start_draft,
}
import ./main { with_server }

with scenarios

test "the catalog has only what's published, and a student's list only their own" {
  with_server(() => {
    (ann, bo) = (sign_up("ann"), sign_up("bo"))
    (older, newer) = (deposit(ann, prose("teff", 20)), deposit(ann, prose("coffee", 20)))
    (held, draft) = (deposit(bo, prose("teff", 20)), start_draft(bo))
    expect listed(bo.get("/theses")) == [newer, older]
    expect listed(bo.get("/deposits")).sorted() == [held, draft].sorted()

    first_page = anonymous().get("/theses?limit=1")
    expect listed(first_page) == [newer]
    expect listed(anonymous().get("/theses?from={first_page.text_at("next")}")) == [older]
  })
}

test "the review queue separates likely resubmissions from shared passages" {
  with_server(() => {
    (head, ann, bo) = (log_in("head"), sign_up("ann"), sign_up("bo"))
    again = held_deposit(ann)
    copied = deposit(bo, prose("ann", 20))
    expect listed(head.get("/reviews")) == [again, copied]
    expect listed(head.get("/reviews?finding=likely_resubmission")) == [again]
    expect listed(head.get("/reviews?finding=shared_passages")) == [copied]
    expect ann.get("/reviews").status() == 403

    expect approve(head, again).status() == 200 and reject(head, copied).status() == 200
    expect listed(head.get("/reviews{each("", "?finding=shared_passages")}")) == []
  })
}

test "the review queue is paged, with any finding or just one" {
  with_server(() => {
    (head, abebe, text) = (log_in("head"), sign_up("abebe"), series("a", 100))
    _ = deposit(abebe, text)
    (b, a2) = (deposit(sign_up("bontu"), text), deposit(abebe, text))
    c = deposit(sign_up("chaltu"), text)
    for (query, size) in [("limit=2", 2), ("finding=shared_passages&limit=1", 1)] {
      first = head.get("/reviews?{query}")
      expect listed(first) == [b, a2][..size]
      second = head.get("/reviews?{query}&from={first.text_at("next")}")
      expect listed(second) == [c] and not second.contains(`"next"`)
    }

    for query in ["finding=copied", "limit=0", "limit=201"] {
      expect head.get("/reviews?{query}").status() == 400
    }
  })
}
