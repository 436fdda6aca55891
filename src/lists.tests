// The catalog, a member's deposits and the review queue.
import server/scenarios
import ./clients { deposit, listed, log_in, series, sign_up }
import ./main { with_server }

with scenarios

test "the review queue is paged, with any finding or just one" {
  with_server(() => {
    (head, abebe, text) = (log_in("head"), sign_up("abebe"), series("a", 100))
    _ = deposit(abebe, text)
    (b, a2) = (deposit(sign_up("bontu"), text), deposit(abebe, text))
    c = deposit(sign_up("chaltu"), text)
    for (query, size) in [("limit=2", 2), ("finding=shared_passages&limit=1", 1)] {
      first = head.get("/reviews?{query}")
      expect listed(first) == [b, a2][..size]
      second = head.get("/reviews?{query}&from={first.text_at("next")}")
      expect listed(second) == [c] and not second.contains(`"next"`)
    }

    for query in ["finding=copied", "limit=0", "limit=201"] {
      expect head.get("/reviews?{query}").status() == 400
    }
  })
}
