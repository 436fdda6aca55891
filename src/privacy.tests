// privacy.stet proves what four functions give away. These tests look at all that the real server
// sends, on every route, in two worlds that differ only in a secret.
import server/scenarios { TestClient, anonymous }
import server/two_worlds
import ./clients { complete_draft, deposit, log_in, prose, reject, sign_up }
import ./main { with_server }

with scenarios

// two_worlds can't make these up by itself.
fn try_other_writes(outsider: TestClient, id: Str) {
  _ = outsider.put("/librarians/ann", "")
  for path in ["/deposits/{id}", "/declarations/{id}", "/librarians/ann"] {
    _ = outsider.delete(path)
  }
}

test "others can't tell that there's an unpublished deposit, even from the catalog's cursor" {
  set_time_limit(5m)
  status = each("draft", "held", "rejected")
  two_worlds.run(with_server, worlds => {
    (head, ann, bo) = (log_in("head"), sign_up("ann"), sign_up("bo"))
    _ = deposit(bo, prose("teff", 20))
    hidden = worlds.secretly(owner: ann, outsiders: [bo, anonymous()], () => {
      text = prose("teff", 20) + prose("enset", 20)
      path = if status == "draft" { complete_draft(ann, text) } else { deposit(ann, text) }
      reply = if status == "rejected" { reject(head, path) } else { ann.get(path) }
      expect reply.text_at("status") == status
      reply
    })

    _ = deposit(bo, prose("coffee", 20))
    worlds.also_get(["/theses?limit=1"])
    for outsider in [bo, anonymous()] { try_other_writes(outsider, hidden.text_at("id")) }
  })
}

// The source is published when Bo's report is made, so the stored report has its excerpt.
test "once a source is rejected, a student's report doesn't depend on what else it says" {
  set_time_limit(5m)
  two_worlds.run(with_server, worlds => {
    (head, ann, bo) = (log_in("head"), sign_up("ann"), sign_up("bo"))
    source = worlds.secretly_either(
      owner: ann,
      outsiders: [bo, anonymous()],
      () => ann.get(deposit(ann, prose("teff", 20) + prose("enset", 9))),
      () => ann.get(deposit(ann, prose("barley", 5) + prose("teff", 20).replace(" ", "፡"))),
    )

    copied = deposit(bo, prose("teff", 20))
    expect source.text_at("status") == "published"
    expect reject(head, "/deposits/{source.text_at("id")}").status() == 200
    expect bo.get("{copied}/report").int_at("passages.0.words") == 20
    for outsider in [bo, anonymous()] { try_other_writes(outsider, source.text_at("id")) }
  })
}
