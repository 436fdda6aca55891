// privacy.stet proves what four functions give away. These tests look at all that the real server
// sends, on every route, in two worlds that differ only in a secret.
import server/scenarios { TestClient, anonymous }
import server/two_worlds
import ./clients {
  approve, complete_draft, deposit, expect_one_passage, id_of, log_in, prose, reject, send_back,
  series, sign_up, status_of,
}
import ./main { with_server }

with scenarios

// two_worlds can't make these up by itself.
fn try_other_writes(outsider: TestClient, id: Str) {
  _ = outsider.put("/librarians/ann", "")
  for path in ["/deposits/{id}", "/declarations/{id}", "/librarians/ann"] {
    _ = outsider.delete(path)
  }
}

test "others can't tell that there's an unpublished deposit, even from the catalog's cursor" {
  set_time_limit(5m)
  status = each("draft", "held", "rejected", "returned")
  two_worlds.run(with_server, worlds => {
    (head, ann, bo) = (log_in("head"), sign_up("ann"), sign_up("bo"))
    _ = deposit(bo, prose("teff", 20))
    hidden = worlds.secretly(owner: ann, outsiders: [bo, anonymous()], () => {
      text = prose("teff", 20) + prose("enset", 20)
      path = if status == "draft" { complete_draft(ann, text) } else { deposit(ann, text) }
      reply = match status {
        "rejected" => reject(head, path)
        "returned" => send_back(head, path)
        else => ann.get(path)
      }

      expect reply.text_at("status") == status
      reply
    })

    _ = deposit(bo, prose("coffee", 20))
    worlds.also_get(["/theses?limit=1", "/theses?q=thesis&limit=1", "/theses?q=ann"])
    for outsider in [bo, anonymous()] { try_other_writes(outsider, hidden.text_at("id")) }
  })
}

// Bo's deposit is linked to Ann's, so he has versions of the thesis too, and may submit more.
test "others can't tell that a thesis has a held or returned version, even from its history's cursor" {
  set_time_limit(5m)
  is_returned = each(false, true)
  two_worlds.run(with_server, worlds => {
    (head, ann, bo, text) = (log_in("head"), sign_up("ann"), sign_up("bo"), prose("teff", 20))
    first = deposit(ann, text)
    second = deposit(bo, text)
    expect approve(head, second, replaces: first).status() == 200
    hidden = worlds.secretly(owner: ann, outsiders: [bo, anonymous()], () => {
      path = deposit(ann, prose("enset", 20), replaces: first)
      if is_returned { send_back(head, path) } else { ann.get(path) }
    })

    expect approve(head, deposit(bo, text, replaces: second)).status() == 200
    worlds.also_get(["{first}/versions?limit=1", "{first}/versions?limit=2"])
    for outsider in [bo, anonymous()] { try_other_writes(outsider, hidden.text_at("id")) }
  })
}

test "others can't tell from a search that a thesis has a hidden version, even by its next" {
  set_time_limit(5m)
  status = each("held", "returned", "rejected")
  two_worlds.run(with_server, worlds => {
    (head, ann, bo, text) = (log_in("head"), sign_up("ann"), sign_up("bo"), prose("teff", 20))
    first = deposit(ann, text, title: "Teff")
    second = deposit(ann, text, replaces: first, title: "Grain")
    expect approve(head, second).status() == 200
    _ = deposit(bo, prose("enset", 20), title: "Enset")
    hidden = worlds.secretly(owner: ann, outsiders: [bo, anonymous()], () => {
      path = deposit(ann, text, replaces: second, title: "Teff and Enset")
      match status {
        "rejected" => reject(head, path)
        "returned" => send_back(head, path)
        else => ann.get(path)
      }
    })

    worlds.also_get(["/theses?q=teff", "/theses?q=enset", "/theses?q=enset&limit=1"])
    for outsider in [bo, anonymous()] { try_other_writes(outsider, hidden.text_at("id")) }
  })
}

test "others can't tell that a thesis began with a version that was returned" {
  set_time_limit(5m)
  is_linked = each(false, true)
  two_worlds.run(with_server, worlds => {
    (head, ann, bo) = (log_in("head"), sign_up("ann"), sign_up("bo"))
    source = deposit(bo, prose("teff", 20))
    link = if is_linked { some(source) } else { none }
    returned = deposit(ann, prose("teff", 20))
    expect send_back(head, returned).status() == 200
    second = worlds.secretly_either(
      owner: ann,
      outsiders: [bo, anonymous()],
      () => approve(head, deposit(ann, prose("teff", 20), replaces: returned), link),
      () => approve(head, deposit(ann, prose("teff", 20)), link),
    )

    path = "/deposits/{second.text_at("id")}"
    expect approve(head, deposit(ann, prose("teff", 20), replaces: path)).status() == 200
    worlds.also_get(["{path}/versions?limit=1"])
    for outsider in [bo, anonymous()] { try_other_writes(outsider, id_of(returned)) }
  })
}

// The source is published when Bo's report is made, so the stored report has its excerpt.
test "once a source is rejected, a student's report doesn't depend on what else it says" {
  set_time_limit(5m)
  two_worlds.run(with_server, worlds => {
    (head, ann, bo) = (log_in("head"), sign_up("ann"), sign_up("bo"))
    source = worlds.secretly_either(
      owner: ann,
      outsiders: [bo, anonymous()],
      () => ann.get(deposit(ann, prose("teff", 20) + prose("enset", 9))),
      () => ann.get(deposit(ann, prose("barley", 5) + prose("teff", 20).replace(" ", "፡"))),
    )

    copied = deposit(bo, prose("teff", 20))
    expect source.text_at("status") == "published"
    expect reject(head, "/deposits/{source.text_at("id")}").status() == 200
    expect head.get("{copied}/report").int_at("passages.0.words") == 20
    for outsider in [bo, anonymous()] { try_other_writes(outsider, source.text_at("id")) }
  })
}

// Abebe's thesis is published. Bontu's is held for copying it, and goes on with h1 to h20. Returns
// their paths.
fn published_and_held() -> (Text, Text) {
  published = deposit(sign_up("abebe"), series("p", 20))
  (published, deposit(sign_up("bontu"), "{series("p", 20)} {series("h", 20)}"))
}

test "a student's report doesn't point at the right guess at a held thesis's next word" {
  with_server(() => {
    (head, chaltu, known) = (log_in("head"), sign_up("chaltu"), series("h", 7))
    (_, held) = published_and_held()
    guesses = deposit(chaltu, "{known} x {known} h8 {known} y {series("c", 76)}")
    expect status_of(chaltu, guesses) == "published"

    overlap = `{"finding":"clear","percent":8,"counted_words":100}`
    expect chaltu.get("{guesses}/report").body
      == `{"overlap":` + overlap + `,"sources":[],"passage_count":0,"passages":[]}`
    expect chaltu.get(guesses).json_at("overlap") == overlap
    for list in ["/deposits", "/theses"] {
      expect chaltu.get(list).json_at("deposits.0.overlap") == overlap
    }

    expect head.get("{guesses}/report").int_at("overlap.shared_words") == 8
    expect_one_passage(head.get("{guesses}/report"), ours: (23, 46), theirs: (71, 94))

    expect approve(head, held).status() == 200
    report = chaltu.get("{guesses}/report")
    expect report.text_at("sources.0.deposit.id") == id_of(held)
    expect report.json_at("overlap") == overlap
    expect_one_passage(report, ours: (23, 46), theirs: (71, 94))
  })
}

test "a student's report has its published source, and not the held one beside it" {
  with_server(() => {
    (head, dawit) = (log_in("head"), sign_up("dawit"))
    (published, _) = published_and_held()
    path = deposit(dawit, "{series("p", 10)} z {series("h", 8)} {series("d", 81)}")
    expect status_of(dawit, path) == "held"

    own = dawit.get("{path}/report")
    expect own.int_at("overlap.percent") == 18 and own.int_at("sources.size") == 1
    expect own.text_at("sources.0.deposit.id") == id_of(published)
    expect own.int_at("sources.0.shared_words") == 10
    expect_one_passage(own, ours: (0, 30), theirs: (0, 30))

    whole = head.get("{path}/report")
    expect whole.int_at("sources.size") == 2
    expect whole.int_at("passages.size") == 3 and whole.int_at("passage_count") == 3
  })
}
