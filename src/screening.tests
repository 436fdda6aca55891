// The check that publishes or holds each submission, and whose work it takes a source to be.
import tasks
import server/scenarios { anonymous, wait }
import ./clients {
  complete_draft, deposit, expect_whole_copy, listed, log_in, prose, reject, series, sign_up,
  status_of, wait_for_check,
}
import ./main { with_server }

with scenarios

test "a deposit is published below 15% overlap, and held from there on" {
  with_server(() => {
    (ann, bo, cy) = (sign_up("ann"), sign_up("bo"), sign_up("cy"))
    original = deposit(ann, prose("ጤፍ", 100))
    expect anonymous().get("{original}/document").body == "%PDF of ann"

    light = deposit(bo, prose("ጤፍ", 14) + prose("coffee", 86))
    expect status_of(anonymous(), light) == "published"

    heavy = deposit(cy, prose("ጤፍ", 15).replace(" ", "፡") + prose("enset", 85))
    expect status_of(cy, heavy) == "held"
    for part in ["", "/text", "/document"] {
      expect anonymous().get(heavy + part).status() == 404 and ann.get(heavy + part).status() == 404
    }
  })
}

test "every part of a thesis is found, though it's indexed in several changes" {
  with_server(() => {
    (ann, bo) = (sign_up("ann"), sign_up("bo"))
    _ = deposit(ann, prose("teff", 24_000))

    // With its runs in reverse order, no match can grow, so each needs its own row of the index.
    runs = List.filled_by(3_000, run => series("teff", 8, from: run * 8))
    copied = deposit(bo, runs.reversed().join(" "))
    expect log_in("head").get(copied).int_at("overlap.shared_words") == 24_000
  })
}

test "a draft is no source" {
  with_server(() => {
    (ann, bo) = (sign_up("ann"), sign_up("bo"))
    _ = complete_draft(ann, prose("teff", 20))
    expect status_of(bo, deposit(bo, prose("teff", 20))) == "published"
  })
}

test "of the same thesis submitted three times at once, just one is published" {
  with_server(() => {
    ann = sign_up("ann")
    paths = List.filled_by(3, _ => complete_draft(ann, prose("teff", 20)))
    simulate(only: [], () => tasks.each_index(3, i => { _ = ann.post("{paths[i]}/submit", "") }))
    for path in paths { wait_for_check(ann, path) }
    expect paths.map(path => status_of(ann, path)).sorted() == ["held", "held", "published"]
  })
}

// This runs many times, with a crash, a power loss, a full disk or a failed sync at each write.
test "whatever fails, a submission is kept and checked, and a copy of it is held" {
  set_time_limit(5m)
  with_server(() => {
    ann = sign_up("ann")
    paths = List.filled_by(2, _ => complete_draft(ann, prose("teff", 20)))
    replies = simulate(() => {
      sent = paths.map(path => ann.post("{path}/submit", ""))
      wait(1s)
      sent
    })

    for i, path in paths {
      if replies[i].end is :status(202) { expect status_of(ann, path) != "draft" }
      if status_of(ann, path) == "draft" { expect ann.post("{path}/submit", "").status() == 202 }
      wait_for_check(ann, path)
      expect ann.get("{path}/document").body == "%PDF of ann"
    }

    expect paths.map(path => status_of(ann, path)).sorted() == ["held", "published"]
  })
}

test "a student's own thesis sent again is a likely resubmission" {
  with_server(() => {
    ann = sign_up("ann")
    _ = deposit(ann, prose("teff", 80))
    again = ann.get(deposit(ann, prose("teff", 80) + prose("corrections", 20)))
    expect again.text_at("status") == "held"
    expect again.text_at("overlap.finding") == "likely_resubmission"
  })
}

test "a copy of another author's thesis is no resubmission, though one librarian deposited both" {
  with_server(() => {
    head = log_in("head")
    _ = deposit(head, prose("teff", 80), author: "Abebe Kebede")
    copied = deposit(head, prose("teff", 80), author: "Chaltu Tola")
    expect head.get(copied).text_at("overlap.finding") == "shared_passages"
    expect listed(head.get("/reviews?finding=shared_passages")) == [copied]
  })
}

// Who wrote a thesis, which account deposits it, and the author that it gives. A student may write
// their name in any way, and a librarian deposits anyone's work.
table Sending       | writer: Str | account: Str | author: Str {
  ann_in_latin      | "Ann"       | "ann"        | "Ann Alemu"
  ann_in_ethiopic   | "Ann"       | "ann"        | "አን ዓለሙ"
  namesake          | "Bo"        | "bo"         | "Ann Alemu"
  abebe             | "Abebe"     | "head"       | "Abebe Kebede"
  abebe_in_capitals | "Abebe"     | "head"       | "ABEBE KEBEDE "
  chaltu            | "Chaltu"    | "head"       | "Chaltu Tola"
}

test "a thesis sent twice is a resubmission just if the same person wrote both" {
  first = each(Sending.all)
  with_server(() => {
    head = log_in("head")
    people = Map.of([head, sign_up("ann"), sign_up("bo")], person => (copy person.name, person))
    for second in Sending.all {
      paths = [first, second].map(sending => {
        depositor = people.get(sending.account) else panic("each account has signed in")
        deposit(depositor, prose("topic{Int(second)}x", 20), sending.author)
      })

      (report, is_own) = (head.get("{paths[1]}/report"), first.writer == second.writer)
      expect report.text_at("overlap.finding")
        == if is_own { "likely_resubmission" } else { "shared_passages" }
      expect report.int_at("overlap.borrowed_words") == if is_own { 0 } else { 20 }
      expect report.json_at("sources.0.is_own") == "{is_own}"
    }
  })
}

test "a dismissed librarian's deposits are still other people's theses, and still hers to read" {
  with_server(() => {
    (head, almaz, text) = (log_in("head"), sign_up("almaz"), series("a", 100))
    expect head.put("/librarians/almaz", "").status() == 204
    loaded = deposit(almaz, text, author: "Abebe")
    expect status_of(almaz, loaded) == "published"

    expect head.delete("/librarians/almaz").status() == 204
    expect_whole_copy(head, deposit(almaz, text, author: "Bontu"), words: 100)
    expect reject(head, loaded).status() == 200
    expect almaz.get("{loaded}/document").body == "%PDF of almaz"
  })
}
