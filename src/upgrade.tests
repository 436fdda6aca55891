// Starts the server on a data folder that the build of commit c02e4b7 wrote, under its rules for
// words and for heavy overlap. old_data/ has that folder's files, gzipped. It has a declaration
// that is just ʼ, and these deposits, in this order. <shy> is a soft hyphen.
//
//     Title          Owner  Status     Text
//     oromo          abebe  published  `clients.oromo`, typed with ʼ
//     chapter        abebe  published  "a" 4,000 times
//     long           bontu  published  that chapter, and then "b" 24,000 times
//     again          bontu  held       the same
//     hyphen 1       abebe  published  Teff is grown widely across the high<shy>lands of Ethiopia
//     hyphen 2 to 5  abebe  held       the same
//     two words      bontu  held       the same, with a space for the soft hyphen
//     draft          bontu  draft      ʼ
//     listed         abebe  published  x1`x2`…`x10
//     waiting        bontu  checking   x1 x2 … x10
import gzip
import json
import server/scenarios { TestClient, anonymous, becomes_true, kill, start, wait }
import ./clients {
  approve, catalog, declare, deposit, expect_one_passage, expect_whole_copy, id_of, listed, log_in,
  oromo, reject, sign_up, status_of,
}
import ./holdings
import ./main { with_files }
import ./state { State }

with scenarios

const old_data = embed "old_data/"

// The scene has to call `upgrade`.
fn with_old_data(scene: fn()) {
  unpacked = old_data.map(((name, packed)) => {
    ("data/{name.trim_suffix(".gz")}", gzip.decompress(packed, max_output: 1 << 20))
  })

  files = List.filled_by(unpacked.size, i => (unpacked[i].0[..], unpacked[i].1[..]))
  with_files(files, scene)
}

// A scene can't check a real password hash, so this names a new head librarian, "keeper".
fn upgrade() {
  start(["LIBRARIAN_NAME=keeper", "LIBRARIAN_PASSWORD=keeper password"])
}

// Returns the path of the published or held deposit that has this title.
fn titled(librarian: TestClient, title: Str) -> Text {
  for list in ["/theses", "/reviews"] {
    page = json.parse(librarian.get(list).body)
    for item in page.at("deposits").items() {
      if item.at("title").text() == title { return "/deposits/{item.at("id").text()}" }
    }
  }

  panic("the old data has that title")
}

test "a thesis from before the upgrade is a source, whichever apostrophe it has" {
  with_old_data(() => {
    upgrade()
    keeper = log_in("keeper")
    copied = deposit(sign_up("chaltu"), oromo)
    expect_whole_copy(keeper, copied, words: 17)
    report = keeper.get("{copied}/report")
    expect report.text_at("sources.0.deposit.id") == id_of(titled(keeper, "oromo"))
    expect_one_passage(report, ours: (0, 96), theirs: (0, 100))
  })
}

test "a head librarian from before the upgrade can be replaced, or given a new password" {
  with_old_data(() => {
    if each(false, true) {
      start(["LIBRARIAN_NAME=head", "LIBRARIAN_PASSWORD=head password"])
      expect log_in("head").put("/librarians/abebe", "").status() == 204
    }

    upgrade()
    expect log_in("keeper").put("/librarians/head", "").status() == 204
  })
}

test "a thesis from before the upgrade is found by a search" {
  with_old_data(() => {
    upgrade()
    expect listed(anonymous().get("/theses?q=HYPHEN")) == [titled(log_in("keeper"), "hyphen 1")]
  })
}

// The old index had the five theses with a soft hyphen as the oldest sources of "high lands".
test "a thesis from before the upgrade is a source of its words as they're now read, and no others" {
  (spelling, title) = each(("highlands", "hyphen 1"), ("high lands", "two words"))
  with_old_data(() => {
    upgrade()
    keeper = log_in("keeper")
    copied = deposit(sign_up("chaltu"), "Teff is grown widely across the {spelling} of Ethiopia")
    expect keeper.get(copied).int_at("overlap.percent") == 100
    expect keeper.get("{copied}/report").text_at("sources.0.deposit.title") == title
  })
}

test "a saved declaration that no longer has a word still opens" {
  with_old_data(() => {
    upgrade()
    expect anonymous().get("/declarations").text_at("declarations.0.text") == "\u{2bc}"
  })
}

fn finding_of(librarian: TestClient, path: Str) -> Text {
  finding = librarian.get(path).text_at("overlap.finding")
  expect librarian.get("{path}/report").text_at("overlap.finding") == finding
  finding
}

test "a deposit that was published with 4,000 borrowed words stays clear, and can be rejected" {
  with_old_data(() => {
    upgrade()
    keeper = log_in("keeper")
    long = titled(keeper, "long")
    expect declare(keeper, "my own work").status() == 201
    wait(1m)
    upgrade()
    expect status_of(anonymous(), long) == "published" and finding_of(keeper, long) == "clear"
    expect keeper.get("{long}/report").int_at("passages.0.words") == 4_000

    expect reject(keeper, long).status() == 200
    upgrade()
    expect finding_of(keeper, long) == "clear"
  })
}

test "a held deposit keeps its finding until it's checked again, and then goes by the new rules" {
  with_old_data(() => {
    upgrade()
    wait(1m)
    keeper = log_in("keeper")
    again = titled(keeper, "again")
    expect finding_of(keeper, again) == "likely_resubmission"
    expect keeper.get("/reviews?finding=likely_resubmission").contains(id_of(again))
    report = keeper.get("{again}/report")
    expect [0, 1].map(i => report.json_at("sources.{i}.is_own")) == ["false", "true"]

    expect declare(keeper, "my own work").status() == 201
    wait(1m)
    upgrade()
    expect finding_of(keeper, again) == "shared_passages"
    expect keeper.get("/reviews?finding=shared_passages").contains(id_of(again))
  })
}

test "a held deposit from before the upgrade can be linked, and that outlasts a kill" {
  with_old_data(() => {
    upgrade()
    keeper = log_in("keeper")
    (first, second) = (titled(keeper, "hyphen 1"), titled(keeper, "hyphen 2"))
    expect listed(keeper.get("{first}/versions")) == [first]
    others = catalog().filter(path => path != first)
    expect approve(keeper, second, replaces: first).status() == 200

    kill()
    upgrade()
    expect catalog().sorted() == (others + [second]).sorted()
    expect status_of(anonymous(), first) == "replaced"
    expect anonymous().get(first).text_at("replaced_by") == id_of(second)
  })
}

const titles: [Str] = [
  "oromo", "chapter", "long", "again", "hyphen 1", "hyphen 2", "hyphen 3", "hyphen 4", "hyphen 5",
  "two words", "listed", "waiting",
]

// Expects the last deposit's report to be the one it would have if this build had indexed them all.
fn expect_as_if_new(librarian: TestClient, paths: [Text]) {
  var fresh = State {}
  for path in paths {
    holdings.submit(edit fresh, "ann", librarian.get("{path}/text").body)
  }

  expected = holdings.compare(fresh, "{paths.size}")
  ids = Map.of_pairs(List.filled_by(paths.size, i => ("{i + 1}", id_of(paths[i]))))

  report = librarian.get("{paths[paths.size - 1]}/report")
  expect report.int_at("overlap.shared_words") == expected.overlap.shared
  expect report.int_at("sources.size") == expected.shares.size
  for i, share in expected.shares {
    expect ids.get(share.source_id) == report.text_at("sources.{i}.deposit.id")
    expect report.int_at("sources.{i}.shared_words") == share.words
  }

  expect report.int_at("passages.size") == expected.passages.size
  for i, passage in expected.passages {
    expect report.int_at("passages.{i}.in_source.start") == passage.in_source.start
    expect report.int_at("passages.{i}.in_source.end") == passage.in_source.end
  }
}

test "a copy of any earlier thesis gets the report that it would on a new server" {
  title = each(titles)
  with_old_data(() => {
    upgrade()
    wait(1m)
    keeper = log_in("keeper")
    earlier = titles.map(name => titled(keeper, name))
    text = keeper.get("{titled(keeper, title)}/text").body
    expect_as_if_new(keeper, earlier + [deposit(sign_up("chaltu"), text)])
  })
}

// This runs many times, with a crash, a power loss, a full disk or a failed sync at each write.
test "whatever fails during the upgrade, each later check has all the earlier theses as sources" {
  set_time_limit(5m)
  with_old_data(() => {
    simulate(() => {
      upgrade()
      wait(1s)
    })

    // Its tasks may have been held up, so it may still be starting.
    expect becomes_true(5m, () => anonymous().get("/healthz").end is :status(200))
    copied = deposit(sign_up("chaltu"), oromo)
    wait(10m)
    keeper = log_in("keeper")
    expect_whole_copy(keeper, copied, words: 17)
    expect_whole_copy(keeper, titled(keeper, "waiting"), words: 10)
  })
}
