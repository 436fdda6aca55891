// Searching the catalog.
import json
import tasks
import server/scenarios { TestClient, anonymous, kill, start }
import ./clients {
  approve, complete_draft, declare, deposit, id_of, listed, log_in, reject, search_path, send_back,
  series, sign_up,
}
import ./main { with_server }

with scenarios

// Expects a search to list just these deposits, each by its own title and author.
fn expect_found(q: Str, paths: [Text], client: TestClient = anonymous()) {
  page = client.get(search_path(q))
  expect page.status() == 200 and listed(page) == paths
  expect not page.body.contains(`"found_as":`) and not page.body.contains(`"next":`)
}

// Returns the paths of A and B.
fn publish_teff_and_coffee() -> (Text, Text) {
  a = deposit(sign_up("abebe"), series("a", 100), "Abebe Kebede", title: "የጤፍ፡ምርት በአማራ ክልል")
  b = deposit(sign_up("bontu"), series("b", 100), "Bontu Kebede", title: "Coffee Prices in Jimma")
  (a, b)
}

test "a search finds the theses whose title and author have a part of a word for each of its own" {
  with_server(() => {
    (a, b) = publish_teff_and_coffee()
    for q in ["ጤፍ", "ምርት፡ጤፍ"] { expect_found(q, [a]) }
    expect_found("KEBEDE", [b, a])
    expect_found("jimma bontu", [b])
    for q in ["coffee abebe", "ጤፍምርት"] { expect_found(q, []) }
  })
}

test "a search with no words is the catalog, and one of over 1,000 bytes is refused" {
  with_server(() => {
    (guest, (a, b)) = (anonymous(), publish_teff_and_coffee())
    for q in ["", "፡ ,"] {
      expect_found(q, [b, a])
      expect guest.get("{search_path(q)}&limit=1").body == guest.get("/theses?limit=1").body
    }

    expect_found("x".repeat(1_000), [])
    for q in ["x".repeat(1_001), "ጤ".repeat(334), " ".repeat(1_001)] {
      expect guest.get(search_path(q)).status() == 400
    }
  })
}

test "the other lists ignore q" {
  with_server(() => {
    (head, q) = (log_in("head"), "x".repeat(each(1, 1_001)))
    (published, held) = (deposit(head, series("a", 100)), deposit(head, series("a", 100)))
    expect listed(head.get("/deposits?q={q}")).size == 2
    expect listed(head.get("/reviews?q={q}")) == [held]
    expect listed(head.get("{published}/versions?q={q}")) == [published]
  })
}

test "a search splits words as a check does, but ignores the text and the declarations" {
  with_server(() => {
    c = deposit(sign_up("chaltu"), series("c", 100), "Chaltu Tola", title: "Bu'aa Qonnaa")
    for q in ["bu\u{2bc}aa", "qon\u{ad}naa"] { expect_found(q, [c]) }
    for q in ["buaa", "c1"] { expect_found(q, []) }
    expect declare(log_in("head"), "Qonnaa").status() == 201
    expect_found("qonnaa", [c])
  })
}

test "every page of a search but the last is full, and the last has no next" {
  with_server(() => {
    (abebe, guest) = (sign_up("abebe"), anonymous())
    t = List.filled_by(6, i => {
      title = if i % 2 == 0 { "Teff" } else { "Coffee" }
      deposit(abebe, series("t{i}x", 100), "Abebe Kebede", title: title)
    })

    first = guest.get("/theses?q=teff&limit=2")
    expect listed(first) == [t[4], t[2]]
    second = guest.get("/theses?q=teff&limit=2&from={first.text_at("next")}")
    expect listed(second) == [t[0]] and not second.contains(`"next"`)

    // The catalog goes on after these, but with nothing that matches.
    whole = guest.get("/theses?q=coffee&limit=3")
    expect listed(whole) == [t[5], t[3], t[1]] and not whole.contains(`"next"`)
  })
}

fn expect_found_by_title(title: Str) {
  with_server(() => expect_found(title, [deposit(sign_up("abebe"), "teff", title: title)]))
}

test "a thesis is found by its title, whatever that is" (title: deposit.Label) {
  expect_found_by_title(title)
}

test "a thesis is found by a title that's odd, or as long as it can be" {
  expect_found_by_title(
    each(
      "???",
      "found_as",
      "next",
      `"found_as": "next":`,
      "\u{ad}",
      " C++ & 100% #1; a=b/../c ",
      "a\u{0}b\r\nc\u{7f}\u{feff}\u{202e}\u{fffd}",
      "İSTANBUL ǅ ẞ ΟΔΟΣ",
      "ጤ".repeat(333) + "x",
      "Ⱥ".repeat(500),  // Its lower case has more bytes.
    )
  )
}

// Expects a search to list just `path`, because its other version matches.
fn expect_found_as(q: Str, path: Str, version: Str, title: Str, client: TestClient = anonymous()) {
  page = client.get(search_path(q))
  expect listed(page) == [path]
  expect page.json_at("deposits.0.found_as")
    == json.object().put("id", id_of(version)).put("title", title).finish()
}

test "a thesis is found by its earlier versions, and names the latest one that matches" {
  with_server(() => {
    (head, abebe, text, author) =
      (log_in("head"), sign_up("abebe"), series("a", 100), "Abebe Kebede")
    a1 = deposit(abebe, text, author, title: "Teff Yields in Gojjam")
    a2 = deposit(abebe, text, author, replaces: a1, title: "Teff Harvests in Gojjam")
    expect approve(head, a2).status() == 200
    a3 = deposit(abebe, text, author, replaces: a2, title: "Grain Harvests in Amhara")
    expect approve(head, a3).status() == 200

    for q in ["harvests", "kebede", ""] { expect_found(q, [a3]) }
    expect_found_as("teff", a3, a2, "Teff Harvests in Gojjam")
    expect_found_as("yields", a3, a1, "Teff Yields in Gojjam")
    expect_found("yields amhara", [])
  })
}

test "a thesis is found by a version that a librarian linked it to, even after a restart" {
  with_server(() => {
    (head, text) = (log_in("head"), series("l", 100))
    loaded = deposit(head, text, "Unknown", title: "Soil Salinity")
    c1 = deposit(sign_up("chaltu"), text, "Chaltu Tola", title: "Saline Soils of Afar")
    expect approve(head, c1, replaces: loaded).status() == 200

    kill()
    start([])
    for q in ["salinity", "unknown"] { expect_found_as(q, c1, loaded, "Soil Salinity") }
    expect_found("soil", [c1])
  })
}

test "found_as goes by when the versions were submitted, and not when they were replaced" {
  with_server(() => {
    (head, abebe, text) = (log_in("head"), sign_up("abebe"), series("a", 100))
    [a1, a2, a3] = ["Coffee", "Enset", "Teff"].map(title => deposit(abebe, text, title: title))
      else panic("there are three")
    for (path, replaces) in [(a3, a1), (a2, a3)] {
      expect approve(head, path, replaces).status() == 200
    }

    a4 = deposit(abebe, text, replaces: a2, title: "Barley")
    expect approve(head, a4).status() == 200
    expect_found_as("t", a4, a3, "Teff")
  })
}

test "a hidden version finds its thesis only for its owner and librarians, and a draft never does" {
  with_server(() => {
    (head, abebe, text) = (log_in("head"), sign_up("abebe"), series("a", 100))
    a1 = deposit(abebe, text, title: "Teff Yields")
    a2 = deposit(abebe, text, replaces: a1, title: "Grain Yields")
    expect approve(head, a2).status() == 200
    hidden = deposit(abebe, text, replaces: a2, title: "Teff Secrets")
    match each("held", "returned", "rejected", "published, and then rejected") {
      "held" => {}
      "returned" => expect send_back(head, hidden).status() == 200
      "rejected" => expect reject(head, hidden).status() == 200
      else => expect approve(head, hidden).status() == 200 and reject(head, hidden).status() == 200
    }

    _ = complete_draft(abebe, text, replaces: a2, title: "Teff Drafts")
    for outsider in [anonymous(), sign_up("bontu")] {
      expect_found("secrets", [], outsider)
      expect_found_as("teff", a2, a1, "Teff Yields", outsider)
    }

    for insider in [abebe, head] {
      expect_found("drafts", [], insider)
      expect_found_as("teff", a2, hidden, "Teff Secrets", insider)
    }
  })
}

test "a thesis that isn't in the catalog is found by nobody" {
  with_server(() => {
    (head, abebe, text) = (log_in("head"), sign_up("abebe"), series("a", 100))
    (rejected, _) = (deposit(abebe, text, title: "Teff"), deposit(abebe, text, title: "Teff"))
    expect reject(head, rejected).status() == 200
    for client in [anonymous(), abebe, head] { expect_found("teff", [], client) }
  })
}

test "a search that races with decisions lists the thesis once, as its published version" {
  set_time_limit(5m)
  with_server(() => {
    (head, abebe, text) = (log_in("head"), sign_up("abebe"), series("a", 20))
    a1 = deposit(abebe, text, title: "Teff")
    a2 = deposit(abebe, text, replaces: a1, title: "Grain")
    replies = simulate(only: [], () => tasks.map_index(2, i => {
      if i == 0 { return [approve(head, a2), reject(head, a2)] }
      [anonymous().get("/theses?q=teff"), anonymous().get("/theses?q=teff")]
    }))

    expect replies[0].all(reply => reply.status() == 200)
    for page in replies[1] {
      expect listed(page) == [if page.contains("found_as") { a2 } else { a1 }]
      expect page.text_at("deposits.0.status") == "published"
    }
  })
}
