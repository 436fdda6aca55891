// What the people in a scene do.
import json
import server/scenarios { Reply, TestClient, anonymous, as_user, becomes_true }

// Posts to /join or /login. The password is "NAME password", unless another is given.
pub fn post_account(path: Str, name: Str, password: Str? = none) -> Reply {
  body = json.object().put("name", name).put("password", password else "{name} password")
  anonymous().post(path, body.finish())
}

pub fn sign_up(name: Str, password: Str? = none) -> TestClient {
  as_user(name).with_login(post_account("/join", name, password))
}

pub fn log_in(name: Str, password: Str? = none) -> TestClient {
  as_user(name).with_login(post_account("/login", name, password))
}

pub fn declare(librarian: TestClient, text: Str) -> Reply {
  librarian.post("/declarations", json.object().put("text", text).finish())
}

// Its author is the student, unless another is given. `replaces` is an earlier deposit's path.
pub fn post_draft(
  student: TestClient,
  author: Str? = none,
  replaces: Str? = none,
  title: Str? = none,
) -> Reply {
  name = author else student.name
  var body = json.object().put("title", title else "Thesis of {name}").put("author", name)
  if replaces is some(path) { body = body.put("replaces", id_of(path)) }
  student.post("/deposits", body.finish())
}

// Returns the path of a new, empty draft.
pub fn start_draft(
  student: TestClient,
  author: Str? = none,
  replaces: Str? = none,
  title: Str? = none,
) -> Text {
  "/deposits/{post_draft(student, author, replaces, title).text_at("id")}"
}

// Returns the path of a draft that's ready to submit.
pub fn complete_draft(
  student: TestClient,
  text: Str,
  author: Str? = none,
  replaces: Str? = none,
  title: Str? = none,
) -> Text {
  path = start_draft(student, author, replaces, title)
  expect student.put("{path}/text", text, :text).status() == 200
  expect student.put("{path}/document?name=a.pdf", "%PDF of {student.name}", :text).status() == 200
  path
}

pub fn wait_for_check(student: TestClient, path: Str) {
  expect becomes_true(5m, () => student.get(path).text_at("status") != "checking")
}

// Returns the path of a deposit that has been submitted and checked.
pub fn deposit(
  student: TestClient,
  text: Str,
  author: Str? = none,
  replaces: Str? = none,
  title: Str? = none,
) -> Text {
  path = complete_draft(student, text, author, replaces, title)
  expect student.post("{path}/submit", "").status() == 202
  wait_for_check(student, path)
  path
}

// Returns the path of a deposit that's held, because the student has sent the same text before.
pub fn held_deposit(student: TestClient) -> Text {
  text = prose(student.name, 20)
  _ = deposit(student, text)
  deposit(student, text)
}

pub fn status_of(client: TestClient, path: Str) -> Text { client.get(path).text_at("status") }

pub fn id_of(path: Str) -> Text { path.trim_prefix("/deposits/") }

// Returns the paths of the deposits on a page.
pub fn listed(page: Reply) -> List<Text> {
  count = Size(page.int_at("deposits.size"))
  List.filled_by(count, i => "/deposits/{page.text_at("deposits.{i}.id")}")
}

pub fn catalog() -> List<Text> { listed(anonymous().get("/theses")) }

pub fn search_path(q: Str) -> Text { "/theses?q={q.percent_encode()}" }

pub fn approve(librarian: TestClient, path: Str, replaces: Str? = none) -> Reply {
  body = replaces.map(earlier => json.object().put("replaces", id_of(earlier)).finish())
  librarian.post("{path}/approve", body else "")
}

pub fn reject(librarian: TestClient, path: Str) -> Reply {
  librarian.post("{path}/reject", `{"reason":"Chapter 2 is copied."}`)
}

pub fn send_back(librarian: TestClient, path: Str) -> Reply {
  librarian.post("{path}/return", `{"reason":"Cite chapter 2"}`)
}

// Returns "a1 a2 … a20" for ("a", 20). Series with different prefixes have no word in common.
pub fn series(prefix: Str, count: Size, from: Int = 1) -> Text {
  List.filled_by(count, i => "{prefix}{from + i}").join(" ")
}

// A series that ends as a sentence does, so that another can be added to it.
pub fn prose(topic: Str, count: Size) -> Text { "{series(topic, count, from: 0)}. " }

// This has 17 words, since an apostrophe separates two.
pub const oromo = "Qorannoon kun bu'aa qonnaa baay'ee ta'e irratti xiyyeeffata, akkasumas ga'ee dubartootaa ni ibsa."

// Expects a report to have just one passage, with these offsets in the deposit and in its source.
pub fn expect_one_passage(report: Reply, ours: (Int, Int), theirs: (Int, Int)) {
  expect report.int_at("passages.size") == 1 and report.int_at("passage_count") == 1
  for (side, (start, end)) in [("in_deposit", ours), ("in_source", theirs)] {
    expect report.int_at("passages.0.{side}.start") == start
    expect report.int_at("passages.0.{side}.end") == end
  }
}

// Expects a librarian to see the deposit held, with each of its `words` borrowed.
pub fn expect_whole_copy(librarian: TestClient, path: Str, words: Int) {
  expect status_of(librarian, path) == "held"
  report = librarian.get("{path}/report")
  expect report.text_at("overlap.finding") == "shared_passages"
  for count in ["counted_words", "shared_words", "borrowed_words"] {
    expect report.int_at("overlap.{count}") == words
  }
}
