// Runs the built server on the largest text, document and search that it accepts, and kills it
// during a check and after an approval. It also changes the head librarian's password, since a
// scene has no real hashes. It's given the program's path in PROGRAM, a free port in PORT, and its
// address in URL.
import exec
import json { Json }
import random
import settings
import system
import tasks
import web

data Login is Json { name: Text, password: Text }
data Joined is Json { token: Text }
data NewDeposit is Json { title: Text, author: Text }
data Deposit is Json { id: Text, status: Text }

const max_text_bytes = 4 << 20
const max_words = 500_000
const max_document_bytes = 100 << 20
const longest_title = "ጤ፡".repeat(166) + "ፍ+"
const first_password = "a long secret"

fn ensure(holds: Bool, what: Str) {
  if not holds { panic("expected that {what}") }
}

// Starts the server, and waits until it says that it's ready.
fn start(password: system.Setting = first_password) -> exec.Child {
  program = settings.program("PROGRAM") else panic("PROGRAM isn't set")
  options = exec.Start {
    output: :pipe,
    error: :inherit,
    settings: [
      exec.EnvVar { name: "LIBRARIAN_NAME", value: "head" },
      exec.EnvVar { name: "LIBRARIAN_PASSWORD", value: password },
    ],
    overrides: exec.any_environment(),
  }

  :started(server) = exec.start(program, options) else panic("the server didn't start")
  ensure(Exec.stream(server, :output)?.next() is not none, "the server starts")
  server
}

fn kill_and_start(edit server: exec.Child, password: system.Setting = first_password) {
  _ = exec.stop(server, :kill, 0s)
  server = start(password)
}

// `route` is "join" or "login".
fn signed_in(route: Str, name: Str, password: Str) -> web.Client {
  url = settings.url("URL") else panic("URL isn't set")
  var api = web.Client { site: web.site(url), timeout: 2m }
  token = api.post_json<Joined>("/{route}", json.encode(Login { name, password })).token
  api.auth = web.bearer_from_secret(token, url)
  api
}

fn upload(api: web.Client, id: Str, part: Str, bytes: [u8]) {
  request = web.Request { method: "PUT", body: :bytes("application/octet-stream", bytes) }
  _ = api.request("/deposits/{id}/{part}", request)
}

// Returns the deposit's id.
fn submit(api: web.Client, text: Str, document: [u8], title: Str = "Teff") -> Text {
  id = api.post_json<Deposit>("/deposits", json.encode(NewDeposit { title, author: "Ann" })).id

  upload(api, id, "text", text)
  upload(api, id, "document", document)
  _ = api.post("/deposits/{id}/submit", :empty)
  id
}

fn status_once_checked(api: web.Client, id: Str) -> Text {
  for _ in 0..3_000 {
    status = api.get_json<Deposit>("/deposits/{id}").status
    if status != "checking" { return status }
    _ = tasks.sleep(100ms)
  }

  panic("the check didn't finish")
}

fn reviews_status(api: web.Client) -> u16? { api.send("/reviews", web.Request {}).status() }

// No word comes twice, so this has the most runs to index.
fn largest_text() -> Text {
  words = List.filled_by(max_words, i => i.zero_pad(7)).join(" ")
  words + ".".repeat(max_text_bytes - words.size)
}

// With just four different words, two of these have the most passages in common.
fn repetitive_text(seed: u64) -> Text {
  var rng = random.new(seed)
  words = ["ሀ", "ለ", "መ", "ሰ"]
  List.filled_by(max_words, _ => words[rng.below(4)]).join("፡")
}

// Returns the ids of the published original and its held copy.
fn check_largest_deposit(edit server: exec.Child, ann: web.Client) -> (Text, Text) {
  (text, document) = (largest_text(), List.filled_by(max_document_bytes, i => u8(i % 251)))
  original = submit(ann, text, document, longest_title)
  again = submit(ann, text, "%PDF")
  kill_and_start(edit server)

  ensure(status_once_checked(ann, original) == "published", "the original is published")
  ensure(status_once_checked(ann, again) == "held", "its copy is held")
  download =
    ann.request("/deposits/{original}/document", web.Request { max_body: max_document_bytes })
  ensure(download.body == document, "the document is whole")
  ensure(ann.get("/deposits/{original}/text").text() == text, "the text is whole")

  report = ann.get("/deposits/{again}/report").json()
  ensure(report.at("overlap").at("finding").text() == "likely_resubmission", "it's a resubmission")
  ensure(report.at("passages").item(0).at("words").int() == max_words, "it's one passage")
  (original, again)
}

fn check_most_passages(ann: web.Client, head: web.Client) {
  first = submit(ann, repetitive_text(1), "%PDF")
  ensure(status_once_checked(ann, first) == "published", "the first repetitive text is published")
  alike = submit(ann, repetitive_text(2), "%PDF")
  ensure(status_once_checked(ann, alike) == "held", "the second repetitive text is held")

  shown = ann.get("/deposits/{alike}/report").json()
  ensure(shown.at("passage_count").int() == 1_000, "a student's count is of those that are listed")
  crowded = head.get("/deposits/{alike}/report").json()
  ensure(crowded.at("passage_count").int() > 100_000, "it has very many passages")
}

fn check_link_outlasts_kill(edit server: exec.Child, head: web.Client, original: Str, again: Str) {
  approval = json.object().put("replaces", original).finish()
  _ = head.post_json<Deposit>("/deposits/{again}/approve", approval)
  kill_and_start(edit server)

  history = head.get("/deposits/{again}/versions").json().at("deposits")
  ensure(history.item(0).at("replaced_by").text() == again, "the original is replaced")
  ensure(history.item(1).at("status").text() == "published", "its copy is published")
}

// `published` has replaced the deposit that has the longest title.
fn check_longest_search(api: web.Client, published: Str) {
  ensure(longest_title.size == 1_000, "the title is as long as it may be")
  found = api.get("/theses?q={longest_title}").json().at("deposits").item(0)
  ensure(found.at("id").text() == published, "the old title finds it")
  ensure(found.at("found_as").at("title").text() == longest_title, "it's found as the original")
}

fn check_password_change(edit server: exec.Child, head: web.Client) {
  kill_and_start(edit server)
  ensure(reviews_status(head) == 200, "a start with the same password keeps the head's session")

  kill_and_start(edit server, "another long secret")
  ensure(reviews_status(head) == 401, "a new password ends the head's session")
  renewed = signed_in("login", "head", "another long secret")
  ensure(reviews_status(renewed) == 200, "the head logs in with the new password")
}

fn main() {
  var server = start()
  ann = signed_in("join", "ann", "a long password")
  (original, again) = check_largest_deposit(edit server, ann)

  head = signed_in("login", "head", first_password)
  check_most_passages(ann, head)
  check_link_outlasts_kill(edit server, head, original, again)
  check_longest_search(head, again)
  check_password_change(edit server, head)
  ensure(exec.stop(server, :term, 20s) is :exited(0), "the server stops cleanly")
}
