// Runs the built server on the largest text, document and search that it accepts, and kills it
// during a check and after an approval. It also changes the head librarian's password, since a
// scene has no real hashes. It's given the program's path in PROGRAM, a free port in PORT, and its
// address in URL.
import exec
import json { Json }
import random
import settings
import system
import tasks
import web

data Login is Json { name: Text, password: Text }
data Joined is Json { token: Text }
data NewDeposit is Json { title: Text, author: Text }
data Deposit is Json { id: Text, status: Text }

const max_text_bytes = 4 << 20
const max_words = 500_000
const max_document_bytes = 100 << 20

fn ensure(holds: Bool, what: Str) {
  if not holds { panic("expected that {what}") }
}

// Starts the server, and waits until it says that it's ready.
fn start(password: system.Setting = "a long secret") -> exec.Child {
  program = settings.program("PROGRAM") else panic("PROGRAM isn't set")
  options = exec.Start {
    output: :pipe,
    error: :inherit,
    settings: [
      exec.EnvVar { name: "LIBRARIAN_NAME", value: "head" },
      exec.EnvVar { name: "LIBRARIAN_PASSWORD", value: password },
    ],
    overrides: exec.any_environment(),
  }

  :started(server) = exec.start(program, options) else panic("the server didn't start")
  ensure(Exec.stream(server, :output)?.next() is not none, "the server starts")
  server
}

fn upload(api: web.Client, id: Str, part: Str, bytes: [u8]) {
  request = web.Request { method: "PUT", body: :bytes("application/octet-stream", bytes) }
  _ = api.request("/deposits/{id}/{part}", request)
}

// Returns the deposit's id.
fn submit(api: web.Client, text: Str, document: [u8], title: Str = "Teff") -> Text {
  id = api.post_json<Deposit>("/deposits", json.encode(NewDeposit { title, author: "Ann" })).id

  upload(api, id, "text", text)
  upload(api, id, "document", document)
  _ = api.post("/deposits/{id}/submit", :empty)
  id
}

fn status_once_checked(api: web.Client, id: Str) -> Text {
  for _ in 0..3_000 {
    status = api.get_json<Deposit>("/deposits/{id}").status
    if status != "checking" { return status }
    _ = tasks.sleep(100ms)
  }

  panic("the check didn't finish")
}

fn reviews_status(api: web.Client) -> u16? { api.send("/reviews", web.Request {}).status() }

// No word comes twice, so this has the most runs to index.
fn largest_text() -> Text {
  words = List.filled_by(max_words, i => i.zero_pad(7)).join(" ")
  words + ".".repeat(max_text_bytes - words.size)
}

// With just four different words, two of these have the most passages in common.
fn repetitive_text(seed: u64) -> Text {
  var rng = random.new(seed)
  words = ["ሀ", "ለ", "መ", "ሰ"]
  List.filled_by(max_words, _ => words[rng.below(4)]).join("፡")
}

fn main() {
  url = settings.url("URL") else panic("URL isn't set")
  var api = web.Client { site: web.site(url), timeout: 2m }, server = start()
  login = Login { name: "ann", password: "a long password" }
  api.auth = web.bearer_from_secret(api.post_json<Joined>("/join", json.encode(login)).token, url)

  (text, document) = (largest_text(), List.filled_by(max_document_bytes, i => u8(i % 251)))
  longest_title = "ጤ፡".repeat(166) + "ፍ+"
  original = submit(api, text, document, longest_title)
  again = submit(api, text, "%PDF")
  _ = exec.stop(server, :kill, 0s)
  server = start()

  ensure(status_once_checked(api, original) == "published", "the original is published")
  ensure(status_once_checked(api, again) == "held", "its copy is held")
  download =
    api.request("/deposits/{original}/document", web.Request { max_body: max_document_bytes })
  ensure(download.body == document, "the document is whole")
  ensure(api.get("/deposits/{original}/text").text() == text, "the text is whole")

  report = api.get("/deposits/{again}/report").json()
  ensure(report.at("overlap").at("finding").text() == "likely_resubmission", "it's a resubmission")
  ensure(report.at("passages").item(0).at("words").int() == max_words, "it's one passage")

  ensure(
    status_once_checked(api, submit(api, repetitive_text(1), "%PDF")) == "published",
    "it's new",
  )
  alike = submit(api, repetitive_text(2), "%PDF")
  ensure(status_once_checked(api, alike) == "held", "the second repetitive text is held")
  shown = api.get("/deposits/{alike}/report").json()
  ensure(shown.at("passage_count").int() == 1_000, "a student's count is of those that are listed")

  head = Login { name: "head", password: "a long secret" }
  api.auth = web.bearer_from_secret(api.post_json<Joined>("/login", json.encode(head)).token, url)
  crowded = api.get("/deposits/{alike}/report").json()
  ensure(crowded.at("passage_count").int() > 100_000, "it has very many passages")

  _ = api.post_json<Deposit>(
    "/deposits/{again}/approve",
    json.object().put("replaces", original).finish(),
  )
  _ = exec.stop(server, :kill, 0s)
  server = start()
  ensure(reviews_status(api) == 200, "a start with the same password keeps the head's session")
  history = api.get("/deposits/{again}/versions").json().at("deposits")
  ensure(history.item(0).at("replaced_by").text() == again, "the original is replaced")
  ensure(history.item(1).at("status").text() == "published", "its copy is published")

  found = api.get("/theses?q={longest_title}").json().at("deposits").item(0)
  ensure(longest_title.size == 1_000 and found.at("id").text() == again, "the old title finds it")
  ensure(found.at("found_as").at("title").text() == longest_title, "it's found as the original")

  _ = exec.stop(server, :kill, 0s)
  server = start("another long secret")
  ensure(reviews_status(api) == 401, "a new password ends the head's session")
  new_head = json.encode(Login { ..head, password: "another long secret" })
  api.auth = web.bearer_from_secret(api.post_json<Joined>("/login", new_head).token, url)
  ensure(reviews_status(api) == 200, "the head logs in with the new password")

  ensure(exec.stop(server, :term, 20s) is :exited(0), "the server stops cleanly")
}
