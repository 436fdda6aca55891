// Runs the real server beside a plain list of deposits. The proved rules say what may never be
// saved or shown, and a server that refused everything would keep them. This says what has to
// happen.
import json
import server/scenarios { TestClient, anonymous, kill, start, wait }
import ./clients { approve, declare, deposit, id_of, log_in, prose, reject, sign_up }
import ./main { with_server }

with scenarios

type Person = ann | bo | head
type Chapter = teff | coffee | enset  // Each has 10 words.

// A long thesis also has 60 words of its own, so one shared chapter is just under 15% of it.
data Thesis { owner: Person, chapters: Set<Chapter>, is_long: Bool }

// A decision is about the deposit that's so many before the latest.
type Back = Int where 0 <= it <= 2

type Action =
  | submit(Thesis)
  | approve(Person, Back)
  | reject(Person, Back)
  | declare(Chapter)
  | withdraw(Chapter)
  | crash

type Actions = List<Action> where it.size <= 12

// `shared` and `counted` are numbers of words, as of its latest check.
data Entry { thesis: Thesis, path: Text, status: Text = "", shared: Int = 0, counted: Int = 0 }

// `declared` has the id of each chapter's declaration.
data Model { entries: List<Entry> = [], declared: Map<Chapter, Text> = Map() }

fn Thesis.text(self, number: Int) -> Text {
  own = prose("own{number}x", if @is_long { 60 } else { 1 })
  own + @chapters.keys().map(chapter => prose(chapter.name, 10)).join("")
}

fn Model.check(edit self, at: Size) {
  thesis = @entries[at].thesis
  chapters = thesis.chapters.keys().filter(chapter => not @declared.has(chapter))
  shared = 10 * chapters.count(chapter => {
    @entries[..at].any(earlier => earlier.thesis.chapters.has(chapter))
  })

  counted = 10 * chapters.size + if thesis.is_long { 60 } else { 1 }
  status = if shared * 100 < counted * 15 { "published" } else { "held" }
  @entries[at] = Entry { ..@entries[at], status, shared, counted }
}

fn Model.decide(edit self, people: [TestClient], person: Person, back: Back, is_approval: Bool) {
  at = Size.of(@entries.size - 1 - back) else return
  edit entry = @entries[at]
  client = people[Int(person)]
  reply = if is_approval { approve(client, entry.path) } else { reject(client, entry.path) }
  is_open = entry.status == "held" or (entry.status == "published" and not is_approval)
  expect reply.status() == if person is not :head { 403 } else if is_open { 200 } else { 409 }
  if person is :head and is_open {
    entry.status = if is_approval { "published" } else { "rejected" }
  }
}

// Does the action on both the server and the model.
fn Model.act(edit self, people: [TestClient], action: Action) {
  head = people[Int(Person.head)]
  match action {
    :submit(thesis) => {
      at = @entries.size
      @entries.push(Entry { thesis, path: deposit(people[Int(thesis.owner)], thesis.text(at)) })
      @check(at)
    }
    :approve(person, back) => @decide(people, person, back, is_approval: true)
    :reject(person, back) => @decide(people, person, back, is_approval: false)
    :declare(chapter) => if not @declared.has(chapter) {
      @declared[chapter] = declare(head, prose(chapter.name, 10)).text_at("id")
      wait(5s)
      for at in 0..@entries.size {
        if @entries[at].status == "held" { @check(at) }
      }
    }
    :withdraw(chapter) => if @declared.swap_remove(chapter) is some(id) {
      expect head.delete("/declarations/{id}").status() == 204
    }
    :crash => {
      kill()
      start([])
    }
  }
}

// `person` is none for a guest.
fn Model.expect_shown(self, client: TestClient, person: Person?) {
  (catalog, queue) = (client.get("/theses"), client.get("/reviews"))
  for at, entry in @entries {
    (is_public, id) = (entry.status == "published", id_of(entry.path))
    is_insider = person == entry.thesis.owner or person == Person.head
    expect catalog.contains(id) == is_public
    expect queue.contains(id) == (person == Person.head and entry.status == "held")

    (text, document) = (client.get("{entry.path}/text"), client.get("{entry.path}/document"))
    if is_public or is_insider {
      expect client.get(entry.path).text_at("status") == entry.status
      expect text.body == entry.thesis.text(at)
      expect document.body == "%PDF of {entry.thesis.owner.name}"
    } else {
      expect [client.get(entry.path), text, document].all(reply => reply.status() == 404)
    }

    report = client.get("{entry.path}/report")
    if is_insider {
      expect json.parse(report.body).at("overlap").at("shared_words").opt_int()
        == if person == Person.head { entry.shared } else { none }
      expect report.int_at("overlap.percent") == entry.shared * 100 / entry.counted
      expect report.int_at("overlap.counted_words") == entry.counted
    } else {
      expect report.status() == if person is none { 401 } else if is_public { 403 } else { 404 }
    }
  }
}

fn expect_agreement(actions: [Action]) {
  with_server(() => {
    people = [sign_up("ann"), sign_up("bo"), log_in("head")]
    var model = Model {}
    for action in actions {
      model.act(people, action)
      model.expect_shown(anonymous(), none)
      for person in Person.all { model.expect_shown(people[Int(person)], person) }
    }
  })
}

fn submit(owner: Person, chapters: [Chapter], is_long: Bool = false) -> Action {
  :submit(Thesis { owner, chapters: Set.of(chapters), is_long })
}

test "the server agrees with a plain list of deposits" (actions: Actions) {
  set_time_limit(5m)

  // These give the generated actions something to decide on, and something to copy.
  expect_agreement([submit(:ann, [:teff, :coffee]), submit(:bo, [:teff])] + actions)
}

test "a held deposit is checked again under the declarations of the day, and a published one isn't" {
  expect_agreement([
    submit(:ann, Chapter.all),
    submit(:bo, [:teff], is_long: true),
    submit(:bo, [:teff, :coffee]),
    :declare(:teff),
    submit(:bo, [:teff]),
    :withdraw(:teff),
    :declare(:coffee),
    :crash,
    :declare(:teff),
    submit(:ann, [:enset]),
    :approve(:ann, 0),
    :approve(:head, 0),
    :reject(:head, 0),
    :declare(:enset),
  ])
}
