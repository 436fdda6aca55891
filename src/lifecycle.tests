// Runs the real server beside a plain list of deposits. The proved rules say what may never be
// saved or shown, and a server that refused everything would keep them. This says what has to
// happen.
import json
import server/scenarios { Reply, TestClient, anonymous, kill, start, wait }
import ./clients {
  approve, complete_draft, declare, id_of, listed, log_in, post_draft, prose, reject, send_back,
  search_path, sign_up, wait_for_check,
}
import ./main { with_server }

with scenarios

type Person = ann | bo | head
type Chapter = teff | coffee | enset  // Each has 10 words.

// A long thesis also has 60 words of its own, so one shared chapter is just under 15% of it.
data Thesis { owner: Person, chapters: Set<Chapter>, is_long: Bool, replaces: Back? }

// This names the deposit that's so many before the latest.
type Back = Int where 0 <= it <= 2

type Action =
  | submit(Thesis)
  | approve(Person, Back)
  | link(Person, Back, Back)  // approves the first, in place of the second
  | reject(Person, Back)
  | send_back(Person, Back)
  | declare(Chapter)
  | withdraw(Chapter)
  | crash

type Actions = List<Action> where it.size <= 12

// `shared` and `counted` are numbers of words, as of its latest check. `replaces` is a position,
// and so is `linked_to`, which is the deposit that its approval named.
data Entry {
  thesis: Thesis,
  path: Text,
  replaces: Size?,
  linked_to: Size? = none,
  status: Text = "",
  shared: Int = 0,
  counted: Int = 0,
}

// `declared` has the id of each chapter's declaration. `replacements` has the position of each
// deposit that has been replaced, each time that it was.
data Model {
  entries: List<Entry> = [],
  declared: Map<Chapter, Text> = Map(),
  replacements: List<Size> = [],
}

fn Entry.is_public(self) -> Bool { @status is "published" | "replaced" }

// `person` is none for a guest.
fn Entry.has_insider(self, person: Person?) -> Bool {
  person == @thesis.owner or person == Person.head
}

fn Model.position(self, back: Back) -> Size? { Size.of(@entries.size - 1 - back) }

// The deposits that are linked to this one, directly or through others, in the order of submission.
fn Model.versions(self, at: Size) -> List<Size> {
  var found = Set.of([at])
  for _ in @entries {
    for later, entry in @entries {
      for link in [entry.replaces, entry.linked_to] {
        earlier = link else continue
        if found.has(later) or found.has(earlier) { found.extend([later, earlier]) }
      }
    }
  }

  found.keys().sorted()
}

fn Model.published_version(self, at: Size) -> Size? {
  @versions(at).first_where(version => @entries[version].status == "published")
}

fn Thesis.text(self, number: Int) -> Text {
  own = prose("own{number}x", if @is_long { 60 } else { 1 })
  own + @chapters.keys().map(chapter => prose(chapter.name, 10)).join("")
}

// No other deposit has its first word, and every second one has its last.
fn title_at(at: Size) -> Text { "Part{at}x, {if at % 2 == 0 { "Even" } else { "Odd" }}" }

fn Model.check(edit self, at: Size) {
  thesis = @entries[at].thesis
  chapters = thesis.chapters.keys().filter(chapter => not @declared.has(chapter))
  shared = 10 * chapters.count(chapter => {
    @entries[..at].any(earlier => earlier.thesis.chapters.has(chapter))
  })

  counted = 10 * chapters.size + if thesis.is_long { 60 } else { 1 }
  is_clear = shared * 100 < counted * 15
  status = if is_clear and @entries[at].replaces is none { "published" } else { "held" }
  @entries[at] = Entry { ..@entries[at], status, shared, counted }
}

fn Model.submit(edit self, client: TestClient, thesis: Thesis) {
  (at, replaces) =
    (@entries.size, if thesis.replaces is some(back) { @position(back) } else { none })
  earlier = replaces.map(position => @entries[position])
  if earlier is some(other) and other.thesis.owner != thesis.owner {
    is_seen = other.is_public() or other.has_insider(thesis.owner)
    expect post_draft(client, replaces: other.path).status() == if is_seen { 403 } else { 404 }
    return
  }

  path = complete_draft(client, thesis.text(at), replaces: earlier?.path, title: title_at(at))
  reply = client.post("{path}/submit", "")
  if replaces is some(position) and @versions(position).any(version => {
    @entries[version].status == "held" and @entries[version].thesis.owner == thesis.owner
  }) {
    expect reply.text_at("error") == "version_pending"
    return
  }

  expect reply.status() == 202
  wait_for_check(client, path)
  @entries.push(Entry { thesis, path, replaces })
  @check(at)
}

// Expects a decision to be accepted just if it's the librarian's, and the deposit is open to it.
fn is_accepted(reply: Reply, person: Person, is_open: Bool) -> Bool {
  expect reply.status() == if person is not :head { 403 } else if is_open { 200 } else { 409 }
  person is :head and is_open
}

fn Model.approve(edit self, people: [TestClient], person: Person, back: Back, link: Size?) {
  at = @position(back) else return
  (entry, earlier) = (@entries[at], link.map(position => @entries[position]))
  is_unlisted = not @versions(at).any(version => @entries[version].is_public())
  may_link = earlier is none or (is_unlisted and earlier?.status == "published")
  reply = approve(people[Int(person)], entry.path, replaces: earlier?.path)
  if not is_accepted(reply, person, entry.status == "held" and may_link) { return }

  @entries[at].linked_to = link
  if entry.replaces is none { @entries[at].replaces = link }
  if @published_version(at) is some(current) {
    @entries[current].status = "replaced"
    @replacements.push(current)
  }

  @entries[at].status = "published"
}

fn Model.reject(edit self, people: [TestClient], person: Person, back: Back) {
  at = @position(back) else return
  entry = @entries[at]
  reply = reject(people[Int(person)], entry.path)
  if not is_accepted(reply, person, entry.status == "held" or entry.is_public()) { return }

  @entries[at].status = "rejected"
  if entry.status != "published" { return }
  versions = @versions(at)
  latest = @replacements.last_where(it => versions.has(it) and @entries[it].status == "replaced")
  if latest is some(version) { @entries[version].status = "published" }
}

// Does the action on both the server and the model.
fn Model.act(edit self, people: [TestClient], action: Action) {
  head = people[Int(Person.head)]
  match action {
    :submit(thesis) => @submit(people[Int(thesis.owner)], thesis)
    :approve(person, back) => @approve(people, person, back, none)
    :link(person, back, earlier) => @approve(people, person, back, @position(earlier))
    :reject(person, back) => @reject(people, person, back)
    :send_back(person, back) => {
      edit entry = @entries[@position(back) else return]
      reply = send_back(people[Int(person)], entry.path)
      if is_accepted(reply, person, entry.status == "held") { entry.status = "returned" }
    }
    :declare(chapter) => if not @declared.has(chapter) {
      @declared[chapter] = declare(head, prose(chapter.name, 10)).text_at("id")
      wait(5s)
      for at in 0..@entries.size {
        if @entries[at].status == "held" { @check(at) }
      }
    }
    :withdraw(chapter) => if @declared.swap_remove(chapter) is some(id) {
      expect head.delete("/declarations/{id}").status() == 204
    }
    :crash => {
      kill()
      start([])
    }
  }
}

fn Model.id_at(self, at: Size?) -> Text? { id_of(@entries[try at].path) }

// `person` is none for a guest.
fn Model.expect_shown(self, client: TestClient, person: Person?) {
  for q in ["EVE", "ann odd"] { @expect_found(client, person, q) }
  (catalog, queue) = (client.get("/theses"), client.get("/reviews"))
  for at, entry in @entries {
    (is_public, is_insider) = (entry.is_public(), entry.has_insider(person))
    expect listed(catalog).has(entry.path) == (entry.status == "published")
    expect (queue.status() == 200 and listed(queue).has(entry.path))
      == (person == Person.head and entry.status == "held")

    if entry.status is "held" | "returned" and not is_insider {
      expect [catalog, queue].all(list => not list.contains(id_of(entry.path)))
    }

    @expect_found(client, person, title_at(at))
    history = client.get("{entry.path}/versions")

    (text, document) = (client.get("{entry.path}/text"), client.get("{entry.path}/document"))
    if is_public or is_insider {
      shown = json.parse(client.get(entry.path).body)
      expect shown.at("status").text() == entry.status
      expect shown.at("replaces").opt_text()
        == if is_insider { @id_at(entry.replaces) } else { none }
      expect shown.at("replaced_by").opt_text()
        == if entry.status == "replaced" { @id_at(@published_version(at)) } else { none }
      expect listed(history)
        == @versions(at)
          .map(version => @entries[version])
          .filter(version => version.is_public() or version.has_insider(person))
          .map(version => version.path)
      expect text.body == entry.thesis.text(at)
      expect document.body == "%PDF of {entry.thesis.owner.name}"
    } else {
      expect [client.get(entry.path), text, document, history].all(reply => reply.status() == 404)
    }

    report = client.get("{entry.path}/report")
    if is_insider {
      expect json.parse(report.body).at("overlap").at("shared_words").opt_int()
        == if person == Person.head { entry.shared } else { none }
      expect report.int_at("overlap.percent") == entry.shared * 100 / entry.counted
      expect report.int_at("overlap.counted_words") == entry.counted
    } else {
      expect report.status() == if person is none { 401 } else if is_public { 403 } else { 404 }
    }
  }
}

fn Model.matches(self, at: Size, q: Str) -> Bool {
  words = [title_at(at), copy @entries[at].thesis.owner.name].map(text => text.lower_ascii())
  q.lower_ascii().words().all(part => words.any(word => word.contains(part)))
}

// Expects a search to list each thesis that has a version that matches, and that the person may
// see.
fn Model.expect_found(self, client: TestClient, person: Person?, q: Str) {
  page = client.get(search_path(q))
  var found = List<Text>()
  for at, entry in reverse @entries {
    if entry.status != "published" { continue }
    latest = @versions(at).last_where(version => {
      (@entries[version].is_public() or @entries[version].has_insider(person))
        and @matches(version, q)
    }) else continue

    found_as =
      json.parse(page.body).at("deposits").item(found.size).at("found_as").at("id").opt_text()
    expect found_as == if @matches(at, q) { none } else { @id_at(latest) }
    found.push(entry.path)
  }

  expect listed(page) == found
}

fn expect_agreement(actions: [Action]) {
  with_server(() => {
    people = [sign_up("ann"), sign_up("bo"), log_in("head")]
    var model = Model {}
    for action in actions {
      model.act(people, action)
      model.expect_shown(anonymous(), none)
      for person in Person.all { model.expect_shown(people[Int(person)], person) }
    }
  })
}

fn submit(owner: Person, chapters: [Chapter], is_long: Bool = false) -> Action {
  :submit(Thesis { owner, chapters: Set.of(chapters), is_long, replaces: none })
}

test "the server agrees with a plain list of deposits" (actions: Actions) {
  set_time_limit(5m)

  // These give the generated actions something to decide on, and something to copy.
  expect_agreement([submit(:ann, [:teff, :coffee]), submit(:bo, [:teff])] + actions)
}

test "a held deposit is checked again under the declarations of the day, and a published one isn't" {
  expect_agreement([
    submit(:ann, Chapter.all),
    submit(:bo, [:teff], is_long: true),
    submit(:bo, [:teff, :coffee]),
    :declare(:teff),
    submit(:bo, [:teff]),
    :withdraw(:teff),
    :declare(:coffee),
    :crash,
    :declare(:teff),
    submit(:ann, [:enset]),
    :approve(:ann, 0),
    :approve(:head, 0),
    :reject(:head, 0),
    :declare(:enset),
  ])
}

// Few of the actions above get far with one thesis. Here only the librarian decides, and some steps
// do two things.
type Step =
  | correct(Person, Back)
  | correct_and_approve(Person, Back)
  | correct_and_link(Person, Back, Back)
  | copy_and_link(Person, Back)
  | copy_and_send_back(Person)
  | approve(Back)
  | reject(Back)
  | send_back(Back)

type Steps = List<Step> where it.size <= 10

fn correct(owner: Person, replaces: Back) -> Action {
  :submit(Thesis { owner, chapters: Set(), is_long: false, replaces })
}

fn Step.actions(self) -> List<Action> {
  match self {
    :correct(owner, back) => [correct(owner, back)]
    :correct_and_approve(owner, back) => [correct(owner, back), :approve(:head, 0)]
    :correct_and_link(owner, back, to) => [correct(owner, back), :link(:head, 0, to)]
    :copy_and_link(owner, back) => [submit(owner, [:teff]), :link(:head, 0, back)]
    :copy_and_send_back(owner) => [submit(owner, [:teff]), :send_back(:head, 0)]
    :approve(back) => [:approve(:head, back)]
    :reject(back) => [:reject(:head, back)]
    :send_back(back) => [:send_back(:head, back)]
  }
}

test "the server agrees with the list on a thesis that two people have versions of" (steps: Steps) {
  set_time_limit(5m)

  // Whatever steps are drawn, there are two replaced versions before them, and rejections after.
  first = [Step.copy_and_link(:bo, 1), :correct_and_approve(:ann, 1)]
  last = [Step.reject(0), :reject(1), :reject(2)]
  expect_agreement(
    [submit(:ann, [:teff])] + (first + steps + last).flat_map(step => step.actions())
  )
}

test "the server agrees with the list when corrections of returned copies are linked" (
  steps: Steps,
) {
  set_time_limit(5m)

  // Whatever steps are drawn, one has been linked before them, and another copy returned.
  first = [Step.copy_and_send_back(:bo), :correct_and_link(:bo, 0, 2), :copy_and_send_back(:ann)]
  expect_agreement([submit(:ann, [:teff])] + (first + steps).flat_map(step => step.actions()))
}
