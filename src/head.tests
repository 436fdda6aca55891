// Who is the head librarian after each start.
import server/scenarios {
  TestClient, as_user, checkpoint, send_sigterm, becomes_true, anonymous, start,
}
import ./clients { deposit, listed, log_in, post_account, series, sign_up, status_of }
import ./main { with_server }

with scenarios

// An empty setting is one that isn't set.
fn restart(name: Str, password: Str) {
  start(["LIBRARIAN_NAME={name}", "LIBRARIAN_PASSWORD={password}"])
}

// Expects the server to say which setting is wrong, and not to start.
fn expect_refused(name: Str, password: Str) {
  send_sigterm()
  since = checkpoint()
  restart(name, password)
  expect since.exit_codes() == [2] and since.was_logged("LIBRARIAN_")
}

test "a new password locks out the old one and its sessions, and other starts change nothing" {
  with_server(() => {
    (head, almaz) = (log_in("head"), sign_up("almaz"))
    for (name, password) in [("head", "head password"), ("", "")] {
      restart(name, password)
      expect head.get("/reviews").status() == 200
    }

    restart("head", "another long secret")
    expect head.get("/reviews").status() == 401 and post_account("/login", "head").status() == 401
    expect log_in("head", "another long secret").put("/librarians/almaz", "").status() == 204
    expect almaz.get("/reviews").status() == 200

    expect_refused("head", "x")
    restart("", "")
    expect log_in("head", "another long secret").delete("/librarians/almaz").status() == 204
  })
}

test "a member who is named takes over, and the earlier head becomes an ordinary member" {
  with_server(() => {
    (head, almaz, tigist) = (log_in("head"), sign_up("almaz"), sign_up("tigist"))
    loaded = deposit(head, series("l", 100))
    for name in ["almaz", "tigist"] { expect head.put("/librarians/{name}", "").status() == 204 }
    copied = deposit(sign_up("abebe"), series("l", 100))
    expect status_of(head, copied) == "held"

    restart("tigist", "another long secret")
    expect tigist.get("/reviews").status() == 401
    expect post_account("/login", "tigist").status() == 401
    new_head = log_in("tigist", "another long secret")
    expect almaz.get("/reviews").status() == 200
    expect new_head.delete("/librarians/almaz").status() == 204
    expect almaz.get("/reviews").status() == 403

    for former in [head, log_in("head")] {
      expect listed(former.get("/deposits")) == [loaded]
      expect former.get("/reviews").status() == 403 and former.get(copied).status() == 404
    }

    expect new_head.put("/librarians/head", "").status() == 204
    expect head.get("/reviews").status() == 200
  })
}

// This runs many times, with a crash, a power loss, a full disk or a failed sync at each write.
test "whatever fails as a new head takes over, a server that answers has locked out the earlier one" {
  set_time_limit(5m)
  with_server(() => {
    (head, tigist) = (log_in("head"), sign_up("tigist"))
    replies = simulate(() => {
      restart("tigist", "another long secret")
      [head, tigist].map(client => client.get("/reviews"))
    })

    for reply in replies { expect reply.end is not :status(200) }
    expect becomes_true(5m, () => anonymous().get("/healthz").end is :status(200))
    expect rank_of(head) == Rank.student and rank_of(tigist) is none
    expect rank_of(log_in("tigist", "another long secret")) == Rank.head
  })
}

// The rest of this file runs the server beside a plain list of accounts.
type Person = head | almaz | tigist

table Name    | text: Str           | person: Person? {
  head        | "head"              | :head
  in_capitals | "HEAD"              | :head
  member      | "almaz"             | :almaz
  address     | "tigist@aau.edu.et" | :tigist
  invalid     | "a/b"               | none
  unset       | ""                  | none
}

table Password | text: Str             | is_usable: Bool {
  first        | "head password"       | true
  second       | "another long secret" | true
  members      | "teff and coffee"     | true
  short        | "x"                   | false
  unset        | ""                    | false
}

type Rank = student | librarian | head
type Step = start(Name, Password) | appoint_almaz
type Steps = List<Step> where it.size <= 8

// `sessions` began since its password or the head's role was last given to it.
data Account { name: Text, password: Password, rank: Rank, sessions: List<TestClient> = [] }

// `accounts` has one for each Person.
data Model { accounts: List<Account>, ended_sessions: List<TestClient> = [] }

fn Model.start(edit self, name: Name, password: Password) {
  if name is :unset and password is :unset { return restart("", "") }
  if name.person is none or not password.is_usable {
    expect_refused(name.text, password.text)
    return restart("", "")
  }

  restart(name.text, password.text)
  for person in Person.all {
    edit account = @accounts[Int(person)]
    if person != name.person {
      if account.rank is :head { account.rank = :student }
    } else if account.rank is not :head or account.password != password {
      @ended_sessions.extend(account.sessions)
      account = Account { name: account.name, password, rank: :head }
    }
  }
}

fn Model.appoint_almaz(edit self) {
  head = @accounts.first_where(account => account.rank is :head) else panic("there's always a head")
  if head.name == "almaz" { return }
  expect log_in(head.name, head.password.text).put("/librarians/almaz", "").status() == 204
  @accounts[Int(Person.almaz)].rank = :librarian
}

// Returns none if the session has ended.
fn rank_of(client: TestClient) -> Rank? {
  match (client.get("/reviews").status(), client.delete("/librarians/nobody").status()) {
    (401, 401) => none
    (403, 403) => :student
    (200, 403) => :librarian
    (200, 404) => :head
    else => panic("each rank gets one of those")
  }
}

// Tries every password and every session there has been, and begins another for each account.
fn Model.expect_agreement(edit self) {
  for edit account in @accounts {
    for password in Password.all.filter(password => password.is_usable) {
      reply = post_account("/login", account.name, password.text)
      expect reply.status() == if password == account.password { 200 } else { 401 }
      if reply.status() == 200 {
        account.sessions.push(as_user(account.name).with_login(reply))
      }
    }

    for session in account.sessions { expect rank_of(session) == account.rank }
  }

  for session in @ended_sessions { expect rank_of(session) is none }
}

test "after any starts, only the last usable name and password make anyone head librarian" (
  steps: Steps,
) {
  set_time_limit(5m)
  with_server(() => {
    var model = Model { accounts: [Account { name: "head", password: :first, rank: :head }] }
    for name in [Name.member, :address] {
      _ = sign_up(name.text, Password.members.text)
      model.accounts.push(Account { name: name.text, password: :members, rank: :student })
    }

    model.expect_agreement()
    for step in steps {
      match step {
        :start(name, password) => model.start(name, password)
        :appoint_almaz => model.appoint_almaz()
      }

      model.expect_agreement()
    }
  })
}
