// Who is the head librarian after each start.
import server/scenarios { checkpoint, program_is_running, start }
import ./clients { deposit, listed, log_in, post_account, series, sign_up, status_of }
import ./main { with_server }

with scenarios

// An empty setting is one that isn't set.
fn restart(name: Str, password: Str) {
  start(["LIBRARIAN_NAME={name}", "LIBRARIAN_PASSWORD={password}"])
}

test "a new password locks out the old one and its sessions, and other starts change nothing" {
  with_server(() => {
    (head, almaz) = (log_in("head"), sign_up("almaz"))
    for (name, password) in [("head", "head password"), ("", "")] {
      restart(name, password)
      expect head.get("/reviews").status() == 200
    }

    restart("head", "another long secret")
    expect head.get("/reviews").status() == 401 and post_account("/login", "head").status() == 401
    expect log_in("head", "another long secret").put("/librarians/almaz", "").status() == 204
    expect almaz.get("/reviews").status() == 200

    since = checkpoint()
    restart("head", "x")
    expect not program_is_running() and since.was_logged("LIBRARIAN_PASSWORD")
    restart("", "")
    expect log_in("head", "another long secret").delete("/librarians/almaz").status() == 204
  })
}

test "a member who is named takes over, and the earlier head becomes an ordinary member" {
  with_server(() => {
    (head, almaz, tigist) = (log_in("head"), sign_up("almaz"), sign_up("tigist"))
    loaded = deposit(head, series("l", 100))
    for name in ["almaz", "tigist"] { expect head.put("/librarians/{name}", "").status() == 204 }
    copied = deposit(sign_up("abebe"), series("l", 100))
    expect status_of(head, copied) == "held"

    restart("tigist", "another long secret")
    expect tigist.get("/reviews").status() == 401
    expect post_account("/login", "tigist").status() == 401
    new_head = log_in("tigist", "another long secret")
    expect almaz.get("/reviews").status() == 200
    expect new_head.delete("/librarians/almaz").status() == 204
    expect almaz.get("/reviews").status() == 403

    for former in [head, log_in("head")] {
      expect listed(former.get("/deposits")) == [loaded]
      expect former.get("/reviews").status() == 403 and former.get(copied).status() == 404
    }

    expect new_head.put("/librarians/head", "").status() == 204
    expect head.get("/reviews").status() == 200
  })
}
