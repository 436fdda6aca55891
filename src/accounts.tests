// Sessions, and how the head librarian appoints and dismisses members.
import server/scenarios { as_user, start }
import ./clients { declare, post_account, sign_up }
import ./main { with_server }

with scenarios

test "logging out ends just that session, even after a restart" {
  with_server(() => {
    (first, second) = (sign_up("abebe"), clients.log_in("abebe"))
    expect first.post("/logout", "").status() == 204
    expect first.get("/deposits").status() == 401 and second.get("/deposits").status() == 200

    start([])
    expect first.get("/deposits").status() == 401 and second.get("/deposits").status() == 200
  })
}

test "only the head librarian appoints and dismisses librarians" {
  with_server(() => {
    (head, ann, bo) = (clients.log_in("head"), sign_up("ann"), sign_up("bo"))
    expect ann.put("/librarians/ann", "").status() == 403
    expect head.put("/librarians/nobody", "").status() == 404
    expect head.put("/librarians/ann", "").status() == 204
    expect declare(ann, "my own work").status() == 201
    expect ann.put("/librarians/bo", "").status() == 403
    expect declare(bo, "my own work").status() == 403

    expect head.delete("/librarians/ann").status() == 204
    expect declare(ann, "my own work").status() == 403
  })
}

test "the head librarian can't change their own role" {
  with_server(() => {
    (head, almaz) = (clients.log_in("head"), sign_up("almaz"))
    for reply in [head.delete("/librarians/head"), head.put("/librarians/head", "")] {
      expect reply.status() == 403 and reply.text_at("error") == "outranked"
    }

    expect head.put("/librarians/almaz", "").status() == 204
    expect almaz.get("/reviews").status() == 200
  })
}

test "a member whose name is an email address can be appointed and dismissed" {
  with_server(() => {
    (head, almaz) = (clients.log_in("head"), sign_up("almaz@aau.edu.et"))
    start([])
    expect head.put("/librarians/almaz@aau.edu.et", "").status() == 204
    expect almaz.get("/reviews").status() == 200
    expect head.delete("/librarians/Almaz%40aau.edu.et").status() == 204
    expect clients.log_in("almaz@aau.edu.et").get("/reviews").status() == 403
    expect head.put("/librarians/nobody@aau.edu.et", "").status() == 404
  })
}

// What may mean something to a lookup or to a path.
table Piece | text: Str {
  latin     | "Almaz"
  ethiopic  | "አልማዝ"
  domain    | "@aau.edu.et"
  at        | "@"
  dots      | ".."
  slash     | "/"
  backslash | "\\"
  escape    | "%2F"
  space     | " "
  plus      | "+"
  query     | "?a#"
  semicolon | ";"
}

type Name = List<Piece> where 1 <= it.size <= 4
type Names = List<Name> where it.size <= 10

test "whatever name can join can be appointed and dismissed" (names: Names) {
  with_server(() => {
    head = clients.log_in("head")
    for pieces in names {
      name = pieces.map(piece => piece.text).join("")
      joined = post_account("/join", name, "teff and coffee")
      if joined.status() != 200 {
        expect joined.text_at("error") is "bad_name" | "taken"
        continue
      }

      (member, path) = (as_user(name).with_login(joined), "/librarians/{name.percent_encode()}")
      expect head.put(path, "").status() == 204 and member.get("/reviews").status() == 200
      expect head.delete(path).status() == 204 and member.get("/reviews").status() == 403
    }
  })
}
