// The names by which the head librarian appoints and dismisses members.
import server/scenarios { start }
import ./clients { sign_up }
import ./main { with_server }

with scenarios

test "a member whose name is an email address can be appointed and dismissed" {
  with_server(() => {
    (head, almaz) = (clients.log_in("head"), sign_up("almaz@aau.edu.et"))
    start([])
    expect head.put("/librarians/almaz@aau.edu.et", "").status() == 204
    expect almaz.get("/reviews").status() == 200
    expect head.delete("/librarians/Almaz%40aau.edu.et").status() == 204
    expect clients.log_in("almaz@aau.edu.et").get("/reviews").status() == 403
    expect head.put("/librarians/nobody@aau.edu.et", "").status() == 404
  })
}
