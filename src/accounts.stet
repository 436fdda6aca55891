// Signing up, logging in, and appointing librarians.
import error
import server/http { Anyone, NoLimit, Request, Response, SignedIn, Staff }
import server/members
import server/verbs { Verbs }
import ./access
import ./roles
import ./state { database }

pub fn add_routes(edit router: http.Router<Text>) {
  router.write("POST /logout", log_out)
  router.write("PUT /librarians/:name", appoint)
  router.write("DELETE /librarians/:name", dismiss)

  // These hash a password, so they get a longer time limit.
  router.with(members.slow, group => {
    group.write("POST /join", join)
    group.write("POST /login", log_in)
  })
}

// server/members limits the rate of these two itself.
fn join(_: Anyone<NoLimit>, request: Request) -> Response {
  members.sign_up_by_name(request, database)
}

fn log_in(_: Anyone<NoLimit>, request: Request) -> Response {
  members.log_in_by_name(request, database)
}

fn log_out(caller: SignedIn<Text>, request: Request) -> Response {
  members.log_out(request, caller, database)
}

fn appoint(caller: Staff<Text>, request: Request, name: Str) -> Response {
  set_role(caller, request, name, roles.librarian)
}

fn dismiss(caller: Staff<Text>, request: Request, name: Str) -> Response {
  set_role(caller, request, name, roles.student)
}

fn set_role(caller: Staff<Text>, request: Request, name: Str, role: Int) -> Response {
  database.write(request, caller, (_, tx) => {
    access.require_head_librarian(tx)

    // `by_name` would skip a name that's an email address, since this server confirms none.
    member = error.found(tx.members.any_by_name(name))
    members.set_role(edit tx, member.id, role, members.as_staff(caller), database)
    tx.withhold_stored_responses(member.id)
    http.empty(204)
  })
}
