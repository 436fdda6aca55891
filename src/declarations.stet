// The routes for the standard declarations that librarians supply.
import error
import json { Json }
import server/http { Anyone, Created, Reply, Request, Response, Staff }
import server/verbs { Verbs }
import ./access
import ./screening
import ./state { database, max_declaration_bytes }
import ./words { Words }

const max_declarations = 200

pub fn add_routes(edit router: http.Router<Text>) {
  router.read("GET /declarations", list)
  router.write("POST /declarations", add)
  router.write("DELETE /declarations/:id", remove)
}

data DeclarationView is Json { id: Text, text: Text }
data DeclarationList is Json { declarations: List<DeclarationView> }

// Anyone may read them, so that students can use the approved wording.
fn list(_: Anyone, request: Request) -> DeclarationList {
  database.read(request, state => DeclarationList {
    declarations: state.declarations.all()
      .map(row => DeclarationView { id: row.key(), text: row.value() }),
  })
}

type Wording = Text
  where it.size <= max_declaration_bytes and Words.of(it).count() > 0,
    "must have a word, and at most 10,000 bytes"

data NewDeclaration is Json { text: Wording }

fn add(caller: Staff<Text>, request: Request, new: NewDeclaration) -> Response {
  database.write(request, caller, (state, tx) => {
    access.require_librarian(tx)
    if state.declarations.size() >= max_declarations {
      fail error.conflict("There are 200 declarations already.", code: "too_many_declarations")
    }

    id = tx.new_id()
    state.declarations.insert(id, new.text)
    screening.request_rechecks(edit tx, id)
    Created(DeclarationView { id, text: new.text }).respond()
  })
}

fn remove(caller: Staff<Text>, request: Request, id: Str) -> Response {
  database.write(request, caller, (state, tx) => {
    access.require_librarian(tx)
    _ = error.found(state.declarations.get(id))
    state.declarations.remove(id)
    http.empty(204)
  })
}
