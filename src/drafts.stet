// The routes by which a student puts a deposit together and submits it.
import error
import json { Json }
import server/attachments
import server/http { Created, Reply, Request, Response, SignedIn }
import server/rules
import server/verbs { Verbs }
import ./access
import ./deposit {
  Deposit, Document, Label, max_document_bytes, max_text_bytes, max_words, Submission,
}
import ./screening
import ./state { database }
import ./views
import ./words { Words }

const max_deposits_per_student = 20

// A student's saved documents always fit in this. It's there to bound their unfinished uploads.
pub const upload_quota_bytes = max_deposits_per_student * max_document_bytes

pub fn add_routes(edit router: http.Router<Text>) {
  router.write("POST /deposits", create)
  router.write("DELETE /deposits/:id", discard)
  router.write("POST /deposits/:id/submit", submit)

  router.with(http.Options { max_body: max_text_bytes }, group => {
    group.write("PUT /deposits/:id/text", put_text)
  })

  router.with(http.Options { max_body: max_document_bytes, stream_body: true }, group => {
    group.write_stream("PUT /deposits/:id/document", put_document)
  })
}

data NewDeposit is Json { title: Label, author: Label, replaces: Text? }

fn create(caller: SignedIn<Text>, request: Request, new: NewDeposit) -> Response {
  database.write(request, caller, (state, tx) => {
    if new.replaces is some(earlier) { access.require_own_submission(state, tx, earlier) }
    if access.has_quota(tx)
        and state.deposits.count_by(it => it.owner, tx.user_id) >= max_deposits_per_student {
      fail error.conflict("You have 20 deposits already.", code: "too_many_deposits")
    }

    id = tx.new_id()
    draft = Deposit {
      owner: tx.user_id,
      title: new.title,
      author: new.author,
      replaces: new.replaces,
    }

    state.deposits.insert(id, draft)
    Created(views.of_deposit(state, access.writer(tx), id, draft)).respond()
  })
}

fn discard(caller: SignedIn<Text>, request: Request, id: Str) -> Response {
  database.write(request, caller, (state, tx) => {
    _ = access.own_draft(state, tx, id)
    state.deposits.remove(id)
    state.texts.remove(id)
    http.empty(204)
  })
}

// The text is kept byte for byte, since a report's offsets refer to it.
fn put_text(caller: SignedIn<Text>, request: Request, id: Str, body: http.Body) -> Response {
  require_whole_text(request)
  text = body.bytes.utf8() else fail error.bad_request("The text must be UTF-8.", code: "not_utf8")

  // English in UTF-16 is valid UTF-8 too, with a zero beside each letter.
  error.check(not body.bytes.has(0), "The text must be UTF-8, with no zero byte.", code: "not_utf8")
  word_count = request.compute(() => Words.of(text).count())
  error.check(word_count > 0, "The text has no words.", code: "no_words")
  error.check(word_count <= max_words, "The text has over 500,000 words.", code: "too_many_words")

  database.write(request, caller, (state, tx) => {
    draft = Deposit { ..access.own_draft(state, tx, id), word_count }
    state.deposits.put(id, draft)
    state.texts.put(id, text)
    http.json_of(200, views.of_deposit(state, access.writer(tx), id, draft))
  })
}

// Refuses a request whose body is only a part of the text, or has it inside a form or JSON.
fn require_whole_text(request: Request) {
  error.check(request.header("content-range") is none, "Send the whole text in one request.")
  if request.media_type() is some("multipart/form-data" | "application/json") {
    fail error.new(415, "Send just the text as the body, not a form or JSON.", code: "bad_type")
  }
}

// The name that the document is downloaded under.
data FileName is http.Query { name: Label = "thesis" }

fn put_document(
  caller: SignedIn<Text>,
  edit out: http.Stream,
  request: Request,
  id: Str,
  given: FileName,
) {
  attachments.receive(
    request,
    rules.caller(caller),
    database.upload_folder(),
    max_document_bytes,
    edit out,
    database,
    (state, tx) => {
      // This returns whose quota it counts against. Each of a librarian's deposits has its own.
      draft = access.own_draft(state, tx, id)
      if access.has_quota(tx) { draft.owner } else { copy id }
    },
    (state, tx, file) => {
      error.check(file.blob.size > 0, "The document is empty.", code: "empty_document")
      document = Document { name: given.name, file }
      draft = Deposit { ..access.own_draft(state, tx, id), document }
      state.deposits.put(id, draft)
      http.json_of(200, views.of_deposit(state, access.writer(tx), id, draft))
    },
  )
}

fn submit(caller: SignedIn<Text>, request: Request, id: Str) -> Response {
  database.write(request, caller, (state, tx) => {
    draft = access.own_draft(state, tx, id)
    if not draft.is_complete() {
      fail error.conflict("Upload both the text and the document first.", code: "incomplete")
    }

    joined_thesis = if draft.replaces is none { none } else { some(state.thesis_of(id)) }
    if joined_thesis is some(thesis) and state.has_pending_version(thesis, draft.owner) {
      fail error.conflict("Another of your versions is still undecided.", code: "version_pending")
    }

    state.last_submitted += 1
    submission = Submission {
      number: state.last_submitted,
      at: tx.now,
      is_by_librarian: access.deposits_for_others(tx),
    }

    submitted = Deposit { ..draft, status: :checking, submission, joined_thesis }
    state.deposits.put(id, submitted)
    screening.request_check(edit tx, id)
    http.json_of(202, views.of_deposit(state, access.writer(tx), id, submitted))
  })
}
