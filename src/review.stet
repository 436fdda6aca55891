// The routes by which a librarian decides on a deposit.
import error
import json { Json }
import server/http { Request, Response, Staff }
import server/saved_state { Tx }
import server/verbs { Verbs }
import ./access
import ./deposit { Decision, Deposit, Label }
import ./state { database, State }
import ./views

pub fn add_routes(edit router: http.Router<Text>) {
  router.write("POST /deposits/:id/approve", approve)
  router.write("POST /deposits/:id/reject", reject)
  router.write("POST /deposits/:id/return", send_back)
}

fn held_for_decision(state: State, tx: Tx, id: Str) -> Deposit {
  held = access.for_decision(state, tx, id)
  if held.status is not :held {
    fail error.conflict("It isn't waiting for review.", code: "not_held")
  }

  held
}

fn approve(caller: Staff<Text>, request: Request, id: Str) -> Response {
  database.write(request, caller, (state, tx) => {
    held = held_for_decision(state, tx, id)
    decision = Decision { librarian: tx.user_id, at: tx.now, reason: none }
    approved = Deposit { ..held, status: :published, decision }
    state.deposits.put(id, approved)
    http.json_of(200, views.of_deposit(access.writer(tx), id, approved))
  })
}

data Grounds is Json { reason: Label }

// A published deposit can be rejected too, as when its text turns out not to be its document's.
fn reject(caller: Staff<Text>, request: Request, id: Str, grounds: Grounds) -> Response {
  database.write(request, caller, (state, tx) => {
    checked = access.for_decision(state, tx, id)
    if checked.status is not :held | :published {
      fail error.conflict(
        "Only a held or published deposit can be rejected.",
        code: "not_rejectable",
      )
    }

    decision = Decision { librarian: tx.user_id, at: tx.now, reason: grounds.reason }
    rejected = Deposit { ..checked, status: :rejected, decision }
    state.deposits.put(id, rejected)
    http.json_of(200, views.of_deposit(access.writer(tx), id, rejected))
  })
}

// Asks for a correction, which the student sends as another deposit.
fn send_back(caller: Staff<Text>, request: Request, id: Str, grounds: Grounds) -> Response {
  database.write(request, caller, (state, tx) => {
    decision = Decision { librarian: tx.user_id, at: tx.now, reason: grounds.reason }
    sent_back = Deposit { ..held_for_decision(state, tx, id), status: :returned, decision }
    state.deposits.put(id, sent_back)
    http.json_of(200, views.of_deposit(access.writer(tx), id, sent_back))
  })
}
