// The routes by which a librarian decides on a deposit.
import error
import json { Json }
import server/http { Request, Response, Staff }
import server/saved_state { Tx }
import server/verbs { Verbs }
import ./access
import ./deposit { Decision, Deposit, Label, Status }
import ./state { database, State }
import ./views

pub fn add_routes(edit router: http.Router<Text>) {
  router.write("POST /deposits/:id/approve", approve)
  router.write("POST /deposits/:id/reject", reject)
  router.write("POST /deposits/:id/return", send_back)
}

fn held_for_decision(state: State, tx: Tx, id: Str) -> Deposit {
  held = access.for_decision(state, tx, id)
  if held.status is not :held {
    fail error.conflict("It isn't waiting for review.", code: "not_held")
  }

  held
}

data Approval is Json { replaces: Text? }

fn approve(
  caller: Staff<Text>,
  request: Request,
  id: Str,
  body: http.Body,
  approval: http.Later<Approval>,
) -> Response {
  replaces = if body.bytes.is_empty() { none } else { approval.read().replaces }
  database.write(request, caller, (state, tx) => {
    var held = held_for_decision(state, tx, id)
    if replaces is some(earlier) { held = link(edit state, id, held, earlier) }
    decision = Decision { librarian: tx.user_id, at: tx.now, reason: none }
    approved = publish(edit state, id, held, decision)
    http.json_of(200, views.of_deposit(state, access.writer(tx), id, approved))
  })
}

// Joins the held deposit's thesis to that of a published one. This saves its other versions, and
// returns the held one for the caller to publish. Drafts follow when they're submitted.
fn link(edit state: State, id: Str, held: Deposit, earlier_id: Str) -> Deposit {
  if state.has_public_version(held.thesis(id)) {
    fail error.conflict("Its thesis has a public version already.", code: "already_linked")
  }

  if state.deposits.get(earlier_id)?.status != Status.published {
    fail error.conflict("It can only replace a published deposit.", code: "not_published")
  }

  joined_thesis = state.thesis_of(earlier_id)
  move_others(edit state, id, held.thesis(id), joined_thesis)
  Deposit { ..held, replaces: held.replaces else earlier_id, joined_thesis }
}

// Moves all the submitted versions of a thesis to another, apart from `kept`.
fn move_others(edit state: State, kept: Str, from: Str, to: Str) {
  claim identical(state, State { ..old state, deposits: state.deposits })
  claim state.deposits.sum_change(old state.deposits, row => Int(row.submission is not none)) == 0
  claim every id: Text {
    if id != kept and (old state).is_version_in(id, from) {
      is_moved(state.deposits.row(id), (old state).deposits.row(id), to)
    } else {
      state.deposits.row(id) == (old state).deposits.row(id)
    }
  }

  ids = state.deposits.all_with_key(it => it.versions, from).keys()
  prove every id: Text { ids.has(id) == state.is_version_in(id, from) }
  for done, id in ids {
    invariant every other: Text {
      if other != kept and ids[..done].has(other) {
        is_moved(state.deposits.row(other), (old state).deposits.row(other), to)
      } else {
        state.deposits.row(other) == (old state).deposits.row(other)
      }
    }

    if id != kept {
      state.deposits.put(id, Deposit { ..state.submitted(id), joined_thesis: to })
    }
  }
}

spec fn is_moved(new_row: Deposit?, old_row: Deposit?, thesis: Str) -> Bool {
  new_row is some(now)
    and old_row is some(was)
    and now.is_same_submission(was)
    and now.has_same_outcome(was)
    and now.replaces == was.replaces
    and now.joined_thesis == thesis
}

// Publishes a held deposit in place of its thesis's published version, and returns it.
fn publish(edit state: State, id: Str, held: Deposit, decision: Decision) -> Deposit {
  var approved = Deposit { ..held, status: :published, decision }
  if state.published_version(held.thesis(id)) is some((current_id, current)) {
    state.deposits.put(current_id, Deposit { ..current, status: :replaced })
    approved.edition = current.edition + 1
  }

  state.deposits.put(id, approved)
  approved
}

// Publishes again the version of the thesis that was replaced most recently, if there is one.
fn restore(edit state: State, thesis: Str) {
  replaced = state.deposits.all_with_key(it => it.replaced, thesis).to_list()
  (id, latest) = replaced.max_by(((_, row)) => row.edition) else return
  state.deposits.put(id, Deposit { ..latest, status: :published })
}

data Grounds is Json { reason: Label }

// A public deposit can be rejected too, as when its text turns out not to be its document's.
fn reject(caller: Staff<Text>, request: Request, id: Str, grounds: Grounds) -> Response {
  database.write(request, caller, (state, tx) => {
    checked = access.for_decision(state, tx, id)
    if checked.status is not :held | :published | :replaced {
      fail error.conflict(
        "Only a held, published or replaced deposit can be rejected.",
        code: "not_rejectable",
      )
    }

    decision = Decision { librarian: tx.user_id, at: tx.now, reason: grounds.reason }
    rejected = Deposit { ..checked, status: :rejected, decision }
    state.deposits.put(id, rejected)
    if checked.status is :published { restore(edit state, checked.thesis(id)) }
    http.json_of(200, views.of_deposit(state, access.writer(tx), id, rejected))
  })
}

// Asks for a correction, which the student sends as another deposit.
fn send_back(caller: Staff<Text>, request: Request, id: Str, grounds: Grounds) -> Response {
  database.write(request, caller, (state, tx) => {
    decision = Decision { librarian: tx.user_id, at: tx.now, reason: grounds.reason }
    sent_back = Deposit { ..held_for_decision(state, tx, id), status: :returned, decision }
    state.deposits.put(id, sent_back)
    http.json_of(200, views.of_deposit(state, access.writer(tx), id, sent_back))
  })
}
