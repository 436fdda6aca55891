// The standard declarations, and what they do to a check.
import tasks
import server/scenarios { anonymous, wait }
import ./clients {
  complete_draft, declare, deposit, held_deposit, log_in, prose, reject, sign_up, status_of,
}
import ./main { with_server }

with scenarios

test "librarians keep a list of declarations that anyone can read" {
  with_server(() => {
    (head, ann) = (log_in("head"), sign_up("ann"))
    path = "/declarations/{declare(head, "ይህ ሥራ የራሴ ነው።").text_at("id")}"
    for wordless in ["።", "\u{2bc}"] { expect declare(head, wordless).status() == 400 }
    expect anonymous().get("/declarations").text_at("declarations.0.text") == "ይህ ሥራ የራሴ ነው።"
    expect ann.delete(path).status() == 403
    expect head.delete(path).status() == 204 and head.delete(path).status() == 404

    for i in 0..200 { expect declare(head, "form {i}").status() == 201 }
    expect declare(head, "one more").text_at("error") == "too_many_declarations"
  })
}

test "a declaration may have 10,000 bytes" {
  with_server(() => {
    head = log_in("head")
    expect declare(head, "x".repeat(10_000)).status() == 201
    expect declare(head, "x".repeat(10_001)).status() == 400
  })
}

test "standard wording doesn't cause a hold, or hide one" {
  with_server(() => {
    (ann, bo, pledge) = (sign_up("ann"), sign_up("bo"), prose("pledge", 200))
    expect declare(log_in("head"), pledge).status() == 201
    _ = deposit(ann, pledge + prose("teff", 20))
    expect status_of(bo, deposit(bo, pledge)) == "published"
    expect status_of(bo, deposit(bo, pledge + prose("coffee", 20))) == "published"
    expect status_of(bo, deposit(bo, pledge + prose("teff", 20))) == "held"
  })
}

test "a new declaration releases the deposits that were held only for its wording" {
  with_server(() => {
    (head, ann, bo, pledge) = (log_in("head"), sign_up("ann"), sign_up("bo"), prose("pledge", 30))
    _ = deposit(ann, pledge + prose("teff", 20))
    paths = ["coffee", "teff", "enset"].map(topic => deposit(bo, pledge + prose(topic, 20)))
    expect reject(head, paths[2]).status() == 200
    expect paths.map(path => status_of(bo, path)) == ["held", "held", "rejected"]

    expect declare(head, pledge).status() == 201
    wait(1m)
    expect paths.map(path => status_of(bo, path)) == ["published", "held", "rejected"]
    expect bo.get("{paths[1]}/report").int_at("passages.0.words") == 20
  })
}

test "once a declaration is withdrawn, its wording counts again" {
  with_server(() => {
    (head, ann, bo, pledge) = (log_in("head"), sign_up("ann"), sign_up("bo"), prose("pledge", 30))
    id = declare(head, pledge).text_at("id")
    _ = deposit(ann, pledge)
    expect head.delete("/declarations/{id}").status() == 204
    expect status_of(bo, deposit(bo, pledge)) == "held"
  })
}

test "a declaration still frees a deposit that's being checked, and never undoes a rejection" {
  with_server(() => {
    (head, ann, bo) = (log_in("head"), sign_up("ann"), sign_up("bo"))
    held = held_deposit(ann)
    draft = complete_draft(bo, prose("ann", 20))
    replies = simulate(only: [], () => {
      sent = tasks.map_index(3, i => match i {
        0 => bo.post("{draft}/submit", "")
        1 => declare(head, prose("ann", 20))
        else => reject(head, held)
      })

      wait(1s)
      sent
    })

    wait(1m)
    expect replies.map(reply => reply.status()) == [202, 201, 200]
    expect status_of(bo, draft) == "published" and status_of(ann, held) == "rejected"
  })
}

test "whatever fails, a declaration that was saved frees the deposit that's held for its wording" {
  set_time_limit(5m)
  with_server(() => {
    (head, ann) = (log_in("head"), sign_up("ann"))
    held = held_deposit(ann)
    reply = simulate(() => {
      sent = declare(head, prose("ann", 20))
      wait(1s)
      sent
    })

    wait(10m)
    is_saved = anonymous().get("/declarations").int_at("declarations.size") > 0
    if reply.end is :status(201) { expect is_saved }
    expect status_of(ann, held) == if is_saved { "published" } else { "held" }
    expect head.get("{held}/report").int_at("overlap.shared_words") == if is_saved { 0 } else { 20 }
  })
}
