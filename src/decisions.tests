// A librarian's approvals, rejections and returns. versions.tests has those that involve versions.
import tasks
import server/scenarios { anonymous, wait }
import ./clients {
  approve, declare, deposit, held_deposit, listed, log_in, prose, reject, send_back, sign_up,
  status_of,
}
import ./main { with_server }

with scenarios

test "a librarian's approval makes a held deposit downloadable" {
  with_server(() => {
    (head, ann) = (log_in("head"), sign_up("ann"))
    path = held_deposit(ann)
    expect approve(ann, path).status() == 403
    expect approve(head, path).text_at("status") == "published"
    expect anonymous().get("{path}/document").body == "%PDF of ann"
    expect not anonymous().get(path).contains("decision")
    expect approve(head, path).text_at("error") == "not_held"
  })
}

test "only a librarian can reject a deposit, and the student is told why" {
  with_server(() => {
    (head, ann) = (log_in("head"), sign_up("ann"))
    path = held_deposit(ann)
    expect reject(ann, path).status() == 403 and reject(anonymous(), path).status() == 401
    expect reject(head, path).text_at("status") == "rejected"
    expect ann.get(path).text_at("decision.reason") == "Chapter 2 is copied."
    expect approve(head, path).text_at("error") == "not_held"
    expect reject(head, path).text_at("error") == "not_rejectable"
  })
}

test "a published deposit that's rejected is withdrawn, and sending it again doesn't publish it" {
  with_server(() => {
    ann = sign_up("ann")
    path = deposit(ann, prose("teff", 20))
    expect reject(log_in("head"), path).status() == 200
    expect anonymous().get("{path}/document").status() == 404
    expect status_of(ann, deposit(ann, prose("teff", 20))) == "held"
  })
}

test "an approval that races with a rejection never undoes it" {
  with_server(() => {
    (head, ann) = (log_in("head"), sign_up("ann"))
    path = held_deposit(ann)
    replies = simulate(only: [], () => {
      tasks.map_index(2, i => if i == 0 { reject(head, path) } else { approve(head, path) })
    })

    expect replies[0].status() == 200 and status_of(ann, path) == "rejected"
  })
}

test "a librarian can return a held deposit, which stays private and tells its owner why" {
  with_server(() => {
    (head, ann, bo) = (log_in("head"), sign_up("ann"), sign_up("bo"))
    path = held_deposit(ann)
    expect send_back(ann, path).status() == 403 and send_back(anonymous(), path).status() == 401
    expect head.post("{path}/return", `{"reason":" "}`).status() == 400
    expect send_back(head, path).text_at("status") == "returned"
    expect listed(head.get("/reviews")) == []
    expect ann.get(path).text_at("decision.reason") == "Cite chapter 2"
    for part in ["", "/text", "/document"] {
      expect anonymous().get(path + part).status() == 404 and bo.get(path + part).status() == 404
    }

    expect send_back(head, deposit(bo, prose("teff", 20))).text_at("error") == "not_held"
  })
}

test "a returned deposit is never checked or decided again" {
  with_server(() => {
    (head, ann) = (log_in("head"), sign_up("ann"))
    path = held_deposit(ann)
    sent_back = send_back(head, path)
    expect approve(head, path).text_at("error") == "not_held"
    expect send_back(head, path).text_at("error") == "not_held"
    expect reject(head, path).text_at("error") == "not_rejectable"

    expect declare(head, prose("ann", 20)).status() == 201
    wait(1m)
    expect head.get(path).body == sent_back.body
  })
}
