// What the people in a scene do.
import json
import server/scenarios { Reply, TestClient, anonymous, as_user }

pub fn sign_up(name: Str) -> TestClient {
  as_user(name).with_login(anonymous().post("/join", "name={name}&password={name}+password", :form))
}

pub fn log_in(name: Str) -> TestClient {
  as_user(name)
    .with_login(anonymous().post("/login", "name={name}&password={name}+password", :form))
}

pub fn declare(librarian: TestClient, text: Str) -> Reply {
  librarian.post("/declarations", json.object().put("text", text).finish())
}

// Returns the path of a new, empty draft.
pub fn start_draft(student: TestClient) -> Text {
  body = json.object().put("title", "Thesis of {student.name}").put("author", student.name).finish()
  "/deposits/{student.post("/deposits", body).text_at("id")}"
}

// Returns the path of a draft that's ready to submit.
pub fn complete_draft(student: TestClient, text: Str) -> Text {
  path = start_draft(student)
  expect student.put("{path}/text", text, :text).status() == 200
  expect student.put("{path}/document?name=a.pdf", "%PDF of {student.name}", :text).status() == 200
  path
}
