// These tests run the real server on a simulated network, disk and clock.
import server/scenarios { TestClient, anonymous, as_user }

fn with_server(scene: fn()) { scenarios.run(main, scene) }

fn sign_up(name: Str) -> TestClient {
  as_user(name).with_login(anonymous().post("/join", "name={name}&password={name}+password", :form))
}

test "a student who has signed in can start a deposit" with scenarios {
  with_server(() => {
    (ann, body) = (sign_up("ann"), `{"title":"የጤፍ ምርት","author":"Ann"}`)
    expect ann.post("/deposits", body).text_at("title") == "የጤፍ ምርት"
    expect ann.post("/deposits", `{"title":" ","author":"Ann"}`).status() == 400
    expect anonymous().post("/deposits", body).status() == 401
  })
}
