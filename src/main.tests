// These tests run the real server on a simulated network, disk and clock.
import server/scenarios { TestClient, anonymous, as_user }

fn with_server(scenario: fn()) { scenarios.run(main, scenario) }

fn sign_up(name: Str) -> TestClient {
  as_user(name).with_login(anonymous().post("/join", "name={name}&password={name}+password", :form))
}

test "someone who is signed in can start a family" with scenarios {
  with_server(() => {
    rita = sign_up("rita")
    expect rita.post("/families", `{"name":"Byrne"}`).text_at("name") == "Byrne"
    expect rita.post("/families", `{"name":" "}`).status() == 400
    expect anonymous().post("/families", `{"name":"Byrne"}`).status() == 401
  })
}
