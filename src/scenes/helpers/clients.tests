// Accounts and restarts, for any scene.
import json
import server/scenarios { Reply, TestClient, anonymous, as_user, kill, start }

pub fn restart() {
  kill()
  start([])
}

// The body of any request that takes just a name.
pub fn named(name: Str) -> Text { json.object().put("name", name).finish() }

pub fn join_with(name: Str, code: Str?) -> Reply {
  var body = json.object().put("name", name).put("password", "{name} password")
  if code is some(text) { body = body.put("code", text) }
  anonymous().post("/join", body.finish())
}

pub fn sign_up(name: Str) -> TestClient {
  as_user(name).with_login(anonymous().post("/join", "name={name}&password={name}+password", :form))
}

pub fn log_in(name: Str) -> TestClient {
  as_user(name)
    .with_login(anonymous().post("/login", "name={name}&password={name}+password", :form))
}
