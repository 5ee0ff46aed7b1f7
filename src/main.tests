// These tests run the real server on a simulated network, disk and clock.
import json
import server/access_test { Customer }
import server/request_search
import server/scenarios { TestClient, anonymous, as_user }

fn with_server(scenario: fn()) { scenarios.run(main, scenario) }

fn sign_up(name: Str) -> TestClient {
  as_user(name).with_login(anonymous().post("/join", "name={name}&password={name}+password", :form))
}

fn log_in(name: Str) -> TestClient {
  as_user(name)
    .with_login(anonymous().post("/login", "name={name}&password={name}+password", :form))
}

fn named(name: Str) -> Text { json.object().put("name", name).finish() }

data TestFamily { path: Text, restorer: TestClient }

fn start_family(restorer_name: Str) -> TestFamily {
  restorer = sign_up(restorer_name)
  id = restorer.post("/families", named("{restorer_name}'s family")).text_at("id")
  TestFamily { path: "/families/{id}", restorer }
}

// Returns the new relative, and their id.
fn TestFamily.add_relative(self, name: Str) -> (TestClient, Text) {
  relative = sign_up(name)
  id = @restorer.post("{@path}/invitations", named(name)).text_at("id")
  expect relative.post("{@path}/acceptance", "").status() == 204
  (relative, id)
}

test "someone who is signed in can start a family" with scenarios {
  with_server(() => {
    rita = sign_up("rita")
    expect rita.post("/families", `{"name":"Byrne"}`).text_at("name") == "Byrne"
    expect rita.get("/families").text_at("families.0.role") == "restorer"
    expect rita.post("/families", `{"name":" "}`).status() == 400
    expect anonymous().post("/families", `{"name":"Byrne"}`).status() == 401
  })
}

test "a restorer has at most 100 families" with scenarios {
  with_server(() => {
    rita = sign_up("rita")
    for _ in 0..100 {
      expect rita.post("/families", named("Byrne")).status() == 201
    }

    expect rita.post("/families", named("Byrne")).status() == 409
    next = rita.get("/families?limit=70").text_at("next")
    expect rita.get("/families?from={next}").int_at("families.size") == 30
  })
}

test "a relative gets in by accepting the restorer's invitation" with scenarios {
  with_server(() => {
    (family, ann) = (start_family("rita"), sign_up("ann"))
    expect ann.post("{family.path}/acceptance", "").status() == 404
    expect family.restorer.post("{family.path}/invitations", named("nobody")).status() == 404
    expect family.restorer.post("{family.path}/invitations", named("ann")).status() == 201
    expect family.restorer.post("{family.path}/invitations", named("Ann")).status() == 409
    expect ann.get("/families").text_at("families.0.role") == "invited"
    expect ann.get("{family.path}/members").status() == 404

    expect ann.post("{family.path}/acceptance", "").status() == 204
    expect ann.get("{family.path}/members").int_at("members.size") == 2
    _ = sign_up("bob")
    expect ann.post("{family.path}/invitations", named("bob")).status() == 403
  })
}

test "a relative can leave or be removed, but the restorer stays" with scenarios {
  with_server(() => {
    family = start_family("rita")
    rita_id = family.restorer.get("{family.path}/members").text_at("members.0.id")
    ((ann, ann_id), (bob, bob_id)) = (family.add_relative("ann"), family.add_relative("bob"))
    expect ann.delete("{family.path}/members/{bob_id}").status() == 403
    expect ann.delete("{family.path}/members/{ann_id}").status() == 204
    expect family.restorer.delete("{family.path}/members/{bob_id}").status() == 204
    expect family.restorer.delete("{family.path}/members/{rita_id}").status() == 409
    for gone in [ann, bob] {
      expect gone.get("{family.path}/members").status() == 404
      expect gone.post("{family.path}/acceptance", "").status() == 404
    }
  })
}

fn TestFamily.add_picture(self, description: Str) -> Text {
  body = json.object().put("description", description).finish()
  @restorer.post("{@path}/pictures", body).text_at("id")
}

fn TestFamily.add_person(self, name: Str) -> Text {
  @restorer.post("{@path}/people", named(name)).text_at("id")
}

// A picture's possible years, as "1955-1958".
fn TestFamily.years(self, picture: Str) -> Text {
  reply = @restorer.get("{@path}/pictures/{picture}")
  "{reply.int_at("years.earliest")}-{reply.int_at("years.latest")}"
}

test "the restorer posts pictures, which start undated" with scenarios {
  with_server(() => {
    family = start_family("rita")
    (ann, _) = family.add_relative("ann")
    pony = family.add_picture("A girl on a pony")
    expect family.years(pony) == "1826-2027"
    expect ann.get("{family.path}/pictures").text_at("pictures.0.description") == "A girl on a pony"
    expect ann.post("{family.path}/pictures", `{"description":"A porch"}`).status() == 403
    expect ann.get("{family.path}/pictures/{family.add_person("Rose")}").status() == 404
  })
}

test "any member can name someone who is in the pictures" with scenarios {
  with_server(() => {
    family = start_family("rita")
    (ann, _) = family.add_relative("ann")
    expect ann.post("{family.path}/people", named("Rose")).status() == 201
    expect family.restorer.get("{family.path}/people").text_at("people.0.name") == "Rose"
  })
}

// One family, for the next two tests, which find every route by themselves.
fn set_up_customer(name: Str) -> Customer {
  family = start_family(name)
  (relative, _) = family.add_relative("{name}-cousin")
  (leaver, leaver_id) = family.add_relative("{name}-leaver")
  _ = family.add_picture("{name} on a pony")
  _ = family.add_person("{name}'s aunt")
  spare = log_in(name)
  Customer {
    people: [family.restorer, relative],
    refused: [
      (relative, "POST /families/:family/invitations"),
      (relative, "POST /families/:family/pictures"),
    ],
    leavers: [
      (spare, spare.new_request("POST", "/logout", "")),
      (leaver, family.restorer.new_request("DELETE", "{family.path}/members/{leaver_id}", "")),
    ],
  }
}

test "each route keeps families apart" with scenarios {
  set_time_limit(5m)

  // One person may belong to several families, so a restorer may invite any account by its name.
  access_test.run(with_server, set_up_customer, [
    :shared_input("POST /families/:family/invitations", "name"),
  ])
}

test "no sequence of requests breaks a rule" (seed: request_search.Seed) with scenarios {
  request_search.run(with_server, seed, set_up_customer)
}
