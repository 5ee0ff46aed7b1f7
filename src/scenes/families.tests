// Starting a family, and joining and leaving one.
import json
import server/scenarios { anonymous, as_user }
import /src/main { with_server }
import ./helpers/clients { join_with, named, sign_up }
import ./helpers/test_family { TestFamily, start_family }

// Each member's name and role, sorted by name.
fn TestFamily.roles(self) -> List<Text> {
  listed = @restorer.get("{@path}/members")
  List
    .filled_by(listed.int_at("members.size"), i => {
      "{listed.text_at("members.{i}.name")} {listed.text_at("members.{i}.role")}"
    })
    .sorted()
}

test "someone who is signed in can start a family" with scenarios {
  with_server(() => {
    rita = sign_up("rita")
    expect rita.post("/families", `{"name":"Byrne"}`).text_at("name") == "Byrne"
    expect rita.get("/families").text_at("families.0.role") == "restorer"
    expect rita.post("/families", `{"name":" "}`).status() == 400
    expect anonymous().post("/families", `{"name":"Byrne"}`).status() == 401
  })
}

test "a restorer has at most 100 families" with scenarios {
  with_server(() => {
    rita = sign_up("rita")
    for _ in 0..100 {
      expect rita.post("/families", named("Byrne")).status() == 201
    }

    expect rita.post("/families", named("Byrne")).status() == 409
    next = rita.get("/families?limit=70").text_at("next")
    expect rita.get("/families?from={next}").int_at("families.size") == 30
  })
}

test "a relative gets in by accepting the restorer's invitation" with scenarios {
  with_server(() => {
    (family, ann) = (start_family("rita"), sign_up("ann"))
    expect family.accept(ann).status() == 404
    expect family.invite("nobody").status() == 404
    expect family.invite("ann").status() == 201
    expect family.invite("Ann").status() == 409
    expect ann.get("/families").text_at("families.0.role") == "invited"
    expect ann.get("{family.path}/members").status() == 404

    expect family.accept(ann).status() == 204
    expect ann.get("{family.path}/members").int_at("members.size") == 2
    _ = sign_up("bob")
    expect ann.post("{family.path}/invitations", named("bob")).status() == 403
  })
}

test "an invitation can be turned down, and accepting again changes no role" with scenarios {
  with_server(() => {
    (family, cat) = (start_family("rita"), sign_up("cat"))
    ann = family.add_relative("ann").0
    cat_id = family.invite("cat").text_at("id")
    expect family.roles() == ["ann relative", "cat invited", "rita restorer"]

    expect family.remove(cat, cat_id).status() == 204
    expect family.roles() == ["ann relative", "rita restorer"]
    expect family.accept(cat).status() == 404

    for member in [family.restorer, ann] { expect family.accept(member).status() == 204 }
    expect family.roles() == ["ann relative", "rita restorer"]
  })
}

test "someone who joins under an email address can be invited" with scenarios {
  with_server(() => {
    (family, name) = (start_family("rita"), each("cat@example.com", "Cat @ Cork"))
    cat = as_user("cat").with_login(join_with(name, none))
    expect family.invite("nobody@example.com").status() == 404
    invited = family.invite(name.upper_ascii())
    expect invited.status() == 201 and invited.text_at("name") == name

    expect family.accept(cat).status() == 204
    members = cat.get("{family.path}/members")
    expect members.text_at("members.1.name") == name
    expect members.text_at("members.1.role") == "relative"
  })
}

table NamePart | text: Str {
  word         | "ann"
  capitals     | "ANN"
  at           | "@"
  domain       | "example.com"
  space        | " "
  accent       | "é"
  split_accent | "e\u{301}"
}

test "anyone who can log in can be invited by that name" (parts: List<NamePart>) with scenarios {
  with_server(() => {
    (family, name) = (start_family("rita"), parts.first_items(5).map(part => part.text).join(""))
    _ = join_with(name, none)
    for spelling in [copy name, " {name.upper_ascii()} "] {
      body = json.object().put("name", spelling).put("password", "{name} password").finish()
      login = anonymous().post("/login", body)
      if login.status() != 200 { continue }
      id = login.text_at("id")
      expect family.invite(spelling).text_at("id") == id
      expect family.remove(family.restorer, id).status() == 204
    }
  })
}

test "a relative can leave or be removed, but the restorer stays" with scenarios {
  with_server(() => {
    family = start_family("rita")
    rita_id = family.restorer_id()
    ((ann, ann_id), (bob, bob_id)) = (family.add_relative("ann"), family.add_relative("bob"))
    expect family.remove(ann, bob_id).status() == 403
    expect family.remove(ann, ann_id).status() == 204
    expect family.remove(family.restorer, bob_id).status() == 204
    expect family.remove(family.restorer, rita_id).status() == 409
    for gone in [ann, bob] {
      expect gone.get("{family.path}/members").status() == 404
      expect family.accept(gone).status() == 404
    }
  })
}
