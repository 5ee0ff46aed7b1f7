// Adding people, and telling namesakes apart.
import json
import random
import tasks
import server/scenarios
import /src/main { with_server }
import ./helpers/clients { named }
import ./helpers/replies { refusal_in }
import ./helpers/test_family { start_family }

fn namesake(name: Str) -> Text {
  json.object().put("name", name).put("is_namesake", true).finish()
}

test "any member can name someone who is in the pictures" with scenarios {
  with_server(() => {
    family = start_family("rita")
    (ann, _) = family.add_relative("ann")
    expect ann.post("{family.path}/people", named("Rose")).status() == 201
    expect family.restorer.get("{family.path}/people").text_at("people.0.name") == "Rose"
  })
}

test "a person's name has at most 200 characters" with scenarios {
  with_server(() => {
    family = start_family("rita")
    for (length, status) in [(200, 201), (201, 400)] {
      body = named("é".repeat(length))
      expect family.restorer.post("{family.path}/people", body).status() == status
    }
  })
}

test "someone who adds a person again is pointed to the first, unless it's a namesake"
    with scenarios {
  with_server(() => {
    (family, other) = (start_family("rita"), start_family("olga"))
    (rita, ann, bob) = (family.restorer, family.add_relative("ann").0, family.add_relative("bob").0)
    people = "{family.path}/people"
    rose = ann.post(people, named("Rose"))
    expect rose.status() == 201

    var again = bob.post(people, named(" rose"))
    expect refusal_in(again) == "409 taken" and again.text_at("person") == rose.text_at("id")
    expect again.text_at("message").ends_with("if this is another, send `is_namesake`")
    expect bob.get(people).int_at("people.size") == 1

    second = bob.post(people, namesake("Rose"))
    expect second.status() == 201 and second.text_at("id") != rose.text_at("id")
    again = rita.post(people, named("ROSE"))
    expect refusal_in(again) == "409 taken" and again.text_at("person") == rose.text_at("id")
    expect rita.post(people, named("Rose Byrne")).status() == 201
    expect other.restorer.post("{other.path}/people", named("Rose")).status() == 201
  })
}

// Those in one group are the same name.
const spellings: List<List<Text>> = [
  ["Rose", "rose", " ROSE ", "\u{a0}Rose\t"],
  ["Rosé", "ROSÉ", "Rose\u{301}"],
  ["Rose Byrne", "rose byrne"],
  ["Rose  Byrne"],
  ["Ρόζα", "ΡΌΖΑ"],
]

test "however a name is spelled, it's only added again as a namesake" with scenarios {
  var rng = random.new(each(0..4))
  with_server(() => {
    family = start_family("rita")
    (members, people) =
      ([copy family.restorer, family.add_relative("ann").0], "{family.path}/people")
    var firsts = Map<Int, Text>(), added = 0
    for _ in 0..40 {
      (group, is_namesake) = (rng.below(spellings.size), rng.below(3) == 0)
      name = spellings[group][rng.below(spellings[group].size)]
      reply =
        members[rng.below(2)].post(people, if is_namesake { namesake(name) } else { named(name) })

      // Places' names are compared in the same way.
      expect family.post_place(name).status() == if firsts.has(group) { 409 } else { 201 }
      if not is_namesake and firsts.get(group) is some(first) {
        expect refusal_in(reply) == "409 taken" and reply.text_at("person") == first
      } else {
        expect reply.status() == 201 and reply.text_at("name") == name
        _ = firsts.get_or_insert(group, reply.text_at("id"))
        added += 1
      }

      expect family.restorer.get(people).int_at("people.size") == added
    }
  })
}

test "of two relatives who add one person at once, one is pointed to the other's" with scenarios {
  with_server(() => {
    family = start_family("rita")
    relatives = [family.add_relative("ann").0, family.add_relative("bob").0]
    replies = simulate(only: [], () => tasks.map_index(2, i => {
      relatives[i].post("{family.path}/people", named("Rose"))
    })).sorted_by(reply => reply.status())

    expect replies.map(reply => reply.status()) == [201, 409]
    expect replies[1].text_at("person") == replies[0].text_at("id")
  })
}

test "a refused person can be sent again as a namesake, and a retry isn't taken for one"
    with scenarios {
  with_server(() => {
    family = start_family("rita")
    people = "{family.path}/people"
    keyed = ["a", "b"].map(key => family.restorer.with_header("idempotency-key", key))
    first = keyed[0].post(people, named("Rose"))
    expect keyed[0].post(people, named("Rose")).body == first.body
    expect refusal_in(keyed[1].post(people, named("Rose"))) == "409 taken"
    for _ in 0..2 {
      expect keyed[1].post(people, namesake("Rose")).status() == 201
    }

    expect family.restorer.get(people).int_at("people.size") == 2
  })
}

test "at 2,000 people, the limit comes before a name that's taken" with scenarios {
  set_time_limit(2m)
  with_server(() => {
    family = start_family("rita")
    (rita, people) = (family.restorer, "{family.path}/people")
    for _ in 0..2_000 { expect rita.post(people, namesake("Rose")).status() == 201 }
    for body in [named("Rose"), namesake("Rose"), named("Nora")] {
      expect refusal_in(rita.post(people, body)) == "409 quota"
    }
  })
}
