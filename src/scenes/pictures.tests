// Posting pictures, and who is in them.
import json
import server/scenarios
import /src/main { with_server }
import ./helpers/byrnes { Byrnes, start_byrnes }
import ./helpers/replies { familiar, keys, picture_ids }
import ./helpers/statements { looks, same_occasion, shows, taken, taken_by }
import ./helpers/test_family { start_family }

test "the restorer posts pictures, which start undated" with scenarios {
  with_server(() => {
    family = start_family("rita")
    (ann, _) = family.add_relative("ann")
    pony = family.add_picture("A girl on a pony")
    expect family.years(pony) == "1826-2027"
    expect ann.get("{family.path}/pictures").text_at("pictures.0.description") == "A girl on a pony"
    expect ann.post("{family.path}/pictures", `{"description":"A porch"}`).status() == 403
    expect ann.get("{family.path}/pictures/{family.add_person("Rose")}").status() == 404
  })
}

test "a description has at most 4,000 characters" with scenarios {
  with_server(() => {
    family = start_family("rita")
    for (length, status) in [(4_000, 201), (4_001, 400)] {
      body = json.object().put("description", "é".repeat(length)).finish()
      expect family.restorer.post("{family.path}/pictures", body).status() == status
    }
  })
}

test "a missing picture gets a plain 404 if it's in the path, and is named if it's in the body"
    with scenarios {
  with_server(() => {
    Byrnes { family, rita, ann_id, .. } = start_byrnes()
    path = "{family.path}/pictures/nothing"
    for reply in [rita.get(path), rita.get("{path}/relatives"), family.post_pass(rita, "nothing")] {
      expect reply.status() == 404 and reply.text_at("message") == "it wasn't found"
    }

    for reply in [family.put_pick(ann_id, "nothing"), family.say(rita, taken_by("nothing", 1950))] {
      expect reply.status() == 404 and reply.text_at("message") == "the family has no such picture"
    }
  })
}

test "a picture has each of its people once, in the order they were added, while a clue stands"
    with scenarios {
  with_server(() => {
    family = start_family("rita")
    (rita, pony) = (family.restorer, family.add_picture("A pony"))
    (tom, rose) = (family.add_person("Tom"), family.add_person("Rose"))
    expect rita.get("{family.path}/pictures/{pony}").json_at("people") == "[]"
    ids = [shows(pony, rose), shows(pony, tom), looks(pony, rose, 6)].map(
      statement => family.say(rita, statement).text_at("clue.id")
    )
    expect family.people_in(pony) == ["Tom", "Rose"]

    // This takes the place of the other guess at her age once that's withdrawn.
    disputed = family.say(rita, looks(pony, rose, 60)).text_at("clue.id")
    for id in [ids[0], ids[2]] {
      family.withdraw(rita, id)
      expect family.people_in(pony) == ["Tom", "Rose"]
    }

    family.withdraw(rita, disputed)
    expect family.people_in(pony) == ["Tom"]
  })
}

test "one person's pictures are listed in the usual order and pages" with scenarios {
  with_server(() => {
    (family, other) = (start_family("rita"), start_family("olga"))
    (rita, rose, joe) = (family.restorer, family.add_person("Rose"), other.add_person("Joe"))
    _ = other.say(other.restorer, shows(other.add_picture("A dog"), joe))
    pictures = List.filled_by(7, i => family.add_picture("Picture {i}"))
    for at in [5, 1, 2] { _ = family.say(rita, shows(pictures[at], rose)) }

    path = "{family.path}/pictures?person={rose}&limit=2"
    first = rita.get(path)
    expect picture_ids(first) == pictures[1..3]
    second = rita.get("{path}&from={first.text_at("next")}")
    expect picture_ids(second) == [pictures[5]] and second.json_at("next") == "null"
    for unknown in ["nobody", joe, pictures[1]] {
      expect rita.get("{family.path}/pictures?person={unknown}").body
        == `{"pictures":[],"next":null}`
    }
  })
}

test "a disputed clue puts nobody in a picture until it's accepted" with scenarios {
  with_server(() => {
    byrnes = start_byrnes()
    Byrnes { family, rita, ann, bob, nora, rose, .. } = byrnes
    picture = family.add_picture("A girl")
    _ = byrnes.ann_knew([nora, rose])
    dated = family.tell(rita, taken(picture, 1940, 1945))
    birth = rita.get("{family.path}/clues").text_at("clues.1.id")

    reply = family.say(bob, shows(picture, rose))
    expect reply.text_at("clue.status") == "disputed"
    against =
      List.filled_by(reply.int_at("contradicts.size"), i => reply.text_at("contradicts.{i}.id"))
    expect against.sorted() == [birth, dated]
    expect family.people_in(picture) == [] and family.asks(ann) == []

    family.withdraw(rita, dated)
    expect rita.get("{family.path}/clues").text_at("clues.2.status") == "accepted"
    expect family.years(picture) == "1950-2027" and family.people_in(picture) == ["Rose"]
    expect family.asks(ann) == [familiar(picture, 0.026924)]
  })
}

test "a picture's people aren't in the others of its occasion" with scenarios {
  with_server(() => {
    Byrnes { family, rita, ann, nora, rose, .. } = start_byrnes()
    (cake, toast) = (family.add_dated(1920, 1930), family.add_picture("A toast"))
    _ = family.tell(rita, same_occasion(cake, toast))
    tom = family.add_person("Tom")

    // Looking about 25 puts Nora 20 to 31 years after her birth.
    for statement in [shows(cake, tom), looks(cake, nora, 25), shows(cake, nora)] {
      reply = family.say(rita, statement)
      expect reply.text_at("clue.status") == "accepted" and reply.json_at("narrowed") == "[]"
    }

    expect ann.get("{family.path}/people").json_at("people.2.born")
      == `{"earliest":1700,"latest":1930}`
    expect family.people_in(cake) == ["Nora", "Tom"] and family.people_in(toast) == []
    expect picture_ids(ann.get("{family.path}/pictures?person={nora}")) == [cake]
    expect picture_ids(ann.get("{family.path}/pictures?person={rose}")) == []
    expect keys(family.asks(ann)) == [cake]

    _ = family.tell(ann, shows(cake, tom))
    expect family.asks(ann) == []
  })
}
