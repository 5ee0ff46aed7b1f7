// Giving clues, which narrow pictures or are disputed.
import json
import tasks
import server/scenarios { Reply }
import /src/main { with_server }
import ./helpers/replies { refusal_in }
import ./helpers/statements { born, kind, looks, precedes, same_occasion, shows, taken, taken_in }
import ./helpers/test_family { TestFamily, start_family }

test "one clue narrows every picture that's linked to it" with scenarios {
  with_server(() => {
    family = start_family("rita")
    (ann, _) = family.add_relative("ann")
    (porch, pony) = (family.add_picture("A porch"), family.add_picture("A girl on a pony"))
    (unrelated, rose) = (family.add_picture("A dog"), family.add_person("Rose"))
    expect family.say(ann, precedes(porch, pony)).int_at("narrowed.size") == 0
    expect family.say(ann, looks(pony, rose, 6)).text_at("clue.status") == "accepted"

    expect family.say(ann, born(rose, 1950)).json_at("narrowed") == json.encode([porch, pony])
    expect family.years(pony) == "1955-1958"
    expect family.years(porch) == "1826-1958"
    expect family.years(unrelated) == "1826-2027"
    expect ann.get("{family.path}/people").int_at("people.0.born.latest") == 1950
    expect ann.get("{family.path}/clues").int_at("clues.size") == 3
    expect ann.get("{family.path}/clues?picture={porch}").int_at("clues.size") == 1
  })
}

test "pictures of one occasion share their years and places" with scenarios {
  with_server(() => {
    family = start_family("rita")
    (rita, ireland, wales) =
      (family.restorer, family.add_place("Ireland"), family.add_place("Wales"))
    (cake, toast) = (family.add_picture("A cake"), family.add_picture("A toast"))
    expect rita.get("{family.path}/pictures/{toast}").json_at("places") == "null"
    _ = family.say(rita, same_occasion(cake, toast))
    _ = family.say(rita, taken(cake, 1970, 1971))
    expect family.say(rita, taken_in(toast, [ireland, wales])).int_at("narrowed.size") == 2
    _ = family.say(rita, taken_in(cake, [family.add_place("Cork", ireland)]))

    shown = rita.get("{family.path}/pictures/{toast}")
    expect shown.int_at("places.size") == 1 and shown.text_at("places.0.name") == "Cork, Ireland"
    expect family.years(toast) == "1970-1971"
    expect family.say(rita, taken_in(toast, [wales])).int_at("contradicts.size") == 2
    expect family.say(rita, taken_in(toast, ["nowhere"])).status() == 404
    expect family.say(rita, taken_in(toast, [])).status() == 400
  })
}

test "a contradictory clue is kept beside those it contradicts, and moves nothing" with scenarios {
  with_server(() => {
    family = start_family("rita")
    ((ann, _), (bob, _)) = (family.add_relative("ann"), family.add_relative("bob"))
    pony = family.add_picture("A girl on a pony")
    _ = family.say(ann, taken(pony, 1950, 1952))

    reply = family.say(bob, taken(pony, 1960, 1962))
    expect reply.status() == 201 and reply.text_at("clue.status") == "disputed"
    expect reply.int_at("contradicts.size") == 1 and reply.text_at("contradicts.0.by") == "ann"
    expect family.years(pony) == "1950-1952"
  })
}

test "a clue that's disputed for its place doesn't pass on its years" with scenarios {
  with_server(() => {
    family = start_family("rita")
    (rita, cake, toast) =
      (family.restorer, family.add_picture("A cake"), family.add_picture("A toast"))
    _ = family.say(rita, taken(cake, 1970, 1971))
    for (picture, place) in [(cake, "Cork"), (toast, "Paris")] {
      _ = family.say(rita, taken_in(picture, [family.add_place(place)]))
    }

    expect family.say(rita, same_occasion(cake, toast)).text_at("clue.status") == "disputed"
    expect family.years(toast) == "1826-2027"
  })
}

test "a contradiction shows its whole chain, from any picture in it" with scenarios {
  with_server(() => {
    family = start_family("rita")
    (ann, _) = family.add_relative("ann")
    (porch, pony) = (family.add_picture("A porch"), family.add_picture("A girl on a pony"))
    (dog, rose) = (family.add_picture("A dog"), family.add_person("Rose"))
    for statement in [precedes(porch, pony), taken(dog, 1940, 1941), born(rose, 1950)] {
      _ = family.say(ann, statement)
    }

    _ = family.say(ann, looks(pony, rose, 6), "She's lost a front tooth")
    _ = family.say(family.restorer, taken(porch, 1965, 1969), "The car is a 1965 model")
    for picture in [porch, pony] {
      shown = ann.get("{family.path}/contradictions?picture={picture}")
      expect shown.text_at("contradictions.0.disputed.comment") == "The car is a 1965 model"
      expect shown.int_at("contradictions.0.contradicts.size") == 3
        and shown.contains("front tooth")
      expect ann.get("{family.path}/pictures/{picture}").json_at("is_contested") == "true"
    }

    expect ann.get("{family.path}/contradictions").int_at("contradictions.size") == 1
    expect ann.get("{family.path}/contradictions?picture={dog}").int_at("contradictions.size") == 0
    expect ann.get("{family.path}/pictures/{dog}").json_at("is_contested") == "false"
  })
}

test "a clue has to be possible, and about the family's own pictures and people" with scenarios {
  with_server(() => {
    (family, other) = (start_family("rita"), start_family("olga"))
    (pony, rose) = (family.add_picture("A girl on a pony"), family.add_person("Rose"))
    refusal = each(
      (taken(pony, 2028, 2030), 422),
      (taken(pony, 1700, 1825), 422),
      (taken(pony, 1960, 1950), 400),
      (taken(rose, 1950, 1960), 404),
      (born(pony, 1950), 404),
      (precedes(pony, other.add_picture("A dog")), 404),
      (looks(pony, other.add_person("Joe"), 6), 404),
      (shows(pony, other.add_person("Joe")), 404),
      (kind("shows", pony).finish(), 400),
      (taken_in(pony, [other.add_place("Cork")]), 404),
    )

    expect family.say(family.restorer, refusal.0).status() == refusal.1
    expect family.restorer.get("{family.path}/clues").int_at("clues.size") == 0
  })
}

test "two pictures can be as far apart as photography is old, and no farther" with scenarios {
  with_server(() => {
    family = start_family("rita")
    (rita, first, last) = (family.restorer, family.add_picture("A"), family.add_picture("B"))
    too_far = kind("before", first).put("other", last).put("at_least", 202).finish()
    expect refusal_in(family.say(rita, too_far)) == "422 impossible"
    expect rita.get("{family.path}/clues").int_at("clues.size") == 0

    reply = family.say(rita, kind("before", first).put("other", last).put("at_least", 201).finish())
    expect reply.status() == 201 and reply.json_at("narrowed") == json.encode([first, last])
    expect family.years(first) == "1826-1826" and family.years(last) == "2027-2027"
  })
}

test "a comment has at most 2,000 characters" with scenarios {
  with_server(() => {
    family = start_family("rita")
    remark = kind("remark", family.add_picture("A pony")).finish()
    for (length, status) in [(2_000, 201), (2_001, 400)] {
      expect family.say(family.restorer, remark, "é".repeat(length)).status() == status
    }
  })
}

test "at 200 disputed clues, only a clue that fits is taken" with scenarios {
  with_server(() => {
    family = start_family("rita")
    (rita, pony) = (family.restorer, family.add_picture("A girl on a pony"))
    _ = family.say(rita, taken(pony, 1950, 1955))
    for _ in 0..200 {
      expect family.say(rita, taken(pony, 1960, 1960)).status() == 201
    }

    expect family.say(rita, taken(pony, 1960, 1960)).status() == 409
    expect family.say(rita, taken(pony, 1951, 1951)).status() == 201
  })
}

test "of two contradictory clues sent at once, just one is accepted" with scenarios {
  with_server(() => {
    family = start_family("rita")
    relatives = [family.add_relative("ann").0, family.add_relative("bob").0]
    pony = family.add_picture("A girl on a pony")
    statuses = simulate(only: [], () => tasks.map_index(2, i => {
      family.say(relatives[i], taken(pony, 1950 + i, 1950 + i)).text_at("clue.status")
    }))

    expect statuses.sorted() == ["accepted", "disputed"]
  })
}

fn TestFamily.date_once(self, picture: Str, year: Int) -> Reply {
  @say(@restorer.with_header("idempotency-key", "key-{year}"), taken(picture, year, year))
}

// This runs many times, each with a crash, a power loss or a bad disk at another moment.
test "whatever fails, an acknowledged clue is kept and a retry doesn't add it twice"
    with scenarios {
  with_server(() => {
    family = start_family("rita")
    pony = family.add_picture("A pony")
    replies = simulate(() => tasks.map_index(2, i => family.date_once(pony, 1950 + i)))
    saved = family.restorer.get("{family.path}/clues")
    for reply in replies {
      if reply.end is :status(201) { expect saved.contains(reply.text_at("clue.id")) }
    }

    statuses = tasks.map_index(2, i => family.date_once(pony, 1950 + i).text_at("clue.status"))
    expect statuses.sorted() == ["accepted", "disputed"]
    expect family.restorer.get("{family.path}/clues").int_at("clues.size") == 2
  })
}
