// These tests run the real server on a simulated network, disk and clock.
import json
import random
import tasks
import server/access_test { Customer }
import server/request_search
import server/scenarios {
  Reply, TestClient, anonymous, as_user, checkpoint, count_writes_containing, day, kill,
  run_command, start, wait,
}
import server/two_worlds
import ./model { Fact, Member, Model, Place, Position, Roll }
import ./scenes/helpers/byrnes { Byrnes, start_byrnes }
import ./scenes/helpers/clients { join_with, log_in, named, restart, sign_up }
import ./scenes/helpers/replies {
  AskReply, NameReply, PersonReply, PictureReply, PlaceReply, RelativeReply, SpanReply, familiar,
  keys, picked, refusal_in, unfamiliar,
}
import ./scenes/helpers/statements {
  born, kind, looks, precedes, same_occasion, shows, taken, taken_by, taken_in,
}
import ./scenes/helpers/test_family { TestFamily, pick_body, start_family }

pub fn with_server(scenario: fn()) { scenarios.run(main, scenario) }

const join_code = "lantern-slides-1955"

test "while a code is set, nobody joins without it" with scenarios {
  scenarios.run(main, settings: ["JOIN_CODE={join_code}"], () => {
    since = checkpoint()
    joined = join_with("rita", join_code)
    expect as_user("rita").with_login(joined).get("/families").status() == 200
    expect not joined.contains(join_code)

    refusal = join_with("zed", none)
    expect refusal.status() == 403
    for name in ["rita", "zed"] {
      for code in [none, some("lantern-slides-1956"), "", "lantern", "{join_code} ", "\u{0}"] {
        reply = join_with(name, code)
        expect reply.status() == 403 and reply.body == refusal.body
      }

      for code in ["null", "1955", "true", "[{json.quote(join_code)}]"] {
        body = "\{\"name\":\"{name}\",\"password\":\"{name} password\",\"code\":{code}}"
        expect anonymous().post("/join", body).body == refusal.body
      }
    }

    expect anonymous().post("/join", "\{").body == refusal.body
    expect anonymous().post("/login", "name=zed&password=zed+password", :form).status() == 401
    expect join_with("rita", join_code).status() == 409
    form = "name=ann&password=ann+password&code={join_code}"
    expect anonymous().post("/join", form, :form).status() == 200

    start(["JOIN_CODE=glass-negatives-1902"])
    expect log_in("rita").get("/families").status() == 200
    expect join_with("zed", join_code).status() == 403
    expect since.places_reached("lantern-slides") == [] and not refusal.contains("lantern")
    expect count_writes_containing(join_code) == 0
  })
}

test "without the setting, a code is ignored" with scenarios {
  with_server(() => {
    expect join_with("rita", each<Str?>(none, "anything", "\u{0}")).status() == 200
  })
}

test "a code of under 16 characters stops the service from starting" with scenarios {
  scenarios.run(main, autostart: false, () => {
    code = each("", "short", "lantern-slides-", "ééééééééééééééé")
    ended = run_command("JOIN_CODE={code}")
    expect ended.exit_code == 2 and ended.stderr.contains("JOIN_CODE")
    expect code.is_empty() or not ended.stderr.contains(code)

    start(["JOIN_CODE=lantern-slides-1"])
    expect join_with("rita", "lantern-slides-1").status() == 200
  })
}

test "a clue on one picture changes who is asked about another" with scenarios {
  with_server(() => {
    family = start_family("rita")
    (rita, ann, bob) = (family.restorer, family.add_relative("ann").0, family.add_relative("bob").0)
    ireland = family.add_place("Ireland")
    (cork, boston) = (family.add_place("Cork", ireland), family.add_place("Boston"))
    (dog, cake, toast) =
      (family.add_picture("A dog"), family.add_picture("A cake"), family.add_picture("A toast"))
    _ = family.say(rita, same_occasion(cake, toast))
    expect family.asks(ann) == []

    _ = family.put_life(ann, [(cork, 1940, 1980)])
    _ = family.put_life(bob, [(cork, 1975, 1980), (boston, 1980, none)])
    for relative in [ann, bob] { expect keys(family.asks(relative)) == [dog, cake, toast] }

    _ = family.say(rita, taken(cake, 1960, 1965))
    expect keys(family.asks(ann)) == [cake, toast, dog] and keys(family.asks(bob)) == [dog]

    _ = family.say(rita, taken_in(dog, [boston]))
    _ = family.say(ann, taken_in(cake, [ireland]))
    expect keys(family.asks(ann)) == [toast] and keys(family.asks(bob)) == [dog]
    expect ann.get("{family.path}/asks").json_at("asks.0.likelihood") == "0.5"
  })
}

test "a picture from a relative's own town comes before one from their country" with scenarios {
  with_server(() => {
    family = start_family("rita")
    ireland = family.add_place("Ireland")
    cork = family.add_place("Cork", ireland)
    (ann, bob) = (family.add_relative("ann").0, family.add_relative("bob").0)
    _ = family.put_life(ann, [(cork, 1945, 1970)], 1945)
    _ = family.put_life(bob, [(ireland, 1950, none)])
    a = family.add_dated(1955, 1958)
    (b, c) = (family.add_dated(1955, 1958, [ireland]), family.add_dated(1955, 1958, [cork]))
    expect family.asks(ann) == [unfamiliar(c, 1.0), unfamiliar(b, 0.5), unfamiliar(a, 0.1)]
    expect family.asks(bob) == [unfamiliar(b, 1.0), unfamiliar(c, 1.0), unfamiliar(a, 0.1)]

    _ = family.put_life(ann, [(cork, 1945, 1970), (ireland, 1958, 1958)], 1945)
    expect family.asks(ann) == [unfamiliar(c, 1.0), unfamiliar(b, 0.625), unfamiliar(a, 0.1)]
  })
}

test "a picture of one year is asked about while its place has another within it" with scenarios {
  with_server(() => {
    family = start_family("rita")
    ireland = family.add_place("Ireland")
    cork = family.add_place("Cork", ireland)
    ann = family.add_relative("ann").0
    _ = family.put_life(ann, [(cork, 1945, 1970)], 1945)
    (a, b) = (family.add_dated(1955, 1955, [ireland]), family.add_dated(1955, 1955, [cork]))
    expect family.asks(ann) == [unfamiliar(a, 0.5)]

    _ = family.add_place("Cobh", cork)
    expect family.asks(ann) == [unfamiliar(b, 1.0), unfamiliar(a, 0.5)]
  })
}

test "nobody is asked about the years of their infancy" with scenarios {
  with_server(() => {
    family = start_family("rita")
    (ann, cork) = (family.add_relative("ann").0, family.add_place("Cork"))
    (pram, pony) = (family.add_picture("A pram"), family.add_picture("A pony"))
    _ = family.say(family.restorer, taken(pram, 1950, 1953))
    _ = family.say(family.restorer, taken(pony, 1950, 1954))
    _ = family.put_life(ann, [(cork, 1950, 1951), (cork, 1952, 1970)], 1950)
    expect keys(family.asks(ann)) == [pony]
  })
}

test "a picture that wasn't recognized stays away until its evidence changes" with scenarios {
  with_server(() => {
    family = start_family("rita")
    (rita, ann, bob) = (family.restorer, family.add_relative("ann").0, family.add_relative("bob").0)
    (cork, porch, pony) =
      (family.add_place("Cork"), family.add_picture("A porch"), family.add_picture("A pony"))
    for relative in [ann, bob] { _ = family.put_life(relative, [(cork, 1940, none)]) }
    _ = family.say(rita, taken(porch, 1950, 1970))
    for picture in [porch, pony] { family.pass(ann, picture) }
    expect family.asks(ann) == [] and keys(family.asks(bob)) == [porch, pony]

    // None of these changes what's known of the porch.
    _ = family.say(bob, kind("remark", porch).finish(), "I love this one")
    _ = family.say(bob, taken(porch, 1940, 1980))
    _ = family.say(bob, taken(porch, 1990, 1991))
    _ = family.put_life(ann, [(cork, 1930, none)])
    restart()
    expect family.asks(ann) == []

    _ = family.say(rita, precedes(porch, pony))
    expect keys(family.asks(ann)) == [pony]
    family.pass(ann, pony)

    // This one reaches the porch only through the pony.
    id = family.say(rita, taken(pony, 1950, 1960)).text_at("clue.id")
    expect keys(family.asks(ann)) == [porch, pony]
    family.pass(ann, porch)

    // The evidence goes back to what she has already seen.
    family.withdraw(rita, id)
    expect family.asks(ann) == []

    _ = family.say(rita, taken_in(porch, [cork]))
    expect keys(family.asks(ann)) == [porch]
    expect family.post_pass(ann, "nothing").status() == 404
  })
}

test "a new year isn't new evidence" with scenarios {
  with_server(() => {
    family = start_family("rita")
    (ann, pony) = (family.add_relative("ann").0, family.add_picture("A pony"))
    _ = family.put_life(ann, [(family.add_place("Cork"), 1940, none)])
    family.pass(ann, pony)
    kill()
    wait(day * 400)
    start([])
    expect family.asks(log_in("ann")) == []
  })
}

test "passing on one picture makes room for the next" with scenarios {
  with_server(() => {
    family = start_family("rita")
    ann = family.add_relative("ann").0
    pictures = List.filled_by(7, i => family.add_picture("Picture {i}"))
    _ = family.put_life(ann, [(family.add_place("Cork"), 1940, none)])
    expect keys(family.asks(ann)) == pictures[..5]
    family.pass(ann, pictures[0])
    expect keys(family.asks(ann)) == pictures[1..6]
  })
}

test "a picture lists who might remember it, and who is being asked" with scenarios {
  with_server(() => {
    family = start_family("rita")
    (rita, cork, pony) = (family.restorer, family.add_place("Cork"), family.add_picture("A pony"))
    (ann, bob, cal) =
      (family.add_relative("ann").0, family.add_relative("bob").0, family.add_relative("cal").0)
    for (relative, from) in [(ann, 1955), (bob, 1940), (cal, 1960)] {
      _ = family.put_life(relative, [(cork, from, none)])
    }

    _ = family.say(rita, taken(pony, 1950, 1959))
    _ = family.say(rita, taken_in(pony, [cork]))

    // Ann is certain to have been there for each of these, so they come first for her.
    for i in 0..5 {
      later = family.add_picture("Picture {i}")
      _ = family.say(rita, taken(later, 1970, 1975))
      _ = family.say(rita, taken_in(later, [cork]))
    }

    path = "{family.path}/pictures/{pony}/relatives"
    shown = rita.get(path)
    expect shown.int_at("relatives.size") == 2
    expect shown.text_at("relatives.0.name") == "bob"
      and shown.json_at("relatives.0.is_asked") == "true"
    expect shown.json_at("relatives.1.likelihood") == "0.5"
      and shown.json_at("relatives.1.is_asked") == "false"
    family.pass(bob, pony)
    expect rita.get(path).text_at("relatives.0.name") == "ann"
  })
}

test "only the restorer lists a picture's relatives" with scenarios {
  with_server(() => {
    Byrnes { family, rita, ann, bob, cork, .. } = start_byrnes()
    (picture, outsider) = (family.add_dated(1955, 1957, [cork]), sign_up("olga"))
    expect family.relatives(picture) == [unfamiliar("ann", 1.0)]
    for id in [copy picture, "nothing"] {
      path = "{family.path}/pictures/{id}/relatives"
      for member in [bob, ann] { expect refusal_in(member.get(path)) == "403 not_allowed" }
      expect outsider.get(path).status() == 404
    }

    expect rita.get("{family.path}/pictures/nothing/relatives").status() == 404
    expect family.asks(ann) == [unfamiliar(picture, 1.0)]
  })
}

test "of twelve relatives, a picture lists the ten likeliest" with scenarios {
  with_server(() => {
    family = start_family("rita")
    (cork, pony) = (family.add_place("Cork"), family.add_picture("A pony"))
    _ = family.say(family.restorer, taken(pony, 1950, 1969))
    for i in 0..12 {
      _ = family.put_life(family.add_relative("cousin{i}").0, [(cork, 1950, 1950 + i)])
    }

    shown = family.restorer.get("{family.path}/pictures/{pony}/relatives")
    expect shown.int_at("relatives.size") == 10
    for rank in 0..10 {
      expect shown.text_at("relatives.{rank}.name") == "cousin{11 - rank}"
    }
  })
}

test "a picture from before anyone's time is put to those who knew someone in it" with scenarios {
  with_server(() => {
    Byrnes { family, rita, ann, bob, nora, .. } = start_byrnes()
    picture = family.add_picture("A lady in a hat")
    _ = family.put_life(bob, [], knew: [nora])
    _ = family.tell(rita, taken_by(picture, 1930))
    expect family.people_in(picture) == [] and family.asks(ann) == []

    reply = family.say(rita, shows(picture, nora))
    expect reply.text_at("clue.status") == "accepted"
    expect reply.json_at("narrowed") == json.encode([picture])
    expect family.years(picture) == "1900-1930" and family.people_in(picture) == ["Nora"]
    for relative in [ann, bob] { expect family.asks(relative) == [familiar(picture, 0.0)] }
    expect family.relatives(picture).sorted_by(relative => relative.key[..])
      == [familiar("ann", 0.0), familiar("bob", 0.0)]

    family.withdraw(rita, reply.text_at("clue.id"))
    expect family.years(picture) == "1826-1930"
      and family.asks(ann) == []
      and family.asks(bob) == []
  })
}

test "familiar pictures and relatives come first, unless the picture is closely dated"
    with scenarios {
  with_server(() => {
    Byrnes { family, rita, ann, bob, cork, nora, .. } = start_byrnes()
    pictures = [
      family.add_dated(1955, 1958, [cork]),
      family.add_dated(1920, 1925),
      family.add_dated(1920, 1924),
      family.add_dated(1945, 1954, [cork]),
      family.add_dated(1955, 1959),
    ]

    for picture in pictures[1..] { _ = family.tell(rita, shows(picture, nora)) }
    expect family.asks(ann) == [
      familiar(pictures[3], 0.6),
      familiar(pictures[1], 0.0),
      unfamiliar(pictures[0], 1.0),
      unfamiliar(pictures[4], 0.1),
    ]

    _ = family.put_life(bob, [(cork, 1940, none)])
    expect family.relatives(pictures[3]) == [familiar("ann", 0.6), unfamiliar("bob", 1.0)]
  })
}

test "ten likelier relatives don't keep one who knew someone off a picture's list" with scenarios {
  with_server(() => {
    Byrnes { family, rita, cork, nora, .. } = start_byrnes()
    picture = family.add_dated(1920, 1930, [cork])
    _ = family.tell(rita, shows(picture, nora))
    for i in 0..10 {
      _ = family.put_life(family.add_relative("cousin{i}").0, [(cork, 1920, none)])
    }

    _ = family.put_life(family.add_relative("zoe").0, [], knew: [nora])
    expect family.relatives(picture).map(relative => (relative.is_familiar, relative.likelihood))
      == List.filled(2, (true, 0.0)) + List.filled(8, (false, 1.0))
  })
}

test "a pass holds until someone they knew is named who wasn't in the picture" with scenarios {
  with_server(() => {
    Byrnes { family, ann, bob, cork, nora, rose, .. } = start_byrnes()
    picture = family.add_dated(1955, 1964, [cork])
    family.pass(ann, picture)
    rose_named = family.tell(bob, shows(picture, rose))
    expect family.asks(ann) == []
    nora_named = family.tell(bob, shows(picture, nora))
    expect family.asks(ann) == [familiar(picture, 1.0)]

    family.pass(ann, picture)
    for clue in [rose_named, nora_named] {
      family.withdraw(bob, clue)
      expect family.asks(ann) == []
    }

    _ = family.tell(bob, shows(picture, nora))
    expect family.asks(ann) == []
    restart()
    expect family.asks(ann) == []
  })
}

test "knowing someone who was already in a picture doesn't bring it back" with scenarios {
  with_server(() => {
    byrnes = start_byrnes()
    Byrnes { family, rita, ann, bob, cork, nora, rose, .. } = byrnes
    picture = family.add_dated(1955, 1964, [cork])
    _ = family.tell(rita, shows(picture, rose))
    expect family.asks(ann) == [unfamiliar(picture, 1.0)]
    family.pass(ann, picture)
    _ = byrnes.ann_knew([nora, rose])
    expect family.asks(ann) == []

    for (year, entry) in [(1960, familiar(picture, 1.0)), (1959, unfamiliar(picture, 1.0))] {
      _ = family.tell(bob, taken_by(picture, year))
      expect family.asks(ann) == [entry]
    }
  })
}

test "a second pass counts though only a stranger has been named since the first" with scenarios {
  with_server(() => {
    byrnes = start_byrnes()
    Byrnes { family, ann, bob, cork, rose, .. } = byrnes
    pictures = List.filled_by(2, _ => family.add_dated(1955, 1964, [cork]))
    for picture in pictures {
      family.pass(ann, picture)
      _ = family.tell(bob, shows(picture, rose))
    }

    family.pass(ann, pictures[0])
    _ = byrnes.ann_knew([rose])
    expect keys(family.asks(ann)) == [pictures[1]]
  })
}

test "a picked picture is put before that member alone, until the pick is deleted" with scenarios {
  with_server(() => {
    Byrnes { family, rita, ann, bob, bob_id, .. } = start_byrnes()
    picture = family.add_dated(1920, 1930)
    expect family.relatives(picture) == []
    unpicked = rita.get("{family.path}/pictures/{picture}").body

    family.pick(bob_id, picture)
    for _ in 0..2 {
      expect family.asks(bob) == [picked(picture, 0.0)] and family.asks(ann) == []
      expect family.relatives(picture) == [picked("bob", 0.0)]
      expect rita.get("{family.path}/pictures/{picture}").body == unpicked
      restart()
    }

    for _ in 0..2 { expect rita.delete(family.pick_path(bob_id)).status() == 204 }

    expect family.asks(bob) == []
  })
}

test "a pick is the first of five asks, and replaces any other" with scenarios {
  with_server(() => {
    byrnes = start_byrnes()
    Byrnes { family, rita, ann, ann_id, .. } = byrnes
    pictures = List.filled_by(5, _ => byrnes.add_nora_in_cork())
    early = family.add_dated(1920, 1922)
    usual = pictures.map(picture => familiar(picture, 1.0))
    expect family.asks(ann) == usual

    family.pick(ann_id, early)
    expect family.asks(ann) == [picked(early, 0.0)] + usual[..4]
    waiting = rita.get("{family.path}/pictures/{pictures[4]}/relatives")
    expect waiting.text_at("relatives.0.name") == "ann"
      and waiting.json_at("relatives.0.is_asked") == "false"

    family.pick(ann_id, pictures[2])
    expect family.asks(ann) == [picked(pictures[2], 1.0)] + usual[..2] + usual[3..]
  })
}

test "a pick gets the first refusal that applies, and ends when its member goes" with scenarios {
  with_server(() => {
    Byrnes { family, rita, ann, bob, bob_id, nora, .. } = start_byrnes()
    other = start_family("olga")
    (first, second, theirs) =
      (family.add_dated(1920, 1930), family.add_dated(1920, 1930), other.add_picture("A dog"))
    _ = sign_up("cat")
    cat_id = family.invite("cat").text_at("id")
    (bobs, olga_id) = (family.pick_path(bob_id), other.restorer_id())

    family.pick(bob_id, first)
    for (reply, expected) in [
      (ann.put(bobs, pick_body(second)), "403 not_allowed"),
      (bob.put(bobs, pick_body(second)), "403 not_allowed"),
      (bob.delete(bobs), "403 not_allowed"),
      (ann.put(family.pick_path(cat_id), pick_body(theirs)), "403 not_allowed"),
      (ann.delete(family.pick_path("nobody")), "403 not_allowed"),
      (other.restorer.put(bobs, pick_body(second)), "404 not_found"),
      (other.restorer.delete(bobs), "404 not_found"),
      (family.put_pick(bob_id, theirs), "404 not_found"),
      (family.put_pick(bob_id, nora), "404 not_found"),
      (family.put_pick(cat_id, second), "404 not_found"),
      (family.put_pick(olga_id, second), "404 not_found"),
      (rita.delete(family.pick_path(cat_id)), "404 not_found"),
      (rita.delete(family.pick_path(olga_id)), "404 not_found"),
    ] {
      expect refusal_in(reply) == expected
    }

    expect rita.put(bobs, "\{}").status() == 400
    expect keys(family.asks(bob)) == [first]

    expect family.remove(each(bob, rita), bob_id).status() == 204
    _ = family.invite("bob")
    expect family.relatives(first) == []
    _ = family.accept(bob)
    expect family.asks(bob) == []
  })
}

test "a settled picture can be picked, until the member has commented on it" with scenarios {
  with_server(() => {
    Byrnes { family, ann, ann_id, cork, .. } = start_byrnes()
    picture = family.add_dated(1955, 1955, [cork])
    expect family.asks(ann) == []
    family.pick(ann_id, picture)
    expect family.asks(ann) == [picked(picture, 1.0)]

    remark = family.tell(ann, kind("remark", picture).finish())
    expect family.asks(ann) == []
    expect refusal_in(family.put_pick(ann_id, picture)) == "409 cannot_ask"
    family.withdraw(ann, remark)
    expect family.asks(ann) == []
  })
}

test "a pick outlasts another's clue, and ends for good with a pass" with scenarios {
  with_server(() => {
    Byrnes { family, rita, bob, bob_id, .. } = start_byrnes()
    picture = family.add_dated(1920, 1930)
    family.pick(bob_id, picture)
    _ = family.tell(rita, taken_by(picture, 1925))
    expect family.asks(bob) == [picked(picture, 0.0)]

    family.pass(bob, picture)
    expect family.asks(bob) == []
    _ = family.tell(rita, taken_by(picture, 1923))
    expect family.asks(bob) == []
  })
}

test "picked relatives come first, and a disputed clue ends only its author's pick" with scenarios {
  with_server(() => {
    byrnes = start_byrnes()
    Byrnes { family, ann_id, bob, bob_id, .. } = byrnes
    picture = byrnes.add_nora_in_cork()
    family.pick(bob_id, picture)
    expect family.relatives(picture) == [picked("bob", 0.0), familiar("ann", 1.0)]
    family.pick(ann_id, picture)
    expect family.relatives(picture) == [picked("ann", 1.0), picked("bob", 0.0)]

    reply = family.say(bob, taken(picture, 1970, 1970))
    expect reply.text_at("clue.status") == "disputed"
    family.withdraw(bob, reply.text_at("clue.id"))
    expect family.asks(bob) == [] and family.relatives(picture) == [picked("ann", 1.0)]
  })
}

test "a pick ends with a clue that names it second, but not with one that's refused or elsewhere"
    with scenarios {
  with_server(() => {
    Byrnes { family, bob, bob_id, nora, .. } = start_byrnes()
    (picture, other) = (family.add_dated(1920, 1930), family.add_dated(1920, 1930))
    family.pick(bob_id, picture)
    expect family.say(bob, taken(picture, 2030, 2031)).status() == 422
    family.pass(bob, other)
    for statement in [taken_by(other, 1929), born(nora, 1900)] { _ = family.tell(bob, statement) }
    expect refusal_in(family.put_pick(bob_id, other)) == "409 cannot_ask"
    expect family.asks(bob) == [picked(picture, 0.0)]

    family.withdraw(
      bob,
      family.tell(bob, each(precedes(other, picture), same_occasion(other, picture))),
    )
    expect family.asks(bob) == []
  })
}

test "a pick never brings back a picture that wasn't recognized, unless its evidence has changed"
    with scenarios {
  with_server(() => {
    Byrnes { family, rita, bob, bob_id, .. } = start_byrnes()
    picture = family.add_dated(1920, 1930)
    family.pass(bob, picture)
    expect refusal_in(family.put_pick(bob_id, picture)) == "409 cannot_ask"
    narrowing = family.tell(rita, taken_by(picture, 1925))
    expect family.asks(bob) == []
    family.pick(bob_id, picture)
    expect family.asks(bob) == [picked(picture, 0.0)]

    // The evidence goes back to what he passed on, so the pick waits, unless he passes again.
    family.withdraw(rita, narrowing)
    expect family.asks(bob) == [] and family.relatives(picture) == []
    passes_again = each(false, true)
    if passes_again { family.pass(bob, picture) }
    _ = family.tell(rita, taken_by(picture, 1923))
    expect keys(family.asks(bob)).has(picture) == not passes_again
  })
}

type Parting = comment | pass | leave

test "a pick that's sent as its member answers or leaves doesn't outlast that" with scenarios {
  with_server(() => {
    Byrnes { family, rita, bob, bob_id, .. } = start_byrnes()
    (picture, parting) = (family.add_dated(1920, 1930), each(Parting.all))
    replies = simulate(only: [], () => tasks.map_index(2, i => {
      if i == 0 { return family.put_pick(bob_id, picture) }
      match parting {
        :comment => family.say(bob, kind("remark", picture).finish())
        :pass => family.post_pass(bob, picture)
        :leave => family.remove(bob, bob_id)
      }
    }))

    expect [204, if parting is :leave { 404 } else { 409 }].has(replies[0].status())
    expect replies[1].status() == if parting is :comment { 201 } else { 204 }

    // Each of these would uncover a pick that had been left behind.
    match parting {
      :comment => family.withdraw(bob, replies[1].text_at("clue.id"))
      :pass => _ = family.tell(rita, taken_by(picture, 1925))
      :leave => _ = family.bring_in(bob)
    }

    expect family.asks(bob) == []
  })
}

test "whatever fails, an acknowledged pick is kept, and a late retry doesn't revive it"
    with scenarios {
  with_server(() => {
    Byrnes { family, rita, bob, bob_id, .. } = start_byrnes()
    (picture, send) = (family.add_dated(1920, 1930), rita.with_header("idempotency-key", "k"))
    (path, body) = (family.pick_path(bob_id), pick_body(picture))
    reply = simulate(() => send.put(path, body))
    if reply.end is :status(204) { expect keys(family.asks(bob)) == [picture] }
    expect send.put(path, body).status() == 204 and keys(family.asks(bob)) == [picture]

    family.withdraw(bob, family.tell(bob, kind("remark", picture).finish()))
    expect send.put(path, body).status() == 204 and family.asks(bob) == []
  })
}

// The version of the first picture that's before Ann.
fn Byrnes.asked_version(self) -> Text {
  @ann.get("{@family.path}/asks").text_at("asks.0.picture.version")
}

test "a late answer doesn't hide a picture that has since been narrowed" with scenarios {
  with_server(() => {
    byrnes = start_byrnes()
    Byrnes { family, rita, ann, ann_id, cork, .. } = byrnes
    picture = family.add_picture("A street")
    undated = byrnes.asked_version()
    for statement in [taken_in(picture, [cork]), taken(picture, 1955, 1957)] {
      _ = family.tell(rita, statement)
    }

    family.pick(ann_id, picture)
    expect refusal_in(family.post_pass(ann, picture, undated)) == "409 changed"
    expect family.asks(ann) == [picked(picture, 1.0)]
    narrowed = byrnes.asked_version()
    expect narrowed != undated

    restart()
    expect family.post_pass(ann, picture, narrowed).status() == 204
    expect family.asks(ann) == []
  })
}

test "an answer that's sent as the picture is narrowed never counts for the narrowed one"
    with scenarios {
  with_server(() => {
    byrnes = start_byrnes()
    Byrnes { family, rita, ann, .. } = byrnes
    picture = family.add_picture("A street")
    undated = byrnes.asked_version()
    replies = simulate(only: [], () => tasks.map_index(2, i => {
      if i == 0 { return family.post_pass(ann, picture, undated) }
      family.say(rita, taken(picture, 1955, 1957))
    }))

    expect keys(family.asks(ann)) == [picture]
    family.withdraw(rita, replies[1].text_at("clue.id"))
    expect replies[0].status() == if family.asks(ann) == [] { 204 } else { 409 }
  })
}

test "a picture's version goes by its years, places and people alone" with scenarios {
  with_server(() => {
    byrnes = start_byrnes()
    Byrnes { family, rita, ann, bob, cork, .. } = byrnes
    picture = family.add_dated(1955, 1957, [cork])
    version = byrnes.asked_version()
    expect bob.get("{family.path}/pictures").text_at("pictures.0.version") == version
    expect bob.get("{family.path}/pictures/{picture}").text_at("version") == version

    _ = family.tell(bob, kind("remark", picture).finish())
    expect byrnes.asked_version() == version
    expect family.say(bob, taken(picture, 1970, 1970)).text_at("clue.status") == "disputed"
    expect byrnes.asked_version() == version
    expect family.correct(cork, "Corcaigh").status() == 200
    expect byrnes.asked_version() == version

    stranger_named = family.say(rita, shows(picture, family.add_person("Tom")))
    expect stranger_named.json_at("narrowed") == "[]" and byrnes.asked_version() != version
    expect refusal_in(family.post_pass(ann, picture, version)) == "409 changed"

    family.withdraw(rita, stranger_named.text_at("clue.id"))
    expect byrnes.asked_version() == version
    expect family.post_pass(ann, picture, version).status() == 204
    expect family.asks(ann) == []
  })
}

test "an answer needn't say its version, but one that it says has to be right" with scenarios {
  with_server(() => {
    Byrnes { family, ann, .. } = start_byrnes()
    theirs = start_family("olga").add_picture("A dog")
    pictures = List.filled_by(2, _ => family.add_picture("A street"))
    paths = pictures.map(picture => "{family.path}/pictures/{picture}/unrecognized")
    for wrong in ["nonsense", "", "x".repeat(101)] {
      expect refusal_in(family.post_pass(ann, pictures[0], wrong)) == "409 changed"
    }

    for unreadable in [`{"version":3}`, `{"verison":"a"}`, "\{", "[]"] {
      expect ann.post(paths[0], unreadable).status() == 400
    }

    expect keys(family.asks(ann)) == pictures
    expect family.post_pass(ann, theirs, "nonsense").status() == 404

    expect ann.post(paths[0], "").status() == 204
    expect ann.post(paths[1], each("\{}", `{"version":null}`)).status() == 204
    expect family.asks(ann) == []
  })
}

test "a pass on two places holds for the one that takes in the other" with scenarios {
  with_server(() => {
    Byrnes { family, ann, bob, cork, .. } = start_byrnes()
    ireland = family.add_place("Ireland")
    picture = family.add_dated(1955, 1958, [cork, ireland])
    expect family.asks(ann) == [unfamiliar(picture, 0.5)]
    family.pass(ann, picture)

    expect family.correct(cork, "Cork", ireland).status() == 200
    expect family.correct(ireland, "Eire").status() == 200
    for _ in 0..2 {
      expect family.place_names("places") == ["Cork, Eire", "Eire"]
      expect family.place_names("pictures/{picture}") == ["Eire"] and family.asks(ann) == []
      restart()
    }

    _ = family.say(bob, taken_in(picture, [cork]))
    expect family.asks(ann) == [unfamiliar(picture, 1.0)]
  })
}

test "a correction that changes a picture's places brings it back" with scenarios {
  with_server(() => {
    family = start_family("rita")
    (cork, ireland, boston) =
      (family.add_place("Cork"), family.add_place("Ireland"), family.add_place("Boston"))
    (bob, picture) = (family.add_relative("bob").0, family.add_dated(1955, 1958, [cork, boston]))
    _ = family.say(family.restorer, taken_in(picture, [ireland, boston]))
    _ = family.put_life(bob, [(boston, 1950, none)])
    expect family.place_names("pictures/{picture}") == ["Boston"]
    family.pass(bob, picture)
    expect family.asks(bob) == []

    expect family.correct(cork, "Cork", ireland).status() == 200
    expect family.place_names("pictures/{picture}") == ["Cork, Ireland", "Boston"]
    expect family.asks(bob) == [unfamiliar(picture, 0.5)]
  })
}

test "a second pass holds once a move has parted it from the first" with scenarios {
  with_server(() => {
    Byrnes { family, ann, cork, .. } = start_byrnes()
    ireland = family.add_place("Ireland")
    expect family.put_life(ann, [(ireland, 1945, 1970)], 1945).status() == 200
    picture = family.add_dated(1955, 1958, [cork, ireland])
    family.pass(ann, picture)
    expect family.correct(cork, "Cork", ireland).status() == 200
    _ = family.say(family.restorer, taken_in(picture, [ireland]))
    family.pass(ann, picture)

    expect family.correct(cork, "Cork").status() == 200
    expect family.place_names("pictures/{picture}") == ["Ireland"] and family.asks(ann) == []
  })
}

// The family that model.tests describes. Each list is in the model's order.
data SmallFamily {
  family: TestFamily,
  members: List<TestClient>,
  member_ids: List<Text>,
  pictures: List<Text>,
  people: List<Text>,
  places: List<Text>,
}

fn small_family() -> SmallFamily {
  family = start_family("rita")
  members = [(copy family.restorer, family.restorer_id())]
    + Member.all[1..].map(member => family.add_relative(member.name))
  ireland = family.add_place("ireland")
  SmallFamily {
    family,
    members: members.map(member => member.0),
    member_ids: members.map(member => member.1),
    pictures: List.filled_by(9, i => family.add_picture("Picture {i}")),
    people: List.filled_by(9, i => family.add_person("Person {i}")),
    places: [
      ireland,
      family.add_place("cork", ireland),
      family.add_place("dublin", ireland),
      family.add_place("france"),
    ],
  }
}

fn SmallFamily.get(self, path: Str, member: Member = :ann) -> Reply {
  @members[Int(member)].get("{@family.path}/{path}")
}

// Finishes a statement with those of the numbers that are given.
fn with_numbers(take statement: json.Writer, numbers: [(Str, Int?)]) -> Text {
  var written = statement
  for (name, number) in numbers { written = written.put(name, number else continue) }
  written.finish()
}

fn SmallFamily.say(self, author: Member, roll: Roll, fact: Fact) -> Reply {
  pictures = List.filled_by(3, picture => copy @pictures[model.position(roll, picture)])
  people = @people[roll * 3..]
  @family.say(@members[Int(author)], match fact {
    :taken(picture, from, to) =>
      with_numbers(kind("taken", pictures[picture]), [("from", from), ("to", to)])
    :born(person, from, to) => with_numbers(
      json.object().put("kind", "born").put("person", people[Int(person)]),
      [("from", from.map(n => person.first_year + n)), ("to", to.map(n => person.first_year + n))],
    )
    :before(first, second, at_least, at_most) => with_numbers(
      kind("before", pictures[first]).put("other", pictures[second]),
      [("at_least", at_least), ("at_most", at_most)],
    )
    :same_occasion(first, second) => same_occasion(pictures[first], pictures[second])
    :age(picture, person, about, give_or_take) => with_numbers(
      kind("age", pictures[picture]).put("person", people[Int(person)]),
      [("about", about), ("give_or_take", give_or_take)],
    )
    :shows(picture, person) => shows(pictures[picture], people[Int(person)])
    :place(picture, a, b) => taken_in(pictures[picture], [@places[Int(a)], @places[Int(b)]])
    :remark(picture) => kind("remark", pictures[picture]).finish()
  })
}

// Checks that each disputed clue is shown beside accepted ones that really contradict it, and
// returns the pictures that they name.
fn SmallFamily.check_contradictions(self, expected: Model) -> Set<Position> {
  shown = @get("contradictions?limit=100")
  disputed = expected.entries.filter(entry => not entry.is_accepted)
  expect shown.int_at("contradictions.size") == disputed.size
  var contested = Set<Position>()
  for i, entry in disputed {
    expect shown.text_at("contradictions.{i}.disputed.id") == entry.id
    var facts: List<Fact> = [entry.fact]
    contested.extend(entry.pictures())
    for j in 0..shown.int_at("contradictions.{i}.contradicts.size") {
      id = shown.text_at("contradictions.{i}.contradicts.{j}.id")
      opponent = expected.entries.first_where(other => other.id == id) else panic("no such clue")
      expect opponent.is_accepted and opponent.roll == entry.roll
      facts.push(opponent.fact)
      contested.extend(opponent.pictures())
    }

    expect not model.can_all_be_true(facts, expected.geography)
  }

  contested
}

fn SpanReply.years(self) -> Set<Int> {
  Set.of(List.filled_by(@latest - @earliest + 1, i => @earliest + i))
}

fn share(millionths: Int) -> F64 { F64(millionths) / 1_000_000.0 }

// A picture has the version that it had whenever it looked the same, and otherwise another.
fn check_version(picture: Position, version: Str, edit expected: Model) {
  sight = expected.sight(picture)
  expect version.char_count() <= 100
  for earlier in expected.showings_of(picture) {
    expect (earlier.version == version) == (earlier.sight == sight)
  }

  expected.showings.push_unique(model.Showing { picture, sight, version })
}

fn SmallFamily.check(self, edit expected: Model) {
  contested = @check_contradictions(expected)
  people = json.decode<List<PersonReply>>(@get("people").json_at("people"))
  expect people.map(person => person.born.years()) == expected.rolls.flat_map(roll => roll.births)

  pictures = json.decode<List<PictureReply>>(@get("pictures").json_at("pictures"))
  expect pictures.map(picture => picture.id) == @pictures
  for picture, shown in pictures {
    possible = expected.possible(picture)
    expect shown.years.years() == possible.years and shown.is_contested == contested.has(picture)
    expect shown.places
      == possible.places(expected.geography).map(places => places.map(place => PlaceReply {
        id: @places[Int(place)],
        name: expected.geography.outward_from(place).map(outer => outer.name).join(", "),
        within: expected.geography.within[Int(place)].map(outer => copy @places[Int(outer)]),
      }))

    expect shown.people == expected.people_in(picture)
      .map(who => NameReply { id: @people[who], name: "Person {who}" })
    check_version(picture, shown.version, edit expected)
  }

  for id in @people {
    expect json.decode<List<PictureReply>>(@get("pictures?person={id}").json_at("pictures"))
      == pictures.filter(shown => shown.people.any(person => person.id == id))
  }

  asks = Member.all.map(member => expected.asks(member, contested))
  for member in Member.all {
    expect json.decode<List<AskReply>>(@get("asks", member).json_at("asks"))
      == asks[Int(member)].map(((picture, chance)) => AskReply {
        picture: pictures[picture],
        is_picked: chance.is_picked,
        is_familiar: chance.is_familiar,
        likelihood: share(chance.likelihood),
      })
  }

  for picture, id in @pictures {
    reply = @get("pictures/{id}/relatives", :rita)
    shown = json.decode<List<RelativeReply>>(reply.json_at("relatives"))
    expect shown.map(one => (not one.is_picked, not one.is_familiar, -one.likelihood)).is_sorted()
    expect shown.sorted_by(relative => relative.name[..])
      == Member.all.sorted_by(member => member.name).filter_map(member => {
        chance = try expected.chance(member, picture, contested)
        RelativeReply {
          id: @member_ids[Int(member)],
          name: member.name,
          is_picked: chance.is_picked,
          is_familiar: chance.is_familiar,
          likelihood: share(chance.likelihood),
          is_asked: asks[Int(member)].has((picture, chance)),
        }
      })
  }
}

type Step =
  | say(Member, Roll, Fact)
  | withdraw(u8)
  | pass(Member, Position)
  | pass_as_shown(Member, Position, u8)
  | live(Member, model.Life)
  | leave_and_return(Member)
  | move(Place, within: Place?)
  | pick(Member, Position)
  | unpick(Member)

fn SmallFamily.move(self, place: Place, within: Place?, edit expected: Model) {
  reply =
    @family.correct(@places[Int(place)], place.name, within.map(outer => @places[Int(outer)][..]))
  if expected.geography.is_all_in(within, place) {
    expect reply.status() == 422
    return
  }

  var geography = copy expected.geography
  geography.within[Int(place)] = within
  if expected.move_to(geography) {
    expect reply.status() == 200
    return
  }

  expect refusal_in(reply) == "409 contradiction"
  shown = List.filled_by(reply.int_at("clues.size"), i => {
    expected.entries.first_where(entry => entry.id == reply.text_at("clues.{i}.id"))
      else panic("no such clue")
  })

  expect shown.all(entry => entry.is_accepted and entry.roll == shown[0].roll)
  facts = shown.map(entry => entry.fact)
  expect not model.can_all_be_true(facts, geography)
  for at in 0..facts.size {
    expect model.can_all_be_true(facts[..at] + facts[at + 1..], geography)
  }
}

fn SmallFamily.take_step(self, step: Step, edit expected: Model) {
  family = @family
  match step {
    :say(author, roll, fact) if not fact.makes_sense() =>
      expect @say(author, roll, fact).status() == 400
    :say(author, roll, fact) => {
      reply = @say(author, roll, fact)
      narrowed = expected.add(reply.text_at("clue.id"), author, roll, fact)
      expect reply.json_at("narrowed")
        == json.encode(narrowed.map(picture => copy @pictures[picture]))
    }
    :withdraw(choice) => {
      kept = 3 * model.bounds.size
      if expected.entries.size == kept { return }
      index = kept + choice % (expected.entries.size - kept)
      family.withdraw(family.restorer, expected.entries[index].id)
      expected.withdraw(index)
    }
    :pass(member, picture) => {
      family.pass(@members[Int(member)], @pictures[picture])
      expected.pass(member, picture)
    }
    :pass_as_shown(member, picture, choice) => {
      showings = expected.showings_of(picture)
      shown = showings[showings.size - 1 - choice % showings.size]
      reply = family.post_pass(@members[Int(member)], @pictures[picture], shown.version)
      expect reply.status() == if expected.pass_as_shown(member, shown) { 204 } else { 409 }
    }
    :live(member, life) => {
      stays = life.stays.map(
        stay => (
          @places[Int(stay.place)][..],
          Int(stay.from),
          stay.years.map(years => stay.from + years),
        )
      )
      knew = life.knew.map(who => copy @people[who])
      expect family.put_life(@members[Int(member)], stays, life.born, knew).status() == 200
      expected.lives[Int(member)] = life
    }
    :move(place, within) => @move(place, within, edit expected)
    :pick(member, picture) => {
      reply = family.put_pick(@member_ids[Int(member)], @pictures[picture])
      expect reply.status() == if expected.pick(member, picture) { 204 } else { 409 }
    }
    :unpick(member) => {
      expect family.restorer.delete(family.pick_path(@member_ids[Int(member)])).status() == 204
      _ = expected.picks.swap_remove(member)
    }
    :leave_and_return(:rita) => {}
    :leave_and_return(member) => {
      client = @members[Int(member)]
      expect family.remove(client, @member_ids[Int(member)]).status() == 204
      _ = family.bring_in(client)
      expected.lives[Int(member)] = model.Life {}
      _ = expected.picks.swap_remove(member)
    }
  }
}

fn compare_with_model(steps: [Step]) {
  with_server(() => {
    small = small_family()
    var expected = Model {}
    for roll in 0..3 {
      for fact in model.bounds {
        _ = expected.add(small.say(:rita, roll, fact).text_at("clue.id"), :rita, roll, fact)
      }
    }

    life = model.Life {
      stays: [model.Stay { place: :cork, from: 1952, years: 1 }],
      knew: [0, 2, 4],
    }

    small.take_step(:live(:ann, life), edit expected)
    small.check(edit expected)
    for step in steps {
      small.take_step(step, edit expected)
      small.check(edit expected)
    }
  })
}

test "the service agrees with a model that tries every year and place" (steps: List<Step>)
    with scenarios {
  set_time_limit(5m)
  compare_with_model(steps.first_items(40))
}

// A generated scene gets only a few short runs, which seldom build a chain of clues. A walk is
// long, and keeps few enough clues standing that a new one often fits.
data Walk { most_clues: Int, clues: Int = 0, steps: List<Step> = [] }

// If the step gives one clue too many, then a random one is withdrawn after it.
fn Walk.add(edit self, step: Step, edit rng: random.Rng) {
  @steps.push(step)
  if step is :say(_, _, fact) and fact.makes_sense() { @clues += 1 }
  if @clues > @most_clues {
    @steps.push(:withdraw(u8(rng.below(256))))
    @clues -= 1
  }
}

// Most of these clues are Rita's and about one roll, so that chains form and the others still have
// pictures to be asked.
test "the service agrees with the model over a long walk" with scenarios {
  set_time_limit(5m)
  seed = each(0, 1, 2)
  var rng = random.new(seed), walk = Walk { most_clues: 12 }
  for _ in 0..200 {
    author: Member = if rng.below(4) == 0 { Member.all[rng.below(4)] } else { :rita }
    roll = if rng.below(3) == 0 { rng.below(3) } else { seed }
    fact = model.random_fact(edit rng)
    walk.add(:say(author, roll, fact), edit rng)

    relative = Member.all[1 + rng.below(3)]
    match rng.below(40) {
      0..=9 => walk.add(:pass(relative, rng.below(9)), edit rng)
      10..=15 => walk.add(:live(relative, model.random_life(edit rng)), edit rng)
      16 => walk.add(:leave_and_return(relative), edit rng)
      else => {}
    }
  }

  compare_with_model(walk.steps)
}

// Here most clues are about places, which keep moving, and the relatives pass on their pictures.
test "the service agrees with the model over a long walk of corrections" with scenarios {
  set_time_limit(5m)
  seed = each(0, 1, 2)
  var rng = random.new(seed), walk = Walk { most_clues: 8 }
  for _ in 0..250 {
    (relative, picture) = (Member.all[1 + rng.below(3)], rng.below(3))
    (place, other) = (Place.all[rng.below(4)], Place.all[rng.below(4)])
    step: Step = match rng.below(20) {
      0..=3 => :say(:rita, seed, :place(picture, place, other))
      4 => :say(:rita, seed, :same_occasion(picture, (picture + 1) % 3))
      5 => :say(:rita, seed, :taken(picture, 1952, 1952))
      6..=10 => :move(place, other)
      11..=13 => :move(place, none)
      14..=18 => :pass(relative, model.position(seed, picture))
      else => :live(relative, model.random_life(edit rng))
    }

    walk.add(step, edit rng)
  }

  compare_with_model(walk.steps)
}

// Here most clues name people, so the pictures stay loosely dated, and who is in them decides.
test "the service agrees with the model over a long walk of faces" with scenarios {
  set_time_limit(5m)
  seed = each(0, 1, 2)
  var rng = random.new(seed), walk = Walk { most_clues: 16 }
  for _ in 0..250 {
    (relative, picture) = (Member.all[1 + rng.below(3)], rng.below(3))
    roll = if rng.below(2) == 0 { rng.below(3) } else { seed }
    step: Step = match rng.below(20) {
      0..=8 => :say(:rita, roll, :shows(picture, model.Person.all[rng.below(3)]))
      9 | 10 => :say(Member.all[rng.below(4)], roll, model.random_fact(edit rng))
      11..=15 => :pass(relative, model.position(roll, picture))
      else => :live(relative, model.random_life(edit rng))
    }

    walk.add(step, edit rng)
  }

  compare_with_model(walk.steps)
}

// Here picks keep coming, mostly from one roll, so that they meet answers, withdrawals and moves.
test "the service agrees with the model over a long walk of picks" with scenarios {
  set_time_limit(5m)
  seed = each(0, 1, 2)
  var rng = random.new(seed), walk = Walk { most_clues: 4 }
  for _ in 0..250 {
    (member, roll) = (Member.all[rng.below(4)], if rng.below(4) == 0 { rng.below(3) } else { seed })
    picture = model.position(roll, rng.below(3))
    step: Step = match rng.below(24) {
      0..=7 => :pick(member, picture)
      8 => :unpick(member)
      9..=12 => :say(:rita, roll, model.random_fact(edit rng))
      13..=15 => :say(member, roll, model.random_fact(edit rng))
      16..=19 => :pass(member, picture)
      20 | 21 => :live(member, model.random_life(edit rng))
      22 => :move(:cork, Place.all[rng.below(4)])
      else => :leave_and_return(member)
    }

    walk.add(step, edit rng)
  }

  compare_with_model(walk.steps)
}

// Here relatives answer from lists that they fetched a while ago, as the pictures keep changing.
test "the service agrees with the model over a long walk of late answers" with scenarios {
  set_time_limit(5m)
  seed = each(0, 1, 2)
  var rng = random.new(seed), walk = Walk { most_clues: 4 }
  for _ in 0..200 {
    (relative, picture) = (Member.all[1 + rng.below(3)], rng.below(3))
    (place, other) = (Place.all[rng.below(4)], Place.all[rng.below(4)])
    step: Step = match rng.below(20) {
      0..=2 => :say(:rita, seed, model.random_fact(edit rng))
      3 | 4 => :say(:rita, seed, :shows(picture, model.Person.all[rng.below(3)]))
      5 | 6 => :say(:rita, seed, :place(picture, place, other))
      7 | 8 => :move(place, if rng.below(3) == 0 { none } else { other })
      9..=15 => :pass_as_shown(relative, model.position(seed, picture), u8(rng.below(3)))
      16 | 17 => :pick(relative, model.position(seed, picture))
      else => :live(relative, model.random_life(edit rng))
    }

    walk.add(step, edit rng)
  }

  compare_with_model(walk.steps)
}

// One family, for the next two tests, which find every route by themselves.
fn set_up_customer(name: Str) -> Customer {
  family = start_family(name)
  (relative, relative_id) = family.add_relative("{name}-cousin")
  (leaver, leaver_id) = family.add_relative("{name}-leaver")
  (pony, porch) = (family.add_picture("{name} on a pony"), family.add_picture("{name}'s porch"))
  _ = family.put_pick(relative_id, family.add_picture("{name}'s dog"))
  aunt = family.add_person("{name}'s aunt")
  farm = family.add_place("{name}'s farm", family.add_place("{name}'s county"))
  for statement in [
    precedes(porch, pony),
    looks(pony, aunt, 6),
    shows(porch, aunt),
    born(aunt, 1950),
    same_occasion(pony, porch),
    taken_in(pony, [farm]),
    taken(porch, 1960, 1961),
  ] {
    _ = family.say(relative, statement)
  }

  _ = family.say(relative, kind("remark", pony).finish(), "{name} remembers")

  // The access test makes up a `to` of 1700, which only suits a stay that begins that early.
  _ = family.put_life(family.restorer, [(farm, 1700, 1990)], 1700, [aunt])
  _ = family.put_life(relative, [(farm, 1700, 1990), (farm, 1995, none)], 1700, [aunt])

  spare = log_in(name)
  Customer {
    people: [family.restorer, relative],
    refused: [
      (relative, "POST /families/:family/invitations"),
      (relative, "POST /families/:family/pictures"),
      (relative, "GET /families/:family/pictures/:picture/relatives"),
      (relative, "PUT /families/:family/places/:place"),
      (relative, "PUT DELETE /families/:family/members/:member/pick"),
    ],
    leavers: [
      (spare, spare.new_request("POST", "/logout", "")),
      (leaver, family.restorer.new_request("DELETE", "{family.path}/members/{leaver_id}", "")),
    ],
  }
}

test "each route keeps families apart" with scenarios {
  set_time_limit(5m)

  // One person may belong to several families, so a restorer may invite any account by its name.
  access_test.run(with_server, set_up_customer, [
    :shared_input("POST /families/:family/invitations", "name"),
  ])
}

test "no sequence of requests breaks a rule" (seed: request_search.Seed) with scenarios {
  set_time_limit(5m)
  request_search.run(with_server, seed, set_up_customer)
}

// A clue of each kind, for each of the ids that it has. That one is `theirs`, and any other `ours`.
fn clues_naming(ours: Subjects, theirs: Subjects) -> List<Text> {
  [
    taken(theirs.picture, 1950, 1960),
    precedes(theirs.picture, ours.other),
    precedes(ours.picture, theirs.other),
    same_occasion(theirs.picture, ours.other),
    same_occasion(ours.picture, theirs.other),
    looks(theirs.picture, ours.person, 6),
    looks(ours.picture, theirs.person, 6),
    shows(theirs.picture, ours.person),
    shows(ours.picture, theirs.person),
    born(theirs.person, 1950),
    taken_in(theirs.picture, [ours.place]),
    taken_in(ours.picture, [ours.place, theirs.place]),
    kind("remark", theirs.picture).finish(),
  ]
}

data Subjects { picture: Text, other: Text, person: Text, place: Text }

fn TestFamily.add_subjects(self, place: Str = "Cork", person: Str = "Rose") -> Subjects {
  Subjects {
    picture: @add_picture("A pony"),
    other: @add_picture("A porch"),
    person: @add_person(person),
    place: @add_place(place),
  }
}

// The access test can't try a `born` clue, since the one that it makes up has no years.
test "no kind of clue gets into another family, or names what's theirs" with scenarios {
  with_server(() => {
    (byrnes, olsens) = (start_family("rita"), start_family("olga"))
    (ours, theirs) = (byrnes.add_subjects(), olsens.add_subjects())
    (ann, _) = byrnes.add_relative("ann")
    _ = olsens.invite("ann")
    for statement in clues_naming(theirs, theirs) {
      for outsider in [byrnes.restorer, ann] {
        expect olsens.say(outsider, statement).status() == 404
      }
    }

    // Belonging to both families doesn't let her mix them.
    expect olsens.accept(ann).status() == 204
    for statement in clues_naming(ours, theirs) {
      expect byrnes.say(ann, statement).status() == 404
    }

    expect byrnes.put_life(ann, [(theirs.place, 1950, 1960)]).status() == 404
    expect byrnes.put_life(ann, [], knew: [theirs.person]).status() == 404
    for family in [byrnes, olsens] {
      expect ann.get("{family.path}/clues").int_at("clues.size") == 0
    }

    for statement in clues_naming(ours, ours) { expect byrnes.say(ann, statement).status() == 201 }
  })
}

// The outsiders are another family's restorer, someone who has only been invited, someone who has
// been removed, and a stranger.
test "an outsider can't tell what a family has stored" with scenarios {
  set_time_limit(5m)
  two_worlds.run(with_server, worlds => {
    (family, other, ivy) = (start_family("rita"), start_family("olga"), sign_up("ivy"))
    ((ann, ann_id), (lee, lee_id)) = (family.add_relative("ann"), family.add_relative("lee"))
    _ = family.invite("ivy")
    _ = family.remove(family.restorer, lee_id)
    _ = other.add_subjects()
    ours = family.add_subjects()
    _ = family.put_life(ann, [(ours.place, 1940, none)])
    outsiders = [other.restorer, ivy, lee, anonymous()]
    _ = worlds.secretly(ann, outsiders, () => {
      hidden = family.add_subjects("Paris", "Nora")
      _ = family.put_life(ann, [(hidden.place, 1950, 1960)], 1950, [hidden.person])
      family.pass(ann, ours.picture)
      _ = family.put_pick(ann_id, ours.other)
      _ = family.say(ann, born(hidden.person, 1950))
      _ = family.say(ann, shows(ours.picture, hidden.person))
      _ = family.say(ann, taken(hidden.picture, 1950, 1950))
      family.say(ann, taken(hidden.picture, 1960, 1960))
    })
  })
}

type LifeDifference = stays | knew

// Between the two worlds, Ann's life differs in one way. Bob and Cal try every route.
test "nothing that another relative is sent depends on a member's life" with scenarios {
  set_time_limit(5m)
  difference = each(LifeDifference.all)
  two_worlds.run(with_server, worlds => {
    byrnes = start_byrnes()
    Byrnes { family, ann, bob, cork, nora, rose, .. } = byrnes
    cal = family.add_relative("cal").0
    _ = family.put_life(cal, [(cork, 1950, none)], knew: [nora])
    _ = family.tell(bob, shows(family.add_dated(1950, 1959, [cork]), nora))
    _ = byrnes.add_nora_in_cork()
    _ = worlds.secretly(ann, [bob, cal], () => match difference {
      :stays => family.put_life(ann, [(cork, 1945, 1956)], 1945, [nora])
      :knew => byrnes.ann_knew([rose])
    })
  })
}

test "a stranger's canceled invitation doesn't cost a relative the reply to a retry"
    with scenarios {
  with_server(() => {
    (byrnes, olsens) = (start_family("rita"), start_family("olga"))
    ((ann, ann_id), pony) = (byrnes.add_relative("ann"), byrnes.add_picture("A pony"))
    send = ann.with_header("idempotency-key", "k")
    first = byrnes.say(send, taken(pony, 1950, 1960))

    _ = olsens.invite("ann")
    expect olsens.remove(olsens.restorer, ann_id).status() == 204
    expect byrnes.say(send, taken(pony, 1950, 1960)).body == first.body
  })
}

// What can happen to Ann from outside her family, as long as she accepts no invitation. Olga runs
// the other family, and also tries each step on Ann's.
type Meddling = invite | uninvite | decline | add_person | withdraw_clue | start_family

// Each kind of write that a relative can make, with a key, and then each of their lists.
fn TestFamily.replies_to(self, relative: TestClient, ours: Subjects, clue: Str) -> List<Text> {
  keyed = List.filled_by(7, n => relative.with_header("idempotency-key", "key-{n}"))
  writes: List<Reply> = [
    @accept(keyed[0]),
    keyed[1].post("{@path}/people", named("Joe")),
    keyed[2].post("{@path}/places", named("Paris")),
    @put_life(keyed[3], [(ours.place, 1940, none)]),
    @say(keyed[4], taken(ours.picture, 1950, 1960)),
    @post_pass(keyed[5], ours.other),
    keyed[6].delete("{@path}/clues/{clue}"),
  ]

  lists = ["members", "people", "places", "life", "pictures", "clues", "contradictions", "asks"]
  (writes + lists.map(list => relative.get("{@path}/{list}"))).map(
    reply => "{reply.status()} {reply.body}"
  )
}

test "nothing that's done outside her family changes what a relative is sent, even on a retry" (
  steps: List<Meddling>,
) with scenarios {
  set_time_limit(2m)
  with_server(() => {
    (byrnes, olsens) = (start_family("rita"), start_family("olga"))
    ((ann, ann_id), ours, olga) =
      (byrnes.add_relative("ann"), byrnes.add_subjects(), olsens.restorer)
    mistake = byrnes.say(ann, born(ours.person, 1900)).text_at("clue.id")
    kept = byrnes.say(ann, born(ours.person, 1950)).text_at("clue.id")
    first = byrnes.replies_to(ann, ours, mistake)
    expect first.all(reply => reply.starts_with("20"))

    for step in steps.first_items(12) {
      for path in [byrnes.path, olsens.path] {
        _ = match step {
          :invite => olga.post("{path}/invitations", named("ann"))
          :uninvite => olga.delete("{path}/members/{ann_id}")
          :decline => olsens.remove(ann, ann_id)
          :add_person => olga.post("{path}/people", named("Joe"))
          :withdraw_clue => olga.delete("{path}/clues/{kept}")
          :start_family =>
            olga.with_header("idempotency-key", "key-1").post("/families", named("B"))
        }
      }

      expect byrnes.replies_to(ann, ours, mistake) == first
    }
  })
}

test "someone who has left or been removed isn't sent a family's replies again" with scenarios {
  with_server(() => {
    family = start_family("rita")
    ((ann, ann_id), pony) = (family.add_relative("ann"), family.add_picture("A pony"))
    send = ann.with_header("idempotency-key", "k")
    expect family.say(send, taken(pony, 1950, 1960)).status() == 201
    expect family.remove(each(ann, family.restorer), ann_id).status() == 204
    expect family.say(send, taken(pony, 1950, 1960)).text_at("error") == "already_done"
  })
}
