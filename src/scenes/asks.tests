// Which pictures a relative is asked about, and which relatives a picture lists.
import json
import server/scenarios
import /src/main { with_server }
import ./helpers/byrnes { Byrnes, start_byrnes }
import ./helpers/clients { sign_up }
import ./helpers/replies { familiar, keys, refusal_in, unfamiliar }
import ./helpers/statements { same_occasion, shows, taken, taken_by, taken_in }
import ./helpers/test_family { start_family }

test "a clue on one picture changes who is asked about another" with scenarios {
  with_server(() => {
    family = start_family("rita")
    (rita, ann, bob) = (family.restorer, family.add_relative("ann").0, family.add_relative("bob").0)
    ireland = family.add_place("Ireland")
    (cork, boston) = (family.add_place("Cork", ireland), family.add_place("Boston"))
    (dog, cake, toast) =
      (family.add_picture("A dog"), family.add_picture("A cake"), family.add_picture("A toast"))
    _ = family.say(rita, same_occasion(cake, toast))
    expect family.asks(ann) == []

    _ = family.put_life(ann, [(cork, 1940, 1980)])
    _ = family.put_life(bob, [(cork, 1975, 1980), (boston, 1980, none)])
    for relative in [ann, bob] { expect keys(family.asks(relative)) == [dog, cake, toast] }

    _ = family.say(rita, taken(cake, 1960, 1965))
    expect keys(family.asks(ann)) == [cake, toast, dog] and keys(family.asks(bob)) == [dog]

    _ = family.say(rita, taken_in(dog, [boston]))
    _ = family.say(ann, taken_in(cake, [ireland]))
    expect keys(family.asks(ann)) == [toast] and keys(family.asks(bob)) == [dog]
    expect ann.get("{family.path}/asks").json_at("asks.0.likelihood") == "0.5"
  })
}

test "a picture from a relative's own town comes before one from their country" with scenarios {
  with_server(() => {
    family = start_family("rita")
    ireland = family.add_place("Ireland")
    cork = family.add_place("Cork", ireland)
    (ann, bob) = (family.add_relative("ann").0, family.add_relative("bob").0)
    _ = family.put_life(ann, [(cork, 1945, 1970)], 1945)
    _ = family.put_life(bob, [(ireland, 1950, none)])
    a = family.add_dated(1955, 1958)
    (b, c) = (family.add_dated(1955, 1958, [ireland]), family.add_dated(1955, 1958, [cork]))
    expect family.asks(ann) == [unfamiliar(c, 1.0), unfamiliar(b, 0.5), unfamiliar(a, 0.1)]
    expect family.asks(bob) == [unfamiliar(b, 1.0), unfamiliar(c, 1.0), unfamiliar(a, 0.1)]

    _ = family.put_life(ann, [(cork, 1945, 1970), (ireland, 1958, 1958)], 1945)
    expect family.asks(ann) == [unfamiliar(c, 1.0), unfamiliar(b, 0.625), unfamiliar(a, 0.1)]
  })
}

test "a picture of one year is asked about while its place has another within it" with scenarios {
  with_server(() => {
    family = start_family("rita")
    ireland = family.add_place("Ireland")
    cork = family.add_place("Cork", ireland)
    ann = family.add_relative("ann").0
    _ = family.put_life(ann, [(cork, 1945, 1970)], 1945)
    (a, b) = (family.add_dated(1955, 1955, [ireland]), family.add_dated(1955, 1955, [cork]))
    expect family.asks(ann) == [unfamiliar(a, 0.5)]

    _ = family.add_place("Cobh", cork)
    expect family.asks(ann) == [unfamiliar(b, 1.0), unfamiliar(a, 0.5)]
  })
}

test "nobody is asked about the years of their infancy" with scenarios {
  with_server(() => {
    family = start_family("rita")
    (ann, cork) = (family.add_relative("ann").0, family.add_place("Cork"))
    (pram, pony) = (family.add_picture("A pram"), family.add_picture("A pony"))
    _ = family.say(family.restorer, taken(pram, 1950, 1953))
    _ = family.say(family.restorer, taken(pony, 1950, 1954))
    _ = family.put_life(ann, [(cork, 1950, 1951), (cork, 1952, 1970)], 1950)
    expect keys(family.asks(ann)) == [pony]
  })
}

test "a picture from before anyone's time is put to those who knew someone in it" with scenarios {
  with_server(() => {
    Byrnes { family, rita, ann, bob, nora, .. } = start_byrnes()
    picture = family.add_picture("A lady in a hat")
    _ = family.put_life(bob, [], knew: [nora])
    _ = family.tell(rita, taken_by(picture, 1930))
    expect family.people_in(picture) == [] and family.asks(ann) == []

    reply = family.say(rita, shows(picture, nora))
    expect reply.text_at("clue.status") == "accepted"
    expect reply.json_at("narrowed") == json.encode([picture])
    expect family.years(picture) == "1900-1930" and family.people_in(picture) == ["Nora"]
    for relative in [ann, bob] { expect family.asks(relative) == [familiar(picture, 0.0)] }
    expect family.relatives(picture).sorted_by(relative => relative.key[..])
      == [familiar("ann", 0.0), familiar("bob", 0.0)]

    family.withdraw(rita, reply.text_at("clue.id"))
    expect family.years(picture) == "1826-1930"
      and family.asks(ann) == []
      and family.asks(bob) == []
  })
}

test "familiar pictures and relatives come first, unless the picture is closely dated"
    with scenarios {
  with_server(() => {
    Byrnes { family, rita, ann, bob, cork, nora, .. } = start_byrnes()
    pictures = [
      family.add_dated(1955, 1958, [cork]),
      family.add_dated(1920, 1925),
      family.add_dated(1920, 1924),
      family.add_dated(1945, 1954, [cork]),
      family.add_dated(1955, 1959),
    ]

    for picture in pictures[1..] { _ = family.tell(rita, shows(picture, nora)) }
    expect family.asks(ann) == [
      familiar(pictures[3], 0.6),
      familiar(pictures[1], 0.0),
      unfamiliar(pictures[0], 1.0),
      unfamiliar(pictures[4], 0.1),
    ]

    _ = family.put_life(bob, [(cork, 1940, none)])
    expect family.relatives(pictures[3]) == [familiar("ann", 0.6), unfamiliar("bob", 1.0)]
  })
}

test "a picture lists who might remember it, and who is being asked" with scenarios {
  with_server(() => {
    family = start_family("rita")
    (rita, cork, pony) = (family.restorer, family.add_place("Cork"), family.add_picture("A pony"))
    (ann, bob, cal) =
      (family.add_relative("ann").0, family.add_relative("bob").0, family.add_relative("cal").0)
    for (relative, from) in [(ann, 1955), (bob, 1940), (cal, 1960)] {
      _ = family.put_life(relative, [(cork, from, none)])
    }

    _ = family.say(rita, taken(pony, 1950, 1959))
    _ = family.say(rita, taken_in(pony, [cork]))

    // Ann is certain to have been there for each of these, so they come first for her.
    for i in 0..5 {
      later = family.add_picture("Picture {i}")
      _ = family.say(rita, taken(later, 1970, 1975))
      _ = family.say(rita, taken_in(later, [cork]))
    }

    path = "{family.path}/pictures/{pony}/relatives"
    shown = rita.get(path)
    expect shown.int_at("relatives.size") == 2
    expect shown.text_at("relatives.0.name") == "bob"
      and shown.json_at("relatives.0.is_asked") == "true"
    expect shown.json_at("relatives.1.likelihood") == "0.5"
      and shown.json_at("relatives.1.is_asked") == "false"
    family.pass(bob, pony)
    expect rita.get(path).text_at("relatives.0.name") == "ann"
  })
}

test "only the restorer lists a picture's relatives" with scenarios {
  with_server(() => {
    Byrnes { family, rita, ann, bob, cork, .. } = start_byrnes()
    (picture, outsider) = (family.add_dated(1955, 1957, [cork]), sign_up("olga"))
    expect family.relatives(picture) == [unfamiliar("ann", 1.0)]
    for id in [copy picture, "nothing"] {
      path = "{family.path}/pictures/{id}/relatives"
      for member in [bob, ann] { expect refusal_in(member.get(path)) == "403 not_allowed" }
      expect outsider.get(path).status() == 404
    }

    expect rita.get("{family.path}/pictures/nothing/relatives").status() == 404
    expect family.asks(ann) == [unfamiliar(picture, 1.0)]
  })
}

test "of twelve relatives, a picture lists the ten likeliest" with scenarios {
  with_server(() => {
    family = start_family("rita")
    (cork, pony) = (family.add_place("Cork"), family.add_picture("A pony"))
    _ = family.say(family.restorer, taken(pony, 1950, 1969))
    for i in 0..12 {
      _ = family.put_life(family.add_relative("cousin{i}").0, [(cork, 1950, 1950 + i)])
    }

    shown = family.restorer.get("{family.path}/pictures/{pony}/relatives")
    expect shown.int_at("relatives.size") == 10
    for rank in 0..10 {
      expect shown.text_at("relatives.{rank}.name") == "cousin{11 - rank}"
    }
  })
}

test "ten likelier relatives don't keep one who knew someone off a picture's list" with scenarios {
  with_server(() => {
    Byrnes { family, rita, cork, nora, .. } = start_byrnes()
    picture = family.add_dated(1920, 1930, [cork])
    _ = family.tell(rita, shows(picture, nora))
    for i in 0..10 {
      _ = family.put_life(family.add_relative("cousin{i}").0, [(cork, 1920, none)])
    }

    _ = family.put_life(family.add_relative("zoe").0, [], knew: [nora])
    expect family.relatives(picture).map(relative => (relative.is_familiar, relative.likelihood))
      == List.filled(2, (true, 0.0)) + List.filled(8, (false, 1.0))
  })
}
