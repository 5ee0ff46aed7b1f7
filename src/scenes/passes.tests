// How long a picture stays away from a relative who didn't recognize it.
import server/scenarios { day, kill, start, wait }
import /src/main { with_server }
import ./helpers/byrnes { Byrnes, start_byrnes }
import ./helpers/clients { log_in, restart }
import ./helpers/replies { familiar, keys, unfamiliar }
import ./helpers/statements { kind, precedes, shows, taken, taken_by, taken_in }
import ./helpers/test_family { start_family }

test "a picture that wasn't recognized stays away until its evidence changes" with scenarios {
  with_server(() => {
    family = start_family("rita")
    (rita, ann, bob) = (family.restorer, family.add_relative("ann").0, family.add_relative("bob").0)
    (cork, porch, pony) =
      (family.add_place("Cork"), family.add_picture("A porch"), family.add_picture("A pony"))
    for relative in [ann, bob] { _ = family.put_life(relative, [(cork, 1940, none)]) }
    _ = family.say(rita, taken(porch, 1950, 1970))
    for picture in [porch, pony] { family.pass(ann, picture) }
    expect family.asks(ann) == [] and keys(family.asks(bob)) == [porch, pony]

    // None of these changes what's known of the porch.
    _ = family.say(bob, kind("remark", porch).finish(), "I love this one")
    _ = family.say(bob, taken(porch, 1940, 1980))
    _ = family.say(bob, taken(porch, 1990, 1991))
    _ = family.put_life(ann, [(cork, 1930, none)])
    restart()
    expect family.asks(ann) == []

    _ = family.say(rita, precedes(porch, pony))
    expect keys(family.asks(ann)) == [pony]
    family.pass(ann, pony)

    // This one reaches the porch only through the pony.
    id = family.say(rita, taken(pony, 1950, 1960)).text_at("clue.id")
    expect keys(family.asks(ann)) == [porch, pony]
    family.pass(ann, porch)

    // The evidence goes back to what she has already seen.
    family.withdraw(rita, id)
    expect family.asks(ann) == []

    _ = family.say(rita, taken_in(porch, [cork]))
    expect keys(family.asks(ann)) == [porch]
    expect family.post_pass(ann, "nothing").status() == 404
  })
}

test "a new year isn't new evidence" with scenarios {
  with_server(() => {
    family = start_family("rita")
    (ann, pony) = (family.add_relative("ann").0, family.add_picture("A pony"))
    _ = family.put_life(ann, [(family.add_place("Cork"), 1940, none)])
    family.pass(ann, pony)
    kill()
    wait(day * 400)
    start([])
    expect family.asks(log_in("ann")) == []
  })
}

test "passing on one picture makes room for the next" with scenarios {
  with_server(() => {
    family = start_family("rita")
    ann = family.add_relative("ann").0
    pictures = List.filled_by(7, i => family.add_picture("Picture {i}"))
    _ = family.put_life(ann, [(family.add_place("Cork"), 1940, none)])
    expect keys(family.asks(ann)) == pictures[..5]
    family.pass(ann, pictures[0])
    expect keys(family.asks(ann)) == pictures[1..6]
  })
}

test "a pass holds until someone they knew is named who wasn't in the picture" with scenarios {
  with_server(() => {
    Byrnes { family, ann, bob, cork, nora, rose, .. } = start_byrnes()
    picture = family.add_dated(1955, 1964, [cork])
    family.pass(ann, picture)
    rose_named = family.tell(bob, shows(picture, rose))
    expect family.asks(ann) == []
    nora_named = family.tell(bob, shows(picture, nora))
    expect family.asks(ann) == [familiar(picture, 1.0)]

    family.pass(ann, picture)
    for clue in [rose_named, nora_named] {
      family.withdraw(bob, clue)
      expect family.asks(ann) == []
    }

    _ = family.tell(bob, shows(picture, nora))
    expect family.asks(ann) == []
    restart()
    expect family.asks(ann) == []
  })
}

test "knowing someone who was already in a picture doesn't bring it back" with scenarios {
  with_server(() => {
    byrnes = start_byrnes()
    Byrnes { family, rita, ann, bob, cork, nora, rose, .. } = byrnes
    picture = family.add_dated(1955, 1964, [cork])
    _ = family.tell(rita, shows(picture, rose))
    expect family.asks(ann) == [unfamiliar(picture, 1.0)]
    family.pass(ann, picture)
    _ = byrnes.ann_knew([nora, rose])
    expect family.asks(ann) == []

    for (year, entry) in [(1960, familiar(picture, 1.0)), (1959, unfamiliar(picture, 1.0))] {
      _ = family.tell(bob, taken_by(picture, year))
      expect family.asks(ann) == [entry]
    }
  })
}

test "a second pass counts though only a stranger has been named since the first" with scenarios {
  with_server(() => {
    byrnes = start_byrnes()
    Byrnes { family, ann, bob, cork, rose, .. } = byrnes
    pictures = List.filled_by(2, _ => family.add_dated(1955, 1964, [cork]))
    for picture in pictures {
      family.pass(ann, picture)
      _ = family.tell(bob, shows(picture, rose))
    }

    family.pass(ann, pictures[0])
    _ = byrnes.ann_knew([rose])
    expect keys(family.asks(ann)) == [pictures[1]]
  })
}

test "a pass on two places holds for the one that takes in the other" with scenarios {
  with_server(() => {
    Byrnes { family, ann, bob, cork, .. } = start_byrnes()
    ireland = family.add_place("Ireland")
    picture = family.add_dated(1955, 1958, [cork, ireland])
    expect family.asks(ann) == [unfamiliar(picture, 0.5)]
    family.pass(ann, picture)

    expect family.correct(cork, "Cork", ireland).status() == 200
    expect family.correct(ireland, "Eire").status() == 200
    for _ in 0..2 {
      expect family.place_names("places") == ["Cork, Eire", "Eire"]
      expect family.place_names("pictures/{picture}") == ["Eire"] and family.asks(ann) == []
      restart()
    }

    _ = family.say(bob, taken_in(picture, [cork]))
    expect family.asks(ann) == [unfamiliar(picture, 1.0)]
  })
}

test "a correction that changes a picture's places brings it back" with scenarios {
  with_server(() => {
    family = start_family("rita")
    (cork, ireland, boston) =
      (family.add_place("Cork"), family.add_place("Ireland"), family.add_place("Boston"))
    (bob, picture) = (family.add_relative("bob").0, family.add_dated(1955, 1958, [cork, boston]))
    _ = family.say(family.restorer, taken_in(picture, [ireland, boston]))
    _ = family.put_life(bob, [(boston, 1950, none)])
    expect family.place_names("pictures/{picture}") == ["Boston"]
    family.pass(bob, picture)
    expect family.asks(bob) == []

    expect family.correct(cork, "Cork", ireland).status() == 200
    expect family.place_names("pictures/{picture}") == ["Cork, Ireland", "Boston"]
    expect family.asks(bob) == [unfamiliar(picture, 0.5)]
  })
}

test "a second pass holds once a move has parted it from the first" with scenarios {
  with_server(() => {
    Byrnes { family, ann, cork, .. } = start_byrnes()
    ireland = family.add_place("Ireland")
    expect family.put_life(ann, [(ireland, 1945, 1970)], 1945).status() == 200
    picture = family.add_dated(1955, 1958, [cork, ireland])
    family.pass(ann, picture)
    expect family.correct(cork, "Cork", ireland).status() == 200
    _ = family.say(family.restorer, taken_in(picture, [ireland]))
    family.pass(ann, picture)

    expect family.correct(cork, "Cork").status() == 200
    expect family.place_names("pictures/{picture}") == ["Ireland"] and family.asks(ann) == []
  })
}
