// Withdrawing a clue, which reopens those that it kept out.
import tasks
import server/scenarios
import /src/main { with_server }
import ./helpers/statements { taken }
import ./helpers/test_family { start_family }

test "withdrawing a clue lets in the oldest one that it kept out" with scenarios {
  with_server(() => {
    family = start_family("rita")
    ((ann, _), (bob, _)) = (family.add_relative("ann"), family.add_relative("bob"))
    pony = family.add_picture("A girl on a pony")
    ids = [1950, 1960, 1970].map(
      year => family.say(ann, taken(pony, year, year)).text_at("clue.id")
    )
    expect bob.delete("{family.path}/clues/{ids[0]}").status() == 403

    family.withdraw(ann, ids[0])
    expect family.years(pony) == "1960-1960"
    left = ann.get("{family.path}/contradictions")
    expect left.text_at("contradictions.0.disputed.id") == ids[2]
    expect left.text_at("contradictions.0.contradicts.0.id") == ids[1]

    for id in [ids[2], ids[1]] { family.withdraw(family.restorer, id) }

    expect family.years(pony) == "1826-2027"
    expect ann.delete("{family.path}/clues/{ids[0]}").status() == 404
  })
}

test "an accepted clue isn't displaced by an older one that was disputed" with scenarios {
  with_server(() => {
    family = start_family("rita")
    pony = family.add_picture("A girl on a pony")
    ids = [(1950, 1955), (1960, 1960), (1940, 1952)].map(((from, to)) => {
      family.say(family.restorer, taken(pony, from, to)).text_at("clue.id")
    })

    family.withdraw(family.restorer, ids[0])
    expect family.years(pony) == "1940-1952"
    shown = family.restorer.get("{family.path}/contradictions")
    expect shown.text_at("contradictions.0.contradicts.0.id") == ids[2]
  })
}

test "a removed member's clue stands until the restorer withdraws it" with scenarios {
  with_server(() => {
    family = start_family("rita")
    ((ann, _), (bob, bob_id)) = (family.add_relative("ann"), family.add_relative("bob"))
    pony = family.add_picture("A girl on a pony")
    bobs = family.tell(bob, taken(pony, 1950, 1952))
    anns = family.say(ann, taken(pony, 1960, 1962))
    expect anns.text_at("clue.status") == "disputed"

    expect family.remove(family.restorer, bob_id).status() == 204
    expect family.years(pony) == "1950-1952"
    shown = ann.get("{family.path}/contradictions")
    expect shown.text_at("contradictions.0.disputed.id") == anns.text_at("clue.id")
    expect shown.int_at("contradictions.0.contradicts.size") == 1
    expect shown.text_at("contradictions.0.contradicts.0.by") == "bob"

    for (client, status) in [(bob, 404), (ann, 403), (family.restorer, 204)] {
      expect client.delete("{family.path}/clues/{bobs}").status() == status
    }

    expect family.years(pony) == "1960-1962"
  })
}

test "a clue that's sent while its opponent is withdrawn ends up against one that stands"
    with scenarios {
  with_server(() => {
    family = start_family("rita")
    (rita, ann, pony) =
      (family.restorer, family.add_relative("ann").0, family.add_picture("A pony"))
    ids = [1950, 1960].map(year => family.say(rita, taken(pony, year, year)).text_at("clue.id"))
    statuses = simulate(only: [], () => tasks.map_index(3, i => {
      if i == 0 {
        family.say(ann, taken(pony, 1970, 1970)).status()
      } else {
        rita.delete("{family.path}/clues/{ids[0]}").status()
      }
    }))

    expect statuses.sorted() == [201, 204, 404] and family.years(pony) == "1960-1960"
    shown = ann.get("{family.path}/contradictions")
    expect shown.int_at("contradictions.size") == 1
    expect shown.text_at("contradictions.0.contradicts.0.id") == ids[1]
  })
}

// A withdrawal weighs its disputes outside the change that saves them, so others can come between.
test "a dispute is reopened against the clues that stand when the withdrawal is saved"
    with scenarios {
  with_server(() => {
    family = start_family("rita")
    (rita, pony) = (family.restorer, family.add_picture("A pony"))
    ids = [(1950, 1955), (1940, 1965), (1960, 1960), (1970, 1970)].map(((from, to)) => {
      family.say(rita, taken(pony, from, to)).text_at("clue.id")
    })

    // The other request is a new clue that keeps 1960 out, or the withdrawal of any other clue.
    (other, outcomes) = each<(Size?, List<Text>)>(
      (none, ["1960-1960", "1940-1952"]),
      (1, ["1960-1960"]),
      (2, ["1940-1965"]),
      (3, ["1960-1960"]),
    )

    statuses = simulate(only: [], () => tasks.map_index(2, i => {
      if i == 0 { return rita.delete("{family.path}/clues/{ids[0]}").status() }
      at = other else return family.say(rita, taken(pony, 1940, 1952)).status()
      rita.delete("{family.path}/clues/{ids[at]}").status()
    }))

    expect statuses == [204, if other is none { 201 } else { 204 }]
    expect outcomes.has(family.years(pony))
  })
}

test "a repeat of a withdrawal that reopened a dispute gets the first reply" with scenarios {
  with_server(() => {
    family = start_family("rita")
    (rita, pony) = (family.restorer, family.add_picture("A pony"))
    ids = [1950, 1960].map(year => family.say(rita, taken(pony, year, year)).text_at("clue.id"))
    for _ in 0..2 {
      expect rita.with_header("idempotency-key", "k")
          .delete("{family.path}/clues/{ids[0]}")
          .status()
        == 204
      expect family.years(pony) == "1960-1960"
    }
  })
}
