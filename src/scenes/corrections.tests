// Renaming and moving places, which reopens disputes about them.
import json
import tasks
import server/scenarios
import /src/main { with_server }
import ./helpers/byrnes { Byrnes, start_byrnes }
import ./helpers/clients { named }
import ./helpers/replies { PlaceReply, refusal_in, unfamiliar }
import ./helpers/statements { same_occasion, taken_in }
import ./helpers/test_family { TestFamily, place_body, start_family }

test "a corrected place lets in the clue that it kept out, and can't then be moved from under it"
    with scenarios {
  with_server(() => {
    Byrnes { family, rita, ann, bob, cork, .. } = start_byrnes()
    ireland = family.add_place("Ireland")
    picture = family.add_dated(1955, 1958, [ireland])
    expect family.say(bob, taken_in(picture, [cork])).text_at("clue.status") == "disputed"
    expect family.asks(ann) == []

    moved = family.correct(cork, "Cork", ireland)
    expect moved.status() == 200
    expect json.decode<PlaceReply>(moved.body)
      == PlaceReply { id: cork, name: "Cork, Ireland", within: ireland }
    clues = rita.get("{family.path}/clues?picture={picture}")
    expect clues.text_at("clues.2.status") == "accepted"
    expect rita.get("{family.path}/contradictions").int_at("contradictions.size") == 0
    expect family.place_names("pictures/{picture}") == ["Cork, Ireland"]
    expect family.asks(ann) == [unfamiliar(picture, 1.0)]

    refused = family.correct(cork, "Cork")
    expect refusal_in(refused) == "409 contradiction"
    expect refused.text_at("message") == "these accepted clues would contradict each other"
    expect refused.json_at("clues") == "[{clues.json_at("clues.1")},{clues.json_at("clues.2")}]"
    expect family.correct(ireland, "Ireland", cork).status() == 422
    expect ann.put("{family.path}/places/{cork}", place_body("Corcaigh", ireland)).status() == 403
    expect refusal_in(family.correct(family.add_place("Cork"), "Cork", ireland)) == "409 taken"
    var fifth = family.add_place("France")
    for _ in 0..4 { fifth = family.add_place("Part", fifth) }
    expect refusal_in(family.correct(ireland, "Ireland", fifth)) == "409 quota"
    expect family.place_names("pictures/{picture}") == ["Cork, Ireland"]
  })
}

test "a move lets in a disputed occasion, which then passes on its years" with scenarios {
  with_server(() => {
    family = start_family("rita")
    (cork, ireland) = (family.add_place("Cork"), family.add_place("Ireland"))
    (cake, toast) = (family.add_dated(1955, 1955, [cork]), family.add_dated(1955, 1958, [ireland]))
    expect family.say(family.restorer, same_occasion(cake, toast)).text_at("clue.status")
      == "disputed"

    expect family.correct(cork, "Cork", ireland).status() == 200
    expect family.years(toast) == "1955-1955"
    expect family.place_names("pictures/{toast}") == ["Cork, Ireland"]
    expect family.correct(cork, "Cork").int_at("clues.size") == 3
  })
}

test "the places within a corrected one go along, and their names follow" with scenarios {
  with_server(() => {
    family = start_family("rita")
    (cork, ireland) = (family.add_place("Cork"), family.add_place("Ireland"))
    inner = family.add_place("North Quay", family.add_place("Cork", cork))
    expect family.correct(cork, " Co. Cork ", ireland).text_at("name") == "Co. Cork, Ireland"
    expect family.correct(ireland, "IRELAND").status() == 200
    expect family.place_names("places") == [
      "Co. Cork, IRELAND",
      "IRELAND",
      "Cork, Co. Cork, IRELAND",
      "North Quay, Cork, Co. Cork, IRELAND",
    ]

    expect family.correct(inner, "Quay").text_at("name") == "Quay"
    expect family.place_names("places")
      == ["Co. Cork, IRELAND", "IRELAND", "Cork, Co. Cork, IRELAND", "Quay"]
  })
}

test "a correction gets the first refusal that applies, and changes nothing" with scenarios {
  with_server(() => {
    (family, other) = (start_family("rita"), start_family("olga"))
    (ann, ireland) = (family.add_relative("ann").0, family.add_place("Ireland"))
    var levels: List<Text> = [family.add_place("France")]
    for _ in 0..5 {
      levels.push(family.add_place("Part", levels[levels.size - 1]))
    }

    cork = family.add_place("Cork", ireland)
    _ = family.add_place("Cobh", cork)
    _ = family.say(ann, taken_in(family.add_dated(1955, 1958, [ireland]), [cork]))
    (theirs, names) = (other.add_place("Oslo"), family.place_names("places"))

    expect ann.put("{family.path}/places/nowhere", named("Cork")).status() == 403
    expect other.restorer.put("{family.path}/places/{cork}", named("Cork")).status() == 404
    for (reply, expected) in [
      (family.correct(theirs, "Cork", theirs), "404 not_found"),
      (family.correct(cork, "Cork", theirs), "404 not_found"),
      (family.correct(theirs, "Cork,"), "404 not_found"),
      (family.correct(cork, "Cork,", theirs), "404 not_found"),
      (family.post_place("Cork,", theirs), "404 not_found"),
      (family.correct(cork, "Cork,", cork), "422 comma"),
      (family.correct(cork, ",Cork", levels[5]), "422 comma"),
      (family.post_place("Cork,City", levels[5]), "422 comma"),
      (family.correct(cork, "Part, France"), "422 comma"),
      (family.post_place("Cork, Ireland"), "422 comma"),
      (family.correct(cork, "Cork", cork), "422 impossible"),
      (family.correct(levels[0], "France", levels[5]), "422 impossible"),
      (family.correct(cork, "Cork", levels[5]), "409 quota"),
      (family.correct(cork, "Part", levels[4]), "409 quota"),
      (family.correct(cork, "Part", levels[3]), "409 taken"),
      (family.correct(ireland, "FRANCE"), "409 taken"),
      (family.correct(cork, "Cork", levels[3]), "409 contradiction"),
    ] {
      expect refusal_in(reply) == expected
    }

    expect family.correct(cork, " ").status() == 400
    expect family.place_names("places") == names
    expect family.correct(ireland, "Ireland", levels[2]).status() == 200
  })
}

// A picture is from Ireland. Cork and then Dublin, which are beside it, are disputed.
data Muddle {
  family: TestFamily,
  picture: Text,
  ireland: Text,
  cork: Text,
  dublin: Text,
  clues: List<Text>,
}

fn muddle() -> Muddle {
  family = start_family("rita")
  (ireland, cork, dublin) =
    (family.add_place("Ireland"), family.add_place("Cork"), family.add_place("Dublin"))
  picture = family.add_picture("A street")
  clues = [ireland, cork, dublin].map(place => {
    family.say(family.restorer, taken_in(picture, [place])).text_at("clue.id")
  })

  Muddle { family, picture, ireland, cork, dublin, clues }
}

type Edit = cork_in | cork_out | dublin_in | ireland_in_cork | withdraw(Size) | say_dublin

fn Muddle.make(self, change: Edit) -> Int {
  reply = match change {
    :cork_in => @family.correct(@cork, "Cork", @ireland)
    :cork_out => @family.correct(@cork, "Cork")
    :dublin_in => @family.correct(@dublin, "Dublin", @ireland)
    :ireland_in_cork => @family.correct(@ireland, "Ireland", @cork)
    :withdraw(at) => @family.restorer.delete("{@family.path}/clues/{@clues[at]}")
    :say_dublin => @family.say(@family.restorer, taken_in(@picture, [@dublin]))
  }

  reply.status()
}

// The picture's places, and then each clue's status.
fn Muddle.outcome(self) -> Text {
  clues = @family.restorer.get("{@family.path}/clues")
  statuses = List.filled_by(clues.int_at("clues.size"), i => clues.text_at("clues.{i}.status"))
  "{@family.place_names("pictures/{@picture}").join("; ")}: {statuses.join(" ")}"
}

// A correction weighs its disputes outside the change that saves them, so others can come between.
test "a correction and another change at once end as if one had come first" with scenarios {
  with_server(() => {
    muddled = muddle()
    (other, outcomes) = each<(Edit, List<Text>)>(
      (:cork_in, ["200 200 Cork, Ireland: accepted accepted disputed"]),
      (
        :cork_out,
        [
          "200 200 Cork, Ireland: accepted accepted disputed",
          "200 409 Cork, Ireland: accepted accepted disputed",
        ],
      ),
      (
        :dublin_in,
        [
          "200 200 Cork, Ireland: accepted accepted disputed",
          "200 200 Dublin, Ireland: accepted disputed accepted",
        ],
      ),
      (
        :ireland_in_cork,
        [
          "200 422 Cork, Ireland: accepted accepted disputed",
          "422 200 Ireland, Cork: accepted accepted disputed",
        ],
      ),
      (:withdraw(0), ["200 204 Cork, Ireland: accepted disputed"]),
      (:withdraw(1), ["200 204 Ireland: accepted disputed"]),
      (:say_dublin, ["200 201 Cork, Ireland: accepted accepted disputed disputed"]),
    )

    statuses = simulate(
      only: [],
      () => tasks.map_index(2, i => muddled.make(if i == 0 { :cork_in } else { other })),
    )
    expect outcomes.has("{statuses[0]} {statuses[1]} {muddled.outcome()}")
  })
}

test "of a move and a new place that want one name at once, just one gets it" with scenarios {
  with_server(() => {
    Muddle { family, cork, ireland, .. } = muddle()
    replies = simulate(only: [], () => tasks.map_index(2, i => {
      if i == 0 {
        family.correct(cork, "Cork", ireland)
      } else {
        family.post_place("Cork", ireland)
      }
    }))

    expect replies.filter(reply => reply.status() >= 300).map(reply => refusal_in(reply))
      == ["409 taken"]
    expect family.place_names("places").count(name => name == "Cork, Ireland") == 1
  })
}

// This move changes no clue's status, so only the areas show that the withdrawal has to start over.
test "a dispute is reopened with the places where they are when the withdrawal is saved"
    with scenarios {
  with_server(() => {
    muddled = muddle()
    statuses = simulate(only: [], () => tasks.map_index(2, i => {
      if i == 0 { return muddled.make(:withdraw(0)) }
      muddled.family.correct(muddled.dublin, "Dublin", muddled.cork).status()
    }))

    expect statuses == [204, 200] and muddled.outcome() == "Dublin, Cork: accepted accepted"
  })
}

test "whatever fails, a correction is saved whole or not at all, and a retry gets its reply"
    with scenarios {
  with_server(() => {
    muddled = muddle()
    send = muddled.family.restorer.with_header("idempotency-key", "k")
    (path, body) =
      ("{muddled.family.path}/places/{muddled.cork}", place_body("Cork", muddled.ireland))
    reply = simulate(() => send.put(path, body))
    if muddled.outcome() != "Cork, Ireland: accepted accepted disputed" {
      expect reply.end is not :status(200)
      expect muddled.outcome() == "Ireland: accepted disputed disputed"
    }

    expect send.put(path, body).text_at("name") == "Cork, Ireland"
    expect muddled.family.correct(muddled.ireland, "Eire").status() == 200
    expect send.put(path, body).text_at("name") == "Cork, Ireland"
    expect muddled.outcome() == "Cork, Eire: accepted accepted disputed"
  })
}
