// A picture's version, which keeps a late answer from counting for what the relative never saw.
import tasks
import server/scenarios
import /src/main { with_server }
import ./helpers/byrnes { Byrnes, start_byrnes }
import ./helpers/clients { restart }
import ./helpers/replies { keys, picked, refusal_in }
import ./helpers/statements { kind, shows, taken, taken_in }
import ./helpers/test_family { start_family }

// The version of the first picture that's before Ann.
fn Byrnes.asked_version(self) -> Text {
  @ann.get("{@family.path}/asks").text_at("asks.0.picture.version")
}

test "a late answer doesn't hide a picture that has since been narrowed" with scenarios {
  with_server(() => {
    byrnes = start_byrnes()
    Byrnes { family, rita, ann, ann_id, cork, .. } = byrnes
    picture = family.add_picture("A street")
    undated = byrnes.asked_version()
    for statement in [taken_in(picture, [cork]), taken(picture, 1955, 1957)] {
      _ = family.tell(rita, statement)
    }

    family.pick(ann_id, picture)
    expect refusal_in(family.post_pass(ann, picture, undated)) == "409 changed"
    expect family.asks(ann) == [picked(picture, 1.0)]
    narrowed = byrnes.asked_version()
    expect narrowed != undated

    restart()
    expect family.post_pass(ann, picture, narrowed).status() == 204
    expect family.asks(ann) == []
  })
}

test "an answer that's sent as the picture is narrowed never counts for the narrowed one"
    with scenarios {
  with_server(() => {
    byrnes = start_byrnes()
    Byrnes { family, rita, ann, .. } = byrnes
    picture = family.add_picture("A street")
    undated = byrnes.asked_version()
    replies = simulate(only: [], () => tasks.map_index(2, i => {
      if i == 0 { return family.post_pass(ann, picture, undated) }
      family.say(rita, taken(picture, 1955, 1957))
    }))

    expect keys(family.asks(ann)) == [picture]
    family.withdraw(rita, replies[1].text_at("clue.id"))
    expect replies[0].status() == if family.asks(ann) == [] { 204 } else { 409 }
  })
}

test "a picture's version goes by its years, places and people alone" with scenarios {
  with_server(() => {
    byrnes = start_byrnes()
    Byrnes { family, rita, ann, bob, cork, .. } = byrnes
    picture = family.add_dated(1955, 1957, [cork])
    version = byrnes.asked_version()
    expect bob.get("{family.path}/pictures").text_at("pictures.0.version") == version
    expect bob.get("{family.path}/pictures/{picture}").text_at("version") == version

    _ = family.tell(bob, kind("remark", picture).finish())
    expect byrnes.asked_version() == version
    expect family.say(bob, taken(picture, 1970, 1970)).text_at("clue.status") == "disputed"
    expect byrnes.asked_version() == version
    expect family.correct(cork, "Corcaigh").status() == 200
    expect byrnes.asked_version() == version

    stranger_named = family.say(rita, shows(picture, family.add_person("Tom")))
    expect stranger_named.json_at("narrowed") == "[]" and byrnes.asked_version() != version
    expect refusal_in(family.post_pass(ann, picture, version)) == "409 changed"

    family.withdraw(rita, stranger_named.text_at("clue.id"))
    expect byrnes.asked_version() == version
    expect family.post_pass(ann, picture, version).status() == 204
    expect family.asks(ann) == []
  })
}

test "an answer needn't say its version, but one that it says has to be right" with scenarios {
  with_server(() => {
    Byrnes { family, ann, .. } = start_byrnes()
    theirs = start_family("olga").add_picture("A dog")
    pictures = List.filled_by(2, _ => family.add_picture("A street"))
    paths = pictures.map(picture => "{family.path}/pictures/{picture}/unrecognized")
    for wrong in ["nonsense", "", "x".repeat(101)] {
      expect refusal_in(family.post_pass(ann, pictures[0], wrong)) == "409 changed"
    }

    for unreadable in [`{"version":3}`, `{"verison":"a"}`, "\{", "[]"] {
      expect ann.post(paths[0], unreadable).status() == 400
    }

    expect keys(family.asks(ann)) == pictures
    expect family.post_pass(ann, theirs, "nonsense").status() == 404

    expect ann.post(paths[0], "").status() == 204
    expect ann.post(paths[1], each("\{}", `{"version":null}`)).status() == 204
    expect family.asks(ann) == []
  })
}
