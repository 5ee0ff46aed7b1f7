// Recording where a member has lived, and whom they knew.
import json
import server/scenarios
import /src/main { with_server }
import ./helpers/byrnes { Byrnes, start_byrnes }
import ./helpers/statements { shows }
import ./helpers/test_family { LifeBody, start_family }

test "a member records their own life, which leaves when they do" with scenarios {
  with_server(() => {
    family = start_family("rita")
    ((ann, ann_id), cork) = (family.add_relative("ann"), family.add_place("Cork"))
    expect family.put_life(ann, [(cork, 1950, 1960), (cork, 1990, none)], 1950).status() == 200
    expect family.put_life(ann, [(cork, 1960, 1950)]).status() == 400
    expect family.put_life(ann, [(cork, 1949, 1960)], 1950).status() == 400
    expect family.put_life(ann, [(cork, 2028, none)]).status() == 400
    expect family.put_life(ann, [], 2028).status() == 400
    expect family.put_life(ann, [("nowhere", 1950, 1960)]).status() == 404
    expect ann.get("{family.path}/life").int_at("stays.1.from") == 1990
    expect family.restorer.get("{family.path}/life").int_at("stays.size") == 0

    expect family.remove(family.restorer, ann_id).status() == 204
    _ = family.bring_in(ann)
    expect ann.get("{family.path}/life").int_at("stays.size") == 0
  })
}

test "a life has at most 100 stays" with scenarios {
  with_server(() => {
    Byrnes { family, ann, cork, .. } = start_byrnes()
    for (count, status) in [(100, 200), (101, 400)] {
      stays = List.filled_by(count, i => (cork[..], 1900 + i, some(1900 + i)))
      expect family.put_life(ann, stays).status() == status
      expect ann.get("{family.path}/life").int_at("stays.size") == 100
    }
  })
}

test "whom a member knew is given back as it was sent, only to them, until it's replaced"
    with scenarios {
  with_server(() => {
    family = start_family("rita")
    (ann, nora, rose) =
      (family.add_relative("ann").0, family.add_person("Nora"), family.add_person("Rose"))
    lists: List<List<Text>?> = [[rose, nora, rose], [], List.filled(500, nora), none]
    for knew in lists {
      sent = json.encode(LifeBody { stays: [], knew })
      expect ann.put("{family.path}/life", sent).body == sent
      expect ann.get("{family.path}/life").body == sent
      expect family.restorer.get("{family.path}/life").body == `{"stays":[]}`
    }
  })
}

test "a member knew only the family's people, up to 500, and nobody once they've left"
    with scenarios {
  with_server(() => {
    byrnes = start_byrnes()
    Byrnes { family, rita, ann, ann_id, nora, rose, .. } = byrnes
    joe = start_family("olga").add_person("Joe")
    expect byrnes.ann_knew([rose, joe]).status() == 404
    expect byrnes.ann_knew(List.filled(501, rose)).status() == 400
    expect ann.get("{family.path}/life").json_at("knew") == json.encode([nora])
    expect family.say(rita, shows(family.add_picture("A pony"), joe)).status() == 404

    expect family.remove(ann, ann_id).status() == 204
    _ = family.bring_in(ann)
    expect ann.get("{family.path}/life").body == `{"stays":[]}`
  })
}
