// What an outsider or another relative can learn or change, which should be nothing.
import server/access_test { Customer }
import server/request_search
import server/scenarios { Reply, TestClient, anonymous }
import server/two_worlds
import /src/main { with_server }
import ./helpers/byrnes { Byrnes, start_byrnes }
import ./helpers/clients { log_in, named, sign_up }
import ./helpers/statements { born, kind, looks, precedes, same_occasion, shows, taken, taken_in }
import ./helpers/test_family { TestFamily, start_family }

// One family, for the next two tests, which find every route by themselves.
fn set_up_customer(name: Str) -> Customer {
  family = start_family(name)
  (relative, relative_id) = family.add_relative("{name}-cousin")
  (leaver, leaver_id) = family.add_relative("{name}-leaver")
  (pony, porch) = (family.add_picture("{name} on a pony"), family.add_picture("{name}'s porch"))
  _ = family.put_pick(relative_id, family.add_picture("{name}'s dog"))
  aunt = family.add_person("{name}'s aunt")
  farm = family.add_place("{name}'s farm", family.add_place("{name}'s county"))
  for statement in [
    precedes(porch, pony),
    looks(pony, aunt, 6),
    shows(porch, aunt),
    born(aunt, 1950),
    same_occasion(pony, porch),
    taken_in(pony, [farm]),
    taken(porch, 1960, 1961),
  ] {
    _ = family.say(relative, statement)
  }

  _ = family.say(relative, kind("remark", pony).finish(), "{name} remembers")

  // The access test makes up a `to` of 1700, which only suits a stay that begins that early.
  _ = family.put_life(family.restorer, [(farm, 1700, 1990)], 1700, [aunt])
  _ = family.put_life(relative, [(farm, 1700, 1990), (farm, 1995, none)], 1700, [aunt])

  spare = log_in(name)
  Customer {
    people: [family.restorer, relative],
    refused: [
      (relative, "POST /families/:family/invitations"),
      (relative, "POST /families/:family/pictures"),
      (relative, "GET /families/:family/pictures/:picture/relatives"),
      (relative, "PUT /families/:family/places/:place"),
      (relative, "PUT DELETE /families/:family/members/:member/pick"),
    ],
    leavers: [
      (spare, spare.new_request("POST", "/logout", "")),
      (leaver, family.restorer.new_request("DELETE", "{family.path}/members/{leaver_id}", "")),
    ],
  }
}

test "each route keeps families apart" with scenarios {
  set_time_limit(5m)

  // One person may belong to several families, so a restorer may invite any account by its name.
  access_test.run(with_server, set_up_customer, [
    :shared_input("POST /families/:family/invitations", "name"),
  ])
}

test "no sequence of requests breaks a rule" (seed: request_search.Seed) with scenarios {
  set_time_limit(5m)
  request_search.run(with_server, seed, set_up_customer)
}

data Subjects { picture: Text, other: Text, person: Text, place: Text }

fn TestFamily.add_subjects(self, place: Str = "Cork", person: Str = "Rose") -> Subjects {
  Subjects {
    picture: @add_picture("A pony"),
    other: @add_picture("A porch"),
    person: @add_person(person),
    place: @add_place(place),
  }
}

// A clue of each kind, for each of the ids that it has. That one is `theirs`, and any other `ours`.
fn clues_naming(ours: Subjects, theirs: Subjects) -> List<Text> {
  [
    taken(theirs.picture, 1950, 1960),
    precedes(theirs.picture, ours.other),
    precedes(ours.picture, theirs.other),
    same_occasion(theirs.picture, ours.other),
    same_occasion(ours.picture, theirs.other),
    looks(theirs.picture, ours.person, 6),
    looks(ours.picture, theirs.person, 6),
    shows(theirs.picture, ours.person),
    shows(ours.picture, theirs.person),
    born(theirs.person, 1950),
    taken_in(theirs.picture, [ours.place]),
    taken_in(ours.picture, [ours.place, theirs.place]),
    kind("remark", theirs.picture).finish(),
  ]
}

// The access test can't try a `born` clue, since the one that it makes up has no years.
test "no kind of clue gets into another family, or names what's theirs" with scenarios {
  with_server(() => {
    (byrnes, olsens) = (start_family("rita"), start_family("olga"))
    (ours, theirs) = (byrnes.add_subjects(), olsens.add_subjects())
    (ann, _) = byrnes.add_relative("ann")
    _ = olsens.invite("ann")
    for statement in clues_naming(theirs, theirs) {
      for outsider in [byrnes.restorer, ann] {
        expect olsens.say(outsider, statement).status() == 404
      }
    }

    // Belonging to both families doesn't let her mix them.
    expect olsens.accept(ann).status() == 204
    for statement in clues_naming(ours, theirs) {
      expect byrnes.say(ann, statement).status() == 404
    }

    expect byrnes.put_life(ann, [(theirs.place, 1950, 1960)]).status() == 404
    expect byrnes.put_life(ann, [], knew: [theirs.person]).status() == 404
    for family in [byrnes, olsens] {
      expect ann.get("{family.path}/clues").int_at("clues.size") == 0
    }

    for statement in clues_naming(ours, ours) { expect byrnes.say(ann, statement).status() == 201 }
  })
}

// The outsiders are another family's restorer, someone who has only been invited, someone who has
// been removed, and a stranger.
test "an outsider can't tell what a family has stored" with scenarios {
  set_time_limit(5m)
  two_worlds.run(with_server, worlds => {
    (family, other, ivy) = (start_family("rita"), start_family("olga"), sign_up("ivy"))
    ((ann, ann_id), (lee, lee_id)) = (family.add_relative("ann"), family.add_relative("lee"))
    _ = family.invite("ivy")
    _ = family.remove(family.restorer, lee_id)
    _ = other.add_subjects()
    ours = family.add_subjects()
    _ = family.put_life(ann, [(ours.place, 1940, none)])
    outsiders = [other.restorer, ivy, lee, anonymous()]
    _ = worlds.secretly(ann, outsiders, () => {
      hidden = family.add_subjects("Paris", "Nora")
      _ = family.put_life(ann, [(hidden.place, 1950, 1960)], 1950, [hidden.person])
      family.pass(ann, ours.picture)
      _ = family.put_pick(ann_id, ours.other)
      _ = family.say(ann, born(hidden.person, 1950))
      _ = family.say(ann, shows(ours.picture, hidden.person))
      _ = family.say(ann, taken(hidden.picture, 1950, 1950))
      family.say(ann, taken(hidden.picture, 1960, 1960))
    })
  })
}

type LifeDifference = stays | knew

// Between the two worlds, Ann's life differs in one way. Bob and Cal try every route.
test "nothing that another relative is sent depends on a member's life" with scenarios {
  set_time_limit(5m)
  difference = each(LifeDifference.all)
  two_worlds.run(with_server, worlds => {
    byrnes = start_byrnes()
    Byrnes { family, ann, bob, cork, nora, rose, .. } = byrnes
    cal = family.add_relative("cal").0
    _ = family.put_life(cal, [(cork, 1950, none)], knew: [nora])
    _ = family.tell(bob, shows(family.add_dated(1950, 1959, [cork]), nora))
    _ = byrnes.add_nora_in_cork()
    _ = worlds.secretly(ann, [bob, cal], () => match difference {
      :stays => family.put_life(ann, [(cork, 1945, 1956)], 1945, [nora])
      :knew => byrnes.ann_knew([rose])
    })
  })
}

test "a stranger's canceled invitation doesn't cost a relative the reply to a retry"
    with scenarios {
  with_server(() => {
    (byrnes, olsens) = (start_family("rita"), start_family("olga"))
    ((ann, ann_id), pony) = (byrnes.add_relative("ann"), byrnes.add_picture("A pony"))
    send = ann.with_header("idempotency-key", "k")
    first = byrnes.say(send, taken(pony, 1950, 1960))

    _ = olsens.invite("ann")
    expect olsens.remove(olsens.restorer, ann_id).status() == 204
    expect byrnes.say(send, taken(pony, 1950, 1960)).body == first.body
  })
}

// What can happen to Ann from outside her family, as long as she accepts no invitation. Olga runs
// the other family, and also tries each step on Ann's.
type Meddling = invite | uninvite | decline | add_person | withdraw_clue | start_family

// Each kind of write that a relative can make, with a key, and then each of their lists.
fn TestFamily.replies_to(self, relative: TestClient, ours: Subjects, clue: Str) -> List<Text> {
  keyed = List.filled_by(7, n => relative.with_header("idempotency-key", "key-{n}"))
  writes: List<Reply> = [
    @accept(keyed[0]),
    keyed[1].post("{@path}/people", named("Joe")),
    keyed[2].post("{@path}/places", named("Paris")),
    @put_life(keyed[3], [(ours.place, 1940, none)]),
    @say(keyed[4], taken(ours.picture, 1950, 1960)),
    @post_pass(keyed[5], ours.other),
    keyed[6].delete("{@path}/clues/{clue}"),
  ]

  lists = ["members", "people", "places", "life", "pictures", "clues", "contradictions", "asks"]
  (writes + lists.map(list => relative.get("{@path}/{list}"))).map(
    reply => "{reply.status()} {reply.body}"
  )
}

test "nothing that's done outside her family changes what a relative is sent, even on a retry" (
  steps: List<Meddling>,
) with scenarios {
  set_time_limit(2m)
  with_server(() => {
    (byrnes, olsens) = (start_family("rita"), start_family("olga"))
    ((ann, ann_id), ours, olga) =
      (byrnes.add_relative("ann"), byrnes.add_subjects(), olsens.restorer)
    mistake = byrnes.say(ann, born(ours.person, 1900)).text_at("clue.id")
    kept = byrnes.say(ann, born(ours.person, 1950)).text_at("clue.id")
    first = byrnes.replies_to(ann, ours, mistake)
    expect first.all(reply => reply.starts_with("20"))

    for step in steps.first_items(12) {
      for path in [byrnes.path, olsens.path] {
        _ = match step {
          :invite => olga.post("{path}/invitations", named("ann"))
          :uninvite => olga.delete("{path}/members/{ann_id}")
          :decline => olsens.remove(ann, ann_id)
          :add_person => olga.post("{path}/people", named("Joe"))
          :withdraw_clue => olga.delete("{path}/clues/{kept}")
          :start_family =>
            olga.with_header("idempotency-key", "key-1").post("/families", named("B"))
        }
      }

      expect byrnes.replies_to(ann, ours, mistake) == first
    }
  })
}

test "someone who has left or been removed isn't sent a family's replies again" with scenarios {
  with_server(() => {
    family = start_family("rita")
    ((ann, ann_id), pony) = (family.add_relative("ann"), family.add_picture("A pony"))
    send = ann.with_header("idempotency-key", "k")
    expect family.say(send, taken(pony, 1950, 1960)).status() == 201
    expect family.remove(each(ann, family.restorer), ann_id).status() == 204
    expect family.say(send, taken(pony, 1950, 1960)).text_at("error") == "already_done"
  })
}
