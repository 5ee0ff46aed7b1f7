// These tests run the real server on a simulated network, disk and clock.
import json
import random
import server/access_test { Customer }
import server/request_search
import server/scenarios {
  Reply, TestClient, anonymous, as_user, checkpoint, count_writes_containing, run_command, start,
}
import server/two_worlds
import ./model { Fact, Member, Model, Place, Position, Roll }
import ./scenes/helpers/byrnes { Byrnes, start_byrnes }
import ./scenes/helpers/clients { join_with, log_in, named, sign_up }
import ./scenes/helpers/replies {
  AskReply, NameReply, PersonReply, PictureReply, PlaceReply, RelativeReply, SpanReply, refusal_in,
}
import ./scenes/helpers/statements {
  born, kind, looks, precedes, same_occasion, shows, taken, taken_in,
}
import ./scenes/helpers/test_family { TestFamily, start_family }

pub fn with_server(scenario: fn()) { scenarios.run(main, scenario) }

const join_code = "lantern-slides-1955"

test "while a code is set, nobody joins without it" with scenarios {
  scenarios.run(main, settings: ["JOIN_CODE={join_code}"], () => {
    since = checkpoint()
    joined = join_with("rita", join_code)
    expect as_user("rita").with_login(joined).get("/families").status() == 200
    expect not joined.contains(join_code)

    refusal = join_with("zed", none)
    expect refusal.status() == 403
    for name in ["rita", "zed"] {
      for code in [none, some("lantern-slides-1956"), "", "lantern", "{join_code} ", "\u{0}"] {
        reply = join_with(name, code)
        expect reply.status() == 403 and reply.body == refusal.body
      }

      for code in ["null", "1955", "true", "[{json.quote(join_code)}]"] {
        body = "\{\"name\":\"{name}\",\"password\":\"{name} password\",\"code\":{code}}"
        expect anonymous().post("/join", body).body == refusal.body
      }
    }

    expect anonymous().post("/join", "\{").body == refusal.body
    expect anonymous().post("/login", "name=zed&password=zed+password", :form).status() == 401
    expect join_with("rita", join_code).status() == 409
    form = "name=ann&password=ann+password&code={join_code}"
    expect anonymous().post("/join", form, :form).status() == 200

    start(["JOIN_CODE=glass-negatives-1902"])
    expect log_in("rita").get("/families").status() == 200
    expect join_with("zed", join_code).status() == 403
    expect since.places_reached("lantern-slides") == [] and not refusal.contains("lantern")
    expect count_writes_containing(join_code) == 0
  })
}

test "without the setting, a code is ignored" with scenarios {
  with_server(() => {
    expect join_with("rita", each<Str?>(none, "anything", "\u{0}")).status() == 200
  })
}

test "a code of under 16 characters stops the service from starting" with scenarios {
  scenarios.run(main, autostart: false, () => {
    code = each("", "short", "lantern-slides-", "ééééééééééééééé")
    ended = run_command("JOIN_CODE={code}")
    expect ended.exit_code == 2 and ended.stderr.contains("JOIN_CODE")
    expect code.is_empty() or not ended.stderr.contains(code)

    start(["JOIN_CODE=lantern-slides-1"])
    expect join_with("rita", "lantern-slides-1").status() == 200
  })
}

// The family that model.tests describes. Each list is in the model's order.
data SmallFamily {
  family: TestFamily,
  members: List<TestClient>,
  member_ids: List<Text>,
  pictures: List<Text>,
  people: List<Text>,
  places: List<Text>,
}

fn small_family() -> SmallFamily {
  family = start_family("rita")
  members = [(copy family.restorer, family.restorer_id())]
    + Member.all[1..].map(member => family.add_relative(member.name))
  ireland = family.add_place("ireland")
  SmallFamily {
    family,
    members: members.map(member => member.0),
    member_ids: members.map(member => member.1),
    pictures: List.filled_by(9, i => family.add_picture("Picture {i}")),
    people: List.filled_by(9, i => family.add_person("Person {i}")),
    places: [
      ireland,
      family.add_place("cork", ireland),
      family.add_place("dublin", ireland),
      family.add_place("france"),
    ],
  }
}

fn SmallFamily.get(self, path: Str, member: Member = :ann) -> Reply {
  @members[Int(member)].get("{@family.path}/{path}")
}

// Finishes a statement with those of the numbers that are given.
fn with_numbers(take statement: json.Writer, numbers: [(Str, Int?)]) -> Text {
  var written = statement
  for (name, number) in numbers { written = written.put(name, number else continue) }
  written.finish()
}

fn SmallFamily.say(self, author: Member, roll: Roll, fact: Fact) -> Reply {
  pictures = List.filled_by(3, picture => copy @pictures[model.position(roll, picture)])
  people = @people[roll * 3..]
  @family.say(@members[Int(author)], match fact {
    :taken(picture, from, to) =>
      with_numbers(kind("taken", pictures[picture]), [("from", from), ("to", to)])
    :born(person, from, to) => with_numbers(
      json.object().put("kind", "born").put("person", people[Int(person)]),
      [("from", from.map(n => person.first_year + n)), ("to", to.map(n => person.first_year + n))],
    )
    :before(first, second, at_least, at_most) => with_numbers(
      kind("before", pictures[first]).put("other", pictures[second]),
      [("at_least", at_least), ("at_most", at_most)],
    )
    :same_occasion(first, second) => same_occasion(pictures[first], pictures[second])
    :age(picture, person, about, give_or_take) => with_numbers(
      kind("age", pictures[picture]).put("person", people[Int(person)]),
      [("about", about), ("give_or_take", give_or_take)],
    )
    :shows(picture, person) => shows(pictures[picture], people[Int(person)])
    :place(picture, a, b) => taken_in(pictures[picture], [@places[Int(a)], @places[Int(b)]])
    :remark(picture) => kind("remark", pictures[picture]).finish()
  })
}

// Checks that each disputed clue is shown beside accepted ones that really contradict it, and
// returns the pictures that they name.
fn SmallFamily.check_contradictions(self, expected: Model) -> Set<Position> {
  shown = @get("contradictions?limit=100")
  disputed = expected.entries.filter(entry => not entry.is_accepted)
  expect shown.int_at("contradictions.size") == disputed.size
  var contested = Set<Position>()
  for i, entry in disputed {
    expect shown.text_at("contradictions.{i}.disputed.id") == entry.id
    var facts: List<Fact> = [entry.fact]
    contested.extend(entry.pictures())
    for j in 0..shown.int_at("contradictions.{i}.contradicts.size") {
      id = shown.text_at("contradictions.{i}.contradicts.{j}.id")
      opponent = expected.entries.first_where(other => other.id == id) else panic("no such clue")
      expect opponent.is_accepted and opponent.roll == entry.roll
      facts.push(opponent.fact)
      contested.extend(opponent.pictures())
    }

    expect not model.can_all_be_true(facts, expected.geography)
  }

  contested
}

fn SpanReply.years(self) -> Set<Int> {
  Set.of(List.filled_by(@latest - @earliest + 1, i => @earliest + i))
}

fn share(millionths: Int) -> F64 { F64(millionths) / 1_000_000.0 }

// A picture has the version that it had whenever it looked the same, and otherwise another.
fn check_version(picture: Position, version: Str, edit expected: Model) {
  sight = expected.sight(picture)
  expect version.char_count() <= 100
  for earlier in expected.showings_of(picture) {
    expect (earlier.version == version) == (earlier.sight == sight)
  }

  expected.showings.push_unique(model.Showing { picture, sight, version })
}

fn SmallFamily.check(self, edit expected: Model) {
  contested = @check_contradictions(expected)
  people = json.decode<List<PersonReply>>(@get("people").json_at("people"))
  expect people.map(person => person.born.years()) == expected.rolls.flat_map(roll => roll.births)

  pictures = json.decode<List<PictureReply>>(@get("pictures").json_at("pictures"))
  expect pictures.map(picture => picture.id) == @pictures
  for picture, shown in pictures {
    possible = expected.possible(picture)
    expect shown.years.years() == possible.years and shown.is_contested == contested.has(picture)
    expect shown.places
      == possible.places(expected.geography).map(places => places.map(place => PlaceReply {
        id: @places[Int(place)],
        name: expected.geography.outward_from(place).map(outer => outer.name).join(", "),
        within: expected.geography.within[Int(place)].map(outer => copy @places[Int(outer)]),
      }))

    expect shown.people == expected.people_in(picture)
      .map(who => NameReply { id: @people[who], name: "Person {who}" })
    check_version(picture, shown.version, edit expected)
  }

  for id in @people {
    expect json.decode<List<PictureReply>>(@get("pictures?person={id}").json_at("pictures"))
      == pictures.filter(shown => shown.people.any(person => person.id == id))
  }

  asks = Member.all.map(member => expected.asks(member, contested))
  for member in Member.all {
    expect json.decode<List<AskReply>>(@get("asks", member).json_at("asks"))
      == asks[Int(member)].map(((picture, chance)) => AskReply {
        picture: pictures[picture],
        is_picked: chance.is_picked,
        is_familiar: chance.is_familiar,
        likelihood: share(chance.likelihood),
      })
  }

  for picture, id in @pictures {
    reply = @get("pictures/{id}/relatives", :rita)
    shown = json.decode<List<RelativeReply>>(reply.json_at("relatives"))
    expect shown.map(one => (not one.is_picked, not one.is_familiar, -one.likelihood)).is_sorted()
    expect shown.sorted_by(relative => relative.name[..])
      == Member.all.sorted_by(member => member.name).filter_map(member => {
        chance = try expected.chance(member, picture, contested)
        RelativeReply {
          id: @member_ids[Int(member)],
          name: member.name,
          is_picked: chance.is_picked,
          is_familiar: chance.is_familiar,
          likelihood: share(chance.likelihood),
          is_asked: asks[Int(member)].has((picture, chance)),
        }
      })
  }
}

type Step =
  | say(Member, Roll, Fact)
  | withdraw(u8)
  | pass(Member, Position)
  | pass_as_shown(Member, Position, u8)
  | live(Member, model.Life)
  | leave_and_return(Member)
  | move(Place, within: Place?)
  | pick(Member, Position)
  | unpick(Member)

fn SmallFamily.move(self, place: Place, within: Place?, edit expected: Model) {
  reply =
    @family.correct(@places[Int(place)], place.name, within.map(outer => @places[Int(outer)][..]))
  if expected.geography.is_all_in(within, place) {
    expect reply.status() == 422
    return
  }

  var geography = copy expected.geography
  geography.within[Int(place)] = within
  if expected.move_to(geography) {
    expect reply.status() == 200
    return
  }

  expect refusal_in(reply) == "409 contradiction"
  shown = List.filled_by(reply.int_at("clues.size"), i => {
    expected.entries.first_where(entry => entry.id == reply.text_at("clues.{i}.id"))
      else panic("no such clue")
  })

  expect shown.all(entry => entry.is_accepted and entry.roll == shown[0].roll)
  facts = shown.map(entry => entry.fact)
  expect not model.can_all_be_true(facts, geography)
  for at in 0..facts.size {
    expect model.can_all_be_true(facts[..at] + facts[at + 1..], geography)
  }
}

fn SmallFamily.take_step(self, step: Step, edit expected: Model) {
  family = @family
  match step {
    :say(author, roll, fact) if not fact.makes_sense() =>
      expect @say(author, roll, fact).status() == 400
    :say(author, roll, fact) => {
      reply = @say(author, roll, fact)
      narrowed = expected.add(reply.text_at("clue.id"), author, roll, fact)
      expect reply.json_at("narrowed")
        == json.encode(narrowed.map(picture => copy @pictures[picture]))
    }
    :withdraw(choice) => {
      kept = 3 * model.bounds.size
      if expected.entries.size == kept { return }
      index = kept + choice % (expected.entries.size - kept)
      family.withdraw(family.restorer, expected.entries[index].id)
      expected.withdraw(index)
    }
    :pass(member, picture) => {
      family.pass(@members[Int(member)], @pictures[picture])
      expected.pass(member, picture)
    }
    :pass_as_shown(member, picture, choice) => {
      showings = expected.showings_of(picture)
      shown = showings[showings.size - 1 - choice % showings.size]
      reply = family.post_pass(@members[Int(member)], @pictures[picture], shown.version)
      expect reply.status() == if expected.pass_as_shown(member, shown) { 204 } else { 409 }
    }
    :live(member, life) => {
      stays = life.stays.map(
        stay => (
          @places[Int(stay.place)][..],
          Int(stay.from),
          stay.years.map(years => stay.from + years),
        )
      )
      knew = life.knew.map(who => copy @people[who])
      expect family.put_life(@members[Int(member)], stays, life.born, knew).status() == 200
      expected.lives[Int(member)] = life
    }
    :move(place, within) => @move(place, within, edit expected)
    :pick(member, picture) => {
      reply = family.put_pick(@member_ids[Int(member)], @pictures[picture])
      expect reply.status() == if expected.pick(member, picture) { 204 } else { 409 }
    }
    :unpick(member) => {
      expect family.restorer.delete(family.pick_path(@member_ids[Int(member)])).status() == 204
      _ = expected.picks.swap_remove(member)
    }
    :leave_and_return(:rita) => {}
    :leave_and_return(member) => {
      client = @members[Int(member)]
      expect family.remove(client, @member_ids[Int(member)]).status() == 204
      _ = family.bring_in(client)
      expected.lives[Int(member)] = model.Life {}
      _ = expected.picks.swap_remove(member)
    }
  }
}

fn compare_with_model(steps: [Step]) {
  with_server(() => {
    small = small_family()
    var expected = Model {}
    for roll in 0..3 {
      for fact in model.bounds {
        _ = expected.add(small.say(:rita, roll, fact).text_at("clue.id"), :rita, roll, fact)
      }
    }

    life = model.Life {
      stays: [model.Stay { place: :cork, from: 1952, years: 1 }],
      knew: [0, 2, 4],
    }

    small.take_step(:live(:ann, life), edit expected)
    small.check(edit expected)
    for step in steps {
      small.take_step(step, edit expected)
      small.check(edit expected)
    }
  })
}

test "the service agrees with a model that tries every year and place" (steps: List<Step>)
    with scenarios {
  set_time_limit(5m)
  compare_with_model(steps.first_items(40))
}

// A generated scene gets only a few short runs, which seldom build a chain of clues. A walk is
// long, and keeps few enough clues standing that a new one often fits.
data Walk { most_clues: Int, clues: Int = 0, steps: List<Step> = [] }

// If the step gives one clue too many, then a random one is withdrawn after it.
fn Walk.add(edit self, step: Step, edit rng: random.Rng) {
  @steps.push(step)
  if step is :say(_, _, fact) and fact.makes_sense() { @clues += 1 }
  if @clues > @most_clues {
    @steps.push(:withdraw(u8(rng.below(256))))
    @clues -= 1
  }
}

// Most of these clues are Rita's and about one roll, so that chains form and the others still have
// pictures to be asked.
test "the service agrees with the model over a long walk" with scenarios {
  set_time_limit(5m)
  seed = each(0, 1, 2)
  var rng = random.new(seed), walk = Walk { most_clues: 12 }
  for _ in 0..200 {
    author: Member = if rng.below(4) == 0 { Member.all[rng.below(4)] } else { :rita }
    roll = if rng.below(3) == 0 { rng.below(3) } else { seed }
    fact = model.random_fact(edit rng)
    walk.add(:say(author, roll, fact), edit rng)

    relative = Member.all[1 + rng.below(3)]
    match rng.below(40) {
      0..=9 => walk.add(:pass(relative, rng.below(9)), edit rng)
      10..=15 => walk.add(:live(relative, model.random_life(edit rng)), edit rng)
      16 => walk.add(:leave_and_return(relative), edit rng)
      else => {}
    }
  }

  compare_with_model(walk.steps)
}

// Here most clues are about places, which keep moving, and the relatives pass on their pictures.
test "the service agrees with the model over a long walk of corrections" with scenarios {
  set_time_limit(5m)
  seed = each(0, 1, 2)
  var rng = random.new(seed), walk = Walk { most_clues: 8 }
  for _ in 0..250 {
    (relative, picture) = (Member.all[1 + rng.below(3)], rng.below(3))
    (place, other) = (Place.all[rng.below(4)], Place.all[rng.below(4)])
    step: Step = match rng.below(20) {
      0..=3 => :say(:rita, seed, :place(picture, place, other))
      4 => :say(:rita, seed, :same_occasion(picture, (picture + 1) % 3))
      5 => :say(:rita, seed, :taken(picture, 1952, 1952))
      6..=10 => :move(place, other)
      11..=13 => :move(place, none)
      14..=18 => :pass(relative, model.position(seed, picture))
      else => :live(relative, model.random_life(edit rng))
    }

    walk.add(step, edit rng)
  }

  compare_with_model(walk.steps)
}

// Here most clues name people, so the pictures stay loosely dated, and who is in them decides.
test "the service agrees with the model over a long walk of faces" with scenarios {
  set_time_limit(5m)
  seed = each(0, 1, 2)
  var rng = random.new(seed), walk = Walk { most_clues: 16 }
  for _ in 0..250 {
    (relative, picture) = (Member.all[1 + rng.below(3)], rng.below(3))
    roll = if rng.below(2) == 0 { rng.below(3) } else { seed }
    step: Step = match rng.below(20) {
      0..=8 => :say(:rita, roll, :shows(picture, model.Person.all[rng.below(3)]))
      9 | 10 => :say(Member.all[rng.below(4)], roll, model.random_fact(edit rng))
      11..=15 => :pass(relative, model.position(roll, picture))
      else => :live(relative, model.random_life(edit rng))
    }

    walk.add(step, edit rng)
  }

  compare_with_model(walk.steps)
}

// Here picks keep coming, mostly from one roll, so that they meet answers, withdrawals and moves.
test "the service agrees with the model over a long walk of picks" with scenarios {
  set_time_limit(5m)
  seed = each(0, 1, 2)
  var rng = random.new(seed), walk = Walk { most_clues: 4 }
  for _ in 0..250 {
    (member, roll) = (Member.all[rng.below(4)], if rng.below(4) == 0 { rng.below(3) } else { seed })
    picture = model.position(roll, rng.below(3))
    step: Step = match rng.below(24) {
      0..=7 => :pick(member, picture)
      8 => :unpick(member)
      9..=12 => :say(:rita, roll, model.random_fact(edit rng))
      13..=15 => :say(member, roll, model.random_fact(edit rng))
      16..=19 => :pass(member, picture)
      20 | 21 => :live(member, model.random_life(edit rng))
      22 => :move(:cork, Place.all[rng.below(4)])
      else => :leave_and_return(member)
    }

    walk.add(step, edit rng)
  }

  compare_with_model(walk.steps)
}

// Here relatives answer from lists that they fetched a while ago, as the pictures keep changing.
test "the service agrees with the model over a long walk of late answers" with scenarios {
  set_time_limit(5m)
  seed = each(0, 1, 2)
  var rng = random.new(seed), walk = Walk { most_clues: 4 }
  for _ in 0..200 {
    (relative, picture) = (Member.all[1 + rng.below(3)], rng.below(3))
    (place, other) = (Place.all[rng.below(4)], Place.all[rng.below(4)])
    step: Step = match rng.below(20) {
      0..=2 => :say(:rita, seed, model.random_fact(edit rng))
      3 | 4 => :say(:rita, seed, :shows(picture, model.Person.all[rng.below(3)]))
      5 | 6 => :say(:rita, seed, :place(picture, place, other))
      7 | 8 => :move(place, if rng.below(3) == 0 { none } else { other })
      9..=15 => :pass_as_shown(relative, model.position(seed, picture), u8(rng.below(3)))
      16 | 17 => :pick(relative, model.position(seed, picture))
      else => :live(relative, model.random_life(edit rng))
    }

    walk.add(step, edit rng)
  }

  compare_with_model(walk.steps)
}

// One family, for the next two tests, which find every route by themselves.
fn set_up_customer(name: Str) -> Customer {
  family = start_family(name)
  (relative, relative_id) = family.add_relative("{name}-cousin")
  (leaver, leaver_id) = family.add_relative("{name}-leaver")
  (pony, porch) = (family.add_picture("{name} on a pony"), family.add_picture("{name}'s porch"))
  _ = family.put_pick(relative_id, family.add_picture("{name}'s dog"))
  aunt = family.add_person("{name}'s aunt")
  farm = family.add_place("{name}'s farm", family.add_place("{name}'s county"))
  for statement in [
    precedes(porch, pony),
    looks(pony, aunt, 6),
    shows(porch, aunt),
    born(aunt, 1950),
    same_occasion(pony, porch),
    taken_in(pony, [farm]),
    taken(porch, 1960, 1961),
  ] {
    _ = family.say(relative, statement)
  }

  _ = family.say(relative, kind("remark", pony).finish(), "{name} remembers")

  // The access test makes up a `to` of 1700, which only suits a stay that begins that early.
  _ = family.put_life(family.restorer, [(farm, 1700, 1990)], 1700, [aunt])
  _ = family.put_life(relative, [(farm, 1700, 1990), (farm, 1995, none)], 1700, [aunt])

  spare = log_in(name)
  Customer {
    people: [family.restorer, relative],
    refused: [
      (relative, "POST /families/:family/invitations"),
      (relative, "POST /families/:family/pictures"),
      (relative, "GET /families/:family/pictures/:picture/relatives"),
      (relative, "PUT /families/:family/places/:place"),
      (relative, "PUT DELETE /families/:family/members/:member/pick"),
    ],
    leavers: [
      (spare, spare.new_request("POST", "/logout", "")),
      (leaver, family.restorer.new_request("DELETE", "{family.path}/members/{leaver_id}", "")),
    ],
  }
}

test "each route keeps families apart" with scenarios {
  set_time_limit(5m)

  // One person may belong to several families, so a restorer may invite any account by its name.
  access_test.run(with_server, set_up_customer, [
    :shared_input("POST /families/:family/invitations", "name"),
  ])
}

test "no sequence of requests breaks a rule" (seed: request_search.Seed) with scenarios {
  set_time_limit(5m)
  request_search.run(with_server, seed, set_up_customer)
}

// A clue of each kind, for each of the ids that it has. That one is `theirs`, and any other `ours`.
fn clues_naming(ours: Subjects, theirs: Subjects) -> List<Text> {
  [
    taken(theirs.picture, 1950, 1960),
    precedes(theirs.picture, ours.other),
    precedes(ours.picture, theirs.other),
    same_occasion(theirs.picture, ours.other),
    same_occasion(ours.picture, theirs.other),
    looks(theirs.picture, ours.person, 6),
    looks(ours.picture, theirs.person, 6),
    shows(theirs.picture, ours.person),
    shows(ours.picture, theirs.person),
    born(theirs.person, 1950),
    taken_in(theirs.picture, [ours.place]),
    taken_in(ours.picture, [ours.place, theirs.place]),
    kind("remark", theirs.picture).finish(),
  ]
}

data Subjects { picture: Text, other: Text, person: Text, place: Text }

fn TestFamily.add_subjects(self, place: Str = "Cork", person: Str = "Rose") -> Subjects {
  Subjects {
    picture: @add_picture("A pony"),
    other: @add_picture("A porch"),
    person: @add_person(person),
    place: @add_place(place),
  }
}

// The access test can't try a `born` clue, since the one that it makes up has no years.
test "no kind of clue gets into another family, or names what's theirs" with scenarios {
  with_server(() => {
    (byrnes, olsens) = (start_family("rita"), start_family("olga"))
    (ours, theirs) = (byrnes.add_subjects(), olsens.add_subjects())
    (ann, _) = byrnes.add_relative("ann")
    _ = olsens.invite("ann")
    for statement in clues_naming(theirs, theirs) {
      for outsider in [byrnes.restorer, ann] {
        expect olsens.say(outsider, statement).status() == 404
      }
    }

    // Belonging to both families doesn't let her mix them.
    expect olsens.accept(ann).status() == 204
    for statement in clues_naming(ours, theirs) {
      expect byrnes.say(ann, statement).status() == 404
    }

    expect byrnes.put_life(ann, [(theirs.place, 1950, 1960)]).status() == 404
    expect byrnes.put_life(ann, [], knew: [theirs.person]).status() == 404
    for family in [byrnes, olsens] {
      expect ann.get("{family.path}/clues").int_at("clues.size") == 0
    }

    for statement in clues_naming(ours, ours) { expect byrnes.say(ann, statement).status() == 201 }
  })
}

// The outsiders are another family's restorer, someone who has only been invited, someone who has
// been removed, and a stranger.
test "an outsider can't tell what a family has stored" with scenarios {
  set_time_limit(5m)
  two_worlds.run(with_server, worlds => {
    (family, other, ivy) = (start_family("rita"), start_family("olga"), sign_up("ivy"))
    ((ann, ann_id), (lee, lee_id)) = (family.add_relative("ann"), family.add_relative("lee"))
    _ = family.invite("ivy")
    _ = family.remove(family.restorer, lee_id)
    _ = other.add_subjects()
    ours = family.add_subjects()
    _ = family.put_life(ann, [(ours.place, 1940, none)])
    outsiders = [other.restorer, ivy, lee, anonymous()]
    _ = worlds.secretly(ann, outsiders, () => {
      hidden = family.add_subjects("Paris", "Nora")
      _ = family.put_life(ann, [(hidden.place, 1950, 1960)], 1950, [hidden.person])
      family.pass(ann, ours.picture)
      _ = family.put_pick(ann_id, ours.other)
      _ = family.say(ann, born(hidden.person, 1950))
      _ = family.say(ann, shows(ours.picture, hidden.person))
      _ = family.say(ann, taken(hidden.picture, 1950, 1950))
      family.say(ann, taken(hidden.picture, 1960, 1960))
    })
  })
}

type LifeDifference = stays | knew

// Between the two worlds, Ann's life differs in one way. Bob and Cal try every route.
test "nothing that another relative is sent depends on a member's life" with scenarios {
  set_time_limit(5m)
  difference = each(LifeDifference.all)
  two_worlds.run(with_server, worlds => {
    byrnes = start_byrnes()
    Byrnes { family, ann, bob, cork, nora, rose, .. } = byrnes
    cal = family.add_relative("cal").0
    _ = family.put_life(cal, [(cork, 1950, none)], knew: [nora])
    _ = family.tell(bob, shows(family.add_dated(1950, 1959, [cork]), nora))
    _ = byrnes.add_nora_in_cork()
    _ = worlds.secretly(ann, [bob, cal], () => match difference {
      :stays => family.put_life(ann, [(cork, 1945, 1956)], 1945, [nora])
      :knew => byrnes.ann_knew([rose])
    })
  })
}

test "a stranger's canceled invitation doesn't cost a relative the reply to a retry"
    with scenarios {
  with_server(() => {
    (byrnes, olsens) = (start_family("rita"), start_family("olga"))
    ((ann, ann_id), pony) = (byrnes.add_relative("ann"), byrnes.add_picture("A pony"))
    send = ann.with_header("idempotency-key", "k")
    first = byrnes.say(send, taken(pony, 1950, 1960))

    _ = olsens.invite("ann")
    expect olsens.remove(olsens.restorer, ann_id).status() == 204
    expect byrnes.say(send, taken(pony, 1950, 1960)).body == first.body
  })
}

// What can happen to Ann from outside her family, as long as she accepts no invitation. Olga runs
// the other family, and also tries each step on Ann's.
type Meddling = invite | uninvite | decline | add_person | withdraw_clue | start_family

// Each kind of write that a relative can make, with a key, and then each of their lists.
fn TestFamily.replies_to(self, relative: TestClient, ours: Subjects, clue: Str) -> List<Text> {
  keyed = List.filled_by(7, n => relative.with_header("idempotency-key", "key-{n}"))
  writes: List<Reply> = [
    @accept(keyed[0]),
    keyed[1].post("{@path}/people", named("Joe")),
    keyed[2].post("{@path}/places", named("Paris")),
    @put_life(keyed[3], [(ours.place, 1940, none)]),
    @say(keyed[4], taken(ours.picture, 1950, 1960)),
    @post_pass(keyed[5], ours.other),
    keyed[6].delete("{@path}/clues/{clue}"),
  ]

  lists = ["members", "people", "places", "life", "pictures", "clues", "contradictions", "asks"]
  (writes + lists.map(list => relative.get("{@path}/{list}"))).map(
    reply => "{reply.status()} {reply.body}"
  )
}

test "nothing that's done outside her family changes what a relative is sent, even on a retry" (
  steps: List<Meddling>,
) with scenarios {
  set_time_limit(2m)
  with_server(() => {
    (byrnes, olsens) = (start_family("rita"), start_family("olga"))
    ((ann, ann_id), ours, olga) =
      (byrnes.add_relative("ann"), byrnes.add_subjects(), olsens.restorer)
    mistake = byrnes.say(ann, born(ours.person, 1900)).text_at("clue.id")
    kept = byrnes.say(ann, born(ours.person, 1950)).text_at("clue.id")
    first = byrnes.replies_to(ann, ours, mistake)
    expect first.all(reply => reply.starts_with("20"))

    for step in steps.first_items(12) {
      for path in [byrnes.path, olsens.path] {
        _ = match step {
          :invite => olga.post("{path}/invitations", named("ann"))
          :uninvite => olga.delete("{path}/members/{ann_id}")
          :decline => olsens.remove(ann, ann_id)
          :add_person => olga.post("{path}/people", named("Joe"))
          :withdraw_clue => olga.delete("{path}/clues/{kept}")
          :start_family =>
            olga.with_header("idempotency-key", "key-1").post("/families", named("B"))
        }
      }

      expect byrnes.replies_to(ann, ours, mistake) == first
    }
  })
}

test "someone who has left or been removed isn't sent a family's replies again" with scenarios {
  with_server(() => {
    family = start_family("rita")
    ((ann, ann_id), pony) = (family.add_relative("ann"), family.add_picture("A pony"))
    send = ann.with_header("idempotency-key", "k")
    expect family.say(send, taken(pony, 1950, 1960)).status() == 201
    expect family.remove(each(ann, family.restorer), ann_id).status() == 204
    expect family.say(send, taken(pony, 1950, 1960)).text_at("error") == "already_done"
  })
}
