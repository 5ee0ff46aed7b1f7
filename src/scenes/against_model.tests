// Compares the service with the slow model in model.tests, after every step.
import json
import random
import server/scenarios { Reply, TestClient }
import /src/main { with_server }
import /src/model { Fact, Member, Model, Place, Position, Roll }
import ./helpers/replies {
  AskReply, NameReply, PersonReply, PictureReply, PlaceReply, RelativeReply, SpanReply, refusal_in,
}
import ./helpers/statements { kind, same_occasion, shows, taken_in }
import ./helpers/test_family { TestFamily, start_family }

// The family that model.tests describes. Each list is in the model's order.
data SmallFamily {
  family: TestFamily,
  members: List<TestClient>,
  member_ids: List<Text>,
  pictures: List<Text>,
  people: List<Text>,
  places: List<Text>,
}

fn small_family() -> SmallFamily {
  family = start_family("rita")
  members = [(copy family.restorer, family.restorer_id())]
    + Member.all[1..].map(member => family.add_relative(member.name))
  ireland = family.add_place("ireland")
  SmallFamily {
    family,
    members: members.map(member => member.0),
    member_ids: members.map(member => member.1),
    pictures: List.filled_by(9, i => family.add_picture("Picture {i}")),
    people: List.filled_by(9, i => family.add_person("Person {i}")),
    places: [
      ireland,
      family.add_place("cork", ireland),
      family.add_place("dublin", ireland),
      family.add_place("france"),
    ],
  }
}

fn SmallFamily.get(self, path: Str, member: Member = :ann) -> Reply {
  @members[Int(member)].get("{@family.path}/{path}")
}

// Finishes a statement with those of the numbers that are given.
fn with_numbers(take statement: json.Writer, numbers: [(Str, Int?)]) -> Text {
  var written = statement
  for (name, number) in numbers { written = written.put(name, number else continue) }
  written.finish()
}

fn SmallFamily.say(self, author: Member, roll: Roll, fact: Fact) -> Reply {
  pictures = List.filled_by(3, picture => copy @pictures[model.position(roll, picture)])
  people = @people[roll * 3..]
  @family.say(@members[Int(author)], match fact {
    :taken(picture, from, to) =>
      with_numbers(kind("taken", pictures[picture]), [("from", from), ("to", to)])
    :born(person, from, to) => with_numbers(
      json.object().put("kind", "born").put("person", people[Int(person)]),
      [("from", from.map(n => person.first_year + n)), ("to", to.map(n => person.first_year + n))],
    )
    :before(first, second, at_least, at_most) => with_numbers(
      kind("before", pictures[first]).put("other", pictures[second]),
      [("at_least", at_least), ("at_most", at_most)],
    )
    :same_occasion(first, second) => same_occasion(pictures[first], pictures[second])
    :age(picture, person, about, give_or_take) => with_numbers(
      kind("age", pictures[picture]).put("person", people[Int(person)]),
      [("about", about), ("give_or_take", give_or_take)],
    )
    :shows(picture, person) => shows(pictures[picture], people[Int(person)])
    :place(picture, a, b) => taken_in(pictures[picture], [@places[Int(a)], @places[Int(b)]])
    :remark(picture) => kind("remark", pictures[picture]).finish()
  })
}

// Checks that each disputed clue is shown beside accepted ones that really contradict it, and
// returns the pictures that they name.
fn SmallFamily.check_contradictions(self, expected: Model) -> Set<Position> {
  shown = @get("contradictions?limit=100")
  disputed = expected.entries.filter(entry => not entry.is_accepted)
  expect shown.int_at("contradictions.size") == disputed.size
  var contested = Set<Position>()
  for i, entry in disputed {
    expect shown.text_at("contradictions.{i}.disputed.id") == entry.id
    var facts: List<Fact> = [entry.fact]
    contested.extend(entry.pictures())
    for j in 0..shown.int_at("contradictions.{i}.contradicts.size") {
      id = shown.text_at("contradictions.{i}.contradicts.{j}.id")
      opponent = expected.entries.first_where(other => other.id == id) else panic("no such clue")
      expect opponent.is_accepted and opponent.roll == entry.roll
      facts.push(opponent.fact)
      contested.extend(opponent.pictures())
    }

    expect not model.can_all_be_true(facts, expected.geography)
  }

  contested
}

fn SpanReply.years(self) -> Set<Int> {
  Set.of(List.filled_by(@latest - @earliest + 1, i => @earliest + i))
}

fn share(millionths: Int) -> F64 { F64(millionths) / 1_000_000.0 }

// A picture has the version that it had whenever it looked the same, and otherwise another.
fn check_version(picture: Position, version: Str, edit expected: Model) {
  sight = expected.sight(picture)
  expect version.char_count() <= 100
  for earlier in expected.showings_of(picture) {
    expect (earlier.version == version) == (earlier.sight == sight)
  }

  expected.showings.push_unique(model.Showing { picture, sight, version })
}

fn SmallFamily.check(self, edit expected: Model) {
  contested = @check_contradictions(expected)
  people = json.decode<List<PersonReply>>(@get("people").json_at("people"))
  expect people.map(person => person.born.years()) == expected.rolls.flat_map(roll => roll.births)

  pictures = json.decode<List<PictureReply>>(@get("pictures").json_at("pictures"))
  expect pictures.map(picture => picture.id) == @pictures
  for picture, shown in pictures {
    possible = expected.possible(picture)
    expect shown.years.years() == possible.years and shown.is_contested == contested.has(picture)
    expect shown.places
      == possible.places(expected.geography).map(places => places.map(place => PlaceReply {
        id: @places[Int(place)],
        name: expected.geography.outward_from(place).map(outer => outer.name).join(", "),
        within: expected.geography.within[Int(place)].map(outer => copy @places[Int(outer)]),
      }))

    expect shown.people == expected.people_in(picture)
      .map(who => NameReply { id: @people[who], name: "Person {who}" })
    check_version(picture, shown.version, edit expected)
  }

  for id in @people {
    expect json.decode<List<PictureReply>>(@get("pictures?person={id}").json_at("pictures"))
      == pictures.filter(shown => shown.people.any(person => person.id == id))
  }

  asks = Member.all.map(member => expected.asks(member, contested))
  for member in Member.all {
    expect json.decode<List<AskReply>>(@get("asks", member).json_at("asks"))
      == asks[Int(member)].map(((picture, chance)) => AskReply {
        picture: pictures[picture],
        is_picked: chance.is_picked,
        is_familiar: chance.is_familiar,
        likelihood: share(chance.likelihood),
      })
  }

  for picture, id in @pictures {
    reply = @get("pictures/{id}/relatives", :rita)
    shown = json.decode<List<RelativeReply>>(reply.json_at("relatives"))
    expect shown.map(one => (not one.is_picked, not one.is_familiar, -one.likelihood)).is_sorted()
    expect shown.sorted_by(relative => relative.name[..])
      == Member.all.sorted_by(member => member.name).filter_map(member => {
        chance = try expected.chance(member, picture, contested)
        RelativeReply {
          id: @member_ids[Int(member)],
          name: member.name,
          is_picked: chance.is_picked,
          is_familiar: chance.is_familiar,
          likelihood: share(chance.likelihood),
          is_asked: asks[Int(member)].has((picture, chance)),
        }
      })
  }
}

type Step =
  | say(Member, Roll, Fact)
  | withdraw(u8)
  | pass(Member, Position)
  | pass_as_shown(Member, Position, u8)
  | live(Member, model.Life)
  | leave_and_return(Member)
  | move(Place, within: Place?)
  | pick(Member, Position)
  | unpick(Member)

fn SmallFamily.move(self, place: Place, within: Place?, edit expected: Model) {
  reply =
    @family.correct(@places[Int(place)], place.name, within.map(outer => @places[Int(outer)][..]))
  if expected.geography.is_all_in(within, place) {
    expect reply.status() == 422
    return
  }

  var geography = copy expected.geography
  geography.within[Int(place)] = within
  if expected.move_to(geography) {
    expect reply.status() == 200
    return
  }

  expect refusal_in(reply) == "409 contradiction"
  shown = List.filled_by(reply.int_at("clues.size"), i => {
    expected.entries.first_where(entry => entry.id == reply.text_at("clues.{i}.id"))
      else panic("no such clue")
  })

  expect shown.all(entry => entry.is_accepted and entry.roll == shown[0].roll)
  facts = shown.map(entry => entry.fact)
  expect not model.can_all_be_true(facts, geography)
  for at in 0..facts.size {
    expect model.can_all_be_true(facts[..at] + facts[at + 1..], geography)
  }
}

fn SmallFamily.take_step(self, step: Step, edit expected: Model) {
  family = @family
  match step {
    :say(author, roll, fact) if not fact.makes_sense() =>
      expect @say(author, roll, fact).status() == 400
    :say(author, roll, fact) => {
      reply = @say(author, roll, fact)
      narrowed = expected.add(reply.text_at("clue.id"), author, roll, fact)
      expect reply.json_at("narrowed")
        == json.encode(narrowed.map(picture => copy @pictures[picture]))
    }
    :withdraw(choice) => {
      kept = 3 * model.bounds.size
      if expected.entries.size == kept { return }
      index = kept + choice % (expected.entries.size - kept)
      family.withdraw(family.restorer, expected.entries[index].id)
      expected.withdraw(index)
    }
    :pass(member, picture) => {
      family.pass(@members[Int(member)], @pictures[picture])
      expected.pass(member, picture)
    }
    :pass_as_shown(member, picture, choice) => {
      showings = expected.showings_of(picture)
      shown = showings[showings.size - 1 - choice % showings.size]
      reply = family.post_pass(@members[Int(member)], @pictures[picture], shown.version)
      expect reply.status() == if expected.pass_as_shown(member, shown) { 204 } else { 409 }
    }
    :live(member, life) => {
      stays = life.stays.map(
        stay => (
          @places[Int(stay.place)][..],
          Int(stay.from),
          stay.years.map(years => stay.from + years),
        )
      )
      knew = life.knew.map(who => copy @people[who])
      expect family.put_life(@members[Int(member)], stays, life.born, knew).status() == 200
      expected.lives[Int(member)] = life
    }
    :move(place, within) => @move(place, within, edit expected)
    :pick(member, picture) => {
      reply = family.put_pick(@member_ids[Int(member)], @pictures[picture])
      expect reply.status() == if expected.pick(member, picture) { 204 } else { 409 }
    }
    :unpick(member) => {
      expect family.restorer.delete(family.pick_path(@member_ids[Int(member)])).status() == 204
      _ = expected.picks.swap_remove(member)
    }
    :leave_and_return(:rita) => {}
    :leave_and_return(member) => {
      client = @members[Int(member)]
      expect family.remove(client, @member_ids[Int(member)]).status() == 204
      _ = family.bring_in(client)
      expected.lives[Int(member)] = model.Life {}
      _ = expected.picks.swap_remove(member)
    }
  }
}

fn compare_with_model(steps: [Step]) {
  with_server(() => {
    small = small_family()
    var expected = Model {}
    for roll in 0..3 {
      for fact in model.bounds {
        _ = expected.add(small.say(:rita, roll, fact).text_at("clue.id"), :rita, roll, fact)
      }
    }

    life = model.Life {
      stays: [model.Stay { place: :cork, from: 1952, years: 1 }],
      knew: [0, 2, 4],
    }

    small.take_step(:live(:ann, life), edit expected)
    small.check(edit expected)
    for step in steps {
      small.take_step(step, edit expected)
      small.check(edit expected)
    }
  })
}

test "the service agrees with a model that tries every year and place" (steps: List<Step>)
    with scenarios {
  set_time_limit(5m)
  compare_with_model(steps.first_items(40))
}

// A generated scene gets only a few short runs, which seldom build a chain of clues. A walk is
// long, and keeps few enough clues standing that a new one often fits.
data Walk { most_clues: Int, clues: Int = 0, steps: List<Step> = [] }

// If the step gives one clue too many, then a random one is withdrawn after it.
fn Walk.add(edit self, step: Step, edit rng: random.Rng) {
  @steps.push(step)
  if step is :say(_, _, fact) and fact.makes_sense() { @clues += 1 }
  if @clues > @most_clues {
    @steps.push(:withdraw(u8(rng.below(256))))
    @clues -= 1
  }
}

// Most of these clues are Rita's and about one roll, so that chains form and the others still have
// pictures to be asked.
test "the service agrees with the model over a long walk" with scenarios {
  set_time_limit(5m)
  seed = each(0, 1, 2)
  var rng = random.new(seed), walk = Walk { most_clues: 12 }
  for _ in 0..200 {
    author: Member = if rng.below(4) == 0 { Member.all[rng.below(4)] } else { :rita }
    roll = if rng.below(3) == 0 { rng.below(3) } else { seed }
    fact = model.random_fact(edit rng)
    walk.add(:say(author, roll, fact), edit rng)

    relative = Member.all[1 + rng.below(3)]
    match rng.below(40) {
      0..=9 => walk.add(:pass(relative, rng.below(9)), edit rng)
      10..=15 => walk.add(:live(relative, model.random_life(edit rng)), edit rng)
      16 => walk.add(:leave_and_return(relative), edit rng)
      else => {}
    }
  }

  compare_with_model(walk.steps)
}

// Here most clues are about places, which keep moving, and the relatives pass on their pictures.
test "the service agrees with the model over a long walk of corrections" with scenarios {
  set_time_limit(5m)
  seed = each(0, 1, 2)
  var rng = random.new(seed), walk = Walk { most_clues: 8 }
  for _ in 0..250 {
    (relative, picture) = (Member.all[1 + rng.below(3)], rng.below(3))
    (place, other) = (Place.all[rng.below(4)], Place.all[rng.below(4)])
    step: Step = match rng.below(20) {
      0..=3 => :say(:rita, seed, :place(picture, place, other))
      4 => :say(:rita, seed, :same_occasion(picture, (picture + 1) % 3))
      5 => :say(:rita, seed, :taken(picture, 1952, 1952))
      6..=10 => :move(place, other)
      11..=13 => :move(place, none)
      14..=18 => :pass(relative, model.position(seed, picture))
      else => :live(relative, model.random_life(edit rng))
    }

    walk.add(step, edit rng)
  }

  compare_with_model(walk.steps)
}

// Here most clues name people, so the pictures stay loosely dated, and who is in them decides.
test "the service agrees with the model over a long walk of faces" with scenarios {
  set_time_limit(5m)
  seed = each(0, 1, 2)
  var rng = random.new(seed), walk = Walk { most_clues: 16 }
  for _ in 0..250 {
    (relative, picture) = (Member.all[1 + rng.below(3)], rng.below(3))
    roll = if rng.below(2) == 0 { rng.below(3) } else { seed }
    step: Step = match rng.below(20) {
      0..=8 => :say(:rita, roll, :shows(picture, model.Person.all[rng.below(3)]))
      9 | 10 => :say(Member.all[rng.below(4)], roll, model.random_fact(edit rng))
      11..=15 => :pass(relative, model.position(roll, picture))
      else => :live(relative, model.random_life(edit rng))
    }

    walk.add(step, edit rng)
  }

  compare_with_model(walk.steps)
}

// Here picks keep coming, mostly from one roll, so that they meet answers, withdrawals and moves.
test "the service agrees with the model over a long walk of picks" with scenarios {
  set_time_limit(5m)
  seed = each(0, 1, 2)
  var rng = random.new(seed), walk = Walk { most_clues: 4 }
  for _ in 0..250 {
    (member, roll) = (Member.all[rng.below(4)], if rng.below(4) == 0 { rng.below(3) } else { seed })
    picture = model.position(roll, rng.below(3))
    step: Step = match rng.below(24) {
      0..=7 => :pick(member, picture)
      8 => :unpick(member)
      9..=12 => :say(:rita, roll, model.random_fact(edit rng))
      13..=15 => :say(member, roll, model.random_fact(edit rng))
      16..=19 => :pass(member, picture)
      20 | 21 => :live(member, model.random_life(edit rng))
      22 => :move(:cork, Place.all[rng.below(4)])
      else => :leave_and_return(member)
    }

    walk.add(step, edit rng)
  }

  compare_with_model(walk.steps)
}

// Here relatives answer from lists that they fetched a while ago, as the pictures keep changing.
test "the service agrees with the model over a long walk of late answers" with scenarios {
  set_time_limit(5m)
  seed = each(0, 1, 2)
  var rng = random.new(seed), walk = Walk { most_clues: 4 }
  for _ in 0..200 {
    (relative, picture) = (Member.all[1 + rng.below(3)], rng.below(3))
    (place, other) = (Place.all[rng.below(4)], Place.all[rng.below(4)])
    step: Step = match rng.below(20) {
      0..=2 => :say(:rita, seed, model.random_fact(edit rng))
      3 | 4 => :say(:rita, seed, :shows(picture, model.Person.all[rng.below(3)]))
      5 | 6 => :say(:rita, seed, :place(picture, place, other))
      7 | 8 => :move(place, if rng.below(3) == 0 { none } else { other })
      9..=15 => :pass_as_shown(relative, model.position(seed, picture), u8(rng.below(3)))
      16 | 17 => :pick(relative, model.position(seed, picture))
      else => :live(relative, model.random_life(edit rng))
    }

    walk.add(step, edit rng)
  }

  compare_with_model(walk.steps)
}
