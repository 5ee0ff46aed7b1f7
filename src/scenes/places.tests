// Adding places, and the names that they're listed under.
import random
import server/scenarios
import /src/main { with_server }
import ./helpers/clients { named }
import ./helpers/replies { refusal_in }
import ./helpers/statements { taken_in }
import ./helpers/test_family { TestFamily, start_family }

test "a family lists each place once, inside the one around it" with scenarios {
  with_server(() => {
    family = start_family("rita")
    (france, texas) = (family.add_place("France"), family.add_place("Texas"))
    expect family.post_place("Paris", france).text_at("name") == "Paris, France"
    added = family.post_place("Paris", texas)
    expect added.status() == 201 and added.text_at("within") == texas
    expect family.post_place(" PARIS ", france).status() == 409
    expect family.post_place("Cork", "nowhere").status() == 404
    expect family.restorer.get("{family.path}/places").int_at("places.size") == 4

    var inner = copy france
    for _ in 0..5 { inner = family.add_place("Room", inner) }
    expect family.post_place("Cupboard", inner).status() == 409
  })
}

test "at 2,000 places no more can be added, but one can still be corrected" with scenarios {
  set_time_limit(2m)
  with_server(() => {
    family = start_family("rita")
    towns = List.filled_by(2_000, i => family.add_place("Town {i}"))
    for name in ["Cork", "Town 1"] { expect refusal_in(family.post_place(name)) == "409 quota" }
    expect refusal_in(family.post_place("Cork, Ireland")) == "422 comma"

    moved = family.correct(towns[1_999], "Cork", towns[0])
    expect moved.status() == 200 and moved.text_at("name") == "Cork, Town 0"
  })
}

test "a place that's sent back under its full name is refused, and stays where it is"
    with scenarios {
  with_server(() => {
    family = start_family("rita")
    (rita, ann, bob) = (family.restorer, family.add_relative("ann").0, family.add_relative("bob").0)
    (places, ireland) = ("{family.path}/places", family.add_place("Ireland"))
    cork = family.add_place("Cork", ireland)
    listed = rita.get(places)
    for (reply, expected) in [
      (family.correct(cork, "Cork, Ireland"), "422 comma"),
      (family.correct(cork, "Cork, Ireland", ireland), "422 comma"),
      (ann.put("{places}/{cork}", named("Cork, Ireland")), "403 not_allowed"),
      (ann.post(places, named("Dublin, Ireland")), "422 comma"),
    ] {
      expect refusal_in(reply) == expected
    }

    expect family.correct(cork, "Cork, Ireland").text_at("message").contains("`within`")
    expect rita.get(places).body == listed.body
    expect family.place_names("places") == ["Ireland", "Cork, Ireland"]
    expect listed.json_at("places.0.within") == "null"
    expect listed.text_at("places.1.within") == ireland

    picture = family.add_dated(1955, 1958, [ireland])
    expect family.say(bob, taken_in(picture, [cork])).text_at("clue.status") == "accepted"
    shown = rita.get("{family.path}/pictures/{picture}")
    expect shown.int_at("places.size") == 1 and shown.text_at("places.0.within") == ireland
  })
}

// Adds or corrects any place, within any other or none, under a name of its own or a listed one.
fn TestFamily.write_any_place(self, edit rng: random.Rng) {
  listed = @places()
  (place, outer) = (listed[rng.below(listed.size)], listed[rng.below(listed.size)])
  names: List<Text> = ["Cork", "Munster", place.name, "Kerry, {outer.name}"]
  name = names[rng.below(names.size)]
  within: Str? = if rng.below(2) == 0 { outer.id } else { none }
  reply = if rng.below(3) == 0 {
    @post_place(name, within)
  } else {
    @correct(place.id, name, within)
  }

  expect reply.status() < 500
  if reply.status() >= 400 { expect @places() == listed }
}

// Whether the clues take the first place to be inside the second.
fn TestFamily.is_inside(self, inner: Str, outer: Str) -> Bool {
  picture = @add_dated(1955, 1958, [inner, outer])
  shown = @restorer.get("{@path}/pictures/{picture}")
  inner != outer and shown.int_at("places.size") == 1 and shown.text_at("places.0.id") == outer
}

test "whatever is added or corrected, the list of places says where each one is" with scenarios {
  var rng = random.new(each(0..12))
  with_server(() => {
    family = start_family("rita")
    _ = family.add_place("Cork", family.add_place("Ireland"))
    for _ in 0..20 { family.write_any_place(edit rng) }

    listed = family.places()
    for place in listed {
      around = listed.filter(outer => family.is_inside(place.id, outer.id))
      expect listed.filter(outer => place.name.ends_with(", {outer.name}")) == around
      expect place.within == around.max_by(outer => outer.name.size)?.id
    }
  })
}
