// These tests break each rule in `State.rules` on purpose, which the routes never do.
import ./atlas
import ./setting { Setting }
import ./timeline

fn seat(edit state: State, member: Str, role: Role) {
  state.seats.put(("byrne", member), Private("byrne", Seat { name: member, role }))
}

fn add_picture(edit state: State, id: Str, posted_in: Year) {
  state.pictures.put(("byrne", id), Private("byrne", Picture { description: "A pony", posted_in }))
}

fn add_person(edit state: State, id: Str, added_in: Year) {
  state.people.put(("byrne", id), Private("byrne", Person { name: "Rose", added_in }))
}

fn add_clue(edit state: State, id: Str, author: Str, standing: Standing) {
  says: Statement = :remark(clue.Remark { picture: "pony" })
  row = Clue { author, author_name: author, says, comment: "", standing }
  state.clues.put(("byrne", id), Private("byrne", row))
}

fn add_life(edit state: State, member: Str) {
  state.lives.put(("byrne", member), Private("byrne", Life { stays: [] }))
}

fn add_pass(edit state: State, member: Str) {
  seen = Setting { years: timeline.Span { earliest: 1826, latest: 2027 }, places: none }
  pass = Pass { setting: seen, people: Frozen.of(Set.of(["rose"])) }
  state.passes.put(("byrne", member, "pony", "1"), Private("byrne", pass))
}

fn add_pick(edit state: State, member: Str, picture: Str = "pony") {
  state.picks.put(("byrne", member), Private("byrne", Pick { picture }))
}

// Rita restores the Byrnes' pictures. Ann and Cal are relatives, and Ivy has been invited.
fn byrnes() -> State {
  var state = State {}
  state.families.put("byrne", Private("byrne", Family { name: "Byrne" }))
  seat(edit state, "rita", :restorer)
  seat(edit state, "ann", :relative)
  seat(edit state, "cal", :relative)
  seat(edit state, "ivy", :invited)
  add_picture(edit state, "pony", 2027)
  add_person(edit state, "rose", 2027)
  add_clue(edit state, "anns", "ann", :accepted)
  state.places.put(("byrne", "ireland"), Private("byrne", Place {
    full_name: "Ireland",
    area: atlas.ireland,
  }))

  add_life(edit state, "cal")
  add_pass(edit state, "cal")
  state
}

fn is_allowed(user_id: Str, make_edit: fn(edit State)) -> Bool {
  broken_rule(byrnes(), user_id, make_edit) is none
}

fn broken_rule(before: State, user_id: Str, make_edit: fn(edit State)) -> Text? {
  var after = copy before, tx = saved_state.fake_tx(user_id, Moment.epoch())
  make_edit(edit after)
  saved_state.run_rules(before, after, edit tx)
  tx.broken_rule.map(failure => "{failure}")
}

test "a family is never replaced" {
  expect not is_allowed("rita", state => state.families.remove("byrne"))
}

test "a relative joins by accepting the restorer's invitation" {
  expect is_allowed("rita", state => seat(edit state, "bob", :invited))
  expect is_allowed("ivy", state => seat(edit state, "ivy", :relative))
  expect not is_allowed("ann", state => seat(edit state, "bob", :invited))
  expect not is_allowed("rita", state => seat(edit state, "ivy", :relative))
  expect not is_allowed("bob", state => seat(edit state, "bob", each(Role.all)))
  expect not is_allowed("ivy", state => state.seats.remove(("byrne", "ann")))
  expect not is_allowed("rita", state => state.seats.remove(("byrne", "rita")))
}

test "the restorer adds pictures, and nobody changes them" {
  expect is_allowed("rita", state => add_picture(edit state, "porch", 2027))
  expect not is_allowed("ann", state => add_picture(edit state, "porch", 2027))
  expect not is_allowed("rita", state => add_picture(edit state, "pony", 2000))
}

test "members add people, and nobody changes them" {
  expect is_allowed("ann", state => add_person(edit state, "joe", 2027))
  expect not is_allowed(each("ivy", "bob"), state => add_person(edit state, "joe", 2027))
  expect not is_allowed("rita", state => state.people.remove(("byrne", "rose")))
}

test "a clue is its author's, and nobody rewrites it" {
  expect is_allowed("ann", state => add_clue(edit state, "new", "ann", :accepted))
  expect not is_allowed("rita", state => add_clue(edit state, "new", "ann", :accepted))
  expect not is_allowed("ivy", state => add_clue(edit state, "new", "ivy", :accepted))
  expect not is_allowed("rita", state => add_clue(edit state, "anns", "rita", :accepted))
  expect not is_allowed("ann", state => add_clue(edit state, "anns", "ann", :disputed(["other"])))
}

test "nobody takes another member's name" {
  says: Statement = :remark(clue.Remark { picture: "pony" })
  forged = Clue { author: "cal", author_name: "ann", says, comment: "", standing: :accepted }
  expect not is_allowed("cal", state => state.clues.put(("byrne", "new"), Private("byrne", forged)))
  renamed = Private("byrne", Seat { name: "ann", role: :relative })
  expect not is_allowed("ivy", state => state.seats.put(("byrne", "ivy"), renamed))
}

test "only its author or the restorer withdraws a clue" {
  expect is_allowed(each("ann", "rita"), state => state.clues.remove(("byrne", "anns")))
  expect not is_allowed(each("cal", "ivy", "bob"), state => state.clues.remove(("byrne", "anns")))
}

test "members add places, and only the restorer corrects them" {
  cork = Private("byrne", Place { full_name: "Cork", area: atlas.cork })
  expect is_allowed("ann", state => state.places.insert(("byrne", "cork"), cork))
  expect not is_allowed("ivy", state => state.places.insert(("byrne", "cork"), cork))
  expect not is_allowed("rita", state => state.places.put(("byrne", "ireland"), cork))
  expect not is_allowed("rita", state => state.places.remove(("byrne", "ireland")))
  eire = Private("byrne", Place { full_name: "Eire", area: atlas.ireland })
  expect is_allowed("rita", state => state.places.put(("byrne", "ireland"), eire))
  expect not is_allowed(each("ann", "ivy"), state => state.places.put(("byrne", "ireland"), eire))
}

test "a member records only their own life" {
  expect is_allowed("ann", state => add_life(edit state, "ann"))
  expect not is_allowed("rita", state => add_life(edit state, "ann"))
  expect not is_allowed("ivy", state => add_life(edit state, "ivy"))
  expect not is_allowed("rita", state => state.lives.remove(("byrne", "cal")))
}

test "a member's life isn't kept once they've left" {
  expect not is_allowed("rita", state => state.seats.remove(("byrne", "cal")))
  expect is_allowed("rita", state => {
    state.seats.remove(("byrne", "cal"))
    state.lives.remove(("byrne", "cal"))
  })
}

test "a member passes on a picture for themselves, and that's never forgotten" {
  expect is_allowed("ann", state => add_pass(edit state, "ann"))
  expect not is_allowed("rita", state => add_pass(edit state, "ann"))
  expect not is_allowed("ivy", state => add_pass(edit state, "ivy"))
  expect not is_allowed("cal", state => state.passes.remove(("byrne", "cal", "pony", "1")))
}

fn byrnes_with_pick() -> State {
  var state = byrnes()
  add_picture(edit state, "porch", 2027)
  add_pick(edit state, "ann")
  state
}

test "only the restorer picks one of the family's pictures for a member" {
  expect is_allowed("rita", state => add_pick(edit state, each("ann", "rita")))
  expect not is_allowed(each("ann", "cal", "ivy", "bob"), state => add_pick(edit state, "ann"))
  expect not is_allowed("rita", state => add_pick(edit state, each("ivy", "bob")))
  expect not is_allowed("rita", state => add_pick(edit state, "ann", "rose"))
}

test "a member can't change their pick, or end another's" {
  before = byrnes_with_pick()
  expect broken_rule(before, "rita", state => add_pick(edit state, "ann", "porch")) is none
  expect broken_rule(before, "ann", state => add_pick(edit state, "ann", "porch")) is not none
  expect broken_rule(before, "rita", state => state.picks.remove(("byrne", "ann"))) is none
  expect broken_rule(before, "cal", state => state.picks.remove(("byrne", "ann"))) is not none
}

test "a member's pick ends when they leave" {
  (before, user_id) = (byrnes_with_pick(), each("ann", "rita"))
  expect broken_rule(before, user_id, state => state.seats.remove(("byrne", "ann")))
    == "a member's pick ends when they leave"
  expect broken_rule(before, user_id, state => {
    state.seats.remove(("byrne", "ann"))
    state.picks.remove(("byrne", "ann"))
  }) is none
}

fn answer(edit state: State, member: Str, by_clue: Bool) {
  if by_clue {
    add_clue(edit state, "new", member, :accepted)
  } else {
    add_pass(edit state, member)
  }
}

test "a pick ends when its member answers it" {
  (before, by_clue) = (byrnes_with_pick(), each(true, false))
  expect broken_rule(before, "rita", state => answer(edit state, "rita", by_clue)) is none
  expect broken_rule(before, "ann", state => answer(edit state, "ann", by_clue))
    == "a pick ends when its member answers it"
  expect broken_rule(before, "ann", state => {
    answer(edit state, "ann", by_clue)
    state.picks.remove(("byrne", "ann"))
  }) is none
}

fn put_clue(edit state: State, id: Str, says: Statement, standing: Standing = :accepted) {
  row = Clue { author: "ann", author_name: "ann", says, comment: "", standing }
  state.clues.put(("byrne", id), Private("byrne", row))
}

fn taken(picture: Str, year: Year) -> Statement {
  :taken(clue.Taken { picture, from: year, to: year })
}

fn taken_in(picture: Str, place: Str) -> Statement {
  :place(clue.TakenAt { picture, one_of: [place] })
}

test "a clue names only its family's pictures, people and places" {
  says: Statement = each(
    taken("porch", 1950),
    taken("rose", 1950),
    taken_in("pony", "france"),
    Statement.born(clue.Born { person: "pony", from: 1950 }),
  )

  expect broken_rule(byrnes(), "ann", state => put_clue(edit state, "new", says))
    == "a clue names only its family's pictures, people and places"
}

// The pony is from Ireland in 1950, which keeps out a clue that says 1960. The porch is from
// France.
fn byrnes_in_dispute() -> State {
  var state = byrnes()
  add_picture(edit state, "porch", 2027)
  state.places.put(("byrne", "france"), Private("byrne", Place {
    full_name: "France",
    area: atlas.france,
  }))

  put_clue(edit state, "1950", taken("pony", 1950))
  put_clue(edit state, "1960", taken("pony", 1960), :disputed(["1950"]))
  put_clue(edit state, "ireland", taken_in("pony", "ireland"))
  put_clue(edit state, "france", taken_in("porch", "france"))
  state
}

fn broken_by_ann(make_edit: fn(edit State)) -> Text? {
  broken_rule(byrnes_in_dispute(), "ann", make_edit)
}

test "a family's accepted clues agree" {
  expect broken_by_ann(state => put_clue(edit state, "new", taken("porch", 1960))) is none
  (id, says) = each(
    ("new", taken("pony", 1951)),
    ("new", taken("porch", 2028)),
    ("new", taken_in("pony", "france")),
    ("new", Statement.same_occasion(clue.SameOccasion { picture: "pony", other: "porch" })),
    ("1960", taken("pony", 1960)),
  )

  expect broken_by_ann(state => put_clue(edit state, id, says)) == "a family's accepted clues agree"
}

fn put_cork(edit state: State, area: Area) {
  state.places.put(("byrne", "cork"), Private("byrne", Place { full_name: "Cork", area }))
}

test "a family's accepted clues still agree after a move" {
  var before = byrnes_in_dispute()
  put_cork(edit before, atlas.cork)
  expect broken_rule(before, "rita", state => put_cork(edit state, atlas.france.inner(4))) is none
  put_clue(edit before, "cork", taken_in("pony", "cork"))
  expect broken_rule(before, "rita", state => put_cork(edit state, atlas.france.inner(4)))
    == "a family's accepted clues agree"
}

test "a dispute names accepted clues that still stand" {
  rule = "a dispute names accepted clues that still stand"
  late = taken("pony", 1970)
  expect broken_by_ann(state => put_clue(edit state, "new", late, :disputed(["1950"]))) is none
  against = each<List<Text>>([], ["1960"], ["new"], ["1950", "missing"])
  expect broken_by_ann(state => put_clue(edit state, "new", late, :disputed(against))) == rule

  expect broken_by_ann(state => state.clues.remove(("byrne", "1950"))) == rule
  expect broken_by_ann(state => {
    state.clues.remove(("byrne", "1950"))
    put_clue(edit state, "1960", taken("pony", 1960))
  }) is none
}
