import ./atlas { america, cork, dublin, france, ireland }

fn at(picture: Str, one_of: List<Text>) -> Statement { :place(clue.TakenAt { picture, one_of }) }

fn together(picture: Str, other: Str) -> Statement {
  :same_occasion(clue.SameOccasion { picture, other })
}

fn with_no_clues() -> Whereabouts {
  var whereabouts = Whereabouts()
  for (id, place) in [
    ("ie", ireland),
    ("fr", france),
    ("us", america),
    ("cork", cork),
    ("dublin", dublin),
  ] {
    whereabouts.add_place(id, place)
  }

  whereabouts
}

// The clues' ids are their positions.
fn whereabouts_with(clues: [Statement]) -> Whereabouts {
  var whereabouts = with_no_clues()
  for id, statement in clues {
    expect whereabouts.clues_against(statement) is none
    whereabouts.add_clue("{id}", statement)
  }

  whereabouts
}

test "pictures of one occasion share what's known of its place" {
  places = whereabouts_with([
    at("a", ["ie", "fr"]),
    together("a", "b"),
    together("c", "b"),
    at("c", ["cork", "us"]),
    together("d", "e"),
  ]).places()
  for picture in ["a", "b", "c"] { expect places.get(picture) == [cork] }
  expect places.size == 3
}

test "a contradiction has the clues that join the pictures, and no idle one" {
  whereabouts = whereabouts_with([
    at("a", ["ie"]),
    at("a", ["cork"]),
    together("a", "b"),
    together("b", "c"),
    together("b", "d"),
  ])
  expect whereabouts.clues_against(at("c", ["dublin"]))?.sorted() == ["1", "2", "3"]
}

test "pictures from different places aren't of one occasion" {
  whereabouts = whereabouts_with([at("a", ["cork"]), together("a", "b"), at("c", ["fr"])])
  expect whereabouts.clues_against(together("b", "c"))?.sorted() == ["0", "1", "2"]
}

test "three clues can contradict each other though any two agree" {
  whereabouts = whereabouts_with([at("a", ["ie", "fr"]), at("a", ["fr", "us"])])
  expect whereabouts.clues_against(at("a", ["us", "ie"]))?.sorted() == ["0", "1"]
}

test "clues that no longer agree are named, with those that join them and no idle one" {
  var whereabouts = with_no_clues()
  for id, statement in [
    at("a", ["ie", "fr"]),
    together("a", "b"),
    together("b", "c"),
    together("c", "d"),
    at("b", ["ie"]),
    at("e", ["us"]),
  ] {
    whereabouts.add_clue("{id}", statement)
    expect whereabouts.contradiction() is none
  }

  whereabouts.add_clue("6", at("c", ["fr"]))
  expect whereabouts.contradiction()?.sorted() == ["2", "4", "6"]
}
