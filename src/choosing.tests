import ./atlas { america, boston, cork, cork_quay, dublin, france, ireland }
import ./gazetteer { Gazetteer }

fn lived(area: Area, earliest: Int, latest: Int) -> Residence {
  Residence { area, years: Span { earliest, latest } }
}

fn known(earliest: Int, latest: Int, take places: List<Area>?) -> Setting {
  Setting { years: Span { earliest, latest }, places }
}

fn fresh(picture: Str, take setting: Setting) -> Candidate {
  is_settled = setting.is_settled(Gazetteer([ireland, cork, dublin]))
  Candidate {
    picture,
    setting,
    known_faces: [],
    is_picked: false,
    is_settled,
    is_contested: false,
    has_commented: false,
    unrecognized: [],
  }
}

fn chosen(candidates: [Candidate]) -> List<Text> {
  choose(candidates, [lived(cork, 1950, 1959)]).map(ask => ask.candidate.picture)
}

test "the pictures that best fit a life come first" {
  expect chosen([
    fresh("undated", known(1826, 2027, none)),
    fresh("too late", known(1960, 1970, [cork])),
    fresh("elsewhere", known(1950, 1955, [dublin])),
    fresh("anywhere", known(1950, 1955, none)),
    fresh("half the years", known(1955, 1964, [ireland])),
    fresh("next door", known(1951, 1952, [cork_quay])),
  ]) == ["next door", "half the years", "anywhere", "undated"]
}

test "five are chosen, and a tie goes to the earlier picture" {
  candidates =
    List.filled_by(7, i => fresh("{i}", known(1950, if i == 6 { 1951 } else { 1970 }, none)))
  expect chosen(candidates) == ["6", "0", "1", "2", "3"]
}

test "someone who has recorded no stays is asked only about a familiar picture" {
  undated = fresh("a", known(1826, 2027, none))
  expect choose([undated], []).is_empty()
  familiar = Candidate { ..undated, known_faces: ["nora"] }
  expect choose([familiar], []) == [Ask { candidate: familiar, is_familiar: true, likelihood: 0 }]
}

test "familiar pictures come first, however unlikely, and there are still five in all" {
  likely = fresh("likely", known(1950, 1951, [cork]))
  faces = List.filled_by(6, i => {
    latest = if i == 5 { 1950 } else { 1905 }
    Candidate { ..fresh("{i}", known(1900, latest, none)), known_faces: ["nora"] }
  })

  expect chosen([likely] + faces) == ["5", "0", "1", "2", "3"]
  expect chosen([likely] + faces[..2]) == ["0", "1", "likely"]
  expect chosen([Candidate { ..faces[0], has_commented: true }]) == []
  expect chosen([Candidate { ..faces[0], setting: known(1900, 1904, none) }]) == []
}

fn passed(take setting: Setting, people: [Text] = []) -> Pass {
  Pass { setting, people: Frozen.of(Set.of(people)) }
}

test "a picture that wasn't recognized comes back only with evidence that's new to them" {
  (wide, narrow) = (known(1950, 1959, none), known(1950, 1955, none))
  expect chosen([Candidate { ..fresh("a", narrow), unrecognized: [passed(wide)] }]) == ["a"]
  expect chosen([Candidate { ..fresh("a", wide), unrecognized: [passed(wide), passed(narrow)] }])
    == []
}

test "one pass has to have a picture's years and places, and everyone in it whom they knew" {
  (now, other) = (known(1950, 1959, none), known(1950, 1958, none))
  (unrecognized, is_asked) = each<(List<Pass>, Bool)>(
    ([passed(now, ["rose", "joe", "nora"])], false),
    ([passed(now, ["nora", "joe"])], true),
    ([passed(now, ["nora"]), passed(now, ["rose"])], true),
    ([passed(now), passed(other, ["nora", "rose"])], true),
    ([Pass { setting: now, people: none }], false),
    ([Pass { setting: other, people: none }], true),
  )

  candidate = Candidate { ..fresh("a", now), known_faces: ["nora", "rose"], unrecognized }
  expect chosen([candidate]).has("a") == is_asked
}

test "a picture isn't shown once they've commented, or it's settled beyond dispute" {
  expect chosen([Candidate { ..fresh("a", known(1950, 1959, none)), has_commented: true }]) == []
  settled = fresh("a", known(1955, 1955, [cork]))
  expect chosen([settled]) == []
  expect chosen([Candidate { ..settled, is_contested: true }]) == ["a"]
  expect chosen([fresh("a", known(1955, 1955, none))]) == ["a"]
}

test "a picked picture comes first, even if it's settled, but not once they've answered" {
  faces = List.filled_by(5, i => {
    Candidate { ..fresh("{i}", known(1950, 1959, [cork])), known_faces: ["nora"] }
  })

  picked = Candidate { ..fresh("picked", known(1900, 1900, [dublin])), is_picked: true }
  expect chosen(faces + [picked]) == ["picked", "0", "1", "2", "3"]
  expect choose([picked], []) == [Ask { candidate: picked, is_familiar: true, likelihood: 0 }]
  expect chosen([Candidate { ..picked, has_commented: true }]) == []
  expect chosen([Candidate { ..picked, unrecognized: [passed(picked.setting)] }]) == []
}

test "homes within a place count half, however many, unless another takes in all of it" {
  (homes, expected) = each<(List<Residence>, Int)>(
    ([lived(ireland, 1950, 1959)], 1_000_000),
    ([lived(cork, 1950, 1959)], 500_000),
    ([lived(cork, 1950, 1959), lived(dublin, 1950, 1959), lived(cork_quay, 1955, 1955)], 500_000),
    ([lived(cork, 1950, 1959), lived(ireland, 1958, 1958)], 625_000),
    ([lived(cork, 1955, 1955), lived(ireland, 1957, 1960), lived(ireland, 1958, 1958)], 625_000),
  )

  expect consider(fresh("a", known(1955, 1958, [ireland])), homes)?.likelihood == expected
}

type SmallYear = Int where 0 <= it < 8

test "a likelihood is the share of years and places, counted one by one" (
  stays: List<(Bool, SmallYear, SmallYear)>,
  first: SmallYear,
  second: SmallYear,
) {
  residences = stays.map(
    ((in_cork, a, b)) => lived(if in_cork { cork } else { america }, min(a, b), max(a, b))
  )
  setting = known(min(first, second), max(first, second), [france, ireland, boston])
  var seen = 0, cases = 0  // in halves, since Cork is only part of Ireland
  for year in setting.years.earliest..=setting.years.latest {
    cases += 6
    for in_cork in [true, false] {
      if stays.any(((where_, a, b)) => where_ == in_cork and min(a, b) <= year <= max(a, b)) {
        seen += if in_cork { 1 } else { 2 }
      }
    }
  }

  ask = consider(fresh("a", setting), residences)
  expect (ask is none) == (seen == 0)
  expect (ask?.likelihood else 0) == (seen * 1_000_000).ceil_div(cases)
}
