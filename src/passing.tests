import ./area { Area }
import ./atlas { cork, ireland }
import ./timeline { Span }

fn from(take places: List<Area>) -> Setting {
  Setting { years: Span { earliest: 1955, latest: 1958 }, places }
}

test "a pass stands in for another only if it has the same places, and all of its people" {
  (both, nora, tom): (List<Text>, List<Text>, List<Text>) = (["nora", "rose"], ["nora"], ["tom"])
  pass = Pass(Evidence { setting: from([cork]), people: both })
  expect pass.stands_in_for(Evidence { setting: from([cork]), people: both })
  expect pass.stands_in_for(Evidence { setting: from([cork]), people: nora })
  expect not pass.stands_in_for(Evidence { setting: from([cork]), people: tom })
  expect not pass.stands_in_for(Evidence { setting: from([ireland]), people: both })

  from_before_people = Pass { setting: from([cork]), people: none }
  expect from_before_people.stands_in_for(Evidence { setting: from([cork]), people: tom })
}
