import ./atlas { cork, cork_quay, dublin, france, ireland }

fn known(latest: Int, take places: List<Area>?) -> Evidence {
  Evidence { years: Span { earliest: 1955, latest }, places }
}

test "a picture is settled at one year and one place that has no other within it" {
  gazetteer = Gazetteer([ireland, france, cork, dublin, cork_quay])
  expect known(1955, [each(france, dublin, cork_quay)]).is_settled(gazetteer)
  expect not known(1955, [each(ireland, cork)]).is_settled(gazetteer)
  expect not known(1956, [dublin]).is_settled(gazetteer)
  expect not known(1955, [dublin, france]).is_settled(gazetteer)
  expect not known(1955, none).is_settled(gazetteer)
}
