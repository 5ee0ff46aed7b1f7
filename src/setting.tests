import ./area { world }
import ./atlas { cork, cork_quay, dublin, france, ireland }

fn known(latest: Int, take places: List<Area>?) -> Setting {
  Setting { years: Span { earliest: 1955, latest }, places }
}

test "a picture is settled at one year and one place that has no other within it" {
  gazetteer = Gazetteer([ireland, france, cork, dublin, cork_quay])
  expect known(1955, [each(france, dublin, cork_quay)]).is_settled(gazetteer)
  expect not known(1955, [each(ireland, cork)]).is_settled(gazetteer)
  expect not known(1956, [dublin]).is_settled(gazetteer)
  expect not known(1955, [dublin, france]).is_settled(gazetteer)
  expect not known(1955, none).is_settled(gazetteer)
}

const stray_cork = world.inner(cork.number())

test "an earlier setting is read with its places where they now are" {
  gazetteer = Gazetteer([ireland, france, cork])
  expect known(1958, [ireland, stray_cork]).relocated(gazetteer) == known(1958, [ireland])
  expect known(1958, [france, stray_cork]).relocated(gazetteer) == known(1958, [cork, france])
  unmoved = known(1958, each<List<Area>?>(none, [cork, france]))
  expect unmoved.relocated(gazetteer) == unmoved
}

test "a setting stays the same through any move only if it names the same places" {
  expect known(1958, [france, stray_cork]).is_always_same_as(known(1958, [cork, france]))
  expect not known(1958, [ireland, stray_cork]).is_always_same_as(known(1958, [ireland]))
  expect not known(1958, [cork]).is_always_same_as(each(known(1957, [cork]), known(1958, none)))
}
