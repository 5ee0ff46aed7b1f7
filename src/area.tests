import ./atlas { america, cork, cork_quay, dublin, france, ireland, paris }

test "a town is inside its country, and no other" {
  expect ireland.contains(cork) and not cork.contains(ireland) and not france.contains(cork)
  expect cork.overlaps(ireland) and not cork.overlaps(dublin)
  expect cork.number() == 4 and ireland.number() == 1
}

test "what two lists have in common is the narrower of each pair that overlaps" {
  expect common([ireland, paris], [cork, america, france]) == [cork, paris]
  expect common([cork], [dublin]) == []
}

test "the same ground is written one way" {
  expect outermost([cork, america, ireland, america]) == [ireland, america]
}

test "places that fill a country aren't the country" {
  expect outermost([dublin, cork]) == [cork, dublin]
  expect outermost([dublin, cork_quay, ireland]) == [ireland]
}

test "a place goes along with the one around it" {
  expect cork_quay.moved(cork, paris.inner(4)) == paris.inner(4).inner(8)
  expect cork_quay.moved(cork, world.inner(4)) == world.inner(4).inner(8)
  expect cork.moved(cork, france.inner(4)) == france.inner(4)
}
