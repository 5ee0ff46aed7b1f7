test "a town is inside its country, and not inside a place whose id begins the same" {
  (ireland, cork) = (of("ie", ""), of("cork", of("ie", "")))
  expect covers([ireland], cork) and not covers([cork], ireland)
  expect not covers([of("i", "")], cork)
  expect place_id(cork) == "cork" and place_id(ireland) == "ie" and depth(cork) == 2
}

test "what two lists have in common is the narrower of each pair that overlaps" {
  expect common(["ie/", "fr/paris/"], ["ie/cork/", "us/", "fr/"]) == ["fr/paris/", "ie/cork/"]
  expect common(["ie/cork/"], ["ie/dublin/"]) == []
}

test "the same ground is written one way" {
  expect outermost(["ie/cork/", "us/", "ie/", "us/"]) == ["ie/", "us/"]
}
