// Lists that come in pages.
import server/scenarios
import /src/main { with_server }
import ./helpers/statements { taken }
import ./helpers/test_family { TestFamily, start_family }

// Reads a list two items at a time, and returns the text at `field` of each page's items.
fn TestFamily.pages_of(self, list: Str, field: Str) -> List<List<Text>> {
  var pages = List<List<Text>>(), from = ""
  loop {
    page = @restorer.get("{@path}/{list}?limit=2&from={from}")
    pages.push(List.filled_by(page.int_at("{list}.size"), i => page.text_at("{list}.{i}.{field}")))
    if page.json_at("next") == "null" { return pages }
    from = page.text_at("next")
  }
}

test "people, places, clues and contradictions come in pages, in the order they were added"
    with scenarios {
  with_server(() => {
    family = start_family("rita")
    for name in ["Tom", "Nora", "Rose"] { _ = family.add_person(name) }
    for name in ["Wales", "France", "Ireland"] { _ = family.add_place(name) }
    pony = family.add_picture("A pony")
    ids = [1950, 1960, 1970, 1980].map(year => {
      family.say(family.restorer, taken(pony, year, year)).text_at("clue.id")
    })

    expect family.pages_of("people", "name") == [["Tom", "Nora"], ["Rose"]]
    expect family.pages_of("places", "name") == [["Wales", "France"], ["Ireland"]]
    expect family.pages_of("clues", "id") == [[ids[0], ids[1]], [ids[2], ids[3]]]
    expect family.pages_of("contradictions", "disputed.id") == [[ids[1], ids[2]], [ids[3]]]
    for list in ["people", "places", "clues", "contradictions"] {
      for limit in [0, 101] {
        expect family.restorer.get("{family.path}/{list}?limit={limit}").status() == 400
      }
    }
  })
}
