import json

fn says(text: Str) -> Statement { json.decode<Statement>(text) }

// Three pictures and Rose, with these clues, whose ids are their positions.
fn dating_with(clues: [Str]) -> Dating {
  var dating = Dating {}
  for picture in ["pony", "porch", "wedding"] { dating.add_picture(picture, 2027) }
  dating.add_person("rose", 2027)
  for id, text in clues {
    expect dating.clues_against(says(text)) is none
    dating.add_clue("{id}", says(text))
  }

  dating
}

fn Dating.span(self, id: Str) -> (Int, Int) {
  span = @years().get(id) else panic("no such event")
  (span.earliest, span.latest)
}

const rose_is_six = `{"kind":"age","picture":"pony","person":"rose","about":6}`
const rose_is_twenty = `{"kind":"age","picture":"wedding","person":"rose","about":20}`
const rose_born_1950 = `{"kind":"born","person":"rose","from":1950,"to":1950}`
const porch_then_pony = `{"kind":"before","picture":"porch","other":"pony"}`

test "with no clues, a picture is from between the first photograph and its posting" {
  expect dating_with([]).span("pony") == (1826, 2027)
}

test "a child's age dates a picture, and the one before it" {
  dating = dating_with([porch_then_pony, rose_is_six, rose_born_1950])
  expect dating.span("pony") == (1955, 1958)
  expect dating.span("porch") == (1826, 1958)
  expect dating.span("wedding") == (1826, 2027)
}

test "two ages relate two pictures, though the birth is unknown" {
  wedding = `{"kind":"taken","picture":"wedding","from":1970,"to":1970}`
  dating = dating_with([rose_is_six, rose_is_twenty, wedding])
  expect dating.span("rose") == (1945, 1954)
  expect dating.span("pony") == (1950, 1962)
}

test "a baby's picture isn't from before the birth" {
  baby = `{"kind":"age","picture":"pony","person":"rose","about":0}`
  expect dating_with([rose_born_1950, baby]).span("pony") == (1950, 1952)
}

test "a picture isn't from before the birth of someone it shows, though it may be from that year" {
  shows_rose = `{"kind":"shows","picture":"pony","person":"rose"}`
  dating = dating_with([rose_born_1950, shows_rose])
  expect dating.span("pony") == (1950, 2027)
  expect dating.clues_against(says(`{"kind":"taken","picture":"pony","to":1950}`)) is none
  against = dating.clues_against(says(`{"kind":"taken","picture":"pony","to":1949}`))
  expect against?.sorted() == ["0", "1"]

  pony_by_1930 = `{"kind":"taken","picture":"pony","to":1930}`
  expect dating_with([shows_rose, pony_by_1930]).span("rose") == (1700, 1930)
}

test "a contradiction names the chain of clues behind it, and no others" {
  dating = dating_with([porch_then_pony, rose_is_twenty, rose_is_six, rose_born_1950])
  against = dating.clues_against(says(`{"kind":"taken","picture":"porch","from":1959}`))
  expect against?.sorted() == ["0", "2", "3"]
  expect dating.clues_against(says(`{"kind":"taken","picture":"porch","from":1958}`)) is none
}

test "two pictures can each precede the other only within one year" {
  dating = dating_with([porch_then_pony])
  expect dating.clues_against(says(`{"kind":"before","picture":"pony","other":"porch"}`)) is none
  strictly = `{"kind":"before","picture":"pony","other":"porch","at_least":1}`
  expect dating.clues_against(says(strictly)) == ["0"]
}

test "a clue that's impossible by itself blames no other" {
  dating = dating_with([rose_is_six, rose_born_1950])
  expect dating.clues_against(says(`{"kind":"taken","picture":"pony","from":2028}`)) == []
}

test "a statement that makes no sense isn't read" {
  expect says(
    each(
      `{"kind":"taken","picture":"pony"}`,
      `{"kind":"taken","picture":"pony","from":1960,"to":1950}`,
      `{"kind":"before","picture":"pony","other":"pony"}`,
      `{"kind":"before","picture":"pony","other":"porch","at_least":3,"at_most":2}`,
      `{"kind":"age","picture":"pony","person":"rose","about":-1}`,
    )
  ) fails json.Error { .. }
}
