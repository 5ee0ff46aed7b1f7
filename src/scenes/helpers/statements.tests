// What a clue can say, as JSON.
import json

pub fn kind(name: Str, picture: Str) -> json.Writer {
  json.object().put("kind", name).put("picture", picture)
}

pub fn taken(picture: Str, from: Int, to: Int) -> Text {
  kind("taken", picture).put("from", from).put("to", to).finish()
}

pub fn taken_by(picture: Str, year: Int) -> Text { kind("taken", picture).put("to", year).finish() }

pub fn precedes(picture: Str, other: Str) -> Text {
  kind("before", picture).put("other", other).finish()
}

pub fn same_occasion(picture: Str, other: Str) -> Text {
  kind("same_occasion", picture).put("other", other).finish()
}

pub fn looks(picture: Str, person: Str, about: Int) -> Text {
  kind("age", picture).put("person", person).put("about", about).finish()
}

pub fn shows(picture: Str, person: Str) -> Text {
  kind("shows", picture).put("person", person).finish()
}

pub fn born(person: Str, year: Int) -> Text {
  json.object().put("kind", "born").put("person", person).put("from", year).put("to", year).finish()
}

pub fn taken_in(picture: Str, places: List<Text>) -> Text {
  kind("place", picture).put("one_of", places).finish()
}
