// Reads what the service sends back.
import json
import server/scenarios { Reply }

// A refusal's status and code, as "409 taken".
pub fn refusal_in(reply: Reply) -> Text { "{reply.status()} {reply.text_at("error")}" }

pub fn picture_ids(page: Reply) -> List<Text> {
  List.filled_by(page.int_at("pictures.size"), i => page.text_at("pictures.{i}.id"))
}

pub data SpanReply { earliest: Int, latest: Int }

pub data PlaceReply is json.Json { id: Text, name: Text, within: Text? }

pub data NameReply { id: Text, name: Text }

pub data PictureReply is json.Json {
  id: Text,
  years: SpanReply,
  places: List<PlaceReply>?,
  people: List<NameReply>,
  version: Text,
  is_contested: Bool,
}

pub data PersonReply is json.Json { born: SpanReply }

pub data AskReply is json.Json {
  picture: PictureReply,
  is_picked: Bool,
  is_familiar: Bool,
  likelihood: F64,
}

pub data RelativeReply is json.Json {
  id: Text,
  name: Text,
  is_picked: Bool,
  is_familiar: Bool,
  likelihood: F64,
  is_asked: Bool,
}

// One of a relative's asks, by its picture's id, or one of a picture's relatives, by their name.
pub data Entry { key: Text, is_picked: Bool, is_familiar: Bool, likelihood: F64 }

pub fn picked(key: Str, likelihood: F64) -> Entry {
  Entry { key, is_picked: true, is_familiar: true, likelihood }
}

pub fn familiar(key: Str, likelihood: F64) -> Entry {
  Entry { key, is_picked: false, is_familiar: true, likelihood }
}

pub fn unfamiliar(key: Str, likelihood: F64) -> Entry {
  Entry { key, is_picked: false, is_familiar: false, likelihood }
}

pub fn keys(entries: [Entry]) -> List<Text> { entries.map(entry => entry.key) }
