// A family on the server, and the requests that scenes make of it. A helper that returns a Reply
// leaves it to the scene to judge, and the others expect their request to succeed.
import json
import server/scenarios { Reply, TestClient }
import ./clients { named, sign_up }
import ./replies { AskReply, Entry, PictureReply, PlaceReply, RelativeReply }
import ./statements { taken, taken_in }

pub data TestFamily { path: Text, restorer: TestClient }

pub fn start_family(restorer_name: Str) -> TestFamily {
  restorer = sign_up(restorer_name)
  id = restorer.post("/families", named("{restorer_name}'s family")).text_at("id")
  TestFamily { path: "/families/{id}", restorer }
}

// Members

pub fn TestFamily.restorer_id(self) -> Text {
  @restorer.get("{@path}/members").text_at("members.0.id")
}

pub fn TestFamily.invite(self, name: Str) -> Reply {
  @restorer.post("{@path}/invitations", named(name))
}

pub fn TestFamily.accept(self, guest: TestClient) -> Reply { guest.post("{@path}/acceptance", "") }

pub fn TestFamily.remove(self, client: TestClient, member: Str) -> Reply {
  client.delete("{@path}/members/{member}")
}

// Invites someone who has an account, has them accept, and returns their id.
pub fn TestFamily.bring_in(self, guest: TestClient) -> Text {
  id = @invite(guest.name).text_at("id")
  expect @accept(guest).status() == 204
  id
}

// Returns the new relative, and their id.
pub fn TestFamily.add_relative(self, name: Str) -> (TestClient, Text) {
  relative = sign_up(name)
  id = @bring_in(relative)
  (relative, id)
}

// Pictures and people

pub fn TestFamily.add_picture(self, description: Str) -> Text {
  body = json.object().put("description", description).finish()
  @restorer.post("{@path}/pictures", body).text_at("id")
}

// A picture that the restorer says is from these years, and from one of any places that are given.
pub fn TestFamily.add_dated(self, from: Int, to: Int, places: List<Text> = []) -> Text {
  picture = @add_picture("A street")
  _ = @tell(@restorer, taken(picture, from, to))
  if not places.is_empty() { _ = @tell(@restorer, taken_in(picture, places)) }
  picture
}

pub fn TestFamily.add_person(self, name: Str) -> Text {
  @restorer.post("{@path}/people", named(name)).text_at("id")
}

// A picture's possible years, as "1955-1958".
pub fn TestFamily.years(self, picture: Str) -> Text {
  reply = @restorer.get("{@path}/pictures/{picture}")
  "{reply.int_at("years.earliest")}-{reply.int_at("years.latest")}"
}

// The names of those who are in a picture.
pub fn TestFamily.people_in(self, picture: Str) -> List<Text> {
  json.decode<PictureReply>(@restorer.get("{@path}/pictures/{picture}").body).people
    .map(person => person.name)
}

// Places

pub fn place_body(name: Str, within: Str?) -> Text {
  json.object().put("name", name).put("within", within else return named(name)).finish()
}

pub fn TestFamily.post_place(self, name: Str, within: Str? = none) -> Reply {
  @restorer.post("{@path}/places", place_body(name, within))
}

pub fn TestFamily.add_place(self, name: Str, within: Str? = none) -> Text {
  @post_place(name, within).text_at("id")
}

pub fn TestFamily.correct(self, place: Str, name: Str, within: Str? = none) -> Reply {
  @restorer.put("{@path}/places/{place}", place_body(name, within))
}

pub fn TestFamily.places(self) -> List<PlaceReply> {
  json.decode<List<PlaceReply>>(@restorer.get("{@path}/places").json_at("places"))
}

// The full names of the places in a list of the family's, or in one of its pictures.
pub fn TestFamily.place_names(self, path: Str) -> List<Text> {
  shown = json.decode<List<PlaceReply>>(@restorer.get("{@path}/{path}").json_at("places"))
  shown.map(place => place.name)
}

// Clues

pub fn TestFamily.say(self, client: TestClient, statement: Str, comment: Str = "") -> Reply {
  client.post("{@path}/clues", "\{\"says\":{statement},\"comment\":{json.quote(comment)}}")
}

// Gives a clue that has to be accepted, and returns its id.
pub fn TestFamily.tell(self, author: TestClient, statement: Str) -> Text {
  reply = @say(author, statement)
  expect reply.text_at("clue.status") == "accepted"
  reply.text_at("clue.id")
}

pub fn TestFamily.withdraw(self, client: TestClient, clue: Str) {
  expect client.delete("{@path}/clues/{clue}").status() == 204
}

// Lives

pub data LifeBody is json.Json {
  born: Int? = none,
  stays: List<StayBody>,
  knew: List<Text>? = none,
}

pub data StayBody { place: Text, from: Int, to: Int? }

pub fn TestFamily.put_life(
  self,
  client: TestClient,
  stays: [(Str, Int, Int?)],
  born_in: Int? = none,
  knew: List<Text>? = none,
) -> Reply {
  life = LifeBody {
    born: born_in,
    stays: stays.map(((place, from, to)) => StayBody { place, from, to }),
    knew,
  }

  client.put("{@path}/life", json.encode(life))
}

// Asks, passes and picks

pub fn TestFamily.asks(self, client: TestClient) -> List<Entry> {
  json.decode<List<AskReply>>(client.get("{@path}/asks").json_at("asks")).map(ask => {
    AskReply { picture, is_picked, is_familiar, likelihood } = ask
    Entry { key: picture.id, is_picked, is_familiar, likelihood }
  })
}

// All of these relatives have to be asked about the picture now.
pub fn TestFamily.relatives(self, picture: Str) -> List<Entry> {
  reply = @restorer.get("{@path}/pictures/{picture}/relatives")
  json.decode<List<RelativeReply>>(reply.json_at("relatives")).map(relative => {
    RelativeReply { name, is_picked, is_familiar, likelihood, is_asked, .. } = relative
    expect is_asked
    Entry { key: name, is_picked, is_familiar, likelihood }
  })
}

// Without a version, the request has no body.
pub fn TestFamily.post_pass(self, client: TestClient, picture: Str, version: Str? = none) -> Reply {
  body = version.map(shown => json.object().put("version", shown).finish()) else ""
  client.post("{@path}/pictures/{picture}/unrecognized", body)
}

pub fn TestFamily.pass(self, client: TestClient, picture: Str) {
  expect @post_pass(client, picture).status() == 204
}

pub fn pick_body(picture: Str) -> Text { json.object().put("picture", picture).finish() }

pub fn TestFamily.pick_path(self, member: Str) -> Text { "{@path}/members/{member}/pick" }

pub fn TestFamily.put_pick(self, member: Str, picture: Str) -> Reply {
  @restorer.put(@pick_path(member), pick_body(picture))
}

pub fn TestFamily.pick(self, member: Str, picture: Str) {
  expect @put_pick(member, picture).status() == 204
}
