// The stored data. rules.stet has the rules that every change to it follows.
part rules

import json { Json }
import time
import unicode
import server/private_rows { Private, Reader }
import server/saved_state { Tx }
import server/store
import ./access
import ./album
import ./area { Area }
import ./clue { Standing, Statement, Year }
import ./passing { Pass }

pub type Name = Text
  where it.char_count() <= 200 and not it.is_blank(), "must have 1 to 200 characters"

pub type Description = Text
  where it.char_count() <= 4_000 and not it.is_blank(), "must have 1 to 4,000 characters"

pub type Comment = Text where it.char_count() <= 2_000, "can have at most 2,000 characters"

pub data Family { name: Name }

// Someone who is `invited` has no access until they accept.
pub type Role = restorer | relative | invited
pub Role is Json

// A person's place in a family. `name` is their account's.
pub data Seat { name: Text, role: Role }

pub data SeatIndexes { member: store.Index<Text> }

pub SeatIndexes is store.Indexes<(Text, Text), Private<Seat>> {
  fn add_keys(edit self, key: (Text, Text), _seat: Private<Seat>) { @member.add(key.1) }
}

pub data Picture { description: Description, posted_in: Year }

// Someone who appears in pictures. They needn't be a member, or still alive.
pub data Person { name: Name, added_in: Year }

// Namesakes share a `name`.
pub data PersonIndexes { name: store.Index<(Text, Text)> }

pub PersonIndexes is store.Indexes<(Text, Text), Private<Person>> {
  fn add_keys(edit self, key: (Text, Text), person: Private<Person>) {
    @name.add((key.0, unicode.name_key(person.read_for_index(@name).name)))
  }
}

// `full_name` ends with the places around it, as in "Cork, Ireland". An old place's own name may
// have a comma too, so only `area` says where it is.
pub data Place { full_name: Text, area: Area }

pub data PlaceIndexes { name: store.Index<(Text, Text)>, number: store.Index<(Text, Int)> }

pub PlaceIndexes is store.Indexes<(Text, Text), Private<Place>> {
  fn add_keys(edit self, key: (Text, Text), place: Private<Place>) {
    @name.add_unique((key.0, unicode.name_key(place.read_for_index(@name).full_name)))
    @number.add_unique((key.0, place.read_for_index(@number).area.number()))
  }
}

// `to` is none if they still live there. Stays may overlap, and be in any order.
pub data Stay { place: Text, from: Year, to: Year? = none }
  where from <= (to else from), "can't end before it begins"

pub type Stays = List<Stay> where it.size <= 100, "can have at most 100 stays"

// The ids of the people whom a member would know in a photograph. An id may be repeated.
pub type Knew = List<Text> where it.size <= 500, "can have at most 500 ids"

// When and where a member has lived, and whom they knew. `knew` is none if they left it out.
pub data Life is Json { born: Year? = none, stays: Stays, knew: Knew? = none }

// `comment` is the author's own words, which are shown but never interpreted.
pub data Clue {
  author: Text,
  author_name: Text,
  says: Statement,
  comment: Comment,
  standing: Standing,
}

// `commenter` is a family, an author and a picture that the clue names.
pub data ClueIndexes { commenter: store.Index<(Text, Text, Text)> }

pub ClueIndexes is store.Indexes<(Text, Text), Private<Clue>> {
  fn add_keys(edit self, key: (Text, Text), stored: Private<Clue>) {
    clue = stored.read_for_index(@commenter)
    for picture in clue.says.pictures() { @commenter.add((key.0, clue.author, picture)) }
  }
}

// The picture that the restorer has chosen to put before a member.
pub data Pick { picture: Text }

pub fn year_of(moment: Moment) -> Year {
  Year.of(time.date(moment).year) else panic("the clock is set before 1700")
}

// Every key begins with a family's id, and that family owns the row.
pub type State {
  pub families: store.Table<Text, Private<Family>> = store.Table(),
  pub seats: store.Table<(Text, Text), Private<Seat>, store.InMemory, SeatIndexes> = store.Table(),
  pub lives: store.Table<(Text, Text), Private<Life>> = store.Table(),
  pub pictures: store.Table<(Text, Text), Private<Picture>> = store.Table(),
  pub people: store.Table<(Text, Text), Private<Person>, store.InMemory, PersonIndexes> =
    store.Table(),
  pub places: store.Table<(Text, Text), Private<Place>, store.InMemory, PlaceIndexes> =
    store.Table(),
  pub clues: store.Table<(Text, Text), Private<Clue>, store.InMemory, ClueIndexes> = store.Table(),

  // Each time that a member didn't recognize a picture, by family, member, picture and an id.
  pub passes: store.Table<(Text, Text, Text, Text), Private<Pass>> = store.Table(),

  // By family and member, so each has one at most.
  pub picks: store.Table<(Text, Text), Private<Pick>> = store.Table(),
}

pub State is store.Tables

pub const database = saved_state.Database<State>.new()
