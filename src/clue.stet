// What a clue can say. Pictures, people and places are named by their ids.
import json { Json }

pub const first_year = 1700
pub const last_year = 9999
pub const first_photograph = 1826

pub type Year = Int where first_year <= it <= last_year
pub type YearCount = Int where 0 <= it <= last_year - first_year
pub type Age = Int where 0 <= it <= 125

pub type Statement =
  | taken(Taken)
  | before(Before)
  | same_occasion(SameOccasion)
  | age(LooksAged)
  | born(Born)
  | place(TakenAt)
  | remark(Remark)
  | shows(Shows)

pub Statement is Json { tag = :member("kind") }

// An end that's left out is open.
pub data Taken { picture: Text, from: Year? = none, to: Year? = none }
  where is_range(from, to), "needs `from`, `to` or both, in order"

pub data Born { person: Text, from: Year? = none, to: Year? = none }
  where is_range(from, to), "needs `from`, `to` or both, in order"

fn is_range(from: Year?, to: Year?) -> Bool {
  (from is not none or to is not none) and (from else first_year) <= (to else last_year)
}

// `picture` came before `other`, though perhaps in the same year unless `at_least` says otherwise.
pub data Before { picture: Text, other: Text, at_least: YearCount = 0, at_most: YearCount? = none }
  where picture != other and at_least <= (at_most else at_least),
    "needs two different pictures, and `at_least` no more than `at_most`"

pub data SameOccasion { picture: Text, other: Text }
  where picture != other, "needs two different pictures"

pub data LooksAged { picture: Text, person: Text, about: Age, give_or_take: Age? = none }

// The person is in the picture, so it isn't from before the year of their birth.
pub data Shows { picture: Text, person: Text }

pub const most_places = 10

pub data TakenAt { picture: Text, one_of: List<Text> }
  where 1 <= one_of.size <= most_places, "needs 1 to 10 places in `one_of`"

// A comment that doesn't narrow anything.
pub data Remark { picture: Text }

// It's harder to guess the age of someone older.
pub fn LooksAged.margin(self) -> Int { @give_or_take else max(1, @about / 5) }

pub fn Statement.pictures(self) -> List<Text> {
  match self {
    :taken(Taken { picture, .. })
      | :age(LooksAged { picture, .. })
      | :shows(Shows { picture, .. })
      | :place(TakenAt { picture, .. })
      | :remark(Remark { picture }) => [picture]
    :before(Before { picture, other, .. }) | :same_occasion(SameOccasion { picture, other }) => [
      picture,
      other,
    ]
    :born(_) => []
  }
}

pub fn Statement.bears_on_years(self) -> Bool {
  match self {
    :taken(_) | :before(_) | :same_occasion(_) | :age(_) | :shows(_) | :born(_) => true
    :place(_) | :remark(_) => false
  }
}

pub fn Statement.bears_on_places(self) -> Bool {
  match self {
    :place(_) | :same_occasion(_) => true
    :taken(_) | :before(_) | :age(_) | :shows(_) | :born(_) | :remark(_) => false
  }
}

pub fn Statement.person(self) -> Str? {
  match self {
    :age(LooksAged { person, .. }) | :shows(Shows { person, .. }) | :born(Born { person, .. }) =>
      person
    :taken(_) | :before(_) | :same_occasion(_) | :place(_) | :remark(_) => none
  }
}

// Whether the statement says that this person is in this picture.
pub spec fn puts_in(says: Statement, picture: Str, person: Str) -> Bool {
  (says is :shows(shown) and shown.picture == picture and shown.person == person)
    or (says is :age(look) and look.picture == picture and look.person == person)
}

// An accepted clue counts toward the pictures' years, places and people, and a disputed one doesn't
// count at all. `against` has the ids of the accepted clues that it contradicts.
pub type Standing = accepted | disputed(against: List<Text>)

// A clue that counts. Claims use this to speak of all the clues so far.
pub data Accepted { id: Text, says: Statement }

pub spec fn named(ids: [Text], clues: [Accepted]) -> [Accepted] {
  clues.filter(clue => ids.has(clue.id))
}

pub spec fn names_only(ids: [Text], clues: [Accepted]) -> Bool {
  every id in ids {
    any clue in clues { clue.id == id }
  }
}
