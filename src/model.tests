// A slow model of the service, which tries every year and place of a very small family. It's
// written from the spec, and uses none of the service's code. main.tests compares the two.

import random

// There are three pictures from 1950 to 1954, and one child who was born from 1946 to 1950.
pub type PictureNumber = Int where 0 <= it < 3
pub type PictureYear = Int where 1950 <= it <= 1954
pub type BirthYear = Int where 1946 <= it <= 1950
pub type Few = Int where 0 <= it <= 4

pub type Place = ireland | cork | dublin | france

// Every spot on earth is one of these.
pub type Spot = in_cork | in_dublin | in_rest_of_ireland | in_france | elsewhere

pub table contains(place: Place, spot: Spot) -> Bool {
  :cork or :ireland   | :in_cork            => true
  :dublin or :ireland | :in_dublin          => true
  :ireland            | :in_rest_of_ireland => true
  :france             | :in_france          => true
  _                   | _                   => false
}

pub type Fact =
  | taken(PictureNumber, PictureYear, PictureYear)
  | born(BirthYear, BirthYear)
  | before(PictureNumber, PictureNumber, Few)
  | same_occasion(PictureNumber, PictureNumber)
  | age(PictureNumber, Few)
  | place(PictureNumber, Place, Place)

// A fact that names two pictures names two different ones.
pub fn random_fact(edit rng: random.Rng) -> Fact {
  picture = rng.below(3)
  other = (picture + 1 + rng.below(2)) % 3
  (a, b) = (rng.below(5), rng.below(5))
  match rng.below(7) {
    0 => :taken(picture, 1950 + a, 1950 + b)
    1 => :born(1946 + a, 1946 + b)
    2 => :before(picture, other, min(a, b))
    3 => :same_occasion(picture, other)
    4 => :age(picture, a)
    else => :place(picture, Place.all[rng.below(4)], Place.all[rng.below(4)])
  }
}

pub fn Fact.pictures(self) -> List<PictureNumber> {
  match self {
    :taken(picture, _, _) | :age(picture, _) | :place(picture, _, _) => [picture]
    :before(first, second, _) | :same_occasion(first, second) => [first, second]
    :born(_, _) => []
  }
}

fn Fact.fits_years(self, years: [Int], birth: Int) -> Bool {
  match self {
    :taken(picture, a, b) => min(a, b) <= years[picture] <= max(a, b)
    :born(a, b) => min(a, b) <= birth <= max(a, b)
    :before(first, second, gap) => years[first] + gap <= years[second]
    :same_occasion(first, second) => years[first] == years[second]
    :age(picture, about) => [0, 1].any(birthday_to_come => {
      age = years[picture] - birth - birthday_to_come
      age >= 0 and about - 1 <= age <= about + 1
    })
    :place(_, _, _) => true
  }
}

fn Fact.fits_spots(self, spots: [Spot]) -> Bool {
  match self {
    :place(picture, a, b) => contains(a, spots[picture]) or contains(b, spots[picture])
    :same_occasion(first, second) => spots[first] == spots[second]
    :taken(_, _, _) | :born(_, _) | :before(_, _, _) | :age(_, _) => true
  }
}

pub data Possible { years: Set<Int> = Set(), spots: Set<Spot> = Set() }

// What each picture could be if all of the facts are true.
pub fn possibilities(facts: [Fact]) -> List<Possible> {
  var found = List.filled(3, Possible {})
  for n in 0..125 {
    digits = [n % 5, n / 5 % 5, n / 25]
    years = digits.map(digit => 1950 + digit)
    if [1946, 1947, 1948, 1949, 1950].any(
      birth => facts.all(fact => fact.fits_years(years, birth))
    ) {
      for picture in 0..3 { found[picture].years.add(years[picture]) }
    }

    spots = digits.map(digit => Spot.all[digit])
    if facts.all(fact => fact.fits_spots(spots)) {
      for picture in 0..3 { found[picture].spots.add(spots[picture]) }
    }
  }

  found
}

pub fn can_all_be_true(facts: [Fact]) -> Bool {
  possibilities(facts).all(picture => not picture.years.is_empty() and not picture.spots.is_empty())
}

pub data Entry { id: Text, fact: Fact, is_accepted: Bool }

// `passes` are those of Ann, who lived in Cork from 1952 to 1953, and never comments.
pub data Model { entries: List<Entry> = [], passes: List<(PictureNumber, Possible)> = [] }

pub fn Model.accepted(self) -> List<Fact> {
  @entries.filter(entry => entry.is_accepted).map(entry => entry.fact)
}

pub fn Model.add(edit self, id: Str, fact: Fact) {
  is_accepted = can_all_be_true(@accepted() + [fact])
  @entries.push(Entry { id, fact, is_accepted })
}

pub fn Model.withdraw(edit self, id: Str) {
  @entries.retain(entry => entry.id != id)
  for at in 0..@entries.size {
    if can_all_be_true(@accepted() + [@entries[at].fact]) { @entries[at].is_accepted = true }
  }
}

pub fn Model.pass(edit self, picture: PictureNumber) {
  @passes.push((picture, possibilities(@accepted())[picture]))
}

pub fn Model.could_ask_ann(self, picture: PictureNumber, possible: Possible) -> Bool {
  (possible.years.has(1952) or possible.years.has(1953))
    and possible.spots.has(:in_cork)
    and not @passes.has((picture, possible))
}
