// A slow model of the service, which tries every year and place of a very small family. It's
// written from the spec, and uses none of the service's code. scenes/against_model.tests compares
// the two.

import random

// The family has three rolls of film, which no clue joins, so that each can be tried by itself. A
// roll has three pictures from 1950 to 1956, and three people.
pub type Roll = Int where 0 <= it < 3
pub type PictureNumber = Int where 0 <= it < 3
pub type PictureYear = Int where 1950 <= it <= 1956
pub type Few = Int where 0 <= it <= 4
pub type Age = Int where 0 <= it <= 24

// Each was born in `first_year`, or up to four years after it.
pub table Person | first_year: Int {
  child          | 1946
  teenager       | 1935
  baby           | 1951
}

pub type Place = ireland | cork | dublin | france

// Every spot on earth is one of these. `place` is the narrowest that it's in.
pub table Spot | place: Place? {
  in_ireland   | :ireland
  in_cork      | :cork
  in_dublin    | :dublin
  in_france    | :france
  elsewhere    | none
}

// What each place is directly within, in the order of `Place.all`.
pub data Geography { within: List<Place?> = [none, :ireland, :ireland, none] }

// A place, and then each of those around it.
pub fn Geography.outward_from(self, place: Place?) -> List<Place> {
  inner = place else return []
  [inner] + @outward_from(@within[Int(inner)])
}

pub fn Geography.is_all_in(self, inner: Place?, outer: Place) -> Bool {
  var next = inner
  while next is some(place) {
    if place == outer { return true }
    next = @within[Int(place)]
  }

  false
}

// Those of the places that are in none of the others.
fn Geography.widest(self, places: [Place]) -> Set<Place> {
  Set.of(
    places.filter(place => places.all(other => other == place or not @is_all_in(place, other)))
  )
}

// A none is left out of the request. A birth's years count from the person's `first_year`.
pub type Fact =
  | taken(PictureNumber, from: PictureYear?, to: PictureYear?)
  | born(Person, from: Few?, to: Few?)
  | before(PictureNumber, PictureNumber, at_least: Few?, at_most: Few?)
  | same_occasion(PictureNumber, PictureNumber)
  | age(PictureNumber, Person, about: Age, give_or_take: Few?)
  | shows(PictureNumber, Person)
  | place(PictureNumber, Place, Place)
  | remark(PictureNumber)

// These keep the world small, so they're said first and never withdrawn.
pub const bounds: List<Fact> = [
  :taken(0, 1950, 1956),
  :taken(1, 1950, 1956),
  :taken(2, 1950, 1956),
  :born(:child, 0, 4),
  :born(:teenager, 0, 4),
  :born(:baby, 0, 4),
]

pub fn random_fact(edit rng: random.Rng) -> Fact {
  (picture, person) = (rng.below(3), Person.all[rng.below(3)])
  other = (picture + 1 + rng.below(2)) % 3
  (a, b) = (rng.below(5), rng.below(5))
  (low, high) = (maybe(edit rng, min(a, b)), maybe(edit rng, max(a, b)))
  match rng.below(11) {
    0 => {
      start = 1950 + rng.below(3)
      :taken(picture, low.map(n => PictureYear(start + n)), high.map(n => PictureYear(start + n)))
    }
    1 => :born(person, low, high)
    2 | 3 => :before(picture, other, low, high)
    4 => :same_occasion(picture, other)
    5 | 6 => :age(picture, person, max(1946 - person.first_year + rng.below(11), 0), low)
    7 | 8 => :place(picture, Place.all[rng.below(4)], Place.all[rng.below(4)])
    9 => :shows(picture, person)
    else => :remark(picture)
  }
}

fn maybe(edit rng: random.Rng, value: Few) -> Few? {
  if rng.below(3) > 0 { value } else { none }
}

// The service refuses a fact that doesn't.
pub fn Fact.makes_sense(self) -> Bool {
  match self {
    :taken(_, from, to) => is_range(from, to)
    :born(_, from, to) => is_range(from, to)
    :before(first, second, at_least, at_most) =>
      first != second and is_range(at_least else 0, at_most)
    :same_occasion(first, second) => first != second
    :age(_, _, _, _) | :shows(_, _) | :place(_, _, _) | :remark(_) => true
  }
}

fn is_range(from: Int?, to: Int?) -> Bool {
  if from is some(first) { is_between(first, none, to) } else { to is not none }
}

fn is_between(number: Int, from: Int?, to: Int?) -> Bool {
  (from else number) <= number <= (to else number)
}

pub fn Fact.pictures(self) -> List<PictureNumber> {
  match self {
    :taken(picture, _, _)
      | :age(picture, _, _, _)
      | :shows(picture, _)
      | :place(picture, _, _)
      | :remark(picture) => [picture]
    :before(first, second, _, _) | :same_occasion(first, second) => [first, second]
    :born(_, _, _) => []
  }
}

fn Fact.fits_years(self, years: [Int]) -> Bool {
  match self {
    :taken(picture, from, to) => is_between(years[picture], from, to)
    :before(first, second, at_least, at_most) =>
      is_between(years[second] - years[first], at_least else 0, at_most)
    :same_occasion(first, second) => years[first] == years[second]
    :born(_, _, _) | :age(_, _, _, _) | :shows(_, _) | :place(_, _, _) | :remark(_) => true
  }
}

fn Fact.fits_birth(self, years: [Int], person: Person, birth: Int) -> Bool {
  match self {
    :born(who, from, to) => who != person or is_between(birth - person.first_year, from, to)
    :age(picture, who, about, give_or_take) => who != person or [0, 1].any(birthday_to_come => {
      age = years[picture] - birth - birthday_to_come
      error = (age - about).abs()
      age >= 0
        and if give_or_take is some(most) {
          error <= most
        } else {
          error <= 1 or error * 5 <= about
        }
    })
    :shows(picture, who) => who != person or years[picture] >= birth
    :taken(_, _, _) | :before(_, _, _, _) | :same_occasion(_, _) | :place(_, _, _) | :remark(_) =>
      true
  }
}

fn Fact.fits_spots(self, spots: [Spot], geography: Geography) -> Bool {
  match self {
    :place(picture, a, b) => [a, b].any(place => geography.is_all_in(spots[picture].place, place))
    :same_occasion(first, second) => spots[first] == spots[second]
    :taken(_, _, _)
      | :born(_, _, _)
      | :before(_, _, _, _)
      | :age(_, _, _, _)
      | :shows(_, _)
      | :remark(_) => true
  }
}

pub data Possible { years: Set<Int> = Set(), spots: Set<Spot> = Set() }

pub data Possibilities { pictures: List<Possible>, births: List<Set<Int>> }

// What each picture and birth could be if all of the facts are true.
pub fn possibilities(facts: [Fact], geography: Geography) -> Possibilities {
  var pictures = List.filled(3, Possible {}), births = List.filled(3, Set<Int>())
  for n in 0..125 {
    spots = [n % 5, n / 5 % 5, n / 25].map(digit => Spot.all[digit])
    if facts.all(fact => fact.fits_spots(spots, geography)) {
      for picture in 0..3 { pictures[picture].spots.add(spots[picture]) }
    }
  }

  for n in 0..343 {
    years = [n % 7, n / 7 % 7, n / 49].map(digit => 1950 + digit)
    if not facts.all(fact => fact.fits_years(years)) { continue }
    fitting = Person.all.map(person => {
      List
        .filled_by(5, later => person.first_year + later)
        .filter(birth => facts.all(fact => fact.fits_birth(years, person, birth)))
    })

    if fitting.any(choices => choices.is_empty()) { continue }
    for picture in 0..3 { pictures[picture].years.add(years[picture]) }
    for person, choices in fitting { births[person].extend(choices) }
  }

  Possibilities { pictures, births }
}

pub fn can_all_be_true(facts: [Fact], geography: Geography) -> Bool {
  possibilities(facts, geography).pictures
    .all(picture => not picture.years.is_empty() and not picture.spots.is_empty())
}

// The rolls' pictures were posted in turn, so a picture's position is its roll's and its own.
pub type Position = Int where 0 <= it < 9

pub fn position(roll: Roll, picture: PictureNumber) -> Position { picture * 3 + roll }

// The people were added a roll at a time.
pub type Someone = Int where 0 <= it < 9

pub fn someone(roll: Roll, person: Person) -> Someone { roll * 3 + Int(person) }

// Rita is the restorer.
pub type Member = rita | ann | bob | cal

// `years` is none if they still live there.
pub data Stay { place: Place, from: PictureYear, years: Few? }
pub type Stays = List<Stay> where it.size <= 4
pub type BirthYear = Int where 1945 <= it <= 1950
pub type Knew = List<Someone> where it.size <= 6
pub data Life { born: BirthYear? = none, stays: Stays = [], knew: Knew = [] }

pub fn random_life(edit rng: random.Rng) -> Life {
  stays = List.filled_by(1 + rng.below(3), _ => {
    years = rng.below(3)
    Stay {
      place: Place.all[rng.below(4)],
      from: 1950 + rng.below(7),
      years: maybe(edit rng, years),
    }
  })

  knew = List.filled_by(rng.below(7), _ => Someone(rng.below(9)))
  Life { born: if rng.below(2) == 0 { some(1945 + rng.below(6)) } else { none }, stays, knew }
}

// The places where they stayed in a year, if they're old enough to remember it.
fn Life.homes_in(self, year: Int) -> List<Place> {
  if @born is some(born) and year - born < 4 { return [] }
  @stays.filter(stay => is_between(year - stay.from, 0, stay.years)).map(stay => stay.place)
}

fn Life.halves(self, year: Int, place: Place, geography: Geography) -> Int {
  homes = @homes_in(year)
  if homes.any(home => geography.is_all_in(place, home)) { return 2 }
  if homes.any(home => geography.is_all_in(home, place)) { 1 } else { 0 }
}

// The widest places that make up these spots, or none if the picture could be from anywhere.
pub fn Possible.places(self, geography: Geography) -> List<Place>? {
  if @spots.has(:elsewhere) { return none }
  whole = Place.all.filter(place => {
    Spot.all.all(spot => @spots.has(spot) or not geography.is_all_in(spot.place, place))
  })

  // They're shown as in an outline, with the places of each level in the order they were added.
  geography.widest(whole)
    .keys()
    .sorted_by(place => geography.outward_from(place).reversed().map(outer => Int(outer)))
}

// In millionths, rounded up.
fn Life.likelihood(self, possible: Possible, geography: Geography) -> Int {
  years = possible.years.keys()
  (seen, places) = if possible.places(geography) is some(places) {
    (places.sum(place => years.sum(year => @halves(year, place, geography))), 2 * places.size)
  } else {
    (years.count(year => not @homes_in(year).is_empty()), 10)
  }

  (seen * 1_000_000).ceil_div(years.size * places)
}

pub data Entry { id: Text, author: Member, roll: Roll, fact: Fact, is_accepted: Bool }

pub fn Entry.pictures(self) -> List<Position> {
  @fact.pictures().map(picture => position(@roll, picture))
}

// The years, the places and the people that a picture was shown with when it wasn't recognized.
pub data Pass {
  member: Member,
  picture: Position,
  years: Set<Int>,
  places: List<Place>?,
  people: List<Someone>,
}

// What a relative sees of a picture, apart from names and the order of its places.
pub data Sight { years: Set<Int>, places: Set<Place>?, people: List<Someone> }

// A way that a picture has been shown, and the version that the service gave it.
pub data Showing { picture: Position, sight: Sight, version: Text }

pub data Model {
  geography: Geography = Geography {},
  entries: List<Entry> = [],
  rolls: List<Possibilities> = List.filled(3, possibilities([], Geography {})),
  lives: List<Life> = List.filled(Member.all.size, Life {}),
  passes: List<Pass> = [],
  picks: Map<Member, Position> = Map(),
  showings: List<Showing> = [],
}

fn Model.accepted(self, roll: Roll) -> List<Fact> {
  @entries.filter(entry => entry.is_accepted and entry.roll == roll).map(entry => entry.fact)
}

pub fn Model.possible(self, picture: Position) -> Possible {
  @rolls[picture % 3].pictures[picture / 3]
}

// Those of its roll's people who are in a picture, in the order that they were added.
pub fn Model.people_in(self, picture: Position) -> List<Someone> {
  facts = @accepted(picture % 3)
  Person.all
    .filter(person => facts.any(fact => match fact {
      :shows(shown, who) | :age(shown, who, _, _) => shown == picture / 3 and who == person
      else => false
    }))
    .map(person => someone(picture % 3, person))
}

pub fn Model.sight(self, picture: Position) -> Sight {
  possible = @possible(picture)
  places = possible.places(@geography).map(places => Set.of(places))
  Sight { years: possible.years, places, people: @people_in(picture) }
}

pub fn Model.showings_of(self, picture: Position) -> List<Showing> {
  @showings.filter(showing => showing.picture == picture)
}

// Returns the pictures that the fact narrowed.
pub fn Model.add(edit self, id: Str, author: Member, roll: Roll, fact: Fact) -> List<Position> {
  earlier = copy @rolls[roll].pictures
  is_accepted = can_all_be_true(@accepted(roll) + [fact], @geography)
  @entries.push(Entry { id, author, roll, fact, is_accepted })
  for picture in fact.pictures() { @end_pick(author, position(roll, picture)) }
  @rolls[roll] = possibilities(@accepted(roll), @geography)
  [0, 1, 2]
    .filter(picture => @rolls[roll].pictures[picture] != earlier[picture])
    .map(picture => position(roll, picture))
}

pub fn Model.withdraw(edit self, index: Size) {
  roll = @entries.remove(index).roll
  @weigh_again(roll)
}

// Returns false, and changes nothing, if the accepted clues couldn't all be true there.
pub fn Model.move_to(edit self, geography: Geography) -> Bool {
  if not [0, 1, 2].all(roll => can_all_be_true(@accepted(roll), geography)) { return false }
  @geography = geography
  for roll in 0..3 { @weigh_again(roll) }
  true
}

fn Model.weigh_again(edit self, roll: Roll) {
  for at in 0..@entries.size {
    if @entries[at].roll != roll or @entries[at].is_accepted { continue }
    @entries[at].is_accepted = can_all_be_true(@accepted(roll) + [@entries[at].fact], @geography)
  }

  @rolls[roll] = possibilities(@accepted(roll), @geography)
}

pub fn Model.pass(edit self, member: Member, picture: Position) {
  @end_pick(member, picture)
  possible = @possible(picture)
  @passes.push(Pass {
    member,
    picture,
    years: possible.years,
    places: possible.places(@geography),
    people: @people_in(picture),
  })
}

// Returns false, and changes nothing, if the picture is no longer as it was shown.
pub fn Model.pass_as_shown(edit self, member: Member, shown: Showing) -> Bool {
  if shown.sight != @sight(shown.picture) { return false }
  @pass(member, shown.picture)
  true
}

fn Model.has_passed(self, member: Member, picture: Position) -> Bool {
  possible = @possible(picture)
  @passes.any(pass => {
    pass.member == member
      and pass.picture == picture
      and pass.years == possible.years
      and pass.places.map(places => @geography.widest(places))
        == possible.places(@geography).map(places => Set.of(places))
      and @lives[Int(member)].knew.all(
        who => pass.people.has(who) or not @people_in(picture).has(who)
      )
  })
}

fn Model.has_answered(self, member: Member, picture: Position) -> Bool {
  @has_passed(member, picture)
    or @entries.any(entry => entry.author == member and entry.pictures().has(picture))
}

// Returns false, and changes nothing, if the picture can't be put before them.
pub fn Model.pick(edit self, member: Member, picture: Position) -> Bool {
  if @has_answered(member, picture) { return false }
  @picks[member] = picture
  true
}

fn Model.end_pick(edit self, member: Member, answered: Position) {
  @picks.retain((who, picture) => (who, picture) != (member, answered))
}

pub data Chance { is_picked: Bool, is_familiar: Bool, likelihood: Int }

// How well the picture suits the member, or none if they mustn't be asked about it.
pub fn Model.chance(self, member: Member, picture: Position, contested: Set<Position>) -> Chance? {
  (possible, life) = (@possible(picture), @lives[Int(member)])
  is_settled = possible.years.size == 1
    and possible.places(@geography) is some([only])
    and not Place.all.any(other => other != only and @geography.is_all_in(other, only))
  if @has_answered(member, picture) { return none }
  likelihood = life.likelihood(possible, @geography)
  if @picks.get(member) == picture {
    return Chance { is_picked: true, is_familiar: true, likelihood }
  }

  if is_settled and not contested.has(picture) { return none }
  is_familiar = possible.years.size > 5 and @people_in(picture).any(who => life.knew.has(who))
  if not is_familiar and likelihood == 0 { return none }
  Chance { is_picked: false, is_familiar, likelihood }
}

// Takes their pick, and then the likeliest picture that's left, from the familiar ones while there
// are any, until there are five.
pub fn Model.asks(self, member: Member, contested: Set<Position>) -> List<(Position, Chance)> {
  var chances = List.filled_by(9, picture => @chance(member, picture, contested))
  var asks = List<(Position, Chance)>()
  if @picks.get(member) is some(picture) and chances[picture].take() is some(chance) {
    asks.push((picture, chance))
  }

  while asks.size < 5 {
    wants_familiar = chances.any(chance => chance?.is_familiar == true)
    var best: (Position, Chance)? = none
    for picture in 0..9 {
      chance = chances[picture] else continue
      if best is some((_, leader)) and leader.likelihood >= chance.likelihood { continue }
      if chance.is_familiar == wants_familiar { best = (picture, chance) }
    }

    (picture, chance) = best else break
    asks.push((picture, chance))
    chances[picture] = none
  }

  asks
}
