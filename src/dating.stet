// Turns clues into the possible years of a family's pictures and births.
//
// Each picture and each birth is an event on one timeline. So two guesses at a person's age relate
// two pictures, even if nobody knows when that person was born.
import ./clue { Statement, Year, first_photograph, first_year, last_year }
import ./timeline { Link, Span, holds }

// A clue that gives a calendar year is a gap from this event, which is fixed at year 0.
const year_zero = 0

pub type Dating {
  events: Map<Text, Size> = Map(),  // by the id of a picture or a person
  limits: List<Span> = [Span { earliest: 0, latest: 0 }],
  links: List<Link> = [],
  sources: List<Text> = [],  // the id of each link's clue
}

pub fn Dating.new() -> Dating { Dating {} }

pub fn Dating.add_picture(edit self, id: Str, posted_in: Year) {
  @add_event(id, Span { earliest: first_photograph, latest: posted_in })
}

pub fn Dating.add_person(edit self, id: Str, added_in: Year) {
  @add_event(id, Span { earliest: first_year, latest: added_in })
}

fn Dating.add_event(edit self, id: Str, limit: Span) {
  @events[id] = @limits.size
  @limits.push(limit)
}

// Adds a clue that's known to agree with the others.
pub fn Dating.add_clue(edit self, id: Str, statement: Statement) {
  for link in links_for(statement, @events) {
    @links.push(link)
    @sources.push(id)
  }
}

// Returns none if the statement agrees with the clues so far. Otherwise it returns the ids of a
// chain of clues that rule it out, which is empty if it's impossible by itself.
pub fn Dating.clues_against(self, statement: Statement) -> List<Text>? {
  new_links = links_for(statement, @events)
  if new_links.is_empty() { return none }
  if timeline.find_conflict(@limits, new_links) is not none { return some([]) }
  conflict = try timeline.find_conflict(@limits, @links + new_links)
  conflict.links.filter(index => index < @links.size).map(index => @sources[index])
}

// The possible years of each picture, and of each person's birth, by id.
pub fn Dating.years(self) -> Map<Text, Span> {
  spans = timeline.solve(@limits, @links) catch _ { panic("accepted clues agree with each other") }
  Map.of_pairs(@events.map((id, event) => (copy id, spans[event])))
}

// Whether the statement would be true if each event had its year in `years`.
spec fn is_true(statement: Statement, events: Map<Text, Size>, years: [Int]) -> Bool {
  match statement {
    :taken(taken) => {
      (taken.from else first_year)
        <= year_of(taken.picture, events, years)
        <= (taken.to else last_year)
    }
    :born(born) => {
      (born.from else first_year) <= year_of(born.person, events, years) <= (born.to else last_year)
    }
    :before(order) => {
      gap = year_of(order.other, events, years) - year_of(order.picture, events, years)
      gap >= order.at_least and if order.at_most is some(most) { gap <= most }
    }
    :same_occasion(pair) =>
      year_of(pair.picture, events, years) == year_of(pair.other, events, years)
    :age(look) => {
      // Their age depends on whether they'd had that year's birthday.
      turns = year_of(look.picture, events, years) - year_of(look.person, events, years)
      looks_like(turns, look.about, look.margin())
        or looks_like(turns - 1, look.about, look.margin())
    }
    :place(_) | :remark(_) => true
  }
}

spec fn looks_like(age: Int, about: Int, margin: Int) -> Bool {
  age >= 0 and (age - about).abs() <= margin
}

spec fn year_of(id: Str, events: Map<Text, Size>, years: [Int]) -> Int {
  years.get(events.get(id) else 0) else 0
}

fn links_for(statement: Statement, events: Map<Text, Size>) -> List<Link> {
  // The links say just what the statement does.
  claim every years: List<Int> {
    if years.get(year_zero) == 0 and every _, event in events { event < years.size } {
      is_true(statement, events, years) == every link in result { holds(link, years) }
    }
  }

  match statement {
    :taken(taken) => {
      between(
        year_zero,
        event_of(taken.picture, events),
        taken.from else first_year,
        taken.to else last_year,
      )
    }
    :born(born) => {
      between(
        year_zero,
        event_of(born.person, events),
        born.from else first_year,
        born.to else last_year,
      )
    }
    :before(order) => {
      between(
        event_of(order.picture, events),
        event_of(order.other, events),
        order.at_least,
        order.at_most,
      )
    }
    :same_occasion(pair) =>
      between(event_of(pair.picture, events), event_of(pair.other, events), 0, 0)
    :age(look) => {
      // Someone who is six was born six or seven calendar years ago.
      (least, most) = (max(look.about - look.margin(), 0), look.about + look.margin() + 1)
      between(event_of(look.person, events), event_of(look.picture, events), least, most)
    }
    :place(_) | :remark(_) => []
  }
}

// Says that `to` came from `least` to `most` years after `from`.
fn between(from: Size, to: Size, least: Int, most: Int?) -> List<Link> {
  forward = Link { from, to, gap: least }
  if most is some(gap) { [forward, Link { from: to, to: from, gap: -gap }] } else { [forward] }
}

fn event_of(id: Str, events: Map<Text, Size>) -> Size {
  events.get(id) else panic("a clue names only the family's own pictures and people")
}
