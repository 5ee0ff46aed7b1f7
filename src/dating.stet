// Turns clues into the possible years of a family's pictures and births.
//
// Each picture and each birth is an event on one timeline. So two guesses at a person's age relate
// two pictures, even if nobody knows when that person was born.
part proofs/dating

import ./clue {
  Accepted, Statement, Year, first_photograph, first_year, last_year, named, names_only, puts_in,
}
import ./timeline { Link, Span, holds, is_within, satisfies }

// A clue that gives a calendar year is a gap from this event, which is fixed at year 0.
const year_zero = 0

pub type Dating {
  events: Map<Text, Size> = Map(),  // by the id of a picture or a person
  limits: List<Span> = [Span { earliest: 0, latest: 0 }],
  links: List<Link> = [],
  sources: List<Text> = [],  // the id of each link's clue
  pub readonly clues: ProofOnly<List<Accepted>> = proof_only([]),
}
  claim @limits.size > 0 and @limits[year_zero] == Span { earliest: 0, latest: 0 }
  claim every _, event in @events { year_zero < event < @limits.size }
  claim every link in @links { link.from < @limits.size and link.to < @limits.size }
  claim @sources.size == @links.size

  // No two pictures or births are the same event.
  claim every id, event in @events {
    every other_id, other in @events { id == other_id or event != other }
  }

  // Each clue is kept by the links, and each link says no more than its clue does.
  claim every clue in @clues { follows_from(clue.says, @links, @events, @limits) }
  claim every at in 0..@links.size {
    any clue in @clues {
      clue.id == @sources[at] and implies(clue.says, @links[at], @events, @limits)
    }
  }

  claim if @links.is_empty() {
    every clue in @clues { not clue.says.bears_on_years() }
  }

// In the claims below, a dating is a list that gives each event a year.
pub spec fn Dating.year_in(self, years: [Int], id: Str) -> Int { year_of(id, @events, years) }

pub spec fn Dating.limit_of(self, id: Str) -> Span? { @limits.get(try @events.get(id)) }

// Whether the dating is within the limits, and makes each of these clues true.
pub spec fn Dating.fits(self, years: [Int], clues: [Accepted]) -> Bool {
  is_within(years, @limits) and every clue in clues { is_true(clue.says, @events, years) }
}

// Whether the statement could be true along with these clues.
pub spec fn Dating.admits(self, statement: Statement, clues: [Accepted]) -> Bool {
  any years: List<Int> { @fits(years, clues) and is_true(statement, @events, years) }
}

pub spec fn Dating.could_be_in(self, id: Str, year: Int) -> Bool {
  any years: List<Int> { @fits(years, @clues) and @year_in(years, id) == year }
}

pub spec fn Dating.is_possible(self) -> Bool {
  any years: List<Int> { @fits(years, @clues) }
}

pub fn Dating.new() -> Dating { Dating {} }

pub fn Dating.add_picture(edit self, id: Str, posted_in: Year) {
  claim @limit_of(id) is some(limit) and limit.earliest == 1826 and limit.latest == posted_in

  @add_event(id, Span { earliest: first_photograph, latest: posted_in })
}

pub fn Dating.add_person(edit self, id: Str, added_in: Year) {
  claim @limit_of(id) is some(limit) and limit.earliest == 1700 and limit.latest == added_in

  @add_event(id, Span { earliest: first_year, latest: added_in })
}

// Every picture and person has to be added before the clues.
fn Dating.add_event(edit self, id: Str, limit: Span) {
  require @links.is_empty()
  claim @limit_of(id) == limit and @clues == old @clues
  claim every other: Text {
    other == id or @limit_of(other) == (old self).limit_of(other)
  }

  @events[id] = @limits.size
  @limits.push(limit)
}

// Adds a clue that's known to agree with the others.
pub fn Dating.add_clue(edit self, id: Str, statement: Statement) {
  claim @clues == old @clues + [Accepted { id, says: statement }]
  claim identical(@events, old @events) and @limits == old @limits
  claim @is_possible() == (old self).admits(statement, old @clues)

  new_links = links_for(statement, @events)
  for done, link in new_links {
    invariant @links == old @links + new_links[..done]
    invariant @sources.size == @links.size
    invariant every at in 0..@sources.size {
      @sources[at] == if at < old @sources.size { (old @sources)[at] } else { id }
    }

    @links.push(link)
    @sources.push(id)
  }

  @clues = proof_only(@clues + [Accepted { id, says: statement }])
  prove follows_from(statement, @links, @events, @limits)
  prove every link in new_links { implies(statement, link, @events, @limits) }
  prove every clue in old @clues { follows_from(clue.says, @links, @events, @limits) }
  prove every years: List<Int> {
    @fits(years, @clues)
      == ((old self).fits(years, old @clues) and is_true(statement, @events, years))
  }
}

// Returns none if the statement agrees with the clues so far. Otherwise it returns the ids of a
// chain of clues that rule it out, which is empty if it's impossible by itself.
pub fn Dating.clues_against(self, statement: Statement) -> List<Text>? {
  claim if @is_possible() { (result is none) == @admits(statement, @clues) }
  claim (result == some([])) == not @admits(statement, [])
  claim if result is some(ids) {
    names_only(ids, @clues) and not @admits(statement, named(ids, @clues))
  }

  new_links = links_for(statement, @events)
  spec all_links = @links + new_links
  proof links_mean_clues(self)
  prove is_within(@limits.map(limit => Int(limit.earliest)), @limits)
  prove every years: List<Int> {
    satisfies(years, @limits, new_links)
      == (@fits(years, []) and is_true(statement, @events, years))
  }

  if new_links.is_empty() { return none }
  if timeline.find_conflict(@limits, new_links) is not none { return some([]) }
  conflict = try timeline.find_conflict(@limits, @links + new_links)
  ids = conflict.links.filter(index => index < @links.size).map(index => @sources[index])
  prove every index in conflict.links {
    if index < @links.size { ids.has(@sources[index]) }
  }

  prove every years: List<Int> {
    if @fits(years, named(ids, @clues)) and is_true(statement, @events, years) {
      timeline.all_hold(conflict.links, all_links, years)
    }
  }

  ids
}

// Whether the clues could all be true.
pub fn Dating.agrees(self) -> Bool {
  claim result == @is_possible()

  timeline.find_conflict(@limits, @links) is none
}

// The possible years of each picture, and of each person's birth, by id.
pub fn Dating.years(self) -> Map<Text, Span> {
  claim every id: Text { result.has(id) == (@limit_of(id) is not none) }

  // No year that the clues allow is left out.
  claim every years: List<Int> {
    if @fits(years, @clues) {
      every id, span in result { span.has(@year_in(years, id)) }
    }
  }

  // Every year that's given is one in which all of the clues could be true.
  claim every id, span in result {
    every year in span.earliest..=span.latest { @could_be_in(id, year) }
  }

  // No picture is from before the birth of someone in it.
  claim every picture, taken in result {
    every person, born in result {
      if any clue in @clues { puts_in(clue.says, picture, person) } {
        born.earliest <= taken.earliest and born.latest <= taken.latest
      }
    }
  }

  spans = timeline.solve(@limits, @links) catch _ { panic("accepted clues agree with each other") }
  proof links_mean_clues(self)
  found = Map.of_pairs(@events.map((id, event) => (copy id, spans[event])))
  prove every id: Text { found.has(id) == @events.has(id) }
  prove every id, event in @events { found.get(id) == spans[event] }
  prove every id, event in @events {
    every year in spans[event].earliest..=spans[event].latest {
      any years: List<Int> { @fits(years, @clues) and @year_in(years, id) == year }
    }
  } by {
    timeline.spans_have_no_holes(
      @limits,
      @links,
      spans.map(span => Int(span.earliest)),
      spans.map(span => Int(span.latest)),
      event,
      year,
    )
  }

  found
}

// Whether the statement would be true if each event had its year in `years`.
spec fn is_true(statement: Statement, events: Map<Text, Size>, years: [Int]) -> Bool {
  match statement {
    :taken(taken) => {
      (taken.from else first_year)
        <= year_of(taken.picture, events, years)
        <= (taken.to else last_year)
    }
    :born(born) => {
      (born.from else first_year) <= year_of(born.person, events, years) <= (born.to else last_year)
    }
    :before(order) => {
      gap = year_of(order.other, events, years) - year_of(order.picture, events, years)
      gap >= order.at_least and if order.at_most is some(most) { gap <= most }
    }
    :same_occasion(pair) =>
      year_of(pair.picture, events, years) == year_of(pair.other, events, years)
    :age(look) => {
      // Their age depends on whether they'd had that year's birthday.
      turns = year_of(look.picture, events, years) - year_of(look.person, events, years)
      looks_like(turns, look.about, look.margin())
        or looks_like(turns - 1, look.about, look.margin())
    }
    :shows(shown) => year_of(shown.person, events, years) <= year_of(shown.picture, events, years)
    :place(_) | :remark(_) => true
  }
}

spec fn looks_like(age: Int, about: Int, margin: Int) -> Bool {
  age >= 0 and (age - about).abs() <= margin
}

spec fn year_of(id: Str, events: Map<Text, Size>, years: [Int]) -> Int {
  years.get(events.get(id) else 0) else 0
}

fn links_for(statement: Statement, events: Map<Text, Size>) -> List<Link> {
  // The links say just what the statement does.
  claim every years: List<Int> {
    if years.get(year_zero) == 0 and every _, event in events { event < years.size } {
      is_true(statement, events, years) == every link in result { holds(link, years) }
    }
  }

  claim result.is_empty() == not statement.bears_on_years()
  claim every link in result {
    every end in [link.from, link.to] {
      end == year_zero or any _, event in events { event == end }
    }
  }

  match statement {
    :taken(taken) => {
      between(
        year_zero,
        event_of(taken.picture, events),
        taken.from else first_year,
        taken.to else last_year,
      )
    }
    :born(born) => {
      between(
        year_zero,
        event_of(born.person, events),
        born.from else first_year,
        born.to else last_year,
      )
    }
    :before(order) => {
      between(
        event_of(order.picture, events),
        event_of(order.other, events),
        order.at_least,
        order.at_most,
      )
    }
    :same_occasion(pair) =>
      between(event_of(pair.picture, events), event_of(pair.other, events), 0, 0)
    :age(look) => {
      // Someone who is six was born six or seven calendar years ago.
      (least, most) = (max(look.about - look.margin(), 0), look.about + look.margin() + 1)
      between(event_of(look.person, events), event_of(look.picture, events), least, most)
    }
    :shows(shown) =>
      between(event_of(shown.person, events), event_of(shown.picture, events), 0, none)
    :place(_) | :remark(_) => []
  }
}

// Says that `to` came from `least` to `most` years after `from`.
fn between(from: Size, to: Size, least: Int, most: Int?) -> List<Link> {
  forward = Link { from, to, gap: least }
  if most is some(gap) { [forward, Link { from: to, to: from, gap: -gap }] } else { [forward] }
}

fn event_of(id: Str, events: Map<Text, Size>) -> Size {
  events.get(id) else panic("a clue names only the family's own pictures and people")
}
