// Decides which pictures to put before a relative.
part proofs/choosing

import ./area { Area }
import ./passing { Pass }
import ./setting { Setting }
import ./timeline { Span }

pub const pictures_at_once = 5

// A likelihood is in millionths.
pub const certain = 1_000_000

// A picture that could be from anywhere counts as if it had this many possible places, and the
// relative had lived in one.
const unknown_place_odds = 10

// A picture with no more possible years than this is only familiar if it's picked, so that it
// doesn't crowd out those that need dating.
const years_when_closely_dated = 5

// Somewhere a relative lived, and the years there that they're old enough to remember.
pub data Residence { area: Area, years: Span }

// One picture, as it stands for one relative. Of the people in it, only those whom they knew count,
// and `known_faces` has their ids. `unrecognized` has their passes on it, with the places where
// they now are.
pub data Candidate {
  picture: Text,
  setting: Setting,
  known_faces: List<Text>,
  is_picked: Bool,
  is_settled: Bool,
  is_contested: Bool,
  has_commented: Bool,
  unrecognized: List<Pass>,
}

// It's picked for them, or someone they knew is in it and it has more than five possible years.
spec fn Candidate.is_familiar(self) -> Bool {
  @is_picked
    or (@known_faces.size > 0
      and range_list(@setting.years.earliest, @setting.years.latest + 1).size > 5)
}

// One of their passes has its years and places, and had everyone in it whom they knew.
spec fn Candidate.is_passed(self) -> Bool {
  any pass in @unrecognized {
    pass.setting == @setting and every person in @known_faces { pass.had(person) }
  }
}

pub data Ask { candidate: Candidate, is_familiar: Bool, likelihood: Int }

// Sorts a picked ask first, then the familiar ones and then the others, each group by likelihood.
pub fn Ask.rank(self) -> (Bool, Bool, Int) {
  (not @candidate.is_picked, not @is_familiar, -@likelihood)
}

spec fn outranks(ask: Ask, other: Ask, candidates: [Candidate]) -> Bool {
  if ask.candidate.is_picked != other.candidate.is_picked { return ask.candidate.is_picked }
  if ask.is_familiar != other.is_familiar { return ask.is_familiar }
  ask.likelihood > other.likelihood
    or (ask.likelihood == other.likelihood
      and appears_before(candidates, ask.candidate, other.candidate))
}

// Returns the pictures to ask a relative about. A picked one comes first, then the familiar ones
// and then the others, and each group has its likeliest first. Ties keep the candidates' order.
pub fn choose(candidates: [Candidate], residences: [Residence]) -> List<Ask> {
  claim result.size <= 5
  claim every ask in result {
    candidates.has(ask.candidate) and consider(ask.candidate, residences) == ask
  }

  // A picked picture comes first, then a familiar one, then the likelier, and then the earlier.
  claim every later in 0..result.size {
    every earlier in 0..later { outranks(result[earlier], result[later], candidates) }
  }

  // Nothing keeps a pick from the top of the list but their own answer, or another pick.
  claim every candidate in candidates {
    if candidate.is_picked and not candidate.has_commented and not candidate.is_passed() {
      result.size > 0 and result[0].candidate.is_picked
    }
  }

  // No picture comes twice.
  claim if candidates.all_distinct(candidate => candidate.picture) {
    result.all_distinct(ask => ask.candidate.picture)
  }

  // Nobody is asked again about a picture they didn't recognize, unless its years or places have
  // changed, or someone they knew has since been named in it.
  claim every ask in result {
    every earlier in ask.candidate.unrecognized {
      earlier.setting != ask.candidate.setting
        or (earlier.people is some(seen)
          and any person in ask.candidate.known_faces { not seen.has(person) })
    }
  }

  // Nobody is asked about a picture from a time or a place that they couldn't remember, unless
  // it's familiar.
  claim every ask in result {
    ask.candidate.is_familiar()
      or any residence in residences { could_have_seen(residence, ask.candidate.setting) }
  }

  // Nobody is asked about an unfamiliar picture while a familiar one is left out.
  claim if any ask in result { not ask.candidate.is_familiar() } {
    every candidate in candidates {
      if candidate.is_familiar() and consider(candidate, residences) is some(wanted) {
        result.has(wanted)
      }
    }
  }

  // A picture that they could be asked about only gives way to a full list that outranks it.
  claim every candidate in candidates {
    if consider(candidate, residences) is some(wanted) {
      result.has(wanted)
        or (result.size == 5 and every ask in result { outranks(ask, wanted, candidates) })
    }
  }

  var asks = candidates.filter_map(candidate => consider(candidate, residences))
  prove every later in 0..asks.size {
    every earlier in 0..later {
      appears_before(candidates, asks[earlier].candidate, asks[later].candidate)
    }
  }

  asks.sort_by(ask => ask.rank())

  prove every later in 0..asks.size {
    every earlier in 0..later { outranks(asks[earlier], asks[later], candidates) }
  }

  asks.truncate(pictures_at_once)
  asks
}

// Returns none if there's no point in asking the relative about this picture.
pub fn consider(candidate: Candidate, residences: [Residence]) -> Ask? {
  claim (result is not none)
    == (not candidate.has_commented
      and not candidate.is_passed()
      and (candidate.is_picked or candidate.is_contested or not candidate.is_settled)
      and (candidate.is_familiar()
        or any residence in residences { could_have_seen(residence, candidate.setting) }))

  claim if result is some(ask) {
    ask.candidate == candidate
      and ask.is_familiar == candidate.is_familiar()
      and ask.likelihood == likelihood(candidate.setting, residences)
  }

  setting = candidate.setting
  has_passed = candidate.unrecognized.any(pass => {
    pass.setting == setting and candidate.known_faces.all(person => pass.had(person))
  })

  if candidate.has_commented or has_passed { return none }
  if candidate.is_settled and not candidate.is_contested and not candidate.is_picked { return none }
  is_familiar = candidate.is_picked
    or (not candidate.known_faces.is_empty()
      and setting.years.latest - setting.years.earliest + 1 > years_when_closely_dated)
  if not is_familiar and not residences.any(residence => could_have_seen(residence, setting)) {
    return none
  }

  Ask { candidate, is_familiar, likelihood: likelihood(setting, residences) }
}

pub fn could_have_seen(residence: Residence, setting: Setting) -> Bool {
  // The picture could be from a year in which they lived there, and from a spot in that place.
  claim result
    == ((any year: Int { residence.years.has(year) and setting.years.has(year) })
      and any spot: Area {
        residence.area.contains(spot) and area.allows(setting.places, spot)
      })

  spec first_shared = max(residence.years.earliest, setting.years.earliest)
  prove (residence.years.has(first_shared) and setting.years.has(first_shared))
    == (residence.years.earliest <= setting.years.latest
      and setting.years.earliest <= residence.years.latest)

  residence.years.earliest <= setting.years.latest
    and setting.years.earliest <= residence.years.latest
    and (setting.places else return true).any(place => place.overlaps(residence.area))
}

// The share of the picture's possible years and places in which the relative was there to see it.
fn likelihood(setting: Setting, residences: [Residence]) -> Int {
  spec span = setting.years
  spec year_count = span.latest - span.earliest + 1
  claim result
    == if setting.places is some(places) {
      in_millionths(
        places.sum(place => halves_for(place, span, residences)),
        2 * year_count * places.size,
      )
    } else {
      in_millionths(years_near(area.world, span, residences), year_count * 10)
    }

  years = setting.years
  (seen, most_in_a_year) = if setting.places is some(places) {
    (places.sum(place => half_years_lived(place, years, residences)), 2 * places.size)
  } else {
    (years_lived(area.world, years, residences), unknown_place_odds)
  }

  (seen * certain).ceil_div((years.latest - years.earliest + 1) * most_in_a_year)
}

// This rounds up, so that no chance is shown as none.
spec fn in_millionths(part: Int, whole: Int) -> Int {
  if whole > 0 { (part * 1_000_000).ceil_div(whole) } else { 0 }
}

// The years of `span` in which the relative had a home in or around this place, counted one by one.
spec fn years_near(place: Area, span: Span, residences: [Residence]) -> Int {
  range_list(span.earliest, span.latest + 1).count(year => {
    any home in residences { home.area.overlaps(place) and home.years.has(year) }
  })
}

// A year counts in full if they had a home in that very place, or in one around it. Otherwise it
// counts half if they had any within it.
spec fn halves_in(year: Int, place: Area, residences: [Residence]) -> Int {
  if any home in residences { home.area.contains(place) and home.years.has(year) } { return 2 }
  if any home in residences { place.contains(home.area) and home.years.has(year) } { 1 } else { 0 }
}

spec fn halves_for(place: Area, span: Span, residences: [Residence]) -> Int {
  range_list(span.earliest, span.latest + 1).sum(year => halves_in(year, place, residences))
}

// A year near the place counts once, and a second time if a home of theirs took in all of it.
fn half_years_lived(place: Area, span: Span, residences: [Residence]) -> Int {
  claim result == halves_for(place, span, residences)

  near = residences.filter(home => place.overlaps(home.area))
  if near.is_empty() { return 0 }
  years_near_it = years_lived(place, span, near)
  if near.all(home => home.area.contains(place)) { return 2 * years_near_it }
  years_near_it + years_lived(place, span, near.filter(home => home.area.contains(place)))
}

// Counts the years of `span` that were spent in or around a place. A year counts once, however
// many homes they had in it.
fn years_lived(place: Area, span: Span, residences: [Residence]) -> Int {
  claim result == years_near(place, span, residences)

  var stays =
    residences.filter_map(home => if place.overlaps(home.area) { some(home.years) } else { none })
  stays.sort_by(stay => stay.earliest)
  prove every year in span.earliest..=span.latest {
    is_in_any(stays, year)
      == any home in residences { home.area.overlaps(place) and home.years.has(year) }
  }

  var count = 0, uncounted_from: Int = span.earliest
  for done, stay in stays {
    invariant count == years_in_any(stays, span.earliest, uncounted_from)
    invariant every at in 0..done {
      max(stays[at].earliest, uncounted_from) > min(stays[at].latest, span.latest)
    }

    (from, to) = (max(stay.earliest, uncounted_from), min(stay.latest, span.latest))
    if from > to { continue }
    proof count_run(stays, span.earliest, uncounted_from, from, to + 1)
    count += to - from + 1
    uncounted_from = to + 1
  }

  proof count_run(stays, span.earliest, uncounted_from, span.latest + 1, span.latest + 1)
  count
}
