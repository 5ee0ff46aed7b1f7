// Decides which pictures to put before a relative.
import ./area { Area }
import ./evidence { Evidence }
import ./timeline { Span }

pub const pictures_at_once = 5

// A likelihood is in millionths.
pub const certain = 1_000_000

// A picture that could be from anywhere counts as if it had this many possible places, and the
// relative had lived in one.
const unknown_place_odds = 10

// Somewhere a relative lived, and the years there that they're old enough to remember.
pub data Residence { area: Area, years: Span }

// One picture, as it stands for one relative. `unrecognized` has the evidence that it had each time
// they said that they didn't recognize it.
pub data Candidate {
  picture: Text,
  evidence: Evidence,
  is_contested: Bool,
  has_commented: Bool,
  unrecognized: List<Evidence>,
}

pub data Ask { candidate: Candidate, likelihood: Int }

// Returns the pictures to ask a relative about, likeliest first. Ties keep the candidates' order.
pub fn choose(candidates: [Candidate], residences: [Residence]) -> List<Ask> {
  claim result.size <= pictures_at_once
  claim every ask in result { candidates.has(ask.candidate) }

  // Nobody is asked again about a picture they didn't recognize, unless its evidence has changed.
  claim every ask in result {
    every earlier in ask.candidate.unrecognized { earlier != ask.candidate.evidence }
  }

  // Nobody is asked about a picture from a time or a place that they couldn't remember.
  claim every ask in result {
    any residence in residences { could_have_seen(residence, ask.candidate.evidence) }
  }

  // A picture that they could be asked about only gives way to a full list of likelier ones.
  claim every candidate in candidates {
    if consider(candidate, residences) is some(wanted) {
      result.has(wanted)
        or (result.size == pictures_at_once
          and every ask in result { ask.likelihood >= wanted.likelihood })
    }
  }

  var asks = candidates.filter_map(candidate => consider(candidate, residences))
  asks.sort_by(ask => -ask.likelihood)
  asks.truncate(pictures_at_once)
  asks
}

// Returns none if there's no point in asking the relative about this picture.
pub fn consider(candidate: Candidate, residences: [Residence]) -> Ask? {
  claim (result is not none)
    == (not candidate.has_commented
      and not candidate.unrecognized.has(candidate.evidence)
      and (candidate.is_contested or not is_settled(candidate.evidence))
      and any residence in residences { could_have_seen(residence, candidate.evidence) })

  evidence = candidate.evidence
  if candidate.has_commented or candidate.unrecognized.has(evidence) { return none }
  if is_settled(evidence) and not candidate.is_contested { return none }
  if not residences.any(residence => could_have_seen(residence, evidence)) { return none }
  Ask { candidate, likelihood: likelihood(evidence, residences) }
}

fn is_settled(evidence: Evidence) -> Bool {
  evidence.years.earliest == evidence.years.latest and evidence.places?.size == 1
}

pub fn could_have_seen(residence: Residence, evidence: Evidence) -> Bool {
  // The picture could be from a year in which they lived there, and from a spot in that place.
  claim if result {
    any year in [residence.years.earliest, evidence.years.earliest] {
      residence.years.earliest <= year <= residence.years.latest
        and evidence.years.earliest <= year <= evidence.years.latest
    }
  }

  claim if result and evidence.places is some(places) {
    any spot: Area { residence.area.contains(spot) and area.covers(places, spot) }
  }

  residence.years.earliest <= evidence.years.latest
    and evidence.years.earliest <= residence.years.latest
    and (evidence.places else return true).any(place => place.overlaps(residence.area))
}

// The share of the picture's possible years and places in which the relative was there to see it.
fn likelihood(evidence: Evidence, residences: [Residence]) -> Int {
  years = evidence.years
  (seen, place_count) = if evidence.places is some(places) {
    (places.sum(place => years_lived(years, residences, home => place.overlaps(home))), places.size)
  } else {
    (years_lived(years, residences, _ => true), unknown_place_odds)
  }

  (seen * certain).ceil_div((years.latest - years.earliest + 1) * place_count)
}

// Counts the years of `span` that were spent in a home that matches. A year counts once, however
// many homes they had in it.
fn years_lived(span: Span, residences: [Residence], matches: fn(Area) -> Bool) -> Int {
  var stays =
    residences.filter_map(home => if matches(home.area) { some(home.years) } else { none })
  stays.sort_by(stay => stay.earliest)

  var count = 0, uncounted_from: Int = span.earliest
  for stay in stays {
    (from, to) = (max(stay.earliest, uncounted_from), min(stay.latest, span.latest))
    if from > to { continue }
    count += to - from + 1
    uncounted_from = to + 1
  }

  count
}
