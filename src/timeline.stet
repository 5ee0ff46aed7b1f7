// Works out the possible years of some events, from limits on each and the gaps between them. It
// knows nothing of pictures or people, and an event is just an index.
part proofs/timeline

import json { Json }

pub type Offset = Int where -100_000 <= it <= 100_000

// The years from `earliest` to `latest`, including both.
pub data Span is Json { earliest: Offset, latest: Offset } where earliest <= latest

pub spec fn Span.has(self, year: Int) -> Bool { @earliest <= year <= @latest }

// Event `to` came at least `gap` years after event `from`. The gap may be negative, so "at most 5
// years after" is a link in the other direction, with a gap of -5.
pub data Link { from: Size, to: Size, gap: Offset }

// The indexes of some links that can't all hold within the limits.
pub data Conflict { links: List<Size> }

pub spec fn holds(link: Link, years: [Int]) -> Bool {
  link.from < years.size and link.to < years.size and years[link.from] + link.gap <= years[link.to]
}

pub spec fn is_within(years: [Int], limits: [Span]) -> Bool {
  years.size == limits.size
    and every at in 0..limits.size { limits[at].earliest <= years[at] <= limits[at].latest }
}

// Whether giving each event its year in `years` would keep every limit and every link.
pub spec fn satisfies(years: [Int], limits: [Span], links: [Link]) -> Bool {
  is_within(years, limits) and every link in links { holds(link, years) }
}

// Whether the links with these indexes can't all hold within the limits, whatever the others say.
pub spec fn is_conflict(chain: [Size], limits: [Span], links: [Link]) -> Bool {
  (every index in chain { index < links.size }) and every years: List<Int> {
    not (is_within(years, limits) and all_hold(chain, links, years))
  }
}

pub spec fn all_hold(chain: [Size], links: [Link], years: [Int]) -> Bool {
  every index in chain { index < links.size and holds(links[index], years) }
}

// Whether no event can be earlier than `years` has it.
spec fn is_lower_bound(years: [Int], limits: [Span], links: [Link]) -> Bool {
  is_within(years, limits) and every other: List<Int> {
    if satisfies(other, limits, links) {
      every at in 0..limits.size { years[at] <= other[at] }
    }
  }
}

// Returns the earliest year that each event can have, or fails with a Conflict.
fn earliest_years(limits: [Span], links: [Link]) -> List<Int> {
  require every link in links { link.from < limits.size and link.to < limits.size }
  claim if succeeds { satisfies(result, limits, links) }
  claim every other: List<Int> {
    if satisfies(other, limits, links) {
      succeeds and every at in 0..limits.size { result[at] <= other[at] }
    }
  }

  claim if fails Conflict { links: chain } { is_conflict(chain, limits, links) }

  outgoing = links_by_source(limits.size, links)
  var years: List<Int> = limits.map(limit => Int(limit.earliest))
  var raised_by = List<Size?>.filled(limits.size, none), moves = 0
  spec var moved_at = years.map(_ => 0)

  // An event is pending if it has moved since its outgoing links were last followed. Each move is
  // by a year or more, so even links that chase each other in a circle soon reach a limit.
  var pending = Deque<Size>(), is_pending = List.filled(limits.size, true)
  for event in 0..limits.size {
    invariant every at in 0..event { pending.items().has(at) }

    pending.push_back(event)
  }

  while pending.pop_front() is some(event) {
    invariant is_lower_bound(years, limits, links)
    invariant every at in 0..limits.size {
      if is_pending[at] { pending.items().has(at) }
    }

    invariant every link in links { is_pending[link.from] or holds(link, years) }

    is_pending[event] = false
    for done, index in outgoing[event] {
      invariant is_explained(years, raised_by, moved_at, limits, links)
      invariant moves >= 0 and every move in moved_at { move <= moves }

      invariant every link in links {
        link.from == event or is_pending[link.from] or holds(link, years)
      }

      invariant is_pending[event]
        or every at in 0..done { holds(links[outgoing[event][at]], years) }

      link = links[index]
      year = years[link.from] + link.gap
      if year <= years[link.to] { continue }
      raised_by[link.to] = index
      years[link.to] = year
      spec moved_at = moved_at.with_item_at(link.to, moves + 1)

      // Each event's year is still accounted for by the link that last moved it.
      prove is_explained(years, raised_by, moved_at, limits, links)
      if year > limits[link.to].latest {
        conflict = trace_conflict(link.to, raised_by, links)
        proof trace_is_conflict(conflict.links, link.to, years, raised_by, moved_at, limits, links)
        fail conflict
      }

      // A circle would reach a limit too, but only after hundreds of laps, so look for one now and
      // then.
      moves += 1
      if moves % limits.size == 0 {
        suspect = trace_conflict(link.to, raised_by, links)
        if is_impossible_circle(suspect.links, links) { fail suspect }
      }

      if not is_pending[link.to] {
        is_pending[link.to] = true
        pending.push_back(link.to)
      }
    }
  }

  years
}

// For each event, the indexes of the links that start from it.
fn links_by_source(event_count: Size, links: [Link]) -> List<List<Size>> {
  require every link in links { link.from < event_count }
  claim result.size == event_count
  claim every index, link in links { result[link.from].has(index) }
  claim every event, indexes in result {
    every index in indexes { index < links.size and links[index].from == event }
  }

  var outgoing = List.filled(event_count, List<Size>())
  for index, link in links { outgoing[link.from].push(index) }

  outgoing
}

// Follows the links that moved an event, back to an event that never moved. If they
// run into a circle instead, that circle is the whole conflict.
fn trace_conflict(start: Size, raised_by: [Size?], links: [Link]) -> Conflict {
  proved require are_links_into(raised_by, links)
  claim is_trace(result.links, start, raised_by, links)

  var chain = List<Size>(), positions = Map<Size, Size>(), event = start
  while raised_by[event] is some(index) {
    invariant leads_back(chain, start, event, raised_by, links)
    invariant every passed, position in positions {
      position < chain.size and links[chain[position]].to == passed
    }

    if positions.get(event) is some(position) { return Conflict { links: chain[position..] } }
    positions[event] = chain.size
    chain.push(index)
    event = links[index].from
  }

  Conflict { links: chain }
}

// Whether these links, followed backward, lead to where they began and put it after itself.
fn is_impossible_circle(chain: [Size], links: [Link]) -> Bool {
  claim if result {
    (every index in chain { index < links.size })
      and every years: List<Int> { not all_hold(chain, links, years) }
  }

  start = links[chain.first() else return false].to
  var event = start, total = 0
  for index in chain {
    invariant every years: List<Int> {
      if all_hold(chain, links, years) {
        event < years.size and start < years.size and years[event] + total <= years[start]
      }
    }

    link = links[index]
    if link.to != event { return false }
    total += link.gap
    event = link.from
  }

  event == start and total > 0
}

// Returns a conflict if, and only if, there's no way to date the events.
pub fn find_conflict(limits: [Span], links: [Link]) -> Conflict? {
  require every link in links { link.from < limits.size and link.to < limits.size }
  claim (result is none) == any years: List<Int> { satisfies(years, limits, links) }
  claim if result is some(conflict) { is_conflict(conflict.links, limits, links) }

  _ = earliest_years(limits, links) catch conflict { return conflict }
  none
}

// Returns the years that each event can have, or fails with a Conflict.
pub fn solve(limits: [Span], links: [Link]) -> List<Span> {
  require every link in links { link.from < limits.size and link.to < limits.size }

  // No possible dating is ruled out, either by a conflict or by a span.
  claim every years: List<Int> {
    if satisfies(years, limits, links) { succeeds and is_within(years, result) }
  }

  // Both ends of the spans are possible datings, so no span could be any narrower.
  claim if succeeds {
    satisfies(result.map(span => Int(span.earliest)), limits, links)
  }

  claim if succeeds {
    satisfies(result.map(span => Int(span.latest)), limits, links)
  }

  earliest = earliest_years(limits, links)
  latest = latest_years(limits, links)
  List.filled_by(limits.size, at => Span { earliest: earliest[at], latest: latest[at] })
}

// A span has no holes. Between two possible datings, such as the two ends of `solve`'s spans, an
// event can have any year.
pub proof fn spans_have_no_holes(
  limits: [Span],
  links: [Link],
  low: [Int],
  high: [Int],
  event: Size,
  year: Int,
) {
  require satisfies(low, limits, links), satisfies(high, limits, links)
  require event < limits.size and low[event] <= year <= high[event]
  claim satisfies(shifted(low, high, year - low[event]), limits, links)
  claim shifted(low, high, year - low[event])[event] == year
}

// Moves every event later by the same number of years, but not past `high`.
pub spec fn shifted(low: [Int], high: [Int], shift: Int) -> [Int] {
  range_list(0, min(low.size, high.size)).map(at => min(low[at] + shift, high[at]))
}

// The latest years are the earliest ones when time runs backward.
fn latest_years(limits: [Span], links: [Link]) -> List<Int> {
  require every link in links { link.from < limits.size and link.to < limits.size }
  claim if succeeds { satisfies(result, limits, links) }
  claim every other: List<Int> {
    if satisfies(other, limits, links) {
      succeeds and every at in 0..limits.size { other[at] <= result[at] }
    }
  }

  mirrored_limits = limits.map(limit => Span { earliest: -limit.latest, latest: -limit.earliest })
  mirrored_links = links.map(link => Link { from: link.to, to: link.from, gap: link.gap })
  prove every other: List<Int> {
    if satisfies(other, limits, links) {
      satisfies(other.map(year => -year), mirrored_limits, mirrored_links)
    }
  }

  earliest_years(mirrored_limits, mirrored_links).map(year => -year)
}
