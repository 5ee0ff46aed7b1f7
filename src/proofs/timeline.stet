// Why the links that timeline.stet traces back from a conflict really can't all hold.
part of timeline

// Whether each event's entry is the index of a link that ends at that event.
spec fn are_links_into(raised_by: [Size?], links: [Link]) -> Bool {
  every event, cause in raised_by {
    if cause is some(index) { index < links.size and links[index].to == event }
  }
}

// Whether each event is at its limit, or is no later than the link that last moved it demands. If
// that link's source has moved since, the link demands more.
spec fn is_explained(
  years: [Int],
  raised_by: [Size?],
  moved_at: [Int],
  limits: [Span],
  links: [Link],
) -> Bool {
  years.size == limits.size
    and raised_by.size == limits.size
    and moved_at.size == limits.size
    and every event in 0..limits.size {
      if raised_by[event] is some(index) {
        index < links.size and links[index].to == event and explains(links[index], years, moved_at)
      } else {
        years[event] == limits[event].earliest
      }
    }
}

spec fn explains(link: Link, years: [Int], moved_at: [Int]) -> Bool {
  link.from < years.size
    and link.to < years.size
    and moved_at.size == years.size
    and (years[link.to] < years[link.from] + link.gap
      or (years[link.to] == years[link.from] + link.gap
        and moved_at[link.from] < moved_at[link.to]))
}

// Whether `chain` has the link that last moved `start`, then the one that last moved its source,
// and so on back to `end`.
spec fn leads_back(chain: [Size], start: Int, end: Int, raised_by: [Size?], links: [Link]) -> Bool {
  (every index in chain {
    index < links.size and raised_by.get(links[index].to) == some(some(index))
  })
    and (every at in 1..chain.size { links[chain[at]].to == links[chain[at - 1]].from })
    and if chain.size == 0 {
      start == end
    } else {
      links[chain[0]].to == start and links[chain[chain.size - 1]].from == end
    }
}

// Whether `chain` leads from `start` back to an event that never moved, or is a circle.
spec fn is_trace(chain: [Size], start: Int, raised_by: [Size?], links: [Link]) -> Bool {
  any end in 0..raised_by.size {
    (raised_by[end] is none and leads_back(chain, start, end, raised_by, links))
      or (chain.size > 0 and leads_back(chain, end, end, raised_by, links))
  }
}

proof fn trace_is_conflict(
  chain: [Size],
  start: Size,
  years: [Int],
  raised_by: [Size?],
  moved_at: [Int],
  limits: [Span],
  links: [Link],
) {
  require is_explained(years, raised_by, moved_at, limits, links)
  require is_trace(chain, start, raised_by, links)
  require start < limits.size and years[start] > limits[start].latest
  claim is_conflict(chain, limits, links)

  prove every other: List<Int> {
    if is_within(other, limits) { not all_hold(chain, links, other) }
  } by {
    if all_hold(chain, links, other) and chain.size > 0 {
      slack_shrinks(chain, chain.size - 1, years, moved_at, other, links)
    }
  }
}

// An event's slack is how much later it is in `other`, a dating that keeps the chain. Each step
// back along the chain has less slack, or as much and an earlier move. So the chain is no circle,
// and it starts with at least as much slack as it ends with.
proof fn slack_shrinks(
  chain: [Size],
  last: Int,
  years: [Int],
  moved_at: [Int],
  other: [Int],
  links: [Link],
) {
  require 0 <= last < chain.size, other.size == years.size, all_hold(chain, links, other)
  require every index in chain { explains(links[index], years, moved_at) }
  require every at in 1..chain.size { links[chain[at]].to == links[chain[at - 1]].from }

  spec start = links[chain[0]].to
  spec end = links[chain[last]].from
  claim other[end] - years[end] < other[start] - years[start]
    or (other[end] - years[end] == other[start] - years[start] and moved_at[end] < moved_at[start])

  decreases last

  if last > 0 {
    slack_shrinks(chain, last - 1, years, moved_at, other, links)
  }
}
