fn span(earliest: Offset, latest: Offset) -> Span { Span { earliest, latest } }

test "a limit on one event narrows those before and after it" {
  limits = [span(1900, 2000), span(1950, 1952), span(1900, 2000)]
  links = [Link { from: 0, to: 1, gap: 10 }, Link { from: 1, to: 2, gap: 0 }]
  expect solve(limits, links) == [span(1900, 1942), span(1950, 1952), span(1950, 2000)]
}

test "a circle is reported without the links that only lead out of it" {
  links = [
    Link { from: 0, to: 1, gap: 1 },
    Link { from: 1, to: 2, gap: 50 },
    Link { from: 1, to: 0, gap: 0 },
  ]

  expect find_conflict([span(1900, 2000); 3], links)?.links.sorted() == [0, 2]
}

// A world of four events and five years is small enough to try every dating.
type Event = Int where 0 <= it < 4
type SmallYear = Int where 0 <= it < 5
type SmallGap = Int where -3 <= it <= 2

fn every_dating(limits: [Span], links: [Link]) -> List<List<Int>> {
  var datings: List<List<Int>> = [[]]
  for limit in limits {
    var longer = List<List<Int>>()
    for dating in datings {
      for year in limit.earliest..=limit.latest { longer.push(dating + [year]) }
    }

    datings = longer
  }

  datings.filter(years => links.all(link => years[link.to] - years[link.from] >= link.gap))
}

test "the spans are just the years that some dating has, and a conflict has no dating" (
  ends: [(SmallYear, SmallYear); 4],
  drawn: List<(Event, Event, SmallGap)>,
) {
  limits = ends.map(((a, b)) => span(min(a, b), max(a, b)))
  var links = List<Link>()
  for (from, to, gap) in drawn.first_items(12) {
    links.push(Link { from, to, gap })
    if find_conflict(limits, links) is some(conflict) {
      expect every_dating(limits, conflict.links.map(index => links[index])).is_empty()
      _ = links.pop()
      continue
    }

    datings = every_dating(limits, links)
    for event, possible in solve(limits, links) {
      for year in 0..5 {
        is_in_span = possible.earliest <= year <= possible.latest
        expect is_in_span == datings.any(years => years[event] == year)
      }
    }
  }
}

test "a long circle is found without going around it for every year of its limits" {
  size = 20_000
  links = List.filled_by(size, at => Link {
    from: at,
    to: (at + 1) % size,
    gap: if at == 0 { 1 } else { 0 },
  })

  expect find_conflict(List.filled(size, span(-100_000, 100_000)), links)?.links.size == size
}
