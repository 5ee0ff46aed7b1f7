// Lemmas for area.stet.
part of area

proof fn narrower_is_common(first: [Area], second: [Area], spot: Area) {
  claim (covers(first, spot) and covers(second, spot))
    == ((any area in first { covers(second, area) and area.contains(spot) })
      or (any area in second { covers(first, area) and area.contains(spot) }))

  // Two areas that hold one spot are nested.
  prove every a in first {
    every b in second {
      if a.contains(spot) and b.contains(spot) { a.contains(b) or b.contains(a) }
    }
  }
}

proof fn is_listed(first: [Area], second: [Area], area: Area) {
  require is_canonical(first), is_same_ground(first, second), first.has(area)
  claim second.has(area)

  prove covers(first, area)
  prove every outer in second {
    if outer.contains(area) { outer == area }
  } by {
    prove covers(second, outer)
    prove covers(first, outer)
    prove every widest in first {
      if widest.contains(outer) { widest == area }
    } by {
      prove widest.contains(area)
    }

    prove area.contains(outer)
    outer_sorts_first(area, outer)
    outer_sorts_first(outer, area)
  }
}

proof fn outer_sorts_first(outer: Area, inner: Area) {
  claim if outer.contains(inner) { outer == inner or outer.numbers < inner.numbers }
  claim if outer.numbers == inner.numbers { outer == inner }
}
