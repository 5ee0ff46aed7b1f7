// Lemmas for area.stet.
part of area

proof fn is_listed(first: [Area], second: [Area], area: Area) {
  require is_canonical(first), is_same_ground(first, second), first.has(area)
  claim second.has(area)

  // Some area of `second` holds this one, and some area of `first` holds that. None of `first` is
  // inside another, so all three are the same.
  prove covers(first, area)
  prove every outer in second {
    if outer.contains(area) { outer == area }
  } by {
    prove covers(second, outer)
    prove covers(first, outer)
    prove every widest in first {
      if widest.contains(outer) { widest == area }
    } by {
      prove widest.contains(area)
    }

    prove area.contains(outer)
    outer_sorts_first(area, outer)
    outer_sorts_first(outer, area)
  }
}

proof fn outer_sorts_first(outer: Area, inner: Area) {
  claim if outer.contains(inner) { outer == inner or outer.numbers < inner.numbers }
  claim if outer.numbers == inner.numbers { outer == inner }
}
