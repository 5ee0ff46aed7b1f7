// How places contain one another.

// A place, written as the ids of the places around it and then its own, each followed by a slash.
// So Cork's begins with Ireland's.
pub type Area = Text

pub fn of(id: Str, around: Str) -> Area { "{around}{id}/" }

pub fn place_id(area: Str) -> Str {
  area.trim_suffix("/").split('/').last() else panic("a split has a part")
}

pub fn depth(area: Str) -> Int { area.count("/") }

// Whether `spot` is one of the areas, or inside one.
pub fn covers(areas: [Area], spot: Str) -> Bool { areas.any(area => spot.starts_with(area)) }

// Returns the ground that both lists cover, as `outermost` writes it.
pub fn common(first: [Area], second: [Area]) -> List<Area> {
  claim every spot: Text {
    covers(result, spot) == (covers(first, spot) and covers(second, spot))
  }

  outermost(first.filter(area => covers(second, area)) + second.filter(area => covers(first, area)))
}

// Sorts the areas, and drops those inside another. The same ground is then always the same list.
pub fn outermost(areas: [Area]) -> List<Area> {
  claim every spot: Text { covers(result, spot) == covers(areas, spot) }

  sorted = areas.sorted()
  var kept = List<Area>()
  for done, area in sorted {
    invariant every earlier in kept { areas.has(earlier) }
    invariant every at in 0..done { covers(kept, sorted[at]) }

    if not covers(kept, area) { kept.push(area) }
  }

  kept
}
