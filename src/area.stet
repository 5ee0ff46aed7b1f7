// How places contain one another.

pub const most_levels = 6

// Each of a family's places has a number, counting from 1. An Area has the numbers of the places
// around it and then its own, so Cork's begins with Ireland's. Zeros fill the rest.
//
// It's a plain value because every request compares and copies many thousands of them.
pub data Area { numbers: [u16; most_levels], depth: Int } where 0 <= depth <= most_levels

// What a place is in if it's in no other.
pub const world = Area { numbers: [0; most_levels], depth: 0 }

// The area of a new place inside this one.
pub fn Area.inner(self, number: u16) -> Area {
  require @depth < most_levels

  var numbers = @numbers
  numbers[@depth] = number
  Area { numbers, depth: @depth + 1 }
}

pub fn Area.number(self) -> u16 {
  require @depth > 0

  @numbers[@depth - 1]
}

// Whether `other` is this area, or inside it.
pub fn Area.contains(self, other: Area) -> Bool {
  @depth <= other.depth and every level in 0..@depth { @numbers[level] == other.numbers[level] }
}

pub fn Area.overlaps(self, other: Area) -> Bool { @contains(other) or other.contains(self) }

pub fn covers(areas: [Area], spot: Area) -> Bool { areas.any(area => area.contains(spot)) }

// Returns the ground that both lists cover, as `outermost` writes it.
pub fn common(first: [Area], second: [Area]) -> List<Area> {
  claim every spot: Area {
    covers(result, spot) == (covers(first, spot) and covers(second, spot))
  }

  narrower = first.filter(area => covers(second, area)) + second.filter(area => covers(first, area))
  prove every spot: Area {
    covers(narrower, spot) == (covers(first, spot) and covers(second, spot))
  } by {
    narrower_is_common(first, second, spot)
  }

  outermost(narrower)
}

proof fn narrower_is_common(first: [Area], second: [Area], spot: Area) {
  claim (covers(first, spot) and covers(second, spot))
    == ((any area in first { covers(second, area) and area.contains(spot) })
      or (any area in second { covers(first, area) and area.contains(spot) }))

  // Two areas that hold one spot are nested.
  prove every a in first {
    every b in second {
      if a.contains(spot) and b.contains(spot) { a.contains(b) or b.contains(a) }
    }
  }
}

// Sorts the areas, and drops those inside another. The same ground is then always the same list.
pub fn outermost(areas: [Area]) -> List<Area> {
  claim every spot: Area { covers(result, spot) == covers(areas, spot) }

  sorted = areas.sorted_by(area => area.numbers)
  var kept = List<Area>()
  for done, area in sorted {
    invariant every earlier in kept { areas.has(earlier) }
    invariant every at in 0..done { covers(kept, sorted[at]) }

    if not covers(kept, area) { kept.push(area) }
  }

  kept
}
