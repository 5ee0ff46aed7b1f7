// How places contain one another.
part proofs/area

import server/store

pub const most_levels = 6

// Each of a family's places has a number, counting from 1. An Area has the numbers of the places
// around it and then its own, so Cork's begins with Ireland's. Zeros fill the rest.
//
// It's a plain value because every request compares and copies many thousands of them.
pub type Area { pub readonly numbers: [u16; most_levels], pub readonly depth: Int }
  where 0 <= depth <= most_levels
  claim every level in 0..most_levels { (@numbers[level] > 0) == (level < @depth) }

pub Area is store.Row

// What a place is in if it's in no other.
pub const world = Area { numbers: [0; most_levels], depth: 0 }

// The area of a new place inside this one.
pub fn Area.inner(self, number: u16) -> Area {
  require @depth < most_levels, number > 0

  // It's inside just this area and those around it.
  claim every outer: Area {
    outer.contains(result) == (outer == result or outer.contains(self))
  }

  claim result != self and result.number() == number

  var numbers = @numbers
  numbers[@depth] = number
  Area { numbers, depth: @depth + 1 }
}

// Where this area ends up when `from`, which contains it, is moved to `to`.
pub fn Area.moved(self, from: Area, to: Area) -> Area {
  require from.contains(self), @depth - from.depth + to.depth <= most_levels

  // It lies within `to` just as it did within `from`.
  claim to.contains(result) and result.depth - to.depth == @depth - from.depth
  claim every level in from.depth..@depth {
    result.numbers[level - from.depth + to.depth] == @numbers[level]
  }

  var numbers = to.numbers
  for level in from.depth..@depth { numbers[level - from.depth + to.depth] = @numbers[level] }
  Area { numbers, depth: @depth - from.depth + to.depth }
}

// The area around this one that's so many levels deep.
pub fn Area.outer_at(self, depth: Int) -> Area {
  require 0 <= depth <= @depth
  claim every outer: Area {
    (outer.numbers == result.numbers) == (outer.depth == depth and outer.contains(self))
  }

  var numbers = @numbers
  for level in depth..most_levels { numbers[level] = 0 }
  Area { numbers, depth }
}

pub fn Area.number(self) -> u16 {
  require @depth > 0

  @numbers[@depth - 1]
}

// Whether `other` is this area, or inside it.
pub fn Area.contains(self, other: Area) -> Bool {
  @depth <= other.depth and every level in 0..@depth { @numbers[level] == other.numbers[level] }
}

pub fn Area.overlaps(self, other: Area) -> Bool { @contains(other) or other.contains(self) }

pub fn covers(areas: [Area], spot: Area) -> Bool { areas.any(area => area.contains(spot)) }

// Whether a picture that's in one of these areas, or anywhere if that's none, could be at `spot`.
pub spec fn allows(possible: List<Area>?, spot: Area) -> Bool {
  if possible is some(areas) { covers(areas, spot) } else { true }
}

// Returns the ground that both lists cover, as `outermost` writes it.
pub fn common(first: [Area], second: [Area]) -> List<Area> {
  claim every spot: Area {
    covers(result, spot) == (covers(first, spot) and covers(second, spot))
  }

  claim is_canonical(result)

  narrower = first.filter(area => covers(second, area)) + second.filter(area => covers(first, area))

  outermost(narrower)
}

// Whether the areas are in order, and none is inside another.
pub spec fn is_canonical(areas: [Area]) -> Bool {
  every later in 0..areas.size {
    every earlier in 0..later {
      areas[earlier].numbers < areas[later].numbers and not areas[earlier].overlaps(areas[later])
    }
  }
}

pub spec fn is_same_ground(first: [Area], second: [Area]) -> Bool {
  every spot: Area { covers(first, spot) == covers(second, spot) }
}

// Settings are compared by `==`, so a second way to write the same ground would pass for news.
pub proof fn ground_has_one_canonical_list(first: [Area], second: [Area]) {
  require is_canonical(first), is_canonical(second)
  claim (first == second) == is_same_ground(first, second)

  if is_same_ground(first, second) {
    // Each list has every area of the other, and they're in the same order.
    prove every area in first { second.has(area) } by { is_listed(first, second, area) }
    prove every area in second { first.has(area) } by { is_listed(second, first, area) }
    same_members_sorted(first, second, (a, b) => a.numbers < b.numbers)
  }
}

// Sorts the areas, and drops those inside another. The same ground is then always the same list.
pub fn outermost(areas: [Area]) -> List<Area> {
  claim every spot: Area { covers(result, spot) == covers(areas, spot) }
  claim is_canonical(result)

  sorted = areas.sorted_by(area => area.numbers)
  prove every at in 1..sorted.size { not (sorted[at].numbers < sorted[at - 1].numbers) }
  prove every later in 0..sorted.size {
    every at in 0..later { not (sorted[later].numbers < sorted[at].numbers) }
  }

  var kept = List<Area>()
  for done, area in sorted {
    invariant every earlier in kept { areas.has(earlier) }
    invariant every at in 0..done { covers(kept, sorted[at]) }
    invariant is_canonical(kept)
    invariant every earlier in kept { sorted[..done].has(earlier) }

    prove every earlier in kept { not (area.numbers < earlier.numbers) }
    prove every earlier in kept {
      earlier.contains(area) or (earlier.numbers < area.numbers and not area.contains(earlier))
    } by {
      outer_sorts_first(area, earlier)
    }

    if not covers(kept, area) { kept.push(area) }
  }

  kept
}
