// A family's places, as they now lie within one another.
import ./area { Area, most_levels }

pub type Gazetteer {
  pub readonly places: List<Area>,
  by_number: Map<u16, Area>,
  wide: Set<[u16; most_levels]>,  // the `numbers` of each area that has a place within it
}
  claim every outer: Area { @wide.has(outer.numbers) == has_within(outer, @places) }
  claim every number, place in @by_number {
    @places.has(place) and place.depth > 0 and place.number() == number
  }

pub spec fn has_within(outer: Area, places: [Area]) -> Bool {
  any place in places { place != outer and outer.contains(place) }
}

pub fn Gazetteer.new(take places: List<Area>) -> Gazetteer {
  require every place in places { place.depth > 0 }
  claim result.places == old places

  var wide = Set<[u16; most_levels]>()
  for done, place in places {
    // Each place marks every area around it, from the world inward.
    invariant every outer: Area { wide.has(outer.numbers) == has_within(outer, places[..done]) }

    for depth in 0..place.depth {
      invariant every outer: Area {
        wide.has(outer.numbers)
          == (has_within(outer, places[..done]) or (outer.depth < depth and outer.contains(place)))
      }

      wide.add(place.outer_at(depth).numbers)
    }
  }

  by_number = Map.of(places, place => (place.number(), place))
  Gazetteer { places, by_number, wide }
}

pub fn Gazetteer.is_wide(self, place: Area) -> Bool {
  claim result == has_within(place, @places)

  @wide.has(place.numbers)
}

// Where the place is now that once had this area. A place keeps its number when it's moved.
pub fn Gazetteer.locate(self, earlier: Area) -> Area {
  claim @places.has(result) and result.depth > 0 and result.number() == earlier.number()

  @by_number.get(earlier.number()) else panic("a place is never deleted")
}
