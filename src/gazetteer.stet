// A family's places, as they now lie within one another.
import ./area { Area, most_levels }

pub type Gazetteer {
  pub readonly places: List<Area>,
  wide: Set<[u16; most_levels]>,  // the `numbers` of each area that has a place within it
}
  claim every outer: Area { @wide.has(outer.numbers) == has_within(outer, @places) }

pub spec fn has_within(outer: Area, places: [Area]) -> Bool {
  any place in places { place != outer and outer.contains(place) }
}

pub fn Gazetteer.new(take places: List<Area>) -> Gazetteer {
  claim result.places == old places

  var wide = Set<[u16; most_levels]>()
  for done, place in places {
    invariant every outer: Area { wide.has(outer.numbers) == has_within(outer, places[..done]) }

    for depth in 0..place.depth {
      invariant every outer: Area {
        wide.has(outer.numbers)
          == (has_within(outer, places[..done]) or (outer.depth < depth and outer.contains(place)))
      }

      wide.add(place.outer_at(depth).numbers)
    }
  }

  Gazetteer { places, wide }
}

pub fn Gazetteer.is_wide(self, place: Area) -> Bool {
  claim result == has_within(place, @places)

  @wide.has(place.numbers)
}
