// How a Whereabouts' sightings and companions are tied to its clues.
part of whereabouts

spec fn listed<T: Copy>(lists: Map<Text, List<T>>, picture: Str) -> [T] {
  if lists.get(picture) is some(items) { items } else { [] }
}

// Whether the placing agrees with every sighting and every companion.
spec fn keeps(
  placing: Placing,
  sightings: Map<Text, List<Sighting>>,
  companions: Map<Text, List<Companion>>,
) -> Bool {
  every picture: Text {
    (every sighting in listed(sightings, picture) { covers(sighting.areas, placing.spot(picture)) })
      and every companion in listed(companions, picture) {
        placing.spot(companion.picture) == placing.spot(picture)
      }
  }
}

// Whether the clue that the sighting names says so.
spec fn is_sighted(sighting: Sighting, clues: [Accepted], areas: Map<Text, Area>) -> Bool {
  any clue in clues {
    clue.id == sighting.clue and clue.says is :place(_) and every placing: Placing {
      if is_true(clue.says, areas, placing) {
        covers(sighting.areas, placing.spot(sighting.picture))
      }
    }
  }
}

// Whether the clue that the companion names says so.
spec fn is_joined(picture: Str, companion: Companion, clues: [Accepted]) -> Bool {
  any clue in clues {
    clue.id == companion.clue
      and clue.says is :same_occasion(pair)
      and ((pair.picture == picture and pair.other == companion.picture)
        or (pair.other == picture and pair.picture == companion.picture))
  }
}

spec fn is_mutual(companions: Map<Text, List<Companion>>) -> Bool {
  every picture: Text {
    every companion in listed(companions, picture) {
      listed(companions, companion.picture).has(Companion { clue: companion.clue, picture })
    }
  }
}

proof fn keeps_means_fits(whereabouts: Whereabouts) {
  claim every placing: Placing {
    keeps(placing, whereabouts.sightings, whereabouts.companions)
      == whereabouts.fits(placing, whereabouts.clues)
  }
}

spec fn has_companions_of(
  picture: Str,
  occasion: Occasion,
  companions: Map<Text, List<Companion>>,
) -> Bool {
  every companion in listed(companions, picture) { occasion.has(companion.picture) }
}

spec fn is_closed(occasion: Occasion, companions: Map<Text, List<Companion>>) -> Bool {
  every picture, _ in occasion { has_companions_of(picture, occasion, companions) }
}

// Whether each picture is where the search began, or is a companion of one that was found earlier.
spec fn leads_back(
  occasion: Occasion,
  starts: [Text],
  companions: Map<Text, List<Companion>>,
) -> Bool {
  every at, entry in occasion.entry_list() {
    if entry.value is some(way_back) {
      listed(companions, entry.key).has(way_back)
        and any earlier in 0..at { occasion.entry_list()[earlier].key == way_back.picture }
    } else {
      starts.has(entry.key)
    }
  }
}

// Pictures that are each with the one that they lead back to are all where the search began.
proof fn traced_are_together(
  occasion: Occasion,
  starts: [Text],
  companions: Map<Text, List<Companion>>,
  traced: [Text],
  placing: Placing,
  spot: Area,
  count: Int,
) {
  require leads_back(occasion, starts, companions), 0 <= count <= occasion.size
  require every start in starts { placing.spot(start) == spot }
  require every picture in traced {
    if occasion.get(picture) is some(some(way_back)) {
      traced.has(way_back.picture) and placing.spot(way_back.picture) == placing.spot(picture)
    }
  }

  claim every at in 0..count {
    if traced.has(occasion.entry_list()[at].key) {
      placing.spot(occasion.entry_list()[at].key) == spot
    }
  }

  decreases count

  if count > 0 {
    traced_are_together(occasion, starts, companions, traced, placing, spot, count - 1)
  }
}

// Whether pictures of one occasion have the same places.
spec fn is_shared(places: Map<Text, List<Area>>, companions: Map<Text, List<Companion>>) -> Bool {
  every picture: Text {
    every companion in listed(companions, picture) {
      places.get(companion.picture) == places.get(picture)
    }
  }
}

// Whether these areas have every spot that the picture could be at, and none that one of its own
// sightings rules out.
spec fn Whereabouts.is_exactly(self, picture: Str, areas: [Area]) -> Bool {
  (every placing: Placing {
    if @fits(placing, @clues) { covers(areas, placing.spot(picture)) }
  })
    and every spot: Area {
      if covers(areas, spot) { @is_sighted_at(picture, spot) }
    }
}

spec fn Whereabouts.is_sighted_at(self, picture: Str, spot: Area) -> Bool {
  every sighting in listed(@sightings, picture) { covers(sighting.areas, spot) }
}

proof fn occasion_has_ground(
  whereabouts: Whereabouts,
  start: Text,
  occasion: Occasion,
  areas: [Area],
) {
  require leads_back(occasion, [start], whereabouts.companions)
  require every spot: Area {
    covers(areas, spot) == every member, _ in occasion { whereabouts.is_sighted_at(member, spot) }
  }

  claim every member, _ in occasion { whereabouts.is_exactly(member, areas) }

  prove every placing: Placing {
    if whereabouts.fits(placing, whereabouts.clues) {
      covers(areas, placing.spot(start))
        and every member, _ in occasion { placing.spot(member) == placing.spot(start) }
    }
  } by {
    prove keeps(placing, whereabouts.sightings, whereabouts.companions)
    traced_are_together(
      occasion,
      [start],
      whereabouts.companions,
      occasion.keys(),
      placing,
      placing.spot(start),
      occasion.size,
    )
    prove every member, _ in occasion { placing.spot(member) == placing.spot(start) }
  }
}

spec fn moved(placing: Placing, pictures: [Text], spot: Area) -> Placing {
  claim every picture: Text {
    result.spot(picture) == if pictures.has(picture) { spot } else { placing.spot(picture) }
  }

  last = pictures.last() else return placing
  Placing {
    spots: moved(placing, pictures[..pictures.size - 1], spot).spots.with_entry(last, spot),
  }
}

// Whole occasions can be moved to any spot that their sightings allow.
proof fn can_move(whereabouts: Whereabouts, pictures: [Text], spot: Area) {
  require whereabouts.is_possible()
  require every picture in pictures {
    whereabouts.is_sighted_at(picture, spot)
      and every companion in listed(whereabouts.companions, picture) {
        pictures.has(companion.picture)
      }
  }

  claim any placing: Placing {
    whereabouts.fits(placing, whereabouts.clues)
      and every picture in pictures { placing.spot(picture) == spot }
  }

  keeps_means_fits(whereabouts)
  prove every placing: Placing {
    if keeps(placing, whereabouts.sightings, whereabouts.companions) {
      keeps(moved(placing, pictures, spot), whereabouts.sightings, whereabouts.companions)
    }
  }
}

proof fn could_be_anywhere_in(
  whereabouts: Whereabouts,
  places: Map<Text, List<Area>>,
  picture: Text,
  spot: Area,
) {
  require whereabouts.is_possible(), allows(places.get(picture), spot)
  require is_shared(places, whereabouts.companions)
  require every member, areas in places { whereabouts.is_exactly(member, areas) }
  require every sighted, _ in whereabouts.sightings { places.has(sighted) }
  claim whereabouts.could_be_at(picture, spot)

  spec alike = (whereabouts.companions.keys() + [picture]).filter(
    other => places.get(other) == places.get(picture)
  )
  prove every other: Text {
    alike.has(other)
      == ((whereabouts.companions.has(other) or other == picture)
        and places.get(other) == places.get(picture))
  }

  prove every other in alike { whereabouts.is_sighted_at(other, spot) }
  prove every other in alike {
    every companion in listed(whereabouts.companions, other) { alike.has(companion.picture) }
  }

  can_move(whereabouts, alike, spot)
}

// Whether the pictures are all at one spot, which `ground` allows.
spec fn are_together(pictures: [Text], ground: List<Area>?, placing: Placing) -> Bool {
  pictures.size > 0
    and allows(ground, placing.spot(pictures[0]))
    and every picture in pictures { placing.spot(picture) == placing.spot(pictures[0]) }
}

// Whether the step back from this picture, if there is one, has been taken and its clue named.
spec fn is_traced(picture: Str, traced: [Text], ids: [Text], occasion: Occasion) -> Bool {
  if occasion.get(picture) is some(some(way_back)) {
    ids.has(way_back.clue) and traced.has(way_back.picture)
  }
}

spec fn is_behind(id: Str, sightings: [Sighting], occasion: Occasion) -> Bool {
  (any sighting in sightings { sighting.clue == id })
    or any _, way in occasion { way is some(way_back) and way_back.clue == id }
}

// If the clues that `clues_behind` names are true, its sightings all cover one spot.
proof fn named_clues_meet(
  whereabouts: Whereabouts,
  ids: [Text],
  sightings: [Sighting],
  occasion: Occasion,
  starts: [Text],
  placing: Placing,
) {
  require starts.size > 0, leads_back(occasion, starts, whereabouts.companions)
  require every start in starts { placing.spot(start) == placing.spot(starts[0]) }
  require whereabouts.fits(placing, named(ids, whereabouts.clues))
  require every sighting in sightings {
    occasion.has(sighting.picture) and listed(whereabouts.sightings, sighting.picture).has(sighting)
  }

  require any traced: List<Text> {
    (every picture in traced { is_traced(picture, traced, ids, occasion) })
      and every sighting in sightings { ids.has(sighting.clue) and traced.has(sighting.picture) }
  }

  claim every sighting in sightings { covers(sighting.areas, placing.spot(starts[0])) }

  prove every clue in whereabouts.clues {
    if ids.has(clue.id) { is_true(clue.says, whereabouts.areas, placing) }
  }

  prove every sighting in sightings { covers(sighting.areas, placing.spot(sighting.picture)) }
  prove every picture, way in occasion {
    if way is some(way_back) and ids.has(way_back.clue) {
      placing.spot(way_back.picture) == placing.spot(picture)
    }
  }

  prove every traced: List<Text> {
    if every picture in traced { is_traced(picture, traced, ids, occasion) } {
      every picture, _ in occasion {
        if traced.has(picture) { placing.spot(picture) == placing.spot(starts[0]) }
      }
    }
  }
}

// Puts each of these pictures in the first of its places.
spec fn in_first_places(places: Map<Text, List<Area>>, pictures: [Text]) -> Placing {
  claim every picture: Text {
    result.spot(picture)
      == if pictures.has(picture) { first_place(places, picture) } else { area.world }
  }

  last = pictures.last() else return Placing { spots: SpecMap<Text, Area>() }
  earlier = in_first_places(places, pictures[..pictures.size - 1])
  Placing { spots: earlier.spots.with_entry(last, first_place(places, last)) }
}

spec fn first_place(places: Map<Text, List<Area>>, picture: Str) -> Area {
  listed(places, picture).first() else area.world
}

proof fn is_possible_unless_empty(whereabouts: Whereabouts, places: Map<Text, List<Area>>) {
  require is_shared(places, whereabouts.companions)
  require every member, areas in places { whereabouts.is_exactly(member, areas) }
  require every sighted, _ in whereabouts.sightings { places.has(sighted) }
  claim whereabouts.is_possible() == every _, areas in places { not areas.is_empty() }

  spec placing = in_first_places(places, places.keys())
  if every _, areas in places { not areas.is_empty() } {
    prove every picture: Text { placing.spot(picture) == first_place(places, picture) }
    prove every picture, areas in places { covers(areas, placing.spot(picture)) }
    prove keeps(placing, whereabouts.sightings, whereabouts.companions)
    prove whereabouts.fits(placing, whereabouts.clues)
  }
}
