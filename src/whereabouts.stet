// Turns clues into the possible places of a family's pictures.
//
// Pictures of one occasion share a place, so a clue about any of them applies to them all.
part proofs/whereabouts

import ./area { Area, allows, covers, is_canonical }
import ./clue { Accepted, Statement, named, names_only }

// A clue that a picture was taken in one of these areas.
data Sighting { clue: Text, picture: Text, areas: List<Area> }

// A clue that another picture is of the same occasion.
data Companion { clue: Text, picture: Text }

pub type Whereabouts {
  areas: Map<Text, Area> = Map(),                  // by the id of a place
  sightings: Map<Text, List<Sighting>> = Map(),    // by the id of a picture
  companions: Map<Text, List<Companion>> = Map(),  // by the id of a picture
  pub readonly clues: ProofOnly<List<Accepted>> = proof_only([]),
}
  // The sightings and companions say just what the clues do.
  claim every placing: Placing {
    if keeps(placing, @sightings, @companions) {
      every clue in @clues { is_true(clue.says, @areas, placing) }
    }
  }

  claim every picture: Text {
    every sighting in listed(@sightings, picture) {
      sighting.picture == picture and is_sighted(sighting, @clues, @areas)
    }
  }

  claim every picture: Text {
    every companion in listed(@companions, picture) { is_joined(picture, companion, @clues) }
  }

  claim is_mutual(@companions)
  claim every _, place in @areas { place.depth > 0 }
  claim every picture: Text {
    every sighting in listed(@sightings, picture) { not covers(sighting.areas, area.world) }
  }
  claim if @sightings.is_empty() {
    every clue in @clues { clue.says is not :place(_) }
  }

// One way that things could have been, with a spot for each picture.
pub spec data Placing { spots: SpecMap<Text, Area> }

pub spec fn Placing.spot(self, picture: Str) -> Area { @spots.get(picture) else area.world }

spec fn is_true(statement: Statement, areas: Map<Text, Area>, placing: Placing) -> Bool {
  match statement {
    :place(at) => any id in at.one_of {
      areas.get(id) is some(place) and place.contains(placing.spot(at.picture))
    }
    :same_occasion(pair) => placing.spot(pair.picture) == placing.spot(pair.other)
    :taken(_) | :before(_) | :age(_) | :shows(_) | :born(_) | :remark(_) => true
  }
}

// Whether the placing makes each of these clues true.
pub spec fn Whereabouts.fits(self, placing: Placing, clues: [Accepted]) -> Bool {
  every clue in clues { is_true(clue.says, @areas, placing) }
}

// Whether the statement could be true along with these clues.
pub spec fn Whereabouts.admits(self, statement: Statement, clues: [Accepted]) -> Bool {
  any placing: Placing {
    @fits(placing, clues) and is_true(statement, @areas, placing)
  }
}

pub spec fn Whereabouts.could_be_at(self, picture: Str, spot: Area) -> Bool {
  any placing: Placing { @fits(placing, @clues) and placing.spot(picture) == spot }
}

pub spec fn Whereabouts.is_possible(self) -> Bool {
  any placing: Placing { @fits(placing, @clues) }
}

pub fn Whereabouts.new() -> Whereabouts { Whereabouts {} }

// Every place has to be added before the clues.
pub fn Whereabouts.add_place(edit self, id: Str, place: Area) {
  require @sightings.is_empty(), place.depth > 0
  claim @areas.get(id) == place and @clues == old @clues
  claim every other: Text { other == id or @areas.get(other) == (old @areas).get(other) }

  @areas[id] = place
}

fn Whereabouts.area_of(self, place: Str) -> Area {
  @areas.get(place) else panic("only the family's own places are named")
}

// Adds a clue that's known to agree with the others.
pub fn Whereabouts.add_clue(edit self, id: Str, statement: Statement) {
  claim @clues == old @clues + [Accepted { id, says: statement }]
  claim identical(@areas, old @areas)
  claim statement.bears_on_places()
    or (identical(@sightings, old @sightings) and identical(@companions, old @companions))
  claim @is_possible() == (old self).admits(statement, old @clues)

  spec clues = @clues + [Accepted { id, says: statement }]
  prove clues.has(Accepted { id, says: statement })
  match statement {
    :place(at) => {
      sighting = Sighting {
        clue: id,
        picture: at.picture,
        areas: at.one_of.map(place => @area_of(place)),
      }

      spec added = sighting
      prove every placing: Placing {
        is_true(statement, @areas, placing) == covers(added.areas, placing.spot(at.picture))
      }

      prove is_sighted(added, clues, @areas)
      @sightings.get_or_insert(at.picture, []).push(sighting)
      prove every picture: Text {
        listed(@sightings, picture)
          == if picture == at.picture {
            listed(old @sightings, picture) + [added]
          } else {
            listed(old @sightings, picture)
          }
      }

      prove every placing: Placing {
        if keeps(placing, @sightings, @companions) {
          keeps(placing, old @sightings, old @companions) and is_true(statement, @areas, placing)
        }
      }
    }
    :same_occasion(pair) => {
      @companions.get_or_insert(pair.picture, []).push(Companion { clue: id, picture: pair.other })
      @companions.get_or_insert(pair.other, []).push(Companion { clue: id, picture: pair.picture })
      prove every picture: Text {
        every companion: Companion {
          listed(@companions, picture).has(companion)
            == (listed(old @companions, picture).has(companion)
              or (companion.clue == id
                and ((picture == pair.picture and companion.picture == pair.other)
                  or (picture == pair.other and companion.picture == pair.picture))))
        }
      }

      prove listed(@companions, pair.picture).has(Companion { clue: id, picture: pair.other })
      prove listed(@companions, pair.other).has(Companion { clue: id, picture: pair.picture })
      prove every placing: Placing {
        if keeps(placing, @sightings, @companions) {
          keeps(placing, old @sightings, old @companions) and is_true(statement, @areas, placing)
        }
      }
    }
    :taken(_) | :before(_) | :age(_) | :shows(_) | :born(_) | :remark(_) => {}
  }

  @clues = proof_only(clues)
  prove every placing: Placing {
    @fits(placing, @clues)
      == ((old self).fits(placing, old @clues) and is_true(statement, @areas, placing))
  }
}

// The possible places of each picture, by its id. One that could be anywhere is left out.
pub fn Whereabouts.places(self) -> Map<Text, List<Area>> {
  claim every _, areas in result { is_canonical(areas) and not covers(areas, area.world) }

  claim @is_possible() == every _, areas in result { not areas.is_empty() }

  // No spot that the clues allow is left out.
  claim every placing: Placing {
    if @fits(placing, @clues) {
      every picture: Text { allows(result.get(picture), placing.spot(picture)) }
    }
  }

  // Every spot that's given is one at which all of the clues could be true.
  claim if @is_possible() {
    every picture: Text {
      every spot: Area {
        if allows(result.get(picture), spot) { @could_be_at(picture, spot) }
      }
    }
  }

  var places = Map<Text, List<Area>>()
  for picture, _ in @sightings {
    invariant every _, areas in places { is_canonical(areas) and not covers(areas, area.world) }
    invariant every sighted, _ in @sightings { _rest.has(sighted) or places.has(sighted) }
    invariant is_shared(places, @companions)
    invariant every member, areas in places { @is_exactly(member, areas) }

    if places.has(picture) { continue }
    occasion = @occasion_of([picture])
    possible = left_by(none, @sightings_in(occasion)) else panic("this picture has a sighting")
    prove every member, _ in occasion { @is_exactly(member, possible) } by {
      occasion_has_ground(self, picture, occasion, possible)
    }

    spec before = places
    for member, _ in occasion {
      invariant every other: Text {
        places.get(other)
          == if occasion.has(other) and not _rest.has(other) {
            some(possible)
          } else {
            before.get(other)
          }
      }

      places[member] = possible
    }
  }

  prove every picture: Text {
    every spot: Area {
      if @is_possible() and allows(places.get(picture), spot) { @could_be_at(picture, spot) }
    }
  } by {
    could_be_anywhere_in(self, places, picture, spot)
  }

  proof is_possible_unless_empty(self, places)
  places
}

// What `places` gives for just these pictures, and the others of their occasions.
pub fn Whereabouts.places_around(self, pictures: [Text]) -> Map<Text, List<Area>> {
  var places = Map<Text, List<Area>>()
  for picture in pictures {
    occasion = @occasion_of([picture])
    possible = left_by(none, @sightings_in(occasion)) else continue
    for member, _ in occasion { places[member] = possible }
  }

  places
}

// Whether the clues could all be true.
pub fn Whereabouts.agrees(self) -> Bool {
  claim result == @is_possible()

  @places().all((_, areas) => not areas.is_empty())
}

// Returns none if the clues could all be true, as they may not once a place has moved. Otherwise it
// returns the ids of some that contradict each other, none of which could be left out.
pub fn Whereabouts.contradiction(self) -> List<Text>? {
  claim (result is none) == @is_possible()
  claim if result is some(ids) {
    names_only(ids, @clues) and every placing: Placing { not @fits(placing, named(ids, @clues)) }
  }

  places = @places()
  nowhere = try places.keys().first_where(picture => places.get(picture) == [])
  guilty = culprits(none, @sightings_in(@occasion_of([nowhere])))
    else panic("its sightings leave this picture nowhere")

  // Tracing back to any other picture could name a clue that isn't needed.
  starts: List<Text> = [guilty[0].picture]
  occasion = @occasion_of(starts)
  if not guilty.all(sighting => occasion.has(sighting.picture)) {
    panic("an occasion is the same from any of its pictures")
  }

  ids = clues_behind(guilty, occasion)
  prove every placing: Placing { not @fits(placing, named(ids, @clues)) } by {
    if @fits(placing, named(ids, @clues)) {
      named_clues_meet(self, ids, guilty, occasion, starts, placing)
    }
  }

  ids
}

// Returns none if the statement agrees with the clues so far. Otherwise it returns the ids of some
// clues that rule it out together, none of which could be left out.
pub fn Whereabouts.clues_against(self, statement: Statement) -> List<Text>? {
  claim if @is_possible() { (result is none) == @admits(statement, @clues) }
  claim if result is some(ids) {
    names_only(ids, @clues) and not @admits(statement, named(ids, @clues))
  }

  proposed: List<Area>? = match statement {
    :place(at) => at.one_of.map(place => @area_of(place))
    :same_occasion(_) => none
    :taken(_) | :before(_) | :age(_) | :shows(_) | :born(_) | :remark(_) => return none
  }

  starts = statement.pictures()
  prove every placing: Placing {
    is_true(statement, @areas, placing) == are_together(starts, proposed, placing)
  }

  occasion = @occasion_of(starts)
  sightings = @sightings_in(occasion)
  guilty = culprits(proposed, sightings) else {
    prove every spot: Area {
      if @is_possible() and is_left(spot, proposed, sightings) { @admits(statement, @clues) }
    } by {
      prove every member, _ in occasion { @is_sighted_at(member, spot) }
      can_move(self, occasion.keys(), spot)
    }

    return none
  }

  ids = clues_behind(guilty, occasion)

  prove every placing: Placing {
    if @fits(placing, named(ids, @clues)) { not are_together(starts, proposed, placing) }
  } by {
    if are_together(starts, proposed, placing) {
      named_clues_meet(self, ids, guilty, occasion, starts, placing)
    }
  }

  ids
}

// The ids of these sightings' clues, and of those that lead back from their pictures.
fn clues_behind(sightings: [Sighting], occasion: Occasion) -> List<Text> {
  claim any traced: List<Text> {
    (every picture in traced { is_traced(picture, traced, result, occasion) })
      and every sighting in sightings { result.has(sighting.clue) and traced.has(sighting.picture) }
  }

  claim every id in result { is_behind(id, sightings, occasion) }

  var ids = Set<Text>(), traced = Set<Text>()
  for done, sighting in sightings {
    invariant every picture in traced { is_traced(picture, traced.keys(), ids.keys(), occasion) }
    invariant every at in 0..done {
      ids.has(sightings[at].clue) and traced.has(sightings[at].picture)
    }

    invariant every id in ids { is_behind(id, sightings, occasion) }

    ids.add(sighting.clue)
    var picture: Str = sighting.picture
    while traced.add(picture) and occasion.get(picture) is some(some(way_back)) {
      invariant every other in traced {
        if occasion.get(other) is some(some(way)) {
          ids.has(way.clue) and (traced.has(way.picture) or way.picture == picture)
        }
      }

      invariant every at in 0..done {
        ids.has(sightings[at].clue) and traced.has(sightings[at].picture)
      }

      invariant ids.has(sighting.clue)
        and (traced.has(sighting.picture) or picture == sighting.picture)
      invariant every id in ids { is_behind(id, sightings, occasion) }

      ids.add(way_back.clue)
      picture = way_back.picture
    }
  }

  prove every picture in traced.keys() { is_traced(picture, traced.keys(), ids.keys(), occasion) }
  ids.keys()
}

// The pictures of one occasion. Each has the clue that leads back toward where the search began.
type Occasion = Map<Text, Companion?>

fn Whereabouts.occasion_of(self, starts: [Text]) -> Occasion {
  claim every picture in starts { result.has(picture) }
  claim is_closed(result, @companions)
  claim leads_back(result, starts, @companions)

  var occasion: Occasion = Map(), waiting = Deque<Str>()
  for done, picture in starts {
    invariant every at in 0..done { occasion.has(starts[at]) }
    invariant every member, way_back in occasion {
      way_back is none and starts.has(member) and waiting.items().has(member)
    }

    invariant every member in waiting.items() { occasion.has(member) }

    occasion[picture] = none
    waiting.push_back(picture)
  }

  while waiting.pop_front() is some(picture) {
    invariant every start in starts { occasion.has(start) }
    invariant every member in waiting.items() { occasion.has(member) }
    invariant leads_back(occasion, starts, @companions)
    invariant every member, _ in occasion {
      waiting.items().has(member) or has_companions_of(member, occasion, @companions)
    }

    for done, companion in @companions.get(picture) else continue {
      invariant occasion.has(picture) and every start in starts { occasion.has(start) }
      invariant every member in waiting.items() { occasion.has(member) }
      invariant leads_back(occasion, starts, @companions)
      invariant every member, _ in occasion {
        member == picture
          or waiting.items().has(member)
          or has_companions_of(member, occasion, @companions)
      }

      invariant every at in 0..done { occasion.has(listed(@companions, picture)[at].picture) }

      if occasion.has(companion.picture) { continue }
      occasion[companion.picture] = Companion { clue: companion.clue, picture }
      waiting.push_back(companion.picture)
    }
  }

  occasion
}

fn Whereabouts.sightings_in(self, occasion: Occasion) -> List<Sighting> {
  claim every sighting: Sighting {
    result.has(sighting)
      == (occasion.has(sighting.picture) and listed(@sightings, sighting.picture).has(sighting))
  }

  var found = List<Sighting>()
  for picture, _ in occasion {
    invariant every sighting: Sighting {
      found.has(sighting)
        == (occasion.has(sighting.picture)
          and not _rest.has(sighting.picture)
          and listed(@sightings, sighting.picture).has(sighting))
    }

    found.extend(@sightings.get(picture) else continue)
  }

  found
}

fn narrow(possible: List<Area>?, areas: [Area]) -> List<Area> {
  claim every spot: Area {
    covers(result, spot) == (allows(possible, spot) and covers(areas, spot))
  }

  claim is_canonical(result)

  area.common(possible else return area.outermost(areas), areas)
}

spec fn is_left(spot: Area, start: List<Area>?, sightings: [Sighting]) -> Bool {
  allows(start, spot) and every sighting in sightings { covers(sighting.areas, spot) }
}

// What's left of `start` once every sighting has had its say.
fn left_by(start: List<Area>?, sightings: [Sighting]) -> List<Area>? {
  claim every spot: Area { allows(result, spot) == is_left(spot, start, sightings) }
  claim if start is none and result is some(areas) { sightings.size > 0 and is_canonical(areas) }

  var possible = copy start
  for sighting in sightings { possible = narrow(possible, sighting.areas) }

  possible
}

// If the sightings leave nothing of `start`, returns some that do so and that are all needed.
fn culprits(start: List<Area>?, sightings: [Sighting]) -> List<Sighting>? {
  claim (result is none) == any spot: Area { is_left(spot, start, sightings) }
  claim if result is some(guilty) {
    (every sighting in guilty { sightings.has(sighting) })
      and every spot: Area { not is_left(spot, start, guilty) }
  }

  // Few sightings can narrow a short list, so this keeps the search below small.
  var suspects = List<Sighting>(), possible = copy start
  for done, sighting in sightings {
    invariant every suspect in suspects { sightings.has(suspect) }
    invariant every spot: Area { allows(possible, spot) == is_left(spot, start, suspects) }
    invariant every spot: Area {
      allows(possible, spot) == is_left(spot, start, sightings[..done])
    }

    narrower = narrow(possible, sighting.areas)
    if possible != narrower { suspects.push(sighting) }
    possible = narrower
    if narrower.is_empty() { break }
  }

  prove if possible != [] { allows(possible, possible?.first() else area.world) }
  if possible != [] { return none }
  for at in reverse 0..suspects.size {
    invariant every suspect in suspects { sightings.has(suspect) }
    invariant every spot: Area { not is_left(spot, start, suspects) }

    if left_by(start, suspects[..at] + suspects[at + 1..]) == [] { _ = suspects.remove(at) }
  }

  suspects
}
