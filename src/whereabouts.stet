// Turns clues into the possible places of a family's pictures.
//
// Pictures of one occasion share a place, so a clue about any of them applies to them all.
import ./area { Area, allows, covers }
import ./clue { Statement }

// A clue that a picture was taken in one of these areas.
data Sighting { clue: Text, picture: Text, areas: List<Area> }

// A clue that another picture is of the same occasion.
data Companion { clue: Text, picture: Text }

pub type Whereabouts {
  areas: Map<Text, Area> = Map(),                  // by the id of a place
  sightings: Map<Text, List<Sighting>> = Map(),    // by the id of a picture
  companions: Map<Text, List<Companion>> = Map(),  // by the id of a picture
}

pub fn Whereabouts.new() -> Whereabouts { Whereabouts {} }

pub fn Whereabouts.add_place(edit self, id: Str, place: Area) { @areas[id] = place }

fn Whereabouts.area_of(self, place: Str) -> Area {
  @areas.get(place) else panic("only the family's own places are named")
}

// Adds a clue that's known to agree with the others.
pub fn Whereabouts.add_clue(edit self, id: Str, statement: Statement) {
  match statement {
    :place(at) => {
      sighting = Sighting {
        clue: id,
        picture: at.picture,
        areas: at.one_of.map(place => @area_of(place)),
      }

      @sightings.get_or_insert(at.picture, []).push(sighting)
    }
    :same_occasion(pair) => {
      @companions.get_or_insert(pair.picture, []).push(Companion { clue: id, picture: pair.other })
      @companions.get_or_insert(pair.other, []).push(Companion { clue: id, picture: pair.picture })
    }
    :taken(_) | :before(_) | :age(_) | :born(_) | :remark(_) => {}
  }
}

// The possible places of each picture, by its id. One that could be anywhere is left out.
pub fn Whereabouts.places(self) -> Map<Text, List<Area>> {
  var places = Map<Text, List<Area>>()
  for picture, _ in @sightings {
    if places.has(picture) { continue }
    occasion = @occasion_of([picture])
    possible = left_by(none, @sightings_in(occasion)) else panic("this picture has a sighting")
    for member, _ in occasion { places[member] = possible }
  }

  places
}

// Returns none if the statement agrees with the clues so far. Otherwise it returns the ids of some
// clues that rule it out together, none of which could be left out.
pub fn Whereabouts.clues_against(self, statement: Statement) -> List<Text>? {
  proposed: List<Area>? = match statement {
    :place(at) => at.one_of.map(place => @area_of(place))
    :same_occasion(_) => none
    :taken(_) | :before(_) | :age(_) | :born(_) | :remark(_) => return none
  }

  occasion = @occasion_of(statement.pictures())
  var against = Set<Text>()
  for sighting in try culprits(proposed, @sightings_in(occasion)) {
    against.add(sighting.clue)
    var picture: Str = sighting.picture
    while occasion.get(picture) is some(some(way_back)) and against.add(way_back.clue) {
      picture = way_back.picture
    }
  }

  against.keys()
}

// The pictures of one occasion. Each has the clue that leads back toward where the search began.
type Occasion = Map<Text, Companion?>

fn Whereabouts.occasion_of(self, starts: [Text]) -> Occasion {
  var occasion: Occasion = Map(), waiting = Deque<Str>()
  for picture in starts {
    occasion[picture] = none
    waiting.push_back(picture)
  }

  while waiting.pop_front() is some(picture) {
    for companion in @companions.get(picture) else continue {
      if occasion.has(companion.picture) { continue }
      occasion[companion.picture] = Companion { clue: companion.clue, picture }
      waiting.push_back(companion.picture)
    }
  }

  occasion
}

fn Whereabouts.sightings_in(self, occasion: Occasion) -> List<Sighting> {
  var found = List<Sighting>()
  for picture, _ in occasion { found.extend(@sightings.get(picture) else continue) }
  found
}

fn narrow(possible: List<Area>?, areas: [Area]) -> List<Area> {
  claim every spot: Area {
    covers(result, spot) == (allows(possible, spot) and covers(areas, spot))
  }

  area.common(possible else return area.outermost(areas), areas)
}

// What's left of `start` once every sighting has had its say.
fn left_by(start: List<Area>?, sightings: [Sighting]) -> List<Area>? {
  claim every spot: Area {
    allows(result, spot)
      == (allows(start, spot) and every sighting in sightings { covers(sighting.areas, spot) })
  }

  var possible = copy start
  for sighting in sightings { possible = narrow(possible, sighting.areas) }

  possible
}

// If the sightings leave nothing of `start`, returns some that do so and that are all needed.
fn culprits(start: List<Area>?, sightings: [Sighting]) -> List<Sighting>? {
  // Few sightings can narrow a short list, so this keeps the search below small.
  var suspects = List<Sighting>(), possible = copy start
  for sighting in sightings {
    narrower = narrow(possible, sighting.areas)
    if possible != narrower { suspects.push(sighting) }
    possible = narrower
    if narrower.is_empty() { break }
  }

  if possible != [] { return none }
  for at in reverse 0..suspects.size {
    if left_by(start, suspects[..at] + suspects[at + 1..]) == [] { _ = suspects.remove(at) }
  }

  suspects
}
