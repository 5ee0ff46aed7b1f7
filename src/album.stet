// Gathers what a family has stored, and works out what it says of each picture.
//
// No conclusion is ever saved. Each request works them out afresh, so none can be out of date.
import ./access { Viewer }
import ./area { Area, allows }
import ./cast { Cast, is_listed }
import ./clue { Accepted, Standing, Statement, named, names_only, puts_in }
import ./dating { Dating }
import ./evidence { Evidence }
import ./setting { Setting }
import ./state { State }
import ./timeline { Span }
import ./whereabouts { Placing, Whereabouts }

pub type Album {
  dating: Dating = Dating(),
  whereabouts: Whereabouts = Whereabouts(),
  cast: Cast = Cast(),
  pub readonly dispute_count: Int = 0,
  contested: Set<Text> = Set(),  // the pictures that a contradiction names, on either side

  // Whether each dispute names some clues, all of which are stored and accepted. That's only
  // false partway through a withdrawal.
  pub readonly do_disputes_stand: Bool = true,
}
  claim @dating.clues == @whereabouts.clues and @dating.clues == @cast.clues

spec fn Album.accepted(self) -> [Accepted] { @dating.clues }

// Whether the accepted clues could all be true.
spec fn Album.is_possible(self) -> Bool { @dating.is_possible() and @whereabouts.is_possible() }

// Whether the statement could be true along with these clues.
spec fn Album.admits(self, says: Statement, clues: [Accepted]) -> Bool {
  @dating.admits(says, clues) and @whereabouts.admits(says, clues)
}

// `with_prefix` lends each row, where a walk would copy it. One family's id can't begin with
// another's, since they're all the same length.
pub fn load(state: State, viewer: Viewer) -> Album {
  family = viewer.family()
  var album = Album {}, opposed = Set<Text>()
  state.pictures.with_prefix(
    family,
    ((_, id), row) => album.dating.add_picture(id, viewer.open(row).posted_in),
  )
  state.people.with_prefix(
    family,
    ((_, id), row) => album.dating.add_person(id, viewer.open(row).added_in),
  )
  state.places.with_prefix(
    family,
    ((_, id), row) => album.whereabouts.add_place(id, viewer.open(row).area),
  )
  state.clues.with_prefix(family, ((_, id), row) => {
    clue = viewer.open(row)
    match clue.standing {
      :accepted => album.accept(id, clue.says)
      :disputed(against) => {
        album.dispute_count += 1
        if against.is_empty() { album.do_disputes_stand = false }
        album.contested.extend(clue.says.pictures())
        for other in against {
          if not opposed.has(other) { opposed.add(other) }
        }
      }
    }
  })

  for id in opposed {
    is_accepted = state.clues.read(viewer.key(id), row => {
      opponent = viewer.open(row)
      album.contested.extend(opponent.says.pictures())
      opponent.standing is :accepted
    })

    if is_accepted != true { album.do_disputes_stand = false }
  }

  album
}

fn Album.accept(edit self, id: Str, says: Statement) {
  @dating.add_clue(id, says)
  @whereabouts.add_clue(id, says)
  @cast.add_clue(id, says)
}

// Accepts a clue, unless it contradicts those that already are. Only `load` counts disputes.
pub fn Album.weigh(edit self, id: Str, says: Statement) -> Standing {
  // A clue is accepted just if it could be true, so the accepted clues go on agreeing.
  claim if (old self).is_possible() {
    @is_possible() and (result is :accepted) == (old self).admits(says, (old self).accepted())
  }

  claim if result is :accepted {
    @accepted() == (old self).accepted() + [Accepted { id, says }]
  }

  // A disputed clue moves nothing, and the accepted clues that are shown with it rule it out.
  claim if result is :disputed(against) {
    identical(self, old self)
      and names_only(against, @accepted())
      and not @admits(says, named(against, @accepted()))
  }

  opponents = @dating.clues_against(says) else @whereabouts.clues_against(says)
  if opponents is some(against) { return :disputed(against) }
  @accept(id, says)
  :accepted
}

// Whether the accepted clues could all be true, if they could before the `latest` of them came,
// and before any move.
pub fn Album.still_agrees(self, latest: [Statement], has_moved: Bool) -> Bool {
  spec is_dated = latest.any(says => says.bears_on_years())
  spec is_placed = has_moved or latest.any(says => says.bears_on_places())
  claim result
    == ((@dating.is_possible() or not is_dated) and (@whereabouts.is_possible() or not is_placed))

  if latest.any(says => says.bears_on_years()) and not @dating.agrees() { return false }
  not (has_moved or latest.any(says => says.bears_on_places())) or @whereabouts.agrees()
}

// Returns none if the accepted clues could all be true with the places where they are. Otherwise it
// returns the ids of some that couldn't.
pub fn Album.contradiction_of_places(self) -> List<Text>? {
  claim (result is none) == @whereabouts.is_possible()
  claim if result is some(ids) {
    names_only(ids, @accepted())
      and every placing: Placing { not @whereabouts.fits(placing, named(ids, @accepted())) }
  }

  @whereabouts.contradiction()
}

// The years or the places that one statement could narrow. The others aren't worked out.
pub type Ranges { years: Map<Text, Span>, places: Map<Text, List<Area>> }

pub fn Album.ranges_at_stake(self, says: Statement) -> Ranges {
  Ranges {
    years: if says.bears_on_years() { @dating.years() } else { Map() },
    places: if says.bears_on_places() {
      @whereabouts.places_around(says.pictures())
    } else {
      Map()
    },
  }
}

pub fn Ranges.differs_at(self, other: Ranges, picture: Str) -> Bool {
  @years.get(picture) != other.years.get(picture)
    or @places.get(picture) != other.places.get(picture)
}

pub type Findings {
  years: Map<Text, Span>,
  places: Map<Text, List<Area>>,
  people: Map<Text, List<Text>>,
  contested: Set<Text>,
}
  claim every _, areas in @places {
    area.is_canonical(areas) and not area.covers(areas, area.world)
  }

pub fn Album.findings(self) -> Findings {
  // A picture has just the years and the places at which all of the accepted clues could be true.
  claim every id, span in result.years {
    every year: Int { span.has(year) == @dating.could_be_in(id, year) }
  }

  claim if @is_possible() {
    every picture: Text {
      every spot: Area {
        allows(result.places.get(picture), spot) == @whereabouts.could_be_at(picture, spot)
      }
    }
  }

  // Only an accepted clue puts a person in a picture, and every one that names them both does.
  claim every picture: Text {
    every person: Text {
      is_listed(result.people, picture, person)
        == any clue in @accepted() { puts_in(clue.says, picture, person) }
    }
  }

  // No picture is from before the birth of someone in it.
  claim every picture, taken in result.years {
    every person, born in result.years {
      if is_listed(result.people, picture, person) {
        born.earliest <= taken.earliest and born.latest <= taken.latest
      }
    }
  }

  Findings {
    years: @dating.years(),
    places: @whereabouts.places(),
    people: @cast.people(),
    contested: @contested,
  }
}

pub fn Findings.is_contested(self, picture: Str) -> Bool { @contested.has(picture) }

// The possible years of a picture, or of a person's birth.
pub fn Findings.years_of(self, id: Str) -> Span {
  @years.get(id) else panic("every picture and person is in the album")
}

// The ids of those in a picture, in the order that they were added to the family.
pub fn Findings.people_in(self, picture: Str) -> [Text] {
  claim every person: Text { result.has(person) == is_listed(@people, picture, person) }

  @people.get(picture) else return []
}

pub fn Findings.evidence(self, picture: Str) -> Evidence {
  claim result.setting.years == @years.get(picture)
    and result.setting.places == @places.get(picture)
  claim result.setting.is_canonical()
  claim every person: Text {
    result.people.has(person) == is_listed(@people, picture, person)
  }

  setting = Setting { years: @years_of(picture), places: @places.get(picture) }
  Evidence { setting, people: @people_in(picture) }
}

// A pick never changes a picture's years, places or people.
pub proof fn ignores_picks(before: State, after: State, viewer: Viewer) {
  require identical(after, State { ..before, picks: after.picks })
  claim identical(load(after, viewer).findings(), load(before, viewer).findings())
}
