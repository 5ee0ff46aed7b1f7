// The routes for a family's list of places. Clues and lives pick from it, so that two spellings of
// one town can't look like a contradiction.
import error
import json { Json }
import unicode
import server/http { Created, Reply, Request, Response, SignedIn }
import server/private_rows { Private }
import server/verbs { Verbs }
import ./access { Viewer }
import ./area { Area }
import ./gazetteer { Gazetteer }
import ./paging { Paging }
import ./quotas
import ./state { database, Name, Place, State }

pub fn add_routes(edit router: http.Router<Text>) {
  router.write("POST /families/:family/places", create)
  router.read("GET /families/:family/places", list)
}

// `within` is the id of the place directly around it.
pub data PlaceView { id: Text, name: Text, within: Text? }
pub PlaceView is Json { writes_null = true }

pub fn view(state: State, viewer: Viewer, place: Area) -> PlaceView {
  id = id_of(state, viewer, place)
  around = place.outer_at(place.depth - 1)
  within: Text? = if around == area.world { none } else { id_of(state, viewer, around) }
  PlaceView { id, name: find(state, viewer, id).full_name, within }
}

fn id_of(state: State, viewer: Viewer, place: Area) -> Text {
  ((_, id), _) = state.places.find(it => it.number, (viewer.family(), place.number()))
    else panic("an area is that of a stored place")
  id
}

pub fn check_exists(state: State, viewer: Viewer, id: Str) { _ = find(state, viewer, id) }

pub fn area_of(state: State, viewer: Viewer, id: Str) -> Area { find(state, viewer, id).area }

pub fn id_named(state: State, viewer: Viewer, full_name: Str) -> Text? {
  ((_, id), _) =
    try state.places.find(it => it.name, (viewer.family(), unicode.name_key(full_name)))
  id
}

pub fn gazetteer_of(state: State, viewer: Viewer) -> Gazetteer {
  var areas = List<Area>()
  state.places.with_prefix(viewer.family(), (_, row) => areas.push(viewer.open(row).area))
  Gazetteer(areas)
}

pub fn find(state: State, viewer: Viewer, id: Str) -> Place {
  viewer.open(
    state.places.get(viewer.key(id)) else fail error.not_found("the family has no such place")
  )
}

pub data NewPlace is Json { name: Name, within: Text? = none }

// Returns the place's full name, and the area around it.
pub fn NewPlace.resolve(self, state: State, viewer: Viewer) -> (Text, Area) {
  (name, within) = (unicode.trim(@name), @within.map(id => find(state, viewer, id)))

  // In a full name, a comma says that the place is within another.
  if name.has(',') {
    fail error.new(
      422,
      "give the place's own name, with no comma, and the id of the place around it as `within`",
      code: "comma",
    )
  }

  outer = within else return (name, area.world)
  ("{name}, {outer.full_name}", outer.area)
}

// Refuses a place that has so many others around it that it would be below the last level.
pub fn check_levels(levels_around: Int) {
  quotas.check_room(levels_around, area.most_levels, "levels of places")
}

pub fn taken() -> error.Error {
  error.conflict("the family already has that place", code: "taken")
}

fn create(caller: SignedIn<Text>, request: Request, family: Str, new: NewPlace) -> Response {
  database.write(request, caller, (state, tx) => {
    viewer = access.writer_for(state, tx, family)
    (full_name, around) = new.resolve(state, viewer)
    count = state.places.count_under(family)
    quotas.check_room(count, quotas.places, "places")
    check_levels(around.depth)
    place = Place { full_name, area: around.inner(u16(count + 1)) }

    (id, row) = (tx.new_id(), Private(family, place))
    if state.places.has_conflict(viewer.key(id), row) { fail taken() }
    state.places.insert(viewer.key(id), row)
    Created(PlaceView { id, name: full_name, within: new.within }).respond()
  })
}

data PlacePage { places: List<PlaceView>, next: Text? }
PlacePage is Json { writes_null = true }

fn list(caller: SignedIn<Text>, request: Request, family: Str, paging: Paging) -> PlacePage {
  database.read(request, state => {
    viewer = access.viewer_for(state, caller, family)
    page = state.places.all().under(family).page(paging.from, paging.limit, (_, stored) => {
      view(state, viewer, viewer.open(stored).area)
    })

    PlacePage { places: page.items, next: page.next }
  })
}
