// The routes for a family's list of places. Clues and lives pick from it, so that two spellings of
// one town can't look like a contradiction.
import error
import json { Json }
import unicode
import server/http { Created, Reply, Request, Response, SignedIn }
import server/private_rows { Private }
import server/verbs { Verbs }
import ./access { Viewer }
import ./area { Area }
import ./paging { Paging }
import ./quotas
import ./state { database, Name, Place, State }

pub fn add_routes(edit router: http.Router<Text>) {
  router.write("POST /families/:family/places", create)
  router.read("GET /families/:family/places", list)
}

pub data PlaceView is Json { id: Text, name: Text }

// Fails with 404 if the family has no such place.
pub fn view(state: State, viewer: Viewer, id: Str) -> PlaceView {
  PlaceView { id, name: find(state, viewer, id).full_name }
}

pub fn check_exists(state: State, viewer: Viewer, id: Str) { _ = find(state, viewer, id) }

pub fn area_of(state: State, viewer: Viewer, id: Str) -> Area {
  area.of(id, find(state, viewer, id).around)
}

fn find(state: State, viewer: Viewer, id: Str) -> Place {
  viewer.open(
    state.places.get(viewer.key(id)) else fail error.not_found("the family has no such place")
  )
}

data NewPlace is Json { name: Name, within: Text? = none }

fn create(caller: SignedIn<Text>, request: Request, family: Str, new: NewPlace) -> Response {
  database.write(request, caller, (state, tx) => {
    viewer = access.viewer_for(state, caller, family)
    var place = Place { full_name: unicode.trim(new.name), around: "" }
    if new.within is some(outer) {
      place.full_name += ", {find(state, viewer, outer).full_name}"
      place.around = area_of(state, viewer, outer)
    }

    (id, row) = (tx.new_id(), Private(family, place))
    if state.places.has_conflict(viewer.key(id), row) {
      fail error.conflict("the family already has that place", code: "taken")
    }

    quotas.check_room(area.depth(place.around), quotas.place_depth, "levels of places")
    quotas.check_room(state.places.count_under(family), quotas.places, "places")
    state.places.insert(viewer.key(id), row)
    Created(view(state, viewer, id)).respond()
  })
}

data PlacePage { places: List<PlaceView>, next: Text? }
PlacePage is Json { writes_null = true }

fn list(caller: SignedIn<Text>, request: Request, family: Str, paging: Paging) -> PlacePage {
  database.read(request, state => {
    viewer = access.viewer_for(state, caller, family)
    page = state.places.all().under(family).page(paging.from, paging.limit, ((_, id), stored) => {
      PlaceView { id, name: viewer.open(stored).full_name }
    })

    PlacePage { places: page.items, next: page.next }
  })
}
