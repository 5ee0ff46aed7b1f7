// The routes by which a member records when and where they've lived, and whom they knew.
import error
import server/http { Request, Response, SignedIn }
import server/private_rows { Private }
import server/verbs { Verbs }
import ./access { Viewer }
import ./people
import ./places
import ./state { database, year_of, Life, State }

pub fn add_routes(edit router: http.Router<Text>) {
  // allow(mass-assignment): a member sets every field of their own life.
  router.write("PUT /families/:family/life", replace_own)
  router.read("GET /families/:family/life", show_own)
}

// Someone who has recorded nothing has a life with no stays.
pub fn life_of(state: State, viewer: Viewer, member: Str) -> Life {
  proved require viewer.may_know_life_of(member)

  viewer.open(state.lives.get(viewer.key(member)) else return Life { stays: [] })
}

fn replace_own(caller: SignedIn<Text>, request: Request, family: Str, life: Life) -> Response {
  database.write(request, caller, (state, tx) => {
    viewer = access.writer_for(state, tx, family)
    this_year = year_of(tx.now)
    error.check((life.born else this_year) <= this_year, "a birth can't be in the future")
    for stay in life.stays {
      places.check_exists(state, viewer, stay.place)
      error.check((life.born else stay.from) <= stay.from, "a stay can't begin before your birth")
      error.check(stay.from <= this_year, "a stay can't begin in the future")
    }

    for person in life.knew else [] { people.check_exists(state, viewer, person) }
    state.lives.put(viewer.key(viewer.id), Private(family, life))
    http.json_of(200, life)
  })
}

fn show_own(caller: SignedIn<Text>, request: Request, family: Str) -> Life {
  database.read(request, state => {
    viewer = access.viewer_for(state, caller, family)
    life_of(state, viewer, viewer.id)
  })
}
