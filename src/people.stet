// The routes for the people who appear in a family's pictures.
import error
import json { Json }
import unicode
import server/http { Created, Reply, Request, Response, SignedIn }
import server/private_rows { Private }
import server/verbs { Verbs }
import ./access { Viewer }
import ./album
import ./paging { Paging }
import ./quotas
import ./refusals
import ./state { database, year_of, Name, Person, State }
import ./timeline { Span }

pub fn add_routes(edit router: http.Router<Text>) {
  router.write("POST /families/:family/people", create)
  router.read("GET /families/:family/people", list)
}

pub fn check_exists(state: State, viewer: Viewer, id: Str) {
  if not state.people.has(viewer.key(id)) { fail error.not_found("the family has no such person") }
}

// The id of the first of the family's people who was added with this name.
fn first_named(state: State, viewer: Viewer, name: Str) -> Text? {
  key = (viewer.family(), unicode.name_key(name))
  (try state.people.all_with_key(it => it.name, key).keys().first()).1
}

data NewPerson is Json { name: Name, is_namesake: Bool = false }
data Added is Json { id: Text, name: Text }

// Who already has a name that was sent.
data NameHolder is Json { person: Text }

// Namesakes are common in a family, but a person who is added twice would split their clues.
fn create(caller: SignedIn<Text>, request: Request, family: Str, new: NewPerson) -> Response {
  database.write(request, caller, (state, tx) => {
    viewer = access.writer_for(state, tx, family)
    quotas.check_room(state.people.count_under(family), quotas.people, "people")
    if not new.is_namesake and first_named(state, viewer, new.name) is some(person) {
      message =
        "the family already has someone of that name; if this is another, send `is_namesake`"
      return refusals.conflict(message, code: "taken", details: NameHolder { person })
    }

    id = tx.new_id()
    person = Person { name: new.name, added_in: year_of(tx.now) }
    state.people.insert(viewer.key(id), Private(family, person))
    Created(Added { id, name: new.name }).respond()
  })
}

data PersonView is Json { id: Text, name: Text, born: Span }

data PersonPage { people: List<PersonView>, next: Text? }
PersonPage is Json { writes_null = true }

fn list(caller: SignedIn<Text>, request: Request, family: Str, paging: Paging) -> PersonPage {
  database.read(request, state => {
    viewer = access.viewer_for(state, caller, family)
    findings = album.load(state, viewer).findings()
    page = state.people.all().under(family).page(paging.from, paging.limit, ((_, id), stored) => {
      PersonView { id, name: viewer.open(stored).name, born: findings.years_of(id) }
    })

    PersonPage { people: page.items, next: page.next }
  })
}
