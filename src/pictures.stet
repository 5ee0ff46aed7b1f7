// The routes for a family's pictures.
import error
import json { Json }
import server/http { Created, Reply, Request, Response, SignedIn }
import server/private_rows { Private }
import server/verbs { Verbs }
import ./access { Viewer }
import ./album { Findings }
import ./paging { Paging }
import ./places { PlaceView }
import ./quotas
import ./state { database, year_of, Description, Picture, State }
import ./timeline { Span }

pub fn add_routes(edit router: http.Router<Text>) {
  router.write("POST /families/:family/pictures", create)
  router.read("GET /families/:family/pictures", list)
  router.read("GET /families/:family/pictures/:picture", show)
}

// Where a request names a picture.
pub type Named = in_path | in_body

// A path that leads nowhere gets the usual 404, but one about a body says what's missing.
pub fn check_exists(state: State, viewer: Viewer, id: Str, named: Named) {
  if state.pictures.has(viewer.key(id)) { return }
  match named {
    :in_path => fail error.not_found()
    :in_body => fail error.not_found("the family has no such picture")
  }
}

pub data PersonInPicture { id: Text, name: Text }

// `places` is none if the picture could be from anywhere. `version` stands for its years, places
// and people together.
pub data PictureView {
  id: Text,
  description: Text,
  years: Span,
  places: List<PlaceView>?,
  people: List<PersonInPicture>,
  version: Text,
  is_contested: Bool,
}

pub PictureView is Json { writes_null = true }

// Fails with 404 if the family has no such picture.
pub fn view(state: State, viewer: Viewer, findings: Findings, id: Str) -> PictureView {
  stored = error.found(state.pictures.get(viewer.key(id)))
  evidence = findings.evidence(id)
  setting = evidence.setting
  PictureView {
    id,
    description: viewer.open(stored).description,
    years: setting.years,
    places: setting.places.map(areas => areas.map(each => places.view(state, viewer, each))),
    people: evidence.people.map(person => {
      row = state.people.get(viewer.key(person)) else panic("a clue names only stored people")
      PersonInPicture { id: person, name: viewer.open(row).name }
    }),
    version: evidence.version(id),
    is_contested: findings.is_contested(id),
  }
}

data NewPicture is Json { description: Description }
data Posted is Json { id: Text, description: Text }

fn create(caller: SignedIn<Text>, request: Request, family: Str, new: NewPicture) -> Response {
  database.write(request, caller, (state, tx) => {
    viewer = access.writer_for(state, tx, family)
    viewer.permit_restorer()
    quotas.check_room(state.pictures.count_under(family), quotas.pictures, "pictures")
    id = tx.new_id()
    picture = Picture { description: new.description, posted_in: year_of(tx.now) }
    state.pictures.insert(viewer.key(id), Private(family, picture))
    Created(Posted { id, description: new.description }).respond()
  })
}

data Showing is http.Query { person: Text? }

data PicturePage { pictures: List<PictureView>, next: Text? }
PicturePage is Json { writes_null = true }

fn list(
  caller: SignedIn<Text>,
  request: Request,
  family: Str,
  paging: Paging,
  showing: Showing,
) -> PicturePage {
  database.read(request, state => {
    viewer = access.viewer_for(state, caller, family)
    findings = album.load(state, viewer).findings()
    rows = state.pictures.all().under(family)
    page = rows.page(paging.from, paging.limit, ((_, id), _) => {
      if showing.person is some(person) and not findings.people_in(id).has(person) { return none }
      view(state, viewer, findings, id)
    })

    PicturePage { pictures: page.items, next: page.next }
  })
}

fn show(caller: SignedIn<Text>, request: Request, family: Str, picture: Str) -> PictureView {
  database.read(request, state => {
    viewer = access.viewer_for(state, caller, family)
    view(state, viewer, album.load(state, viewer).findings(), picture)
  })
}
