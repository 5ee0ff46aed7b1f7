// The routes for relatives' clues.
import error
import json { Json }
import server/http { Created, Reply, Request, Response, SignedIn }
import server/private_rows { Private }
import server/verbs { Verbs }
import ./access { Viewer }
import ./album
import ./answers
import ./clue { Statement }
import ./paging { Paging }
import ./people
import ./pictures
import ./places
import ./quotas
import ./reopening
import ./state { database, Clue, Comment, State }

pub fn add_routes(edit router: http.Router<Text>) {
  router.write("POST /families/:family/clues", create)
  router.read("GET /families/:family/clues", list)
  router.write("DELETE /families/:family/clues/:clue", withdraw)
  router.read("GET /families/:family/contradictions", list_contradictions)
}

pub type Status = accepted | disputed
pub data ClueView is Json { id: Text, by: Text, says: Statement, comment: Text, status: Status }

fn view(id: Str, clue: Clue) -> ClueView {
  status: Status = if clue.standing is :accepted { :accepted } else { :disputed }
  ClueView { id, by: clue.author_name, says: clue.says, comment: clue.comment, status }
}

// The accepted clues that `clue` contradicts.
fn opponents(state: State, viewer: Viewer, clue: Clue) -> List<ClueView> {
  :disputed(against) = clue.standing else return []
  views(state, viewer, against)
}

pub fn views(state: State, viewer: Viewer, ids: [Text]) -> List<ClueView> {
  ids.map(id => {
    row = state.clues.get(viewer.key(id)) else panic("a contradiction names only clues that stand")
    view(id, viewer.open(row))
  })
}

data NewClue is Json { says: Statement, comment: Comment = "" }

// `narrowed` has the ids of the pictures that are now better known.
data Weighed is Json { clue: ClueView, contradicts: List<ClueView>, narrowed: List<Text> }

fn create(caller: SignedIn<Text>, request: Request, family: Str, new: NewClue) -> Response {
  database.write(request, caller, (state, tx) => {
    claim album.Album.weigh.calls.size <= 1

    viewer = access.writer_for(state, tx, family)
    check_subjects(state, viewer, new.says)
    quotas.check_room(state.clues.count_under(family), quotas.clues, "clues")

    var family_album = album.load(state, viewer)
    earlier = family_album.ranges_at_stake(new.says)
    id = tx.new_id()
    standing = family_album.weigh(id, new.says)
    if standing is :disputed(against) {
      if against.is_empty() {
        fail error.new(422, "that's before photography, or in the future", code: "impossible")
      }

      quotas.check_room(family_album.dispute_count, quotas.disputed_clues, "disputed clues")
    }

    later = family_album.ranges_at_stake(new.says)
    picture_ids = state.pictures.all().under(family).map(row => row.key().1)
    narrowed = picture_ids.filter(picture => later.differs_at(earlier, picture))

    clue = Clue {
      author: viewer.id,
      author_name: viewer.name,
      says: new.says,
      comment: new.comment,
      standing,
    }

    state.clues.insert(viewer.key(id), Private(family, clue))
    answers.end_pick(edit state, viewer, new.says.pictures())
    Created(Weighed { clue: view(id, clue), contradicts: opponents(state, viewer, clue), narrowed })
      .respond()
  })
}

// Fails with 404 if the statement names something that the family doesn't have.
fn check_subjects(state: State, viewer: Viewer, says: Statement) {
  claim if succeeds { state.has_subjects(viewer.family(), says) }

  for id in says.pictures() { pictures.check_exists(state, viewer, id, :in_body) }
  if says.person() is some(id) { people.check_exists(state, viewer, id) }
  if says is :place(at) {
    for id in at.one_of { places.check_exists(state, viewer, id) }
  }
}

// This is how a contradiction is resolved. Each clue that it kept out is weighed again.
fn withdraw(caller: SignedIn<Text>, request: Request, family: Str, clue: Str) -> Response {
  cause: reopening.Cause = :withdrawal(clue)
  reopening.write(
    request,
    caller,
    family,
    change: (state, tx, viewer, weighed) => {
      key = viewer.key(clue)
      viewer.permit_withdrawal(viewer.open(error.found(state.clues.get(key))))
      reopening.apply(edit state, edit tx, viewer, cause, weighed, edited => {
        edited.clues.remove(key)
      })

      http.empty(204)
    },
    dry_run: (state, viewer) => {
      var edited = copy state

      // allow(lost-edit): this is only the dry run.
      edited.clues.remove(viewer.key(clue))
      var family_album = album.load(edited, viewer)
      reopening.weigh(edited, viewer, cause, edit family_album)
    },
  )
}

data About is http.Query { picture: Text? }

fn About.matches(self, says: Statement) -> Bool { says.pictures().has(@picture else return true) }

data CluePage { clues: List<ClueView>, next: Text? }
CluePage is Json { writes_null = true }

fn list(
  caller: SignedIn<Text>,
  request: Request,
  family: Str,
  paging: Paging,
  about: About,
) -> CluePage {
  database.read(request, state => {
    viewer = access.viewer_for(state, caller, family)
    page = state.clues.all().under(family).page(paging.from, paging.limit, ((_, id), stored) => {
      clue = viewer.open(stored)
      if about.matches(clue.says) { view(id, clue) } else { none }
    })

    CluePage { clues: page.items, next: page.next }
  })
}

data Contradiction is Json { disputed: ClueView, contradicts: List<ClueView> }

data ContradictionPage { contradictions: List<Contradiction>, next: Text? }
ContradictionPage is Json { writes_null = true }

fn list_contradictions(
  caller: SignedIn<Text>,
  request: Request,
  family: Str,
  paging: Paging,
  about: About,
) -> ContradictionPage {
  database.read(request, state => {
    viewer = access.viewer_for(state, caller, family)
    var wanted = Set<Text>()
    state.clues.with_prefix(family, ((_, id), row) => {
      if about.matches(viewer.open(row).says) { wanted.add(id) }
    })

    page = state.clues.all().under(family).page(paging.from, paging.limit, ((_, id), stored) => {
      clue = viewer.open(stored)
      :disputed(against) = clue.standing else return none
      if not wanted.has(id) and not against.any(other => wanted.has(other)) { return none }
      Contradiction { disputed: view(id, clue), contradicts: opponents(state, viewer, clue) }
    })

    ContradictionPage { contradictions: page.items, next: page.next }
  })
}
