// The route by which the restorer renames a place, or moves it.
import error
import json { Json }
import server/http { Request, Response, SignedIn }
import server/private_rows { Private }
import server/verbs { Verbs }
import ./access { Viewer }
import ./album
import ./clues { ClueView }
import ./places { NewPlace, PlaceView }
import ./refusals
import ./reopening { Reopening }
import ./state { Place, State }

pub fn add_routes(edit router: http.Router<Text>) {
  router.write("PUT /families/:family/places/:place", correct)
}

fn correct(
  caller: SignedIn<Text>,
  request: Request,
  family: Str,
  place: Str,
  new: NewPlace,
) -> Response {
  reopening.write(
    request,
    caller,
    family,
    change: (state, tx, viewer, weighed) => {
      Correction { full_name, is_move, rows } = plan(state, viewer, place, new)
      if is_move {
        reopening.apply(edit state, edit tx, viewer, :move, weighed, edited => {
          rewrite(edit edited, viewer, rows)
        })
      } else {
        rewrite(edit state, viewer, rows)
      }

      http.json_of(200, PlaceView { id: place, name: full_name, within: new.within })
    },
    dry_run: (state, viewer) => try_out(state, viewer, plan(state, viewer, place, new)),
  ) catch failure {
    match failure {
      Contradiction(details) => {
        message = "these accepted clues would contradict each other"
        refusals.conflict(message, code: "contradiction", details: details)
      }

      // A change leaves this to the store's index, since it's slow to look up many long names.
      error.Error(other) if other.server_kind() is :duplicate_key => fail places.taken()
      error.Error(other) => fail other
    }
  }
}

// `rows` has the place and those within it, by id, as they're to be saved.
data Correction { full_name: Text, is_move: Bool, rows: List<(Text, Place)> }

fn plan(state: State, viewer: Viewer, place: Str, new: NewPlace) -> Correction {
  viewer.permit_restorer()
  was = places.find(state, viewer, place)
  (full_name, around) = new.resolve(state, viewer)
  if was.area.contains(around) {
    fail error.new(422, "a place can't be within itself", code: "impossible")
  }

  places.check_levels(around.depth)
  new_area = around.inner(was.area.number())
  var rows = List<(Text, Place)>()
  state.places.with_prefix(viewer.family(), ((_, id), row) => {
    inner = viewer.open(row)
    if not was.area.contains(inner.area) { return }
    places.check_levels(around.depth + inner.area.depth - was.area.depth)
    own_part = inner.full_name.strip_suffix(was.full_name)
      else panic("a full name ends with those around it")
    area = inner.area.moved(was.area, new_area)
    rows.push((id, Place { full_name: own_part + full_name, area }))
  })

  Correction { full_name, is_move: new_area != was.area, rows }
}

fn rewrite(edit state: State, viewer: Viewer, rows: [(Text, Place)]) {
  claim identical(state, State { ..old state, places: state.places })
  claim every key: (Text, Text) {
    is_kept_or_corrected(viewer, key, (old state.places).row(key), state.places.row(key))
  }

  for (id, now) in rows {
    invariant every key: (Text, Text) {
      is_kept_or_corrected(viewer, key, (old state.places).row(key), state.places.row(key))
    }

    was = places.find(state, viewer, id)
    if now.area.number() != was.area.number() { panic("a place keeps its number") }
    state.places.put(viewer.key(id), Private(viewer.family(), now))
  }
}

// Whether a row is as it was, or is the family's place and has the number that it had.
spec fn is_kept_or_corrected(
  viewer: Viewer,
  key: (Text, Text),
  before: Private<Place>?,
  after: Private<Place>?,
) -> Bool {
  identical(before, after)
    or (key.0 == viewer.family()
      and viewer.peek(before) is some(was)
      and viewer.peek(after) is some(now)
      and was.area.depth > 0
      and now.area.depth > 0
      and now.area.number() == was.area.number())
}

// The accepted clues that couldn't all be true after a move.
data Contradiction is Json { clues: List<ClueView> }

fn try_out(state: State, viewer: Viewer, correction: Correction) -> Reopening {
  // This refusal comes before a contradiction. One of the rows may take a name that another gives
  // up.
  rewritten = Set.of(correction.rows.map(((id, _)) => copy id))
  for (_, now) in correction.rows {
    holder = places.id_named(state, viewer, now.full_name) else continue
    if not rewritten.has(holder) { fail places.taken() }
  }

  var corrected = copy state

  // allow(lost-edit): this is a dry run, and `correct` makes the change.
  rewrite(edit corrected, viewer, correction.rows)
  var family_album = album.load(corrected, viewer)
  if family_album.contradiction_of_places() is some(ids) {
    fail Contradiction { clues: clues.views(state, viewer, ids) }
  }

  reopening.weigh(corrected, viewer, :move, edit family_album)
}
