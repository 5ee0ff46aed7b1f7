// Weighs disputed clues again, once a withdrawal or a move may have made room for them.
//
// That can take seconds, which is more than a change to the store may. So such a route goes
// through `write`, and takes these steps:
//
// 1. Its change passes its edit to `apply`, which backs out if there's any weighing to do.
// 2. Its dry run makes the same edit in a read, on a copy of the state, and calls `weigh`.
// 3. Its change runs again. This time `apply` makes the edit and saves the new standings, unless
//    what they were weighed against has changed meanwhile. Then it backs out to step 2.
import error
import server/http { Request, Response, SignedIn }
import server/private_rows { Private }
import server/saved_state { Tx }
import ./access { Viewer }
import ./album { Album }
import ./area { Area }
import ./clue { Standing }
import ./places
import ./state { database, Clue, State }

// An edit that can reopen disputes.
pub type Cause = withdrawal(clue: Text) | move

// The new standings of some disputed clues, oldest first, and all that they depend on.
pub type Reopening { verdicts: List<Verdict>, clues: List<ClueStatus>, places: List<Area> }

data Verdict { clue: Text, standing: Standing }
data ClueStatus { clue: Text, is_accepted: Bool }

// Makes a route's change for a member of the family. `change` is given the latest of what `dry_run`
// has returned, for `apply`. Either of them can refuse the request, by failing.
pub fn write<E: Copy>(
  request: Request,
  caller: SignedIn<Text>,
  family: Str,
  change: pure fn(edit State, edit Tx, Viewer, Reopening?) -> Response fails error.Error,
  dry_run: pure fn(State, Viewer) -> Reopening fails E | error.Error,
) -> Response {
  var weighed: Reopening? = none
  loop {
    return database.write(request, caller, (state, tx) => {
      viewer = access.writer_for(state, tx, family)
      change(edit state, edit tx, viewer, weighed)
    }) catch failure {
      if failure.code != backed_out { fail failure }
      weighed =
        database.read(request, state => dry_run(state, access.viewer_for(state, caller, family)))
      continue
    }
  }
}

// Makes the edit, and saves the new standings of the disputes that it reopens.
pub fn apply(
  edit state: State,
  edit tx: Tx,
  viewer: Viewer,
  cause: Cause,
  weighed: Reopening?,
  make_edit: fn(edit State) fails error.Error,
) {
  // A move needs a dry run even if it reopens nothing, since it can set accepted clues against each
  // other. It can also be slow to make, so the first try backs out before making it.
  is_move = cause is :move
  if is_move and weighed is none { fail back_out(edit tx) }

  make_edit(edit state)
  disputes = reopened_by(cause, state, viewer)
  if weighed is some(ready) and ready.is_current(state, viewer, disputes) {
    save_standings(edit state, viewer, ready.verdicts)
  } else if is_move or not disputes.is_empty() {
    fail back_out(edit tx)
  }
}

// The code of the failure by which `apply` asks `write` for a dry run. No client is ever sent it.
const backed_out = "backed_out"

// The store only lets a request write again if its first write was rolled back and then failed.
fn back_out(edit tx: Tx) -> error.Error {
  tx.rollback()
  error.with_code(error.other("the disputes have yet to be weighed"), backed_out)
}

// `edited` is the dry run's copy of the state, and `family_album` was loaded from it.
pub fn weigh(edited: State, viewer: Viewer, cause: Cause, edit family_album: Album) -> Reopening {
  var verdicts = List<Verdict>()
  for id in reopened_by(cause, edited, viewer) {
    row = edited.clues.get(viewer.key(id)) else panic("only a stored clue is reopened")
    verdicts.push(Verdict { clue: id, standing: family_album.weigh(id, viewer.open(row).says) })
  }

  Reopening {
    verdicts,
    clues: statuses(edited, viewer),
    places: places.gazetteer_of(edited, viewer).places,
  }
}

// The ids of the disputed clues that the edit could let in, or give other opponents, oldest first.
fn reopened_by(cause: Cause, state: State, viewer: Viewer) -> List<Text> {
  var found = List<Text>()
  state.clues.with_prefix(viewer.family(), ((_, id), row) => {
    clue = viewer.open(row)
    :disputed(against) = clue.standing else return
    is_reopened = match cause {
      :withdrawal(withdrawn) => against.has(withdrawn)
      :move => clue.says.bears_on_places()
    }

    if is_reopened { found.push(id) }
  })

  found
}

// Whether weighing these disputes now would give the same standings. A place that has been added
// since can't matter until a clue names it.
fn Reopening.is_current(self, edited: State, viewer: Viewer, disputes: [Text]) -> Bool {
  gazetteer = places.gazetteer_of(edited, viewer)
  @verdicts.map(verdict => verdict.clue) == disputes
    and @clues == statuses(edited, viewer)
    and @places.all(place => gazetteer.locate(place) == place)
}

fn statuses(state: State, viewer: Viewer) -> List<ClueStatus> {
  var found = List<ClueStatus>()
  state.clues.with_prefix(viewer.family(), ((_, id), row) => {
    found.push(ClueStatus { clue: id, is_accepted: viewer.open(row).standing is :accepted })
  })

  found
}

fn save_standings(edit state: State, viewer: Viewer, verdicts: [Verdict]) {
  claim identical(state, State { ..old state, clues: state.clues })
  claim every key: (Text, Text) {
    is_kept_or_reweighed(viewer, key, (old state.clues).row(key), state.clues.row(key))
  }

  for Verdict { clue: id, standing } in verdicts {
    invariant every key: (Text, Text) {
      is_kept_or_reweighed(viewer, key, (old state.clues).row(key), state.clues.row(key))
    }

    reopened =
      viewer.open(state.clues.get(viewer.key(id)) else panic("only a stored clue is reopened"))
    if reopened.standing is :accepted { panic("only a disputed clue is reopened") }
    state.clues.put(viewer.key(id), Private(viewer.family(), Clue { ..reopened, standing }))
  }
}

// Whether a row is as it was, or is the family's disputed clue with nothing new but its standing.
spec fn is_kept_or_reweighed(
  viewer: Viewer,
  key: (Text, Text),
  before: Private<Clue>?,
  after: Private<Clue>?,
) -> Bool {
  identical(before, after)
    or (key.0 == viewer.family()
      and viewer.peek(before) is some(was)
      and was.standing is :disputed(_)
      and viewer.peek(after) is some(now)
      and now == Clue { ..was, standing: now.standing })
}
