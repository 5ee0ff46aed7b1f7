// Weighs disputed clues again, once a withdrawal or a move may have made room for them.
//
// That can take seconds, which is more than a change to the store may. So a change that finds such
// clues backs out, and is tried again once a read has made the same edit and weighed them. It only
// backs out a second time if what they were weighed against has changed meanwhile.
import error
import server/private_rows { Private }
import server/saved_state { Tx }
import ./access { Viewer }
import ./album { Album }
import ./area { Area }
import ./clue { Standing }
import ./places
import ./state { Clue, State }

// The new standings of some disputed clues, and all that they depend on.
pub type Reopening {
  clues: List<(Text, Bool)>,
  places: List<Area>,
  pub readonly standings: List<(Text, Standing)>,
}

// `family_album` is that of `state`, and `disputes` has ids, oldest first.
pub fn weigh(
  state: State,
  viewer: Viewer,
  edit family_album: Album,
  disputes: [Text],
) -> Reopening {
  var standings = List<(Text, Standing)>()
  for id in disputes {
    row = state.clues.get(viewer.key(id)) else panic("only a stored clue is reopened")
    standings.push((id, family_album.weigh(id, viewer.open(row).says)))
  }

  Reopening {
    clues: statuses(state, viewer),
    places: places.gazetteer_of(state, viewer).places,
    standings,
  }
}

// Whether weighing these disputes now would give the same standings. A place that has been added
// since can't matter until a clue names it.
pub fn Reopening.is_current(self, state: State, viewer: Viewer, disputes: [Text]) -> Bool {
  gazetteer = places.gazetteer_of(state, viewer)
  @standings.map(((id, _)) => copy id) == disputes
    and @clues == statuses(state, viewer)
    and @places.all(place => gazetteer.locate(place) == place)
}

// The id of each of the family's clues, and whether it's accepted.
fn statuses(state: State, viewer: Viewer) -> List<(Text, Bool)> {
  var found = List<(Text, Bool)>()
  state.clues.with_prefix(viewer.family(), ((_, id), row) => {
    found.push((id, viewer.open(row).standing is :accepted))
  })

  found
}

// The route catches this failure, and weighs the disputes before it tries again.
pub fn back_out(edit tx: Tx) {
  tx.rollback()
  fail error.conflict(code: "unweighed")
}

pub fn save_standings(edit state: State, viewer: Viewer, standings: [(Text, Standing)]) {
  claim identical(state, State { ..old state, clues: state.clues })
  claim every key: (Text, Text) {
    is_kept_or_reweighed(viewer, key, (old state.clues).row(key), state.clues.row(key))
  }

  for (id, standing) in standings {
    invariant every key: (Text, Text) {
      is_kept_or_reweighed(viewer, key, (old state.clues).row(key), state.clues.row(key))
    }

    reopened =
      viewer.open(state.clues.get(viewer.key(id)) else panic("only a stored clue is reopened"))
    if reopened.standing is :accepted { panic("only a disputed clue is reopened") }
    state.clues.put(viewer.key(id), Private(viewer.family(), Clue { ..reopened, standing }))
  }
}

// Whether a row is as it was, or is the family's disputed clue with nothing new but its standing.
spec fn is_kept_or_reweighed(
  viewer: Viewer,
  key: (Text, Text),
  before: Private<Clue>?,
  after: Private<Clue>?,
) -> Bool {
  identical(before, after)
    or (key.0 == viewer.family()
      and viewer.peek(before) is some(was)
      and was.standing is :disputed(_)
      and viewer.peek(after) is some(now)
      and now == Clue { ..was, standing: now.standing })
}
