// Looks up how a member has answered about a picture, and which picture they've been picked to
// answer about. An answer is a clue that names the picture, or a pass on it.
import ./access { Viewer }
import ./passing { Pass }
import ./state { State }

pub fn has_commented(state: State, viewer: Viewer, member: Str, picture: Str) -> Bool {
  state.clues.count_by(it => it.commenter, (viewer.family(), member, picture)) > 0
}

pub fn passes_on(state: State, viewer: Viewer, member: Str, picture: Str) -> List<Pass> {
  state.passes.all().under((viewer.family(), member, picture)).map(row => viewer.open(row.value()))
}

// The id of the picture that's picked for a member.
pub fn pick_for(state: State, viewer: Viewer, member: Str) -> Text? {
  viewer.open(try state.picks.get(viewer.key(member))).picture
}

// Ends the viewer's own pick, if it's one of the pictures that they've just answered about.
pub fn end_pick(edit state: State, viewer: Viewer, answered: [Text]) {
  if pick_for(state, viewer, viewer.id) is some(picture) and answered.has(picture) {
    state.picks.remove(viewer.key(viewer.id))
  }
}
