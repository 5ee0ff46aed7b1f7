// Gathers what a family has stored, and works out what it says of each picture.
//
// No conclusion is ever saved. Each request works them out afresh, so none can be out of date.
import ./access { Viewer }
import ./clue { Standing, Statement }
import ./dating { Dating }
import ./state { Clue, State }
import ./timeline { Span }

pub type Album { dating: Dating = Dating(), pub readonly disputes: List<Dispute> = [] }

// A disputed clue, and the accepted ones that it contradicts.
pub data Dispute { id: Text, says: Statement, against: List<Text> }

pub fn load(state: State, viewer: Viewer) -> Album {
  var album = Album {}
  for row in state.pictures.all().under(viewer.family()) {
    album.dating.add_picture(row.key().1, viewer.open(row.value()).posted_in)
  }

  for row in state.people.all().under(viewer.family()) {
    album.dating.add_person(row.key().1, viewer.open(row.value()).added_in)
  }

  for row in state.clues.all().under(viewer.family()) {
    clue = viewer.open(row.value())
    album.record(row.key().1, clue.says, clue.standing)
  }

  album
}

// Finds a clue that a dispute names.
pub fn stored_clue(state: State, viewer: Viewer, id: Str) -> Clue {
  viewer.open(state.clues.get(viewer.key(id)) else panic("a dispute names only clues that stand"))
}

fn Album.record(edit self, id: Str, says: Statement, standing: Standing) {
  match standing {
    :accepted => @dating.add_clue(id, says)
    :disputed(against) => @disputes.push(Dispute { id, says, against })
  }
}

// Adds a clue, which is accepted unless it contradicts those that already are.
pub fn Album.weigh(edit self, id: Str, says: Statement) -> Standing {
  standing: Standing = if @dating.clues_against(says) is some(against) {
    :disputed(against)
  } else {
    :accepted
  }

  @record(id, says, standing)
  standing
}

pub type Findings { years: Map<Text, Span> }

pub fn Album.findings(self) -> Findings { Findings { years: @dating.years() } }

// The possible years of a picture, or of a person's birth.
pub fn Findings.years_of(self, id: Str) -> Span {
  @years.get(id) else panic("every picture and person is in the album")
}
