// Gathers what a family has stored, and works out what it says of each picture.
//
// No conclusion is ever saved. Each request works them out afresh, so none can be out of date.
import ./access { Viewer }
import ./dating { Dating }
import ./state { State }
import ./timeline { Span }

pub type Album { dating: Dating = Dating() }

pub fn load(state: State, viewer: Viewer) -> Album {
  var album = Album {}
  for row in state.pictures.all().under(viewer.family()) {
    album.dating.add_picture(row.key().1, viewer.open(row.value()).posted_in)
  }

  for row in state.people.all().under(viewer.family()) {
    album.dating.add_person(row.key().1, viewer.open(row.value()).added_in)
  }

  album
}

pub type Findings { years: Map<Text, Span> }

pub fn Album.findings(self) -> Findings { Findings { years: @dating.years() } }

// The possible years of a picture, or of a person's birth.
pub fn Findings.years_of(self, id: Str) -> Span {
  @years.get(id) else panic("every picture and person is in the album")
}
