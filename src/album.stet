// Gathers what a family has stored, and works out what it says of each picture.
//
// No conclusion is ever saved. Each request works them out afresh, so none can be out of date.
import ./access { Viewer }
import ./area { Area }
import ./clue { Standing, Statement }
import ./dating { Dating }
import ./evidence { Evidence }
import ./state { Clue, State }
import ./timeline { Span }
import ./whereabouts { Whereabouts }

pub type Album {
  dating: Dating = Dating(),
  whereabouts: Whereabouts = Whereabouts(),
  accepted: List<(Text, Statement)> = [],
  pub readonly disputes: List<Dispute> = [],
}

// A disputed clue, and the accepted ones that it contradicts.
pub data Dispute { id: Text, says: Statement, against: List<Text> }

pub fn load(state: State, viewer: Viewer) -> Album {
  var album = Album {}
  for row in state.pictures.all().under(viewer.family()) {
    album.dating.add_picture(row.key().1, viewer.open(row.value()).posted_in)
  }

  for row in state.people.all().under(viewer.family()) {
    album.dating.add_person(row.key().1, viewer.open(row.value()).added_in)
  }

  for row in state.places.all().under(viewer.family()) {
    album.whereabouts.add_place(row.key().1, viewer.open(row.value()).area)
  }

  for row in state.clues.all().under(viewer.family()) {
    clue = viewer.open(row.value())
    album.record(row.key().1, clue.says, clue.standing)
  }

  album
}

// Finds a clue that a dispute names.
pub fn stored_clue(state: State, viewer: Viewer, id: Str) -> Clue {
  viewer.open(state.clues.get(viewer.key(id)) else panic("a dispute names only clues that stand"))
}

fn Album.record(edit self, id: Str, says: Statement, standing: Standing) {
  match standing {
    :accepted => {
      @dating.add_clue(id, says)
      @whereabouts.add_clue(id, says)
      @accepted.push((id, says))
    }
    :disputed(against) => @disputes.push(Dispute { id, says, against })
  }
}

// Adds a clue, which is accepted unless it contradicts those that already are.
pub fn Album.weigh(edit self, id: Str, says: Statement) -> Standing {
  opponents = @dating.clues_against(says) else @whereabouts.clues_against(says)
  standing: Standing = if opponents is some(against) { :disputed(against) } else { :accepted }
  @record(id, says, standing)
  standing
}

// Once a clue has been withdrawn, weighs each clue that it stood against again, oldest first.
// Returns their new standings.
pub fn Album.reconsider(edit self, withdrawn: Str) -> List<(Text, Standing)> {
  reopened = @disputes.filter(dispute => dispute.against.has(withdrawn))
  @disputes.retain(dispute => not dispute.against.has(withdrawn))
  var standings = List<(Text, Standing)>()
  for dispute in reopened {
    standings.push((dispute.id, @weigh(dispute.id, dispute.says)))
  }

  standings
}

// `contested` has the pictures that a contradiction names, on either side.
pub type Findings { years: Map<Text, Span>, places: Map<Text, List<Area>>, contested: Set<Text> }

pub fn Album.findings(self) -> Findings {
  var contested = Set<Text>(), opposed = Set<Str>()
  for dispute in @disputes {
    contested.extend(dispute.says.pictures())
    for id in dispute.against { opposed.add(id) }
  }

  for (id, says) in @accepted {
    if opposed.has(id) { contested.extend(says.pictures()) }
  }

  Findings { years: @dating.years(), places: @whereabouts.places(), contested }
}

pub fn Findings.is_contested(self, picture: Str) -> Bool { @contested.has(picture) }

// The possible years of a picture, or of a person's birth.
pub fn Findings.years_of(self, id: Str) -> Span {
  @years.get(id) else panic("every picture and person is in the album")
}

pub fn Findings.evidence(self, picture: Str) -> Evidence {
  Evidence { years: @years_of(picture), places: @places.get(picture) }
}
