// The routes that put pictures before relatives.
import json { Json }
import server/http { Request, SignedIn }
import server/verbs { Verbs }
import ./access { Viewer }
import ./album { Findings }
import ./answers
import ./choosing { Ask, Candidate, Residence }
import ./clue { last_year }
import ./gazetteer { Gazetteer }
import ./lives
import ./pictures { PictureView }
import ./places
import ./state { database, State }
import ./timeline { Span }

pub fn add_routes(edit router: http.Router<Text>) {
  router.read("GET /families/:family/asks", list_own)
  router.read("GET /families/:family/pictures/:picture/relatives", list_relatives)
}

// Nobody is expected to remember the years before the one in which they reach this age.
const age_of_first_memories = 4

// A member's life and pick, in the form that choosing needs.
data Relative { id: Text, residences: List<Residence>, knew: Set<Text>, pick: Text? }

fn relative_of(state: State, viewer: Viewer, member: Str) -> Relative {
  proved require viewer.may_know_life_of(member)

  life = lives.life_of(state, viewer, member)
  residences = life.stays.filter_map(stay => {
    earliest: Int = if life.born is some(born) {
      max(stay.from, born + age_of_first_memories)
    } else {
      stay.from
    }

    latest = stay.to else last_year
    if earliest > latest { return none }
    Residence { area: places.area_of(state, viewer, stay.place), years: Span { earliest, latest } }
  })

  pick = answers.pick_for(state, viewer, member)
  Relative { id: member, residences, knew: Set.of(life.knew else []), pick }
}

fn candidate(
  state: State,
  viewer: Viewer,
  findings: Findings,
  gazetteer: Gazetteer,
  relative: Relative,
  picture: Str,
) -> Candidate {
  (member, evidence) = (relative.id, findings.evidence(picture))
  Candidate {
    picture,
    is_picked: relative.pick == picture,
    is_settled: evidence.setting.is_settled(gazetteer),
    setting: evidence.setting,
    known_faces: evidence.people.filter(person => relative.knew.has(person)),
    is_contested: findings.is_contested(picture),
    has_commented: answers.has_commented(state, viewer, member, picture),
    unrecognized: answers.passes_on(state, viewer, member, picture)
      .map(pass => pass.relocated(gazetteer)),
  }
}

fn asks_for(
  state: State,
  viewer: Viewer,
  findings: Findings,
  gazetteer: Gazetteer,
  member: Str,
) -> List<Ask> {
  proved require viewer.may_know_life_of(member)

  relative = relative_of(state, viewer, member)
  candidates = state.pictures.all()
    .under(viewer.family())
    .map(row => candidate(state, viewer, findings, gazetteer, relative, row.key().1))
  choosing.choose(candidates, relative.residences)
}

// Whether the member would be asked about this picture if it were picked for them.
pub fn can_ask(state: State, viewer: Viewer, member: Str, picture: Str) -> Bool {
  proved require viewer.may_know_life_of(member)

  findings = album.load(state, viewer).findings()
  gazetteer = places.gazetteer_of(state, viewer)
  relative = Relative { ..relative_of(state, viewer, member), pick: picture }
  if_picked = candidate(state, viewer, findings, gazetteer, relative, picture)
  choosing.consider(if_picked, relative.residences) is not none
}

fn share(ask: Ask) -> F64 { F64(ask.likelihood) / F64(choosing.certain) }

data AskView is Json { picture: PictureView, is_picked: Bool, is_familiar: Bool, likelihood: F64 }
data AskList is Json { asks: List<AskView> }

fn list_own(caller: SignedIn<Text>, request: Request, family: Str) -> AskList {
  database.read(request, state => {
    viewer = access.viewer_for(state, caller, family)
    findings = album.load(state, viewer).findings()
    gazetteer = places.gazetteer_of(state, viewer)
    asks = asks_for(state, viewer, findings, gazetteer, viewer.id).map(ask => {
      AskView {
        picture: pictures.view(state, viewer, findings, ask.candidate.picture),
        is_picked: ask.candidate.is_picked,
        is_familiar: ask.is_familiar,
        likelihood: share(ask),
      }
    })

    AskList { asks }
  })
}

const relatives_shown = 10

// `is_asked` is false if the picture is still waiting behind others that suit them better.
data RelativeView is Json {
  id: Text,
  name: Text,
  is_picked: Bool,
  is_familiar: Bool,
  likelihood: F64,
  is_asked: Bool,
}

data RelativeList is Json { relatives: List<RelativeView> }

// Who might remember this picture, of those who have yet to answer. Those for whom it's picked
// come first, and then those to whom it's familiar. Each group has its likeliest first.
fn list_relatives(
  caller: SignedIn<Text>,
  request: Request,
  family: Str,
  picture: Str,
) -> RelativeList {
  database.read(request, state => {
    viewer = access.viewer_for(state, caller, family)
    viewer.permit_restorer()
    pictures.check_exists(state, viewer, picture, :in_path)
    findings = album.load(state, viewer).findings()
    gazetteer = places.gazetteer_of(state, viewer)
    var hopefuls = state.seats.all().under(family).filter_map(row => {
      (_, id) = row.key()
      relative = relative_of(state, viewer, id)
      ask = try choosing.consider(
        candidate(state, viewer, findings, gazetteer, relative, picture),
        relative.residences,
      )
      RelativeView {
        id,
        name: viewer.open(row.value()).name,
        is_picked: ask.candidate.is_picked,
        is_familiar: ask.is_familiar,
        likelihood: share(ask),
        is_asked: false,
      }
    })

    hopefuls.sort_by(
      relative => (not relative.is_picked, not relative.is_familiar, -relative.likelihood)
    )
    hopefuls.truncate(relatives_shown)
    for edit relative in hopefuls {
      relative.is_asked = asks_for(state, viewer, findings, gazetteer, relative.id)
        .any(ask => ask.candidate.picture == picture)
    }

    RelativeList { relatives: hopefuls }
  })
}
