// Gathers what choosing.stet needs to know about a family's pictures and relatives.
import ./access { Viewer }
import ./album { Findings }
import ./answers
import ./choosing { Ask, Candidate, Residence }
import ./clue { last_year }
import ./gazetteer { Gazetteer }
import ./lives
import ./places
import ./state { State }
import ./timeline { Span }

// A family as one request sees it. It's slow to work out, so a request makes just one.
pub type Survey {
  state: read State,
  pub readonly viewer: read Viewer,
  pub readonly findings: Findings,
  gazetteer: Gazetteer,
}

pub fn Survey.new(state: State, viewer: Viewer) -> Survey {
  findings = album.load(state, viewer).findings()
  Survey { state, viewer, findings, gazetteer: places.gazetteer_of(state, viewer) }
}

// The pictures that are before a member now.
pub fn Survey.asks_for(self, member: Str) -> List<Ask> {
  proved require @viewer.may_know_life_of(member)

  relative = @relative(member)
  candidates =
    @state.pictures.all().under(@viewer.family()).map(row => @candidate(relative, row.key().1))
  choosing.choose(candidates, relative.residences)
}

// How one picture suits a member, or none if there's no point in asking them about it.
pub fn Survey.consider(self, member: Str, picture: Str) -> Ask? {
  proved require @viewer.may_know_life_of(member)

  relative = @relative(member)
  choosing.consider(@candidate(relative, picture), relative.residences)
}

// Whether the member would be asked about this picture if it were picked for them.
pub fn Survey.can_pick(self, member: Str, picture: Str) -> Bool {
  proved require @viewer.may_know_life_of(member)

  relative = Relative { ..@relative(member), pick: picture }
  choosing.consider(@candidate(relative, picture), relative.residences) is not none
}

// Nobody is expected to remember the years before the one in which they reach this age.
const age_of_first_memories = 4

// A member's life and pick, in the form that choosing needs.
data Relative { id: Text, residences: List<Residence>, knew: Set<Text>, pick: Text? }

fn Survey.relative(self, member: Str) -> Relative {
  proved require @viewer.may_know_life_of(member)

  life = lives.life_of(@state, @viewer, member)
  residences = life.stays.filter_map(stay => {
    earliest: Int = if life.born is some(born) {
      max(stay.from, born + age_of_first_memories)
    } else {
      stay.from
    }

    latest = stay.to else last_year
    if earliest > latest { return none }
    area = places.area_of(@state, @viewer, stay.place)
    Residence { area, years: Span { earliest, latest } }
  })

  pick = answers.pick_for(@state, @viewer, member)
  Relative { id: member, residences, knew: Set.of(life.knew else []), pick }
}

fn Survey.candidate(self, relative: Relative, picture: Str) -> Candidate {
  evidence = @findings.evidence(picture)
  passes = answers.passes_on(@state, @viewer, relative.id, picture)
  Candidate {
    picture,
    is_picked: relative.pick == picture,
    is_settled: evidence.setting.is_settled(@gazetteer),
    setting: evidence.setting,
    known_faces: evidence.people.filter(person => relative.knew.has(person)),
    is_contested: @findings.is_contested(picture),
    has_commented: answers.has_commented(@state, @viewer, relative.id, picture),
    unrecognized: passes.map(pass => pass.relocated(@gazetteer)),
  }
}
