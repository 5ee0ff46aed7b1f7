// The routes that list a relative's pictures, and a picture's relatives.
import json { Json }
import server/http { Request, SignedIn }
import server/verbs { Verbs }
import ./access
import ./choosing { Ask }
import ./pictures { PictureView }
import ./state { database }
import ./survey { Survey }

pub fn add_routes(edit router: http.Router<Text>) {
  router.read("GET /families/:family/asks", list_own)
  router.read("GET /families/:family/pictures/:picture/relatives", list_relatives)
}

fn share(ask: Ask) -> F64 { F64(ask.likelihood) / F64(choosing.certain) }

data AskView is Json { picture: PictureView, is_picked: Bool, is_familiar: Bool, likelihood: F64 }
data AskList is Json { asks: List<AskView> }

fn list_own(caller: SignedIn<Text>, request: Request, family: Str) -> AskList {
  database.read(request, state => {
    viewer = access.viewer_for(state, caller, family)
    survey = Survey(state, viewer)
    asks = survey.asks_for(viewer.id).map(ask => {
      AskView {
        picture: pictures.view(state, viewer, survey.findings, ask.candidate.picture),
        is_picked: ask.candidate.is_picked,
        is_familiar: ask.is_familiar,
        likelihood: share(ask),
      }
    })

    AskList { asks }
  })
}

const relatives_shown = 10

// `is_asked` is false if the picture is still waiting behind others that suit them better.
data RelativeView is Json {
  id: Text,
  name: Text,
  is_picked: Bool,
  is_familiar: Bool,
  likelihood: F64,
  is_asked: Bool,
}

data RelativeList is Json { relatives: List<RelativeView> }

// Who might remember this picture, of those who have yet to answer. They're ranked as a relative's
// pictures are.
fn list_relatives(
  caller: SignedIn<Text>,
  request: Request,
  family: Str,
  picture: Str,
) -> RelativeList {
  database.read(request, state => {
    viewer = access.viewer_for(state, caller, family)
    viewer.permit_restorer()
    pictures.check_exists(state, viewer, picture, :in_path)
    survey = Survey(state, viewer)
    var hopefuls = state.seats.all().under(family).filter_map(row => {
      (_, id) = row.key()
      ask = try survey.consider(id, picture)
      relative = RelativeView {
        id,
        name: viewer.open(row.value()).name,
        is_picked: ask.candidate.is_picked,
        is_familiar: ask.is_familiar,
        likelihood: share(ask),
        is_asked: false,
      }

      (ask.rank(), relative)
    })

    // It's slow to work out someone's asks, so that's only done for those who are shown.
    hopefuls.sort_by(((rank, _)) => rank)
    relatives = hopefuls.first_items(relatives_shown).map(((_, relative)) => {
      is_asked = survey.asks_for(relative.id).any(ask => ask.candidate.picture == picture)
      RelativeView { ..relative, is_asked }
    })

    RelativeList { relatives }
  })
}
