// The route by which a relative says that they don't recognize a picture.
import error
import json { Json }
import server/http { Request, Response, SignedIn }
import server/private_rows { Private }
import server/verbs { Verbs }
import ./access
import ./album
import ./answers
import ./passing { Pass }
import ./pictures
import ./quotas
import ./state { database }

pub fn add_routes(edit router: http.Router<Text>) {
  router.write("POST /families/:family/pictures/:picture/unrecognized", create)
}

// `version` is the one that the relative was shown.
data NewPass is Json { version: Text? = none }

// Records that the caller doesn't recognize the picture, with its present evidence.
fn create(
  caller: SignedIn<Text>,
  request: Request,
  family: Str,
  picture: Str,
  body: http.Body,
  sent: http.Later<NewPass>,
) -> Response {
  new = if body.bytes.is_empty() { NewPass {} } else { sent.read() }
  database.write(request, caller, (state, tx) => {
    viewer = access.writer_for(state, tx, family)
    pictures.check_exists(state, viewer, picture, :in_path)
    findings = album.load(state, viewer).findings()
    evidence = findings.evidence(picture)
    if new.version is some(shown) and shown != evidence.version(picture) {
      fail error.conflict("the picture has changed since that version", code: "changed")
    }

    earlier = answers.passes_on(state, viewer, viewer.id, picture)
    if not earlier.any(pass => pass.stands_in_for(evidence)) {
      count = state.passes.count_under((family, viewer.id))
      quotas.check_room(count, quotas.passes_per_member, "unrecognized pictures for one member")
      state.passes.insert(
        (family, viewer.id, picture, tx.new_id()),
        Private(family, Pass(evidence)),
      )
    }

    answers.end_pick(edit state, viewer, [picture])
    http.empty(204)
  })
}
