// The routes by which the restorer picks a picture for a member.
import error
import json { Json }
import server/http { Request, Response, SignedIn }
import server/private_rows { Private }
import server/verbs { Verbs }
import ./access { Viewer }
import ./pictures
import ./state { database, Pick, State }
import ./survey { Survey }

pub fn add_routes(edit router: http.Router<Text>) {
  router.write("PUT /families/:family/members/:member/pick", replace_pick)
  router.write("DELETE /families/:family/members/:member/pick", remove_pick)
}

// Nothing that's stored has changed, except perhaps this member's pick.
spec fn changes_only_pick(before: State, after: State, family: Str, member: Str) -> Bool {
  identical(after, State { ..before, picks: after.picks })
    and after.picks.differs_only_at(before.picks, (family, member))
}

data NewPick is Json { picture: Text }

fn replace_pick(
  caller: SignedIn<Text>,
  request: Request,
  family: Str,
  member: Str,
  new: NewPick,
) -> Response {
  database.write(request, caller, (state, tx) => {
    claim changes_only_pick(old state, state, family, member)

    viewer = access.writer_for(state, tx, family)
    viewer.permit_restorer()
    check_member(state, viewer, member)
    pictures.check_exists(state, viewer, new.picture, :in_body)
    if not Survey(state, viewer).can_pick(member, new.picture) {
      fail error.conflict("they've already answered about that picture", code: "cannot_ask")
    }

    state.picks.put(viewer.key(member), Private(family, Pick { picture: new.picture }))
    http.empty(204)
  })
}

fn remove_pick(caller: SignedIn<Text>, request: Request, family: Str, member: Str) -> Response {
  database.write(request, caller, (state, tx) => {
    claim changes_only_pick(old state, state, family, member)

    viewer = access.writer_for(state, tx, family)
    viewer.permit_restorer()
    check_member(state, viewer, member)
    state.picks.remove(viewer.key(member))
    http.empty(204)
  })
}

// Someone who is only invited isn't a member.
fn check_member(state: State, viewer: Viewer, member: Str) {
  if not (state.seats.get(viewer.key(member)) is some(row) and viewer.open(row).role != :invited) {
    fail error.not_found("the family has no such member")
  }
}
