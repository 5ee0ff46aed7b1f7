// The routes for a family and its members.
import error
import json { Json }
import server/http { Created, Reply, Request, Response, SignedIn }
import server/private_rows { Private }
import server/verbs { Verbs }
import ./access
import ./paging { Paging }
import ./quotas
import ./state { database, Family, Name, Role, Seat }

pub fn add_routes(edit router: http.Router<Text>) {
  router.write("POST /families", create)
  router.read("GET /families", list)
  router.write("POST /families/:family/invitations", invite)
  router.write("POST /families/:family/acceptance", accept)
  router.read("GET /families/:family/members", list_members)
  router.write("DELETE /families/:family/members/:member", remove_member)
}

data Named is Json { name: Name }
data FamilyView is Json { id: Text, name: Text, role: Role }
data MemberView is Json { id: Text, name: Text, role: Role }

fn create(caller: SignedIn<Text>, request: Request, new: Named) -> Response {
  database.write(request, caller, (state, tx) => {
    restored = state.seats
      .all_with_key(it => it.member, caller.id)
      .keys()
      .count(((family, _)) => { access.membership(state, caller, family)?.role == :restorer })

    quotas.check_room(restored, quotas.families_per_restorer, "families for one restorer")
    (id, account) = (tx.new_id(), error.found(tx.members.get(tx.user_id)))
    state.families.insert(id, Private(id, Family { name: new.name }))
    state.seats.insert((id, tx.user_id), Private(id, Seat { name: account.name, role: :restorer }))
    Created(FamilyView { id, name: new.name, role: :restorer }).respond()
  })
}

data FamilyPage { families: List<FamilyView>, next: Text? }
FamilyPage is Json { writes_null = true }

fn list(caller: SignedIn<Text>, request: Request, paging: Paging) -> FamilyPage {
  database.read(request, state => {
    seats = state.seats.all_with_key(it => it.member, caller.id)
    page = seats.page(paging.from, paging.limit, ((id, _), _) => {
      membership = try access.membership(state, caller, id)
      FamilyView { id, name: membership.family_name, role: membership.role }
    })

    FamilyPage { families: page.items, next: page.next }
  })
}

fn invite(caller: SignedIn<Text>, request: Request, family: Str, guest: Named) -> Response {
  database.write(request, caller, (state, tx) => {
    viewer = access.writer_for(state, tx, family)
    viewer.permit_restorer()

    // An email address is a name like any other here. Neither proves who holds it.
    account = tx.members.any_by_name(guest.name) else fail error.not_found("nobody has that name")
    if state.seats.has(viewer.key(account.id)) {
      fail error.conflict("they've already been invited", code: "already_invited")
    }

    quotas.check_room(state.seats.count_under(family), quotas.members, "members")
    seat = Seat { name: account.name, role: :invited }
    state.seats.insert(viewer.key(account.id), Private(family, seat))
    Created(MemberView { id: account.id, name: account.name, role: :invited }).respond()
  })
}

fn accept(caller: SignedIn<Text>, request: Request, family: Str) -> Response {
  database.write(request, caller, (state, tx) => {
    membership = error.found(access.writers_membership(state, tx, family))
    if membership.role is :invited {
      seat = Seat { name: membership.own_name, role: :relative }
      state.seats.put((family, tx.user_id), Private(family, seat))
    }

    http.empty(204)
  })
}

data MemberList is Json { members: List<MemberView> }

fn list_members(caller: SignedIn<Text>, request: Request, family: Str) -> MemberList {
  database.read(request, state => {
    viewer = access.viewer_for(state, caller, family)
    members = state.seats.all().under(family).map(row => {
      seat = viewer.open(row.value())
      MemberView { id: row.key().1, name: seat.name, role: seat.role }
    })

    MemberList { members }
  })
}

// A relative may leave or turn down an invitation, and the restorer may remove them.
fn remove_member(caller: SignedIn<Text>, request: Request, family: Str, member: Str) -> Response {
  database.write(request, caller, (state, tx) => {
    role = access.role_to_remove(state, tx, family, member)
    if role is :restorer {
      fail error.conflict("a family needs its restorer", code: "restorer_stays")
    }

    state.seats.remove((family, member))
    state.lives.remove((family, member))
    state.picks.remove((family, member))

    // This reaches their other families too, and anyone can invite anyone.
    if role is not :invited { tx.withhold_stored_responses(member) }
    http.empty(204)
  })
}
