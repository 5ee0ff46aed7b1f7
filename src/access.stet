// Who may do what. Handlers look inside rows only through this module.
import error
import server/http { SignedIn }
import server/private_rows { Private, Reader }
import ./state { Clue, Role, State }

// A member of one family, who may read all of its rows.
pub check Viewer { reader: Reader, pub readonly id: Text, pub readonly name: Text, role: Role }

// Fails with 404 unless the caller belongs to the family.
pub fn viewer_for(state: State, caller: SignedIn<Text>, family: Str) -> Viewer {
  claim if succeeds {
    result.reader.owner == family
      and result.id == caller.id
      and state.seats.has((family, caller.id))
      and result.role is not :invited
  }

  reader = private_rows.read_as(family)
  stored = error.found(state.seats.get((family, caller.id)))
  seat = error.found(stored.read(reader))
  if seat.role is :invited { fail error.not_found() }
  Viewer { reader, id: caller.id, name: seat.name, role: seat.role }
}

pub fn Viewer.family(self) -> Str { @reader.owner }

pub fn Viewer.key(self, id: Str) -> (Text, Text) { (@family(), id) }

// Looks inside a row that was found under the viewer's family.
pub fn Viewer.open<T>(self, stored: Private<T>) -> read T {
  stored.read(@reader) else panic("a row belongs to the family in its key")
}

pub fn Viewer.permit_restorer(self) {
  if @role is not :restorer {
    fail error.forbidden("only the restorer may do that", code: "not_allowed")
  }
}

// All that someone may know of a family before they've accepted its invitation.
pub data Membership { family_name: Text, own_name: Text, role: Role }

pub fn membership(state: State, caller: SignedIn<Text>, family: Str) -> Membership? {
  claim if result is not none { state.seats.has((family, caller.id)) }

  reader = private_rows.read_as(family)
  (stored_seat, stored_family) =
    (try state.seats.get((family, caller.id)), try state.families.get(family))
  seat = try stored_seat.read(reader)
  Membership {
    family_name: (try stored_family.read(reader)).name,
    own_name: seat.name,
    role: seat.role,
  }
}

// Returns the member's role, if the caller is that member or the restorer.
pub fn role_to_remove(state: State, caller: SignedIn<Text>, family: Str, member: Str) -> Role {
  if member == caller.id { return error.found(membership(state, caller, family)).role }
  viewer = viewer_for(state, caller, family)
  viewer.permit_restorer()
  viewer.open(error.found(state.seats.get(viewer.key(member)))).role
}

pub fn Viewer.permit_withdrawal(self, clue: Clue) {
  if clue.author != @id { @permit_restorer() }
}
