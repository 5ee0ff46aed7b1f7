// Who may do what. Handlers look inside rows only through this module.
part proofs/access

import error
import server/http { SignedIn }
import server/private_rows { Private, Reader }
import server/saved_state { Tx }
import ./state { Clue, Role, State }

// A member of one family, who may read all of its rows.
pub check Viewer { reader: Reader, pub readonly id: Text, pub readonly name: Text, role: Role }

// Fails with 404 unless the caller belongs to the family.
pub fn viewer_for(state: State, caller: SignedIn<Text>, family: Str) -> Viewer {
  claim succeeds == is_member(state, caller.id, family)
  claim if succeeds { result.reader.owner == family and result.id == caller.id }
  claim if succeeds { result.role == role_of(state, caller.id, family) }

  admit(state, caller.id, family)
}

// The same, for whoever a change is made for. That's whom `State.rules` judges.
pub fn writer_for(state: State, tx: Tx, family: Str) -> Viewer {
  claim succeeds == is_member(state, tx.user_id, family)
  claim if succeeds { result.reader.owner == family and result.id == tx.user_id }
  claim if succeeds { result.role == role_of(state, tx.user_id, family) }

  admit(state, tx.user_id, family)
}

spec fn role_of(state: State, account: Str, family: Str) -> Role? {
  state.seats.row((family, account))?.read(private_rows.read_as(family))?.role
}

spec fn is_member(state: State, account: Str, family: Str) -> Bool {
  role_of(state, account, family) is some(:restorer | :relative)
}

fn admit(state: State, account: Str, family: Str) -> Viewer {
  reader = private_rows.read_as(family)
  stored = error.found(state.seats.get((family, account)))
  seat = error.found(stored.read(reader))
  if seat.role is :invited { fail error.not_found() }
  Viewer { reader, id: account, name: seat.name, role: seat.role }
}

pub fn Viewer.family(self) -> Str { @reader.owner }

pub fn Viewer.key(self, id: Str) -> (Text, Text) { (@family(), id) }

// Looks inside a row that was found under the viewer's family.
pub fn Viewer.open<T>(self, stored: Private<T>) -> read T {
  stored.read(@reader) else panic("a row belongs to the family in its key")
}

// What `open` would give, for claims.
pub spec fn Viewer.peek<T: Copy>(self, stored: Private<T>?) -> T? { (try stored).read(@reader) }

// Whether they may be sent something that depends on this member's life.
pub spec fn Viewer.may_know_life_of(self, member: Str) -> Bool {
  member == @id or @role is :restorer
}

pub fn Viewer.permit_restorer(self) {
  if @role is not :restorer {
    fail error.forbidden("only the restorer may do that", code: "not_allowed")
  }
}

// All that someone may know of a family before they've accepted its invitation.
pub data Membership { family_name: Text, own_name: Text, role: Role }

pub fn membership(state: State, caller: SignedIn<Text>, family: Str) -> Membership? {
  claim if result is not none { state.seats.has((family, caller.id)) }

  membership_of(state, caller.id, family)
}

// The same, for whoever a change is made for.
pub fn writers_membership(state: State, tx: Tx, family: Str) -> Membership? {
  claim if result is not none { state.seats.has((family, tx.user_id)) }

  membership_of(state, tx.user_id, family)
}

fn membership_of(state: State, account: Str, family: Str) -> Membership? {
  reader = private_rows.read_as(family)
  (stored_seat, stored_family) =
    (try state.seats.get((family, account)), try state.families.get(family))
  seat = try stored_seat.read(reader)
  Membership {
    family_name: (try stored_family.read(reader)).name,
    own_name: seat.name,
    role: seat.role,
  }
}

// Returns the member's role, if the caller is that member or the restorer.
pub fn role_to_remove(state: State, tx: Tx, family: Str, member: Str) -> Role {
  if member == tx.user_id {
    return error.found(writers_membership(state, tx, family)).role
  }

  viewer = writer_for(state, tx, family)
  viewer.permit_restorer()
  viewer.open(error.found(state.seats.get(viewer.key(member)))).role
}

pub fn Viewer.permit_withdrawal(self, clue: Clue) {
  if clue.author != @id { @permit_restorer() }
}
