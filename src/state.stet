// The stored data, and the rules that every change to it follows.
import json { Json }
import server/private_rows { Private }
import server/saved_state { Tx }
import server/store

pub type Name = Text
  where it.char_count() <= 200 and not it.is_blank(), "must have 1 to 200 characters"

pub data Family { name: Name }

// Someone who is `invited` has no access until they accept.
pub type Role = restorer | relative | invited
pub Role is Json

// A person's place in a family. `name` is their account's.
pub data Seat { name: Text, role: Role }

pub data SeatIndexes { member: store.Index<Text> }

pub SeatIndexes is store.Indexes<(Text, Text), Private<Seat>> {
  fn add_keys(edit self, key: (Text, Text), _seat: Private<Seat>) { @member.add(key.1) }
}

// Every key begins with a family's id, and that family owns the row.
pub type State {
  pub families: store.Table<Text, Private<Family>> = store.Table(),
  pub seats: store.Table<(Text, Text), Private<Seat>, store.InMemory, SeatIndexes> = store.Table(),
}

pub State is store.Tables

pub const database = saved_state.Database<State>.new()

pub State is saved_state.Stored {
  keeps_members = true

  fn rules(before: State, after: State, edit tx: Tx) {
    // A new table won't compile until it's listed here.
    State { families, seats } = after

    tx.guard_rule("a family is never replaced", families.all_old_rows(before.families, _ => false))

    by_right = seats.all_changes(before.seats, ((family, member), old_seat, new_seat) => {
      reader = private_rows.read_as(family)
      is_own = member == tx.user_id
      by_restorer = before.seats.get((family, tx.user_id))?.read(reader)?.role == :restorer
      match (old_seat?.read(reader)?.role, new_seat?.read(reader)?.role) {
        (none, some(:restorer)) => is_own and not before.families.has(family)
        (none, some(:invited)) => by_restorer
        (some(:invited), some(:relative)) => is_own
        (some(:invited) | some(:relative), none) => is_own or by_restorer
        else => false
      }
    })

    tx.guard_rule("a relative joins by accepting the restorer's invitation", by_right)
  }
}
