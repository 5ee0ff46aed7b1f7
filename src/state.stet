// The stored data, and the rules that every change to it follows.
import server/private_rows { Private }
import server/saved_state { Tx }
import server/store

pub type Name = Text
  where it.char_count() <= 200 and not it.is_blank(), "must have 1 to 200 characters"

pub data Family { name: Name }

// Every key begins with a family's id, and that family owns the row.
pub type State { pub families: store.Table<Text, Private<Family>> = store.Table() }
pub State is store.Tables

pub const database = saved_state.Database<State>.new()

pub State is saved_state.Stored {
  keeps_members = true

  fn rules(before: State, after: State, edit tx: Tx) {
    // A new table won't compile until it's listed here.
    State { families } = after

    tx.guard_rule("a family is never replaced", families.all_old_rows(before.families, _ => false))
  }
}
