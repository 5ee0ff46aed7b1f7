// How much one caller or one family may store.
import error

pub const families_per_restorer = 100
pub const members = 1_000
pub const pictures = 5_000
pub const people = 2_000
pub const places = 2_000
pub const clues = 20_000
pub const disputed_clues = 200
pub const passes_per_member = 50_000

// Refuses to add one more to `count` things if that would pass `limit`.
pub fn check_room(count: Int, limit: Int, things: Literal) {
  if count >= limit {
    fail error.conflict("the limit is {limit} {things}", code: "quota")
  }
}
