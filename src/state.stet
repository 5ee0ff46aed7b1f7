// The stored data, and the rules that every change to it follows.
import json { Json }
import time
import unicode
import server/private_rows { Private, Reader }
import server/saved_state { Tx }
import server/store
import ./access
import ./album
import ./area { Area }
import ./clue { Standing, Statement, Year }
import ./passing { Pass }

pub type Name = Text
  where it.char_count() <= 200 and not it.is_blank(), "must have 1 to 200 characters"

pub type Description = Text
  where it.char_count() <= 4_000 and not it.is_blank(), "must have 1 to 4,000 characters"

pub type Comment = Text where it.char_count() <= 2_000, "can have at most 2,000 characters"

pub data Family { name: Name }

// Someone who is `invited` has no access until they accept.
pub type Role = restorer | relative | invited
pub Role is Json

// A person's place in a family. `name` is their account's.
pub data Seat { name: Text, role: Role }

pub data SeatIndexes { member: store.Index<Text> }

pub SeatIndexes is store.Indexes<(Text, Text), Private<Seat>> {
  fn add_keys(edit self, key: (Text, Text), _seat: Private<Seat>) { @member.add(key.1) }
}

pub data Picture { description: Description, posted_in: Year }

// Someone who appears in pictures. They needn't be a member, or still alive.
pub data Person { name: Name, added_in: Year }

// Namesakes share a `name`.
pub data PersonIndexes { name: store.Index<(Text, Text)> }

pub PersonIndexes is store.Indexes<(Text, Text), Private<Person>> {
  fn add_keys(edit self, key: (Text, Text), person: Private<Person>) {
    @name.add((key.0, unicode.name_key(person.read_for_index(@name).name)))
  }
}

// `full_name` ends with the places around it, as in "Cork, Ireland". An old place's own name may
// have a comma too, so only `area` says where it is.
pub data Place { full_name: Text, area: Area }

pub data PlaceIndexes { name: store.Index<(Text, Text)>, number: store.Index<(Text, Int)> }

pub PlaceIndexes is store.Indexes<(Text, Text), Private<Place>> {
  fn add_keys(edit self, key: (Text, Text), place: Private<Place>) {
    @name.add_unique((key.0, unicode.name_key(place.read_for_index(@name).full_name)))
    @number.add_unique((key.0, place.read_for_index(@number).area.number()))
  }
}

// `to` is none if they still live there. Stays may overlap, and be in any order.
pub data Stay { place: Text, from: Year, to: Year? = none }
  where from <= (to else from), "can't end before it begins"

pub type Stays = List<Stay> where it.size <= 100, "can have at most 100 stays"

// The ids of the people whom a member would know in a photograph. An id may be repeated.
pub type Knew = List<Text> where it.size <= 500, "can have at most 500 ids"

// When and where a member has lived, and whom they knew. `knew` is none if they left it out.
pub data Life is Json { born: Year? = none, stays: Stays, knew: Knew? = none }

// `comment` is the author's own words, which are shown but never interpreted.
pub data Clue {
  author: Text,
  author_name: Text,
  says: Statement,
  comment: Comment,
  standing: Standing,
}

// `commenter` is a family, an author and a picture that the clue names.
pub data ClueIndexes { commenter: store.Index<(Text, Text, Text)> }

pub ClueIndexes is store.Indexes<(Text, Text), Private<Clue>> {
  fn add_keys(edit self, key: (Text, Text), stored: Private<Clue>) {
    clue = stored.read_for_index(@commenter)
    for picture in clue.says.pictures() { @commenter.add((key.0, clue.author, picture)) }
  }
}

// The picture that the restorer has chosen to put before a member.
pub data Pick { picture: Text }

pub fn year_of(moment: Moment) -> Year {
  Year.of(time.date(moment).year) else panic("the clock is set before 1700")
}

// Every key begins with a family's id, and that family owns the row.
pub type State {
  pub families: store.Table<Text, Private<Family>> = store.Table(),
  pub seats: store.Table<(Text, Text), Private<Seat>, store.InMemory, SeatIndexes> = store.Table(),
  pub lives: store.Table<(Text, Text), Private<Life>> = store.Table(),
  pub pictures: store.Table<(Text, Text), Private<Picture>> = store.Table(),
  pub people: store.Table<(Text, Text), Private<Person>, store.InMemory, PersonIndexes> =
    store.Table(),
  pub places: store.Table<(Text, Text), Private<Place>, store.InMemory, PlaceIndexes> =
    store.Table(),
  pub clues: store.Table<(Text, Text), Private<Clue>, store.InMemory, ClueIndexes> = store.Table(),

  // Each time that a member didn't recognize a picture, by family, member, picture and an id.
  pub passes: store.Table<(Text, Text, Text, Text), Private<Pass>> = store.Table(),

  // By family and member, so each has one at most.
  pub picks: store.Table<(Text, Text), Private<Pick>> = store.Table(),
}

pub State is store.Tables

pub const database = saved_state.Database<State>.new()

fn State.role(self, reader: Reader, member: Str) -> Role? {
  @seats.get((reader.owner, member))?.read(reader)?.role
}

fn State.belongs(self, reader: Reader, member: Str) -> Bool {
  @role(reader, member) is some(:restorer | :relative)
}

fn State.is_picked(self, reader: Reader, member: Str, picture: Str) -> Bool {
  @picks.get((reader.owner, member))?.read(reader) is some(pick) and pick.picture == picture
}

pub fn State.has_subjects(self, family: Str, says: Statement) -> Bool {
  says.pictures().all(id => @pictures.has((family, id)))
    and (if says.person() is some(id) { @people.has((family, id)) } else { true })
    and (if says is :place(at) { at.one_of.all(id => @places.has((family, id))) } else { true })
}

// Reads the clues of each family that had one changed or a place moved, just as a later request
// will. A proof can't follow that reading, so these rules are only checked.
fn guard_clues(before: State, after: State, edit tx: Tx) {
  var newly_accepted = Map<Text, List<Statement>>()  // by family
  _ = after.clues.all_changes(before.clues, ((family, _), _, new_row) => {
    edit statements = newly_accepted.get_or_insert(family, [])
    if new_row?.read(private_rows.read_as(family)) is some(clue) and clue.standing is :accepted {
      statements.push(clue.says)
    }

    true
  })

  var with_moves = Set<Text>()
  _ = after.places.all_changes(before.places, ((family, _), old_row, new_row) => {
    reader = private_rows.read_as(family)
    if old_row?.read(reader) is some(was) and new_row?.read(reader)?.area != was.area {
      with_moves.add(family)
      _ = newly_accepted.get_or_insert(family, [])
    }

    true
  })

  for family, statements in newly_accepted {
    viewer = access.writer_for(after, tx, family) catch _ {
      return tx.guard_rule("only a member changes a family's clues", false)
    }

    family_album = album.load(after, viewer)
    do_agree = family_album.still_agrees(statements, with_moves.has(family))
    tx.guard_rule("a family's accepted clues agree", do_agree)
    tx.guard_rule("a dispute names accepted clues that still stand", family_album.do_disputes_stand)
  }
}

pub State is saved_state.Stored {
  keeps_members = true

  fn rules(before: State, after: State, edit tx: Tx) {
    // A new table won't compile until it's listed here.
    State { families, seats, lives, pictures, people, places, clues, passes, picks } = after

    kept_families = tx.keeps_rule(
      "a family is never replaced",
      families.all_old_rows(before.families, _ => false),
    )
    proved require kept_families

    by_right = seats.all_changes(before.seats, ((family, member), old_seat, new_seat) => {
      reader = private_rows.read_as(family)
      is_own = member == tx.user_id
      by_restorer = before.role(reader, tx.user_id) == :restorer
      match (old_seat?.read(reader)?.role, new_seat?.read(reader)?.role) {
        (none, some(:restorer)) => is_own and not before.families.has(family)
        (none, some(:invited)) => by_restorer
        (some(:invited), some(:relative)) =>
          is_own and old_seat?.read(reader)?.name == new_seat?.read(reader)?.name
        (some(:invited) | some(:relative), none) => is_own or by_restorer
        else => false
      }
    })

    kept_by_right =
      tx.keeps_rule("a relative joins by accepting the restorer's invitation", by_right)
    proved require kept_by_right

    lives_are_own = lives.all_changes(before.lives, ((family, member), _, new_row) => {
      is_member = after.belongs(private_rows.read_as(family), member)
      if is_member { member == tx.user_id } else { new_row is none }
    })

    kept_lives_are_own = tx.keeps_rule("a member records only their own life", lives_are_own)
    proved require kept_lives_are_own

    lives_leave =
      seats.all_changes(before.seats, (key, _, _) => seats.has(key) or not lives.has(key))
    kept_lives_leave = tx.keeps_rule("a member's life isn't kept once they've left", lives_leave)
    proved require kept_lives_leave

    // Clues name pictures and people, and were weighed against them as they are.
    pictures_stay = pictures.all_changes(before.pictures, ((family, _), old_row, _) => {
      old_row is none and before.role(private_rows.read_as(family), tx.user_id) == :restorer
    })

    kept_pictures_stay =
      tx.keeps_rule("the restorer adds pictures, and nobody changes them", pictures_stay)
    proved require kept_pictures_stay

    people_stay = people.all_changes(before.people, ((family, _), old_row, _) => {
      old_row is none and before.belongs(private_rows.read_as(family), tx.user_id)
    })

    kept_people_stay = tx.keeps_rule("members add people, and nobody changes them", people_stay)
    proved require kept_people_stay

    // Clues and stays name a place by its id, and passes by its number.
    places_stay = places.all_changes(before.places, ((family, _), old_row, new_row) => {
      reader = private_rows.read_as(family)
      if old_row is none { return before.belongs(reader, tx.user_id) }
      before.role(reader, tx.user_id) == :restorer
        and old_row?.read(reader) is some(was)
        and new_row?.read(reader) is some(now)
        and now.area.number() == was.area.number()
    })

    kept_places_stay =
      tx.keeps_rule("members add places, and only the restorer corrects them", places_stay)
    proved require kept_places_stay

    clues_are_own = clues.all_changes(before.clues, ((family, _), old_row, new_row) => {
      reader = private_rows.read_as(family)
      before.belongs(reader, tx.user_id) and match (old_row?.read(reader), new_row?.read(reader)) {
        (none, some(added)) => added.author == tx.user_id
          and before.seats.get((family, tx.user_id))?.read(reader)?.name == added.author_name
        (some(removed), none) =>
          removed.author == tx.user_id or before.role(reader, tx.user_id) == :restorer
        (some(was), some(now)) => was.standing is :disputed(_)
          and now == Clue { ..was, standing: now.standing }
        (none, none) => false
      }
    })

    kept_clues_are_own =
      tx.keeps_rule("a clue is its author's, and nobody rewrites it", clues_are_own)
    proved require kept_clues_are_own

    passes_stay = passes.all_changes(before.passes, ((family, member, _, _), old_row, _) => {
      old_row is none
        and member == tx.user_id
        and before.belongs(private_rows.read_as(family), member)
    })

    kept_passes_stay = tx.keeps_rule(
      "a member passes on a picture for themselves, and that's never forgotten",
      passes_stay,
    )
    proved require kept_passes_stay

    picked_by_right = picks.all_changes(before.picks, ((family, member), _, new_row) => {
      reader = private_rows.read_as(family)
      by_restorer = before.role(reader, tx.user_id) == :restorer
      if new_row is none { return by_restorer or member == tx.user_id }
      by_restorer
        and after.belongs(reader, member)
        and new_row?.read(reader) is some(pick)
        and pictures.has((family, pick.picture))
    })

    kept_picked_by_right = tx.keeps_rule(
      "only the restorer picks one of the family's pictures for a member",
      picked_by_right,
    )
    proved require kept_picked_by_right

    picks_leave =
      seats.all_changes(before.seats, (key, _, _) => seats.has(key) or not picks.has(key))
    kept_picks_leave = tx.keeps_rule("a member's pick ends when they leave", picks_leave)
    proved require kept_picks_leave

    clues_end_picks = clues.all_changes(before.clues, ((family, _), old_row, new_row) => {
      reader = private_rows.read_as(family)
      if old_row is none and new_row?.read(reader) is some(clue) {
        clue.says.pictures().all(picture => not after.is_picked(reader, clue.author, picture))
      } else {
        true
      }
    })

    passes_end_picks = passes.all_changes(before.passes, ((family, member, picture, _), _, _) => {
      not after.is_picked(private_rows.read_as(family), member, picture)
    })

    kept_answers_end_picks =
      tx.keeps_rule("a pick ends when its member answers it", clues_end_picks and passes_end_picks)
    proved require kept_answers_end_picks

    subjects_exist = clues.all_changes(before.clues, ((family, _), old_row, new_row) => {
      if old_row is none and new_row is some(row) {
        row.read(private_rows.read_as(family)) is some(clue)
          and after.has_subjects(family, clue.says)
      } else {
        true
      }
    })

    kept_subjects_exist =
      tx.keeps_rule("a clue names only its family's pictures, people and places", subjects_exist)
    proved require kept_subjects_exist

    if subjects_exist and clues_are_own and places_stay { guard_clues(before, after, edit tx) }
  }
}
