// The rules that every change to the stored data follows. A change that would break one gets 500,
// and saves nothing. `writer` is whoever the change is made for.
part of state

pub State is saved_state.Stored {
  keeps_members = true

  // `keeps_rule` checks a rule on every write, and the `proved require` after it has `stet prove`
  // show that no route can break it. Those lines have to be here. If they were in the rules' own
  // functions, the proof would be asked of this one, for any change at all, and not of the routes.
  fn rules(before: State, after: State, edit tx: Tx) {
    // A new table won't compile until it's listed here, as a reminder to give it rules.
    State {
      families: _,
      seats: _,
      lives: _,
      pictures: _,
      people: _,
      places: _,
      clues: _,
      passes: _,
      picks: _,
    } = after

    writer = tx.user_id
    var kept = tx.keeps_rule("a family is never replaced", families_stay(before, after))
    proved require kept

    kept = tx.keeps_rule(
      "a relative joins by accepting the restorer's invitation",
      members_join_by_invitation(before, after, writer),
    )
    proved require kept

    kept =
      tx.keeps_rule("a member records only their own life", lives_are_own(before, after, writer))
    proved require kept

    kept = tx.keeps_rule(
      "a member's life isn't kept once they've left",
      lives_leave_with_members(before, after),
    )
    proved require kept

    kept = tx.keeps_rule(
      "the restorer adds pictures, and nobody changes them",
      pictures_stay(before, after, writer),
    )
    proved require kept

    kept = tx.keeps_rule(
      "members add people, and nobody changes them",
      people_stay(before, after, writer),
    )
    proved require kept

    kept = tx.keeps_rule(
      "members add places, and only the restorer corrects them",
      places_stay(before, after, writer),
    )
    proved require kept

    kept = tx.keeps_rule(
      "a clue is its author's, and nobody rewrites it",
      clues_are_own(before, after, writer),
    )
    proved require kept

    kept = tx.keeps_rule(
      "a clue names only its family's pictures, people and places",
      clues_name_what_exists(before, after),
    )
    proved require kept

    kept = tx.keeps_rule(
      "a member passes on a picture for themselves, and that's never forgotten",
      passes_stay(before, after, writer),
    )
    proved require kept

    kept = tx.keeps_rule(
      "only the restorer picks one of the family's pictures for a member",
      picks_are_the_restorers(before, after, writer),
    )
    proved require kept

    kept =
      tx.keeps_rule("a member's pick ends when they leave", picks_leave_with_members(before, after))
    proved require kept

    kept =
      tx.keeps_rule("a pick ends when its member answers it", picks_end_with_answers(before, after))
    proved require kept

    // This loads the family's album, which could panic on rows that break the rules above.
    if tx.broken_rule is none { guard_clues(before, after, edit tx) }
  }
}

// Families and members

fn families_stay(before: State, after: State) -> Bool {
  after.families.all_old_rows(before.families, _ => false)
}

fn members_join_by_invitation(before: State, after: State, writer: Str) -> Bool {
  after.seats.all_changes(before.seats, ((family, member), old_seat, new_seat) => {
    reader = private_rows.read_as(family)
    is_own = member == writer
    by_restorer = before.role(reader, writer) == :restorer
    match (old_seat?.read(reader)?.role, new_seat?.read(reader)?.role) {
      (none, some(:restorer)) => is_own and not before.families.has(family)
      (none, some(:invited)) => by_restorer
      (some(:invited), some(:relative)) =>
        is_own and old_seat?.read(reader)?.name == new_seat?.read(reader)?.name
      (some(:invited) | some(:relative), none) => is_own or by_restorer
      else => false
    }
  })
}

fn State.role(self, reader: Reader, member: Str) -> Role? {
  @seats.get((reader.owner, member))?.read(reader)?.role
}

fn State.belongs(self, reader: Reader, member: Str) -> Bool {
  @role(reader, member) is some(:restorer | :relative)
}

// Lives

fn lives_are_own(before: State, after: State, writer: Str) -> Bool {
  after.lives.all_changes(before.lives, ((family, member), _, new_row) => {
    is_member = after.belongs(private_rows.read_as(family), member)
    if is_member { member == writer } else { new_row is none }
  })
}

fn lives_leave_with_members(before: State, after: State) -> Bool {
  after.seats.all_changes(before.seats, (key, _, _) => {
    after.seats.has(key) or not after.lives.has(key)
  })
}

// Pictures, people and places

// Clues name pictures and people, and were weighed against them as they are.
fn pictures_stay(before: State, after: State, writer: Str) -> Bool {
  after.pictures.all_changes(before.pictures, ((family, _), old_row, _) => {
    old_row is none and before.role(private_rows.read_as(family), writer) == :restorer
  })
}

fn people_stay(before: State, after: State, writer: Str) -> Bool {
  after.people.all_changes(before.people, ((family, _), old_row, _) => {
    old_row is none and before.belongs(private_rows.read_as(family), writer)
  })
}

// Clues and stays name a place by its id, and passes by its number.
fn places_stay(before: State, after: State, writer: Str) -> Bool {
  after.places.all_changes(before.places, ((family, _), old_row, new_row) => {
    reader = private_rows.read_as(family)
    if old_row is none { return before.belongs(reader, writer) }
    before.role(reader, writer) == :restorer
      and old_row?.read(reader) is some(was)
      and new_row?.read(reader) is some(now)
      and now.area.number() == was.area.number()
  })
}

// Clues and passes

fn clues_are_own(before: State, after: State, writer: Str) -> Bool {
  after.clues.all_changes(before.clues, ((family, _), old_row, new_row) => {
    reader = private_rows.read_as(family)
    before.belongs(reader, writer) and match (old_row?.read(reader), new_row?.read(reader)) {
      (none, some(added)) => added.author == writer
        and before.seats.get((family, writer))?.read(reader)?.name == added.author_name
      (some(removed), none) => removed.author == writer or before.role(reader, writer) == :restorer
      (some(was), some(now)) => was.standing is :disputed(_)
        and now == Clue { ..was, standing: now.standing }
      (none, none) => false
    }
  })
}

fn clues_name_what_exists(before: State, after: State) -> Bool {
  after.clues.all_changes(before.clues, ((family, _), old_row, new_row) => {
    if old_row is none and new_row is some(row) {
      row.read(private_rows.read_as(family)) is some(clue) and after.has_subjects(family, clue.says)
    } else {
      true
    }
  })
}

pub fn State.has_subjects(self, family: Str, says: Statement) -> Bool {
  says.pictures().all(id => @pictures.has((family, id)))
    and (if says.person() is some(id) { @people.has((family, id)) } else { true })
    and (if says is :place(at) { at.one_of.all(id => @places.has((family, id))) } else { true })
}

fn passes_stay(before: State, after: State, writer: Str) -> Bool {
  after.passes.all_changes(before.passes, ((family, member, _, _), old_row, _) => {
    old_row is none and member == writer and before.belongs(private_rows.read_as(family), member)
  })
}

// Picks

fn picks_are_the_restorers(before: State, after: State, writer: Str) -> Bool {
  after.picks.all_changes(before.picks, ((family, member), _, new_row) => {
    reader = private_rows.read_as(family)
    by_restorer = before.role(reader, writer) == :restorer
    if new_row is none { return by_restorer or member == writer }
    by_restorer
      and after.belongs(reader, member)
      and new_row?.read(reader) is some(pick)
      and after.pictures.has((family, pick.picture))
  })
}

fn picks_leave_with_members(before: State, after: State) -> Bool {
  after.seats.all_changes(before.seats, (key, _, _) => {
    after.seats.has(key) or not after.picks.has(key)
  })
}

fn picks_end_with_answers(before: State, after: State) -> Bool {
  clues_end_picks = after.clues.all_changes(before.clues, ((family, _), old_row, new_row) => {
    reader = private_rows.read_as(family)
    if old_row is none and new_row?.read(reader) is some(clue) {
      clue.says.pictures().all(picture => not after.is_picked(reader, clue.author, picture))
    } else {
      true
    }
  })

  clues_end_picks
    and after.passes.all_changes(before.passes, ((family, member, picture, _), _, _) => {
      not after.is_picked(private_rows.read_as(family), member, picture)
    })
}

fn State.is_picked(self, reader: Reader, member: Str, picture: Str) -> Bool {
  @picks.get((reader.owner, member))?.read(reader) is some(pick) and pick.picture == picture
}

// Rules that are checked, and not proved

// Reads the clues of each family that had one changed or a place moved, just as a later request
// will. A proof can't follow that reading.
fn guard_clues(before: State, after: State, edit tx: Tx) {
  for family, upset in upsets(before, after) {
    viewer = access.writer_for(after, tx, family) catch _ {
      return tx.guard_rule("only a member changes a family's clues", false)
    }

    family_album = album.load(after, viewer)
    do_agree = family_album.still_agrees(upset.newly_accepted, upset.has_moved)
    tx.guard_rule("a family's accepted clues agree", do_agree)
    tx.guard_rule("a dispute names accepted clues that still stand", family_album.do_disputes_stand)
  }
}

// What a change did to one family's clues and places. It has neither of these if it only withdrew
// or disputed a clue, which still calls for a look at the family's disputes.
data Upset { newly_accepted: List<Statement> = [], has_moved: Bool = false }

// The families that had a clue changed or a place moved, by id. A table has no loop over its
// changed rows, so this visits them by `all_changes`, with a test that's always true.
fn upsets(before: State, after: State) -> Map<Text, Upset> {
  var found = Map<Text, Upset>()
  _ = after.clues.all_changes(before.clues, ((family, _), _, new_row) => {
    edit upset = found.get_or_insert(family, Upset {})
    if new_row?.read(private_rows.read_as(family)) is some(clue) and clue.standing is :accepted {
      upset.newly_accepted.push(clue.says)
    }

    true
  })

  _ = after.places.all_changes(before.places, ((family, _), old_row, new_row) => {
    reader = private_rows.read_as(family)
    if old_row?.read(reader) is some(was) and new_row?.read(reader)?.area != was.area {
      found.get_or_insert(family, Upset {}).has_moved = true
    }

    true
  })

  found
}
