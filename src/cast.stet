// Turns clues into who is in each of a family's pictures.
import ./clue { Accepted, Statement, puts_in }

data Appearance { picture: Text, person: Text }

pub type Cast {
  appearances: List<Appearance> = [],
  pub readonly clues: ProofOnly<List<Accepted>> = proof_only([]),
}
  claim every seen: Appearance { @appearances.has(seen) == @has(seen.picture, seen.person) }

pub spec fn Cast.has(self, picture: Str, person: Str) -> Bool {
  any clue in @clues { puts_in(clue.says, picture, person) }
}

pub fn Cast.new() -> Cast { Cast {} }

// Adds a clue that has been accepted.
pub fn Cast.add_clue(edit self, id: Str, statement: Statement) {
  claim @clues == old @clues + [Accepted { id, says: statement }]

  match statement {
    :shows(shown) => @appearances.push(Appearance { picture: shown.picture, person: shown.person })
    :age(look) => @appearances.push(Appearance { picture: look.picture, person: look.person })
    :taken(_) | :before(_) | :same_occasion(_) | :born(_) | :place(_) | :remark(_) => {}
  }

  @clues = proof_only(@clues + [Accepted { id, says: statement }])
}

pub spec fn is_listed(people: Map<Text, List<Text>>, picture: Str, person: Str) -> Bool {
  people.get(picture) is some(ids) and ids.has(person)
}

// The ids of those in each picture, once each. They're sorted, which is the order that they were
// added to the family in. A picture that has nobody is left out.
pub fn Cast.people(self) -> Map<Text, List<Text>> {
  claim every picture: Text {
    every person: Text { is_listed(result, picture, person) == @has(picture, person) }
  }

  claim every _, ids in result { is_in_order(ids) }

  var people = Map<Text, List<Text>>()
  for done, seen in @appearances {
    invariant every picture: Text {
      every person: Text {
        is_listed(people, picture, person)
          == @appearances[..done].has(Appearance { picture, person })
      }
    }

    people.get_or_insert(seen.picture, []).push(seen.person)
  }

  for _, edit ids in people {
    invariant every picture: Text {
      every person: Text { is_listed(people, picture, person) == @has(picture, person) }
    }

    put_in_order(edit ids)
  }

  people
}

spec fn is_in_order(ids: [Text]) -> Bool {
  every at in 1..ids.size { ids[at - 1] < ids[at] }
}

fn put_in_order(edit ids: List<Text>) {
  claim every id: Text { ids.has(id) == (old ids).has(id) }
  claim is_in_order(ids)

  ids.sort()
  ids.dedup()
}
