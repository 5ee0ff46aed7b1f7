// A pass is a relative's answer that they don't recognize a picture. This says what one keeps, and
// when another would add nothing. `choosing.consider` decides whether it keeps the picture away.
import server/store
import ./evidence { Evidence }
import ./gazetteer { Gazetteer }
import ./setting { Setting }

// `people` has the ids of everyone who was in the picture, whether or not the relative knew them.
// It's none in a pass from before they were kept. It's Frozen so that reading a pass is quick
// however crowded the picture was.
pub data Pass { setting: Setting, people: Frozen<Set<Text>>? }

pub Pass is store.Row {
  version = 2
  setting as "evidence"
  fn upgrade(take old: Setting) -> Pass { Pass { setting: old, people: none } }
}

pub fn Pass.new(evidence: Evidence) -> Pass {
  Pass { setting: evidence.setting, people: Frozen.of(Set.of(evidence.people)) }
}

// Whether this person was in the picture. A pass that didn't keep its people holds for anyone.
pub fn Pass.had(self, person: Str) -> Bool {
  claim result == (@people is none or (@people is some(seen) and seen.value.has(person)))

  (@people else return true).has(person)
}

// Whether this pass will hold whenever one on this evidence would, so that one needn't be saved.
//
// A pass on "Cork or Ireland" can't stand in for one on "Ireland", as Cork may be moved out. Nor
// can one that lacks a stranger, whom the relative may yet add to those they knew.
pub fn Pass.stands_in_for(self, evidence: Evidence) -> Bool {
  @setting.is_always_same_as(evidence.setting) and evidence.people.all(person => @had(person))
}

// Reads the pass with its places where they now are.
pub fn Pass.relocated(self, gazetteer: Gazetteer) -> Pass {
  Pass { ..self, setting: @setting.relocated(gazetteer) }
}
