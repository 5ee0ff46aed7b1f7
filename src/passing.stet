// What's kept when a relative doesn't recognize a picture.
import server/store
import ./setting { Setting }

// `people` has the ids of everyone who was in the picture, whether or not the relative knew them.
// It's none in a pass from before they were kept. It's Frozen so that reading a pass is quick
// however crowded the picture was.
pub data Pass { setting: Setting, people: Frozen<Set<Text>>? }

pub Pass is store.Row {
  version = 2
  setting as "evidence"
  fn upgrade(take old: Setting) -> Pass { Pass { setting: old, people: none } }
}

// Whether this person was in the picture. A pass that didn't keep its people holds for anyone.
pub fn Pass.had(self, person: Str) -> Bool {
  claim result == (@people is none or (@people is some(seen) and seen.value.has(person)))

  (@people else return true).has(person)
}
