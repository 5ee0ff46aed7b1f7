// What the accepted clues say of one picture, all told.
import codec
import json { Json }
import sha256
import ./setting { Setting }
import ./timeline { Span }

// `people` has the ids of those in the picture, in the order that they were added to the family.
// They're borrowed, since there may be thousands, and each relative's asks look at every picture.
pub data Evidence { setting: Setting, people: [Text] }

// What a version is the hash of. Clients hold on to versions, so this JSON must never change.
data Hashed is Json { picture: Text, years: Span, places: List<u16>?, people: List<Text> }

// Names a picture as it's shown with this evidence. A place counts by its number, which it keeps
// when it's renamed or moved.
pub fn Evidence.version(self, picture: Str) -> Text {
  (years, places) = (@setting.years, @setting.place_numbers())
  codec.hex(sha256.sha256(json.encode(Hashed { picture, years, places, people: @people })))
}
