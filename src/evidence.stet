// What the accepted clues say of one picture, all told.
import ./area { Area }
import ./timeline { Span }

// `places` is none if the picture could be from anywhere.
pub data Evidence { years: Span, places: List<Area>? }
