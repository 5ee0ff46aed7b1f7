// When and where a picture could have been taken. With who is in it, that's its Evidence.
import ./area { Area, allows, covers, is_canonical }
import ./gazetteer { Gazetteer, has_within }
import ./timeline { Span }

// `places` is none if the picture could be from anywhere.
pub data Setting { years: Span, places: List<Area>? }

// Whether it's down to one year, and one place that has no other within it.
pub fn Setting.is_settled(self, gazetteer: Gazetteer) -> Bool {
  claim result
    == (@years.earliest == @years.latest
      and @places is some([only])
      and not has_within(only, gazetteer.places))

  @years.earliest == @years.latest and @places is some([only]) and not gazetteer.is_wide(only)
}

// Reads an earlier setting with its places where they now are.
pub fn Setting.relocated(take self, gazetteer: Gazetteer) -> Setting {
  claim result.years == old @years
  claim every spot: Area {
    allows(result.places, spot)
      == if old @places is some(earlier) {
        any place in earlier { gazetteer.locate(place).contains(spot) }
      } else {
        true
      }
  }

  // So `differs_only_if_changed` applies to it.
  claim if (old self).is_canonical() { result.is_canonical() }

  if @places is some(earlier) and earlier.any(place => gazetteer.locate(place) != place) {
    places = area.outermost(earlier.map(place => gazetteer.locate(place)))
    return Setting { years: @years, places }
  }

  self
}

// Whether the two will be the same wherever their places are moved.
pub fn Setting.is_always_same_as(self, other: Setting) -> Bool {
  @years == other.years and @place_numbers() == other.place_numbers()
}

pub fn Setting.place_numbers(self) -> List<u16>? {
  (try @places).map(place => place.number()).sorted()
}

// "Anywhere" is always none, and never a list that has the whole world.
pub spec fn Setting.is_canonical(self) -> Bool {
  if @places is some(areas) { is_canonical(areas) and not covers(areas, area.world) }
}

// So a picture can't come back to a relative just because its setting is written another way.
pub proof fn differs_only_if_changed(first: Setting, second: Setting) {
  require first.is_canonical(), second.is_canonical()
  claim (first == second)
    == ((every year: Int { first.years.has(year) == second.years.has(year) })
      and every spot: Area { allows(first.places, spot) == allows(second.places, spot) })

  prove first.years.has(first.years.earliest) and first.years.has(first.years.latest)
  prove second.years.has(second.years.earliest) and second.years.has(second.years.latest)

  if first.places is some(a) and second.places is some(b) {
    area.ground_has_one_canonical_list(a, b)
  }
}
