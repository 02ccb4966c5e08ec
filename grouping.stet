// Works out what reports of one bug have in common, even across deploys. Here a trace is in the
// order of the page.

import ./folding { Rules }
import ./layout { Entry }
import ./places { Place, place_of }

pub fn places_of(entries: [Entry], rules: Rules) -> List<Place> {
  has_own = entries.any(entry => rules.is_own(entry))
  var seen = Set<Place>()
  for entry in entries {
    site = entry.site else continue
    if has_own and not rules.is_own(entry) { continue }
    seen.add(place_of(site))
  }

  seen.keys().sorted()
}
