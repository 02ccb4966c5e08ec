// Works out what reports of one bug have in common, even across deploys. Here a trace is in the
// order of the page.
//
// Users store keys, so a change to the lists or to what's hashed would split their groups.

import codec
import sha256 { Sha256 }
import ./folding { Rules }
import ./layout { Entry, Order }
import ./places { Place, place_of }

const key_bytes = 16

pub data Group { key: Text?, types: List<Text>, places: List<Place> }

pub fn group_of(entries: [Entry], order: Order, rules: Rules) -> Group {
  thread = crashed_thread(entries)
  if thread.all(entry => entry.site is none) { return Group { key: none, types: [], places: [] } }

  types = types_of(thread, order)
  places = places_of(thread, rules)
  Group { key: key_of(types, places), types, places }
}

// No name holds a line break, so different lists are never hashed as the same text.
pub fn key_of(types: [Text], places: [Place]) -> Text {
  var hash = Sha256()
  for name in types { hash.add("type\n{name}\n") }
  for place in places { hash.add("place\n{place.function}\n{place.file}\n") }
  codec.hex(hash.digest()[..key_bytes])
}

// All that comes before the second heading. A runtime prints the thread that crashed first.
fn crashed_thread(entries: [Entry]) -> [Entry] {
  from entries

  first = entries.find_where(entry => entry.is_heading) else return entries
  size = entries[first + 1..].find_where(entry => entry.is_heading) else return entries
  entries[..first + 1 + size]
}

fn places_of(entries: [Entry], rules: Rules) -> List<Place> {
  has_own = entries.any(entry => rules.is_own(entry))
  var seen = Set<Place>(), repeated = Set<Place>()
  for entry in entries {
    site = entry.site else continue
    if has_own and not rules.is_own(entry) { continue }
    place = place_of(site, entry.text)
    if not seen.add(place) { repeated.add(place) }
  }

  // The stack can run out in anything that a cycle calls, so only the cycle says which bug it is.
  is_overflow = entries.any(entry => entry.tells_of_overflow)
  if is_overflow and not repeated.is_empty() {
    repeated.keys().sorted()
  } else {
    seen.keys().sorted()
  }
}

fn types_of(entries: [Entry], order: Order) -> List<Text> {
  // There's a stretch on each side of every frame, though most are empty.
  stretches = entries.split_where(entry => entry.site is not none)
  without_run = if order == :innermost_first { stretches.size - 1 } else { 0 }
  var seen = Set<Text>()
  for at, stretch in stretches {
    for name in types_in(stretch, at != without_run) { seen.add(name) }
  }

  seen.keys().sorted()
}

fn types_in(stretch: [Entry], heads_run: Bool) -> List<Str> {
  from stretch

  names = stretch.filter_map(entry => entry.error)
  errors = names.filter(name => name.ends_with("Error") or name.ends_with("Exception"))
  if not errors.is_empty() or not heads_run { return errors }

  // A name with no lowercase letter is likely to be a log's level, such as ERROR.
  topmost = names.first_where(name => name.bytes.any(byte => byte is 'a'..='z')) else return []
  [topmost]
}
