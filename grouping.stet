// Works out what reports of one bug have in common, even across deploys. Here a trace is in the
// order of the page.
//
// Users store keys, so a change to the lists or to what's hashed would split their groups.

part proofs/grouping

import codec
import sha256 { Sha256 }
import ./format { Order }
import ./group_rules {
  comes_up, comes_up_twice, has_type, is_kept_place, names_error, names_lowercase,
}
import ./layout { Entry }
import ./messages { is_named_as_error }
import ./ownership { Project }
import ./places { Place, place_of }
import ./promises

const key_bytes = 16

pub data Group { key: Text?, types: List<Text>, places: List<Place> }

pub fn group_of(entries: [Entry], order: Order, project: Project) -> Group {
  spec counted = crashed_thread(entries)
  claim (result.key is none) == counted.all(entry => entry.site is none)
  claim if result.key is some(key) {
    key == key_of(result.types, result.places) and not result.places.is_empty()
  } else {
    result.types.is_empty() and result.places.is_empty()
  }

  claim result.types.strictly_sorted((a, b) => a < b)
  claim if result.key is not none {
    every name: Text {
      result.types.has(name) == has_type(counted, counted.size, order, name)
    }
  }

  claim result.places.strictly_sorted((a, b) => a < b)
  claim every place: Place {
    result.places.has(place) == is_kept_place(counted, project, place)
  }

  thread = crashed_thread(entries)
  if thread.all(entry => entry.site is none) { return Group { key: none, types: [], places: [] } }

  types = types_of(thread, order)
  places = places_of(thread, project)
  Group { key: key_of(types, places), types, places }
}

// No name holds a line break, so different lists are never hashed as the same text.
pub fn key_of(types: [Text], places: [Place]) -> Text {
  claim result.size == 32

  var hash = Sha256()
  for name in types { hash.add("type\n{name}\n") }
  for place in places { hash.add("place\n{place.function}\n{place.file}\n") }
  codec.hex(hash.digest()[..key_bytes])
}

// All that comes before the second heading. A runtime prints the thread that crashed first.
pub fn crashed_thread(entries: [Entry]) -> [Entry] {
  from entries
  claim group_rules.is_crashed_thread(result, entries)

  first = entries.find_where(entry => entry.is_heading) else return entries
  size = entries[first + 1..].find_where(entry => entry.is_heading) else return entries
  entries[..first + 1 + size]
}

fn places_of(thread: [Entry], project: Project) -> List<Place> {
  claim result.is_empty() == thread.all(entry => entry.site is none)
  claim result.strictly_sorted((a, b) => a < b)
  claim every place: Place { result.has(place) == is_kept_place(thread, project, place) }

  (seen, repeated) = counted_places(thread, project)

  // The stack can run out in anything that a cycle calls, so only the cycle says which bug it is.
  is_overflow = thread.any(entry => entry.tells_of_overflow)
  in_order(if is_overflow and not repeated.is_empty() { repeated } else { seen })
}

// Returns the places of the frames that count, and those that two or more of them have.
fn counted_places(thread: [Entry], project: Project) -> (Set<Place>, Set<Place>) {
  claim result.0.is_empty() == thread.all(entry => entry.site is none)
  claim result.1.is_empty() or not result.0.is_empty()
  claim every place: Place {
    result.0.has(place) == comes_up(thread, thread.size, project, place)
  }

  claim every place: Place {
    result.1.has(place) == comes_up_twice(thread, thread.size, project, place)
  }

  has_own = thread.any(entry => project.owns(entry))
  var seen = Set<Place>(), repeated = Set<Place>()
  for done, entry in thread {
    invariant seen.is_empty() == every at in 0..done { not group_rules.counts(thread, at, project) }
    invariant repeated.is_empty() or not seen.is_empty()
    invariant every place: Place { seen.has(place) == comes_up(thread, done, project, place) }
    invariant every place: Place {
      repeated.has(place) == comes_up_twice(thread, done, project, place)
    }

    prove group_rules.counts(thread, done, project)
      == (entry.site is not none and (not has_own or promises.is_own(entry, project)))
    site = entry.site else continue
    if has_own and not project.owns(entry) { continue }
    place = place_of(site, entry.text)
    prove every other: Place {
      group_rules.counts_for(thread, done, project, other) == (other == place)
    }

    if not seen.add(place) { repeated.add(place) }
  }

  (seen, repeated)
}

fn in_order<T: Key + Copy + Ordered>(take items: Set<T>) -> List<T> {
  claim result.strictly_sorted((a, b) => a < b)
  claim result.is_empty() == (old items).is_empty()
  claim every item: T { result.has(item) == (old items).has(item) }

  var list = items.into_list()
  list.sort()
  list
}

fn types_of(thread: [Entry], order: Order) -> List<Text> {
  claim result.strictly_sorted((a, b) => a < b)
  claim every name: Text {
    result.has(name) == has_type(thread, thread.size, order, name)
  }

  var seen = Set<Text>(), start = 0
  while start < thread.size {
    invariant start == 0 or start > thread.size or thread[start - 1].site is not none
    invariant every name: Text { seen.has(name) == has_type(thread, start, order, name) }

    // Between two frames of a run, the stretch is empty.
    rest = thread[start..]
    end = start + (rest.find_where(entry => entry.site is not none) else rest.size)
    heads_run = if order == :innermost_first { end < thread.size } else { start > 0 }
    add_types(thread[start..end], heads_run, edit seen)
    proof stretch_gives(thread, start, end, order)
    start = end + 1
  }

  in_order(seen)
}

fn add_types(stretch: [Entry], heads_run: Bool, edit types: Set<Text>) {
  claim every name: Text {
    types.has(name)
      == ((old types).has(name) or any at in 0..stretch.size {
        gives_in(stretch, at, heads_run) and stretch[at].error == name
      })
  }

  var has_error = false
  for done, entry in stretch {
    invariant has_error == any at in 0..done { names_error(stretch[at]) }
    invariant every name: Text {
      types.has(name)
        == ((old types).has(name)
          or any at in 0..done { names_error(stretch[at]) and stretch[at].error == name })
    }

    if entry.error is some(name) and is_named_as_error(name) {
      types.add(name)
      has_error = true
    }
  }

  if has_error or not heads_run { return }

  // A name with no lowercase letter is likely to be a log's level, such as ERROR.
  for entry in stretch {
    if entry.error is some(name) and name.bytes.any(byte => byte is 'a'..='z') {
      types.add(name)
      return
    }
  }
}
