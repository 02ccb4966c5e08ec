// The rules for the group key's two lists, in terms for claims. Nothing here is built. Of the code
// that it judges, it calls only `place_of`.
//
// The entries are in the order of the page.

import ./format { Order }
import ./layout { Entry }
import ./places { Place, place_of }
import ./ownership { Project }
import ./promises { is_own }

// The entry comes before the second heading.
pub spec fn is_in_thread(entries: [Entry], at: Int) -> Bool {
  0 <= at < entries.size and every second in 0..at + 1 {
    every first in 0..second {
      not (entries[first].is_heading and entries[second].is_heading)
    }
  }
}

// `thread` is all the entries that do.
pub spec fn is_crashed_thread(thread: [Entry], entries: [Entry]) -> Bool {
  thread.size <= entries.size
    and thread == entries[..thread.size]
    and every at in 0..entries.size { is_in_thread(entries, at) == (at < thread.size) }
}

pub spec fn counts(thread: [Entry], at: Int, project: Project) -> Bool {
  0 <= at < thread.size
    and thread[at].site is not none
    and (is_own(thread[at], project) or not thread.any(entry => is_own(entry, project)))
}

pub spec fn counts_for(thread: [Entry], at: Int, project: Project, place: Place) -> Bool {
  opaque
  counts(thread, at, project)
    and thread[at].site is some(site)
    and place_of(site, thread[at].text) == place
}

// A frame that counts has this place, and comes before `end`.
pub spec fn comes_up(thread: [Entry], end: Int, project: Project, place: Place) -> Bool {
  any at in 0..end { counts_for(thread, at, project, place) }
}

pub spec fn comes_up_twice(thread: [Entry], end: Int, project: Project, place: Place) -> Bool {
  any at in 0..end {
    counts_for(thread, at, project, place) and comes_up(thread, at, project, place)
  }
}

pub spec fn has_repeats(thread: [Entry], project: Project) -> Bool {
  any place: Place { comes_up_twice(thread, thread.size, project, place) }
}

pub spec fn is_kept_place(thread: [Entry], project: Project, place: Place) -> Bool {
  if thread.any(entry => entry.tells_of_overflow) and has_repeats(thread, project) {
    comes_up_twice(thread, thread.size, project, place)
  } else {
    comes_up(thread, thread.size, project, place)
  }
}

// Both entries are messages, with no frame between them.
pub spec fn in_one_stretch(thread: [Entry], one: Int, other: Int) -> Bool {
  0 <= one < thread.size
    and 0 <= other < thread.size
    and every at in min(one, other)..max(one, other) + 1 { thread[at].site is none }
}

// The entry's stretch has a frame next to it on the outer side.
pub spec fn heads_run(thread: [Entry], at: Int, order: Order) -> Bool {
  any frame in 0..thread.size {
    thread[frame].site is not none and (frame > at) == (order == :innermost_first)
  }
}

pub spec fn names_error(entry: Entry) -> Bool {
  entry.error is some(name) and (name.ends_with("Error") or name.ends_with("Exception"))
}

pub spec fn names_lowercase(entry: Entry) -> Bool {
  entry.error is some(name) and name.bytes.any(byte => 'a' <= byte <= 'z')
}

// The type that this message names counts.
pub spec fn gives_type(thread: [Entry], at: Int, order: Order) -> Bool {
  opaque
  0 <= at < thread.size
    and thread[at].site is none
    and (names_error(thread[at])
      or (names_lowercase(thread[at])
        and heads_run(thread, at, order)
        and every other in 0..thread.size {
          if in_one_stretch(thread, at, other) {
            not names_error(thread[other]) and not (other < at and names_lowercase(thread[other]))
          }
        }))
}

// A message before `end` gives this type.
pub spec fn has_type(thread: [Entry], end: Int, order: Order, name: Str) -> Bool {
  any at in 0..min(end, thread.size) { gives_type(thread, at, order) and thread[at].error == name }
}
