// What the reasons for a fold mean, in terms for claims. Nothing here is built, and none of it
// calls the code that it judges, apart from `holds_own_path`.
//
// The entries run from the innermost frame outward. A run is frames with no message between them.

import ./folding { Reason, holds_own_path }
import ./layout { Entry }

pub spec fn is_own(entry: Entry, own: [Str]) -> Bool {
  site = entry.site else return false
  own.any(prefix => site.function.starts_with(prefix) or site.file.starts_with(prefix))
    or holds_own_path(site.file, own)
}

// The reason is a true one for hiding the frame at `at`.
pub spec fn is_true(reason: Reason, entries: [Entry], at: Int, own: [Str]) -> Bool {
  match reason {
    :library => not is_own(entries[at], own)
    :cycle(period) => repeats(entries, at - period, at)
    :recursion => any earlier in 0..at { repeats(entries, earlier, at) }
    :shared => is_in_shared_tail(entries, at)
  }
}

// The two are the same frame, in the same run.
pub spec fn repeats(entries: [Entry], earlier: Int, later: Int) -> Bool {
  0 <= earlier < later < entries.size
    and entries[earlier].site == entries[later].site
    and every at in earlier..later { entries[at].site is not none }
}

// The frames from `start` to the end of their run are also the last ones of the next run.
pub spec fn is_in_shared_tail(entries: [Entry], start: Int) -> Bool {
  end = next_message(entries, start)
  cause_start = next_frame(entries, end)
  shift = next_message(entries, cause_start) - end
  0 <= start < end
    and start + shift >= cause_start
    and every at in start..end { entries[at].site == entries[at + shift].site }
}

// Where the first message from `start` on is, or else the end.
pub spec fn next_message(entries: [Entry], start: Int) -> Int {
  decreases entries.size - start
  claim if 0 <= start <= entries.size {
    start <= result <= entries.size
      and (result == entries.size or entries[result].site is none)
      and every at in start..result { entries[at].site is not none }
  }

  if 0 <= start < entries.size and entries[start].site is not none {
    next_message(entries, start + 1)
  } else {
    start
  }
}

// Where the first frame from `start` on is, or else the end.
pub spec fn next_frame(entries: [Entry], start: Int) -> Int {
  decreases entries.size - start
  claim if 0 <= start <= entries.size {
    start <= result <= entries.size
      and (result == entries.size or entries[result].site is not none)
      and every at in start..result { entries[at].site is none }
  }

  if 0 <= start < entries.size and entries[start].site is none {
    next_frame(entries, start + 1)
  } else {
    start
  }
}
