// What the reasons for a fold mean, and what has to be folded, in terms for claims. Nothing here is
// built. Of the code that it judges, it calls only `is_dependency` and `path_parts_of`.
//
// The entries run from the innermost frame outward. A run is frames with no message between them.

import ./folding { Fate, Reason }
import ./layout { Entry, Site }
import ./misreadings { PathParts, path_parts_of }
import ./ownership { Project }

pub spec fn is_own(entry: Entry, project: Project) -> Bool {
  site = entry.site else return false
  has_prefix(site, project.prefixes)
    and (project.library_folders.is_empty() or not project.is_dependency(site))
}

pub spec fn has_prefix(site: Site, prefixes: [Str]) -> Bool {
  opaque
  prefixes.any(prefix => names_function(prefix, site.function)) or holds_own_path(site, prefixes)
}

spec fn names_function(prefix: Str, function: Str) -> Bool {
  function.starts_with(prefix)
    or (function.has('%') and function.bytes.percent_decoded_leniently(false).starts_with(prefix))
}

spec fn holds_own_path(site: Site, prefixes: [Str]) -> Bool {
  PathParts { lead, file, detail } = path_parts_of(site)
  call = lead.bytes + " (" + file.bytes + "\n" + detail.bytes
  if site.function.has('(')
      or site.file.has('(')
      or site.detail_for_paths.has('(')
      or site.file.has('%') {
    has_path(call, prefixes) or has_path(call.percent_decoded_leniently(false), prefixes)
  } else {
    prefixes.any(prefix => site.file.starts_with(prefix))
  }
}

spec fn has_path(call: [u8], prefixes: [Str]) -> Bool {
  prefixes.any(
    prefix => call.contains("(" + prefix.bytes) or call.contains("(file://" + prefix.bytes)
  )
}

// The reason is a true one for hiding the frame at `at`.
pub spec fn is_true(reason: Reason, entries: [Entry], at: Int, project: Project) -> Bool {
  match reason {
    :library => not is_own(entries[at], project)
    :cycle(period) => repeats(entries, at - period, at)
    :recursion => any earlier in 0..at { repeats(entries, earlier, at) }
    :shared => is_in_shared_tail(entries, at)
  }
}

// The two are the same frame, in the same run.
pub spec fn repeats(entries: [Entry], earlier: Int, later: Int) -> Bool {
  0 <= earlier < later < entries.size
    and entries[earlier].site == entries[later].site
    and every at in earlier..later { entries[at].site is not none }
}

// The frames from `start` to the end of their run are also the last ones of the next run.
pub spec fn is_in_shared_tail(entries: [Entry], start: Int) -> Bool {
  end = next_message(entries, start)
  cause_start = next_frame(entries, end)
  shift = next_message(entries, cause_start) - end
  0 <= start < end
    and start + shift >= cause_start
    and every at in start..end { entries[at].site == entries[at + shift].site }
}

// At least two frames are shared from `start` on, and no error arose in one of them.
pub spec fn starts_foldable_tail(entries: [Entry], start: Int) -> Bool {
  is_in_shared_tail(entries, start)
    and start > 0
    and entries[start - 1].site is not none
    and start + 2 <= next_message(entries, start)
    and every at in start..next_message(entries, start) { not entries[at].is_buried_origin }
}

// A library's frame that has no excuse to be shown: no error arose in it, and it didn't recurse.
pub spec fn is_plain_library(entries: [Entry], at: Int, project: Project) -> Bool {
  0 < at < entries.size
    and entries[at].site is not none
    and entries[at - 1].site is not none
    and not entries[at].is_buried_origin
    and not is_own(entries[at], project)
    and every later in at + 1..entries.size { not repeats(entries, at, later) }
}

// All the entries in `start..end` are plain library frames, and are shown.
pub spec fn shows_library_run(
  entries: [Entry],
  fates: [Fate],
  start: Int,
  end: Int,
  project: Project,
) -> Bool {
  0 <= start
    and end <= fates.size
    and every at in start..end { fates[at] is none and is_plain_library(entries, at, project) }
}

// Where the first message from `start` on is, or else the end.
pub spec fn next_message(entries: [Entry], start: Int) -> Int {
  decreases entries.size - start
  claim if 0 <= start <= entries.size {
    start <= result <= entries.size
      and (result == entries.size or entries[result].site is none)
      and every at in start..result { entries[at].site is not none }
  }

  if 0 <= start < entries.size and entries[start].site is not none {
    next_message(entries, start + 1)
  } else {
    start
  }
}

// Where the first frame from `start` on is, or else the end.
pub spec fn next_frame(entries: [Entry], start: Int) -> Int {
  decreases entries.size - start
  claim if 0 <= start <= entries.size {
    start <= result <= entries.size
      and (result == entries.size or entries[result].site is not none)
      and every at in start..result { entries[at].site is none }
  }

  if 0 <= start < entries.size and entries[start].site is none {
    next_frame(entries, start + 1)
  } else {
    start
  }
}
