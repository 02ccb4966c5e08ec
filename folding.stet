// Decides which frames to hide. Here a trace always runs from the innermost frame outward, and a
// stack is a run of frames with no message between them.

import ./layout { Entry }

pub type Reason = library

// The reason that an entry is hidden, or none if it's shown.
pub type Fate = Reason?

pub type RunLength = Int where it >= 1

pub data Rules { own: [Str], min_library_run: RunLength }

pub fn Rules.is_own(self, entry: Entry) -> Bool {
  entry.site is some(site)
    and @own.any(prefix => site.function.starts_with(prefix) or site.file.starts_with(prefix))
}

// Returns a fate for each entry.
pub fn decide(entries: [Entry], rules: Rules) -> List<Fate> {
  var fates = List<Fate>.filled(entries.size, none), end = entries.size
  while end > 0 {
    if entries[end - 1].site is none {
      end -= 1
      continue
    }

    var start = end - 1
    while start > 0 and entries[start - 1].site is not none { start -= 1 }
    hide_library_runs(entries[start..end], rules, edit fates[start..end])
    end = start
  }

  fates
}

fn hide_library_runs(stack: [Entry], rules: Rules, edit fates: [Fate]) {
  var start = 1  // The first frame is where the error arose.
  while start < stack.size {
    var end = start
    while end < stack.size and not rules.is_own(stack[end]) { end += 1 }
    if end - start >= rules.min_library_run { fates[start..end].fill(:library) }
    start = end + 1
  }
}
