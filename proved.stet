// The rules that compare two calls.

import ./condenser { Format, RunLength, condense }
import ./layout { Entry, entries_of }

// Two traces have one signature if they're read as the same functions, files and types of error,
// whatever their line numbers and columns, and whatever gets folded.
pub proof fn line_numbers_are_ignored(
  format: Format,
  trace: Str,
  own: [Str],
  run: RunLength,
  other_trace: Str,
  other_own: [Str],
  other_run: RunLength,
) {
  spec entries = entries_of(format, trace)
  spec others = entries_of(format, other_trace)

  require entries.size == others.size
  require every at in 0..entries.size { names_the_same(entries[at], others[at]) }

  claim condense(trace, format, own, run).signature
    == condense(other_trace, format, other_own, other_run).signature
}

spec fn names_the_same(entry: Entry, other: Entry) -> Bool {
  if entry.site is some(site) {
    other.site is some(other_site)
      and site.function == other_site.function
      and site.file == other_site.file
  } else {
    other.site is none and entry.error == other.error
  }
}
