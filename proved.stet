// The rules that compare two calls.

part proofs/proved

import ./condenser { Format, RunLength, condense }
import ./format { Order }
import ./group_rules {
  comes_up, comes_up_twice, counts_for, gives_type, has_type, in_one_stretch, is_kept_place,
}
import ./grouping { crashed_thread }
import ./layout { Entry, entries_of }
import ./places { Place, place_of }
import ./ownership { Project }
import ./promises { is_own }

// Two traces have one signature if they're read as the same functions, files and types of error,
// whatever their line numbers and columns, and whatever gets folded.
pub proof fn line_numbers_are_ignored(
  format: Format,
  trace: Str,
  project: Project,
  run: RunLength,
  other_trace: Str,
  other_project: Project,
  other_run: RunLength,
) {
  spec entries = entries_of(format, trace)
  spec others = entries_of(format, other_trace)

  require entries.size == others.size
  require every at in 0..entries.size { names_the_same(entries[at], others[at]) }

  claim condense(trace, format, project.prefixes, run, project.library_folders).signature
    == condense(
      other_trace, format, other_project.prefixes, other_run, other_project.library_folders,
    ).signature
}

spec fn names_the_same(entry: Entry, other: Entry) -> Bool {
  if entry.site is some(site) {
    other.site is some(other_site)
      and site.function == other_site.function
      and site.file == other_site.file
  } else {
    other.site is none and entry.error == other.error
  }
}

pub proof fn library_folders_leave_the_signature_and_count(
  format: Format,
  trace: Str,
  prefixes: [Str],
  run: RunLength,
  library_folders: [Str],
) {
  claim condense(trace, format, prefixes, run, library_folders).signature
    == condense(trace, format, prefixes, run).signature

  claim condense(trace, format, prefixes, run, library_folders).frame_count
    == condense(trace, format, prefixes, run).frame_count
}

// Once a frame of the user's counts, two traces have one group key if their crashed threads are
// read alike, even if the second has `added` more library frames at `gap`, beside a frame.
pub proof fn key_survives_a_deploy(
  format: Format,
  trace: Str,
  project: Project,
  run: RunLength,
  other_trace: Str,
  other_project: Project,
  other_run: RunLength,
  gap: Size,
  added: Size,
) {
  spec thread = crashed_thread(entries_of(format, trace))
  spec other = crashed_thread(entries_of(format, other_trace))

  require thread.any(entry => is_own(entry, project))
  require is_deployed(thread, project, other, other_project, gap, added)

  claim condense(trace, format, project.prefixes, run, project.library_folders).group_key
    == condense(
      other_trace, format, other_project.prefixes, other_run, other_project.library_folders,
    ).group_key

  same_places(thread, project, other, other_project, gap, added)
  same_types(thread, project, other, other_project, gap, added, format.order)
  spec before = condense(trace, format, project.prefixes, run, project.library_folders)
  spec after =
    condense(other_trace, format, other_project.prefixes, other_run, other_project.library_folders)
  prove before.group_key is not none and after.group_key is not none
  same_members_sorted(before.places, after.places, (a, b) => a < b)
  same_members_sorted(before.types, after.types, (a, b) => a < b)
}

spec fn is_deployed(
  thread: [Entry],
  project: Project,
  other: [Entry],
  other_project: Project,
  gap: Int,
  added: Int,
) -> Bool {
  0 <= gap <= thread.size
    and added >= 0
    and other.size == thread.size + added
    and (thread.get(gap - 1)?.site is not none or thread.get(gap)?.site is not none)
    and every at in gap..gap + added {
      other[at].site is not none and not is_own(other[at], other_project)
    }
    and every at in 0..thread.size {
      is_alike(thread[at], project, other[moved(at, gap, added)], other_project)
    }
}

spec fn moved(at: Int, gap: Int, added: Int) -> Int {
  if at < gap { at } else { at + added }
}

// Nothing is asked of a library's frame, nor of any frame's line and column.
spec fn is_alike(entry: Entry, project: Project, other: Entry, other_project: Project) -> Bool {
  if entry.site is some(site) {
    other.site is some(other_site)
      and is_own(entry, project) == is_own(other, other_project)
      and (not is_own(entry, project)
        or place_of(site, entry.text) == place_of(other_site, other.text))
  } else {
    other.site is none
      and entry.error == other.error
      and entry.tells_of_overflow == other.tells_of_overflow
  }
}
