// Decides which frames to hide. Here a trace always runs from the innermost frame outward, and a
// stack is a run of frames with no message between them. Each stack's cause is the next one.

part proofs/folding

import ./layout { Entry, Site }
import ./ownership { Project }
import ./promises {
  is_in_shared_tail, is_true, next_frame, next_message, repeats, shows_library_run,
  starts_foldable_tail,
}

pub type Reason =
  | library      // None of the frames is the user's own.
  | cycle(Size)  // Each frame repeats the one that's this many places further in.
  | recursion    // Each frame repeats one further in, in no fixed order.
  | shared       // The frames are also the outermost ones of the error's cause.

// A fold of one repeated frame wouldn't shorten anything.
const min_repeats = 2

// Repeats are deep if their distinct frames come up this often, on average. Library code has to go
// deeper, since a little recursion there isn't worth breaking up a library fold for.
const deep_own_visits = 2
const deep_library_visits = 4

// The reason that an entry is hidden, or none if it's shown.
pub type Fate = Reason?

pub type RunLength = Int where it >= 1

pub data Rules { project: Project, min_library_run: RunLength }

// A message, or the frame where an error arose.
pub spec fn is_essential(entries: [Entry], at: Int) -> Bool {
  at == 0
    or entries[at].site is none
    or entries[at - 1].site is none
    or entries[at].is_buried_origin
}

// Says whether a frame with this site is shown.
pub spec fn is_in_view(site: Site?, entries: [Entry], fates: [Fate]) -> Bool {
  any at in 0..min(entries.size, fates.size) { fates[at] is none and entries[at].site == site }
}

pub spec fn is_explained(fate: Fate, entries: [Entry], at: Int, project: Project) -> Bool {
  opaque
  reason = fate else return true
  0 <= at < entries.size and is_true(reason, entries, at, project)
}

// No shared tail or long run of library frames that begins at `start` or later is left unfolded.
pub spec fn folds_from(start: Int, entries: [Entry], fates: [Fate], rules: Rules) -> Bool {
  fates.size == entries.size and every at in max(start, 0)..entries.size {
    (not starts_foldable_tail(entries, at) or (fates[at] == :shared and fates[at + 1] == :shared))
      and not shows_library_run(entries, fates, at, at + rules.min_library_run, rules.project)
  }
}

spec fn is_in_view_from(start: Int, site: Site?, entries: [Entry], fates: [Fate]) -> Bool {
  any at in max(start, 0)..min(entries.size, fates.size) {
    fates[at] is none and entries[at].site == site
  }
}

// Returns a fate for each entry.
pub fn decide(entries: [Entry], rules: Rules) -> List<Fate> {
  claim result.size == entries.size
  claim every at in 0..entries.size {
    if is_essential(entries, at) { result[at] is none }
  }

  claim every entry in entries {
    if promises.is_own(entry, rules.project) { is_in_view(entry.site, entries, result) }
  }

  claim every at in 0..entries.size { is_explained(result[at], entries, at, rules.project) }
  claim folds_from(0, entries, result, rules)

  var fates = List<Fate>.filled(entries.size, none), end = entries.size, cause = entries[..0]
  while end > 0 {
    invariant every at in 0..entries.size {
      if at < end or is_essential(entries, at) { fates[at] is none }
    }

    // Causes are decided first, so a shared frame of the user's already has its copy in view.
    invariant every at in end..entries.size {
      if promises.is_own(entries[at], rules.project) {
        is_in_view_from(end, entries[at].site, entries, fates)
      }
    }

    invariant every entry in cause {
      if promises.is_own(entry, rules.project) { is_in_view_from(end, entry.site, entries, fates) }
    }

    // What's decided so far is hidden for a true reason, and no stack is half decided.
    invariant every at in end..entries.size { is_explained(fates[at], entries, at, rules.project) }
    invariant end == entries.size
      or end == 0
      or entries[end].site is none
      or entries[end - 1].site is none
    invariant cause == run_after(entries, end)

    invariant folds_from(end, entries, fates, rules)

    if entries[end - 1].site is none {
      end -= 1
      continue
    }

    var start = end - 1
    while start > 0 and entries[start - 1].site is not none { start -= 1 }

    stack = entries[start..end]
    tail_start = end - shared_tail_size(stack, cause)
    spec before = fates
    hide_in_stack(entries[start..tail_start], rules, edit fates[start..tail_start])
    fates[tail_start..end].fill(:shared)
    proof explained_in_trace(entries, start, tail_start, fates[start..tail_start], rules.project)
    proof tail_is_shared(entries, tail_start, end)
    prove every at in start..end { is_explained(fates[at], entries, at, rules.project) }
    prove stack == run_after(entries, start)
    proof tail_is_longest(entries, start, tail_start, end)
    proof library_runs_are_hidden(entries, start, tail_start, end, fates, rules)
    proof stack_is_folded(entries, start, tail_start, end, before, fates, rules)
    cause = stack
    end = start
  }

  fates
}

// How many of the stack's outermost frames to hide as shared with its cause. They never include a
// frame where an error arose.
fn shared_tail_size(stack: [Entry], cause: [Entry]) -> Size {
  claim result == 0 or (result < stack.size and result <= cause.size)
  claim every at in stack.size - result..stack.size {
    stack[at].site == cause[at - stack.size + cause.size].site and not stack[at].is_buried_origin
  }

  claim every size in min_repeats..stack.size {
    if ends_alike(stack, cause, size) { size <= result }
  }

  var size = 0
  while size < min(stack.size - 1, cause.size)
      and stack[stack.size - 1 - size].site == cause[cause.size - 1 - size].site
      and not stack[stack.size - 1 - size].is_buried_origin {
    size += 1
  }

  if size >= min_repeats { size } else { 0 }
}

fn hide_in_stack(stack: [Entry], rules: Rules, edit fates: [Fate]) {
  proved require stack.size == fates.size and stack.size > 0
  proved require every fate in fates { fate is none }
  claim every at in 0..stack.size {
    if at == 0 or stack[at].is_buried_origin { fates[at] is none }
  }

  claim every entry in stack {
    if promises.is_own(entry, rules.project) { is_in_view(entry.site, stack, fates) }
  }

  claim every at in 0..stack.size { is_explained_in_stack(fates[at], stack, at, rules.project) }

  claim every at in 0..stack.size {
    not shows_in_stack(stack, fates, at, at + rules.min_library_run, rules.project)
  }

  firsts = first_positions(stack)

  // These frames aren't folded as library code. The first one is where the error arose.
  var stays = stack.map(entry => entry.is_buried_origin or rules.project.owns(entry))
  stays[0] = true

  var start = 1
  while start < stack.size {
    invariant start >= 1 and stays.size == stack.size and stays[0]
    invariant every at in 0..stack.size {
      if stack[at].is_buried_origin or promises.is_own(stack[at], rules.project) { stays[at] }
    }

    // The first frame with each site is never hidden as a repeat.
    invariant every at in 0..stack.size {
      if firsts[at] == at { fates[at] is none }
    }

    invariant every at in 0..stack.size { fates[at] is none or is_repeat(fates[at], firsts, at) }

    invariant every at in 0..stack.size {
      if stays[at] { may_stay(stack, at, rules.project) }
    }

    var end = start
    while end < stack.size and firsts[end] < end { end += 1 }

    if stack[start..end].any(entry => rules.project.owns(entry)) {
      hide_repeats(firsts, start, end, edit fates)
    } else if is_deep(firsts[start..end], deep_library_visits) {
      hide_repeats(firsts, start, end, edit fates)

      // Otherwise nothing would show what was recursing.
      for first in firsts[start..end] { stays[first] = true }
    }

    start = end + 1
  }

  hide_library_runs(stays, rules.min_library_run, edit fates)

  // The first frame with each of the user's sites is the one that's shown.
  prove every at in 0..stack.size {
    if promises.is_own(stack[at], rules.project) {
      fates[firsts[at]] is none and stack[firsts[at]].site == stack[at].site
    }
  }
}

// For each frame, the position of the first one with the same site. That also serves as its id.
// A buried origin has its own position, so that it's never hidden as a repeat.
fn first_positions(stack: [Entry]) -> List<Size> {
  claim result.size == stack.size
  claim every at, first in result {
    first <= at
      and result[first] == first
      and stack[first].site == stack[at].site
      and (first == at or not stack[at].is_buried_origin)
  }

  var first_at = Map<Site?, Size>(), firsts = List<Size>()
  for at, entry in stack {
    invariant firsts.size == at
    invariant every site, first in first_at {
      first < at and firsts[first] == first and stack[first].site == site
    }

    earliest = first_at.get_or_insert(entry.site, at)
    firsts.push(if entry.is_buried_origin { at } else { earliest })
  }

  firsts
}

// Hides what's worth hiding in `start..limit`, where every frame has come up before.
fn hide_repeats(ids: [Size], start: Size, limit: Size, edit fates: [Fate]) {
  proved require start <= limit <= ids.size and ids.size == fates.size
  proved require every at in start..limit { ids[at] < at }
  claim every at in 0..fates.size { start <= at < limit or fates[at] == (old fates)[at] }
  claim every at in 0..fates.size {
    fates[at] == (old fates)[at] or is_repeat(fates[at], ids, at)
  }

  // What's left before a cycle is its first round, which may hold a shorter cycle. Each pass at
  // least halves the frames that are left.
  var end = limit
  while end - start >= min_repeats {
    period = shortest_period(ids[start..end])
    var cycle_start = end
    while cycle_start > max(start, period)
        and ids[cycle_start - 1] == ids[cycle_start - 1 - period] {
      cycle_start -= 1
    }

    if end - cycle_start < max(period, min_repeats) { break }
    fates[cycle_start..end].fill(:cycle(period))
    end = cycle_start
  }

  if is_deep(ids[start..end], deep_own_visits) { fates[start..end].fill(:recursion) }
}

fn is_deep(ids: [Size], visits: Size) -> Bool {
  proved require visits > 0

  ids.size >= min_repeats and ids.size / visits >= Set.of(ids).size
}

// The least distance at which all the ids repeat, by Knuth, Morris and Pratt's table of borders. A
// border is a proper prefix that's also a suffix.
fn shortest_period(ids: [Size]) -> Size {
  claim ids.size == 0 or result > 0

  var borders = List<Size>.filled(ids.size, 0), border = 0
  for at in 1..ids.size {
    invariant border < at and borders.size == ids.size
    invariant every index, size in borders { size <= index }

    while border > 0 and ids[at] != ids[border] { border = borders[border - 1] }
    if ids[at] == ids[border] { border += 1 }
    borders[at] = border
  }

  ids.size - border
}

fn hide_library_runs(stays: [Bool], min_run: RunLength, edit fates: [Fate]) {
  proved require stays.size == fates.size
  claim every at in 0..fates.size {
    fates[at] == (old fates)[at] or (fates[at] == :library and not stays[at])
  }

  claim every from in 0..fates.size - min_run + 1 {
    any at in from..from + min_run { stays[at] or fates[at] is not none }
  }

  var start = 0
  while start < fates.size {
    var end = start
    while end < fates.size and fates[end] is none and not stays[end] { end += 1 }
    if end - start >= min_run { fates[start..end].fill(:library) }
    start = end + 1
  }
}
