// Decides which frames to hide. Here a trace always runs from the innermost frame outward, and a
// stack is a run of frames with no message between them. Each stack's cause is the next one.

import ./layout { Entry, Site }

pub type Reason =
  | library      // None of the frames is the user's own.
  | cycle(Size)  // Each frame repeats the one that's this many places further in.
  | recursion    // Each frame repeats one further in, in no fixed order.
  | shared       // The frames are also the outermost ones of the error's cause.

// A fold of one repeated frame wouldn't shorten anything.
const min_repeats = 2

// Repeats are deep if their distinct frames come up this often, on average. Library code has to go
// deeper, since a little recursion there isn't worth breaking up a library fold for.
const deep_own_visits = 2
const deep_library_visits = 4

// The reason that an entry is hidden, or none if it's shown.
pub type Fate = Reason?

pub type RunLength = Int where it >= 1

pub data Rules { own: [Str], min_library_run: RunLength }

pub fn Rules.is_own(self, entry: Entry) -> Bool {
  entry.site is some(site)
    and @own.any(prefix => site.function.starts_with(prefix) or site.file.starts_with(prefix))
}

// Returns a fate for each entry.
pub fn decide(entries: [Entry], rules: Rules) -> List<Fate> {
  var fates = List<Fate>.filled(entries.size, none), end = entries.size, cause = entries[..0]
  while end > 0 {
    if entries[end - 1].site is none {
      end -= 1
      continue
    }

    var start = end - 1
    while start > 0 and entries[start - 1].site is not none { start -= 1 }
    stack = entries[start..end]
    tail_start = end - shared_tail_size(stack, cause)
    hide_in_stack(entries[start..tail_start], rules, edit fates[start..tail_start])
    fates[tail_start..end].fill(:shared)
    cause = stack
    end = start
  }

  fates
}

// How many of the stack's outermost frames to hide as shared with its cause. They never include the
// frame where its error arose.
fn shared_tail_size(stack: [Entry], cause: [Entry]) -> Size {
  var size = 0
  while size < min(stack.size - 1, cause.size)
      and stack[stack.size - 1 - size].site == cause[cause.size - 1 - size].site {
    size += 1
  }

  if size >= min_repeats { size } else { 0 }
}

fn hide_in_stack(stack: [Entry], rules: Rules, edit fates: [Fate]) {
  firsts = first_positions(stack)

  // These frames aren't folded as library code. The first one is where the error arose.
  var stays = stack.map(entry => rules.is_own(entry))
  stays[0] = true

  var start = 1
  while start < stack.size {
    var end = start
    while end < stack.size and firsts[end] < end { end += 1 }
    if stack[start..end].any(entry => rules.is_own(entry)) {
      hide_repeats(firsts, start, end, edit fates)
    } else if is_deep(firsts[start..end], deep_library_visits) {
      hide_repeats(firsts, start, end, edit fates)

      // Otherwise nothing would show what was recursing.
      for first in firsts[start..end] { stays[first] = true }
    }

    start = end + 1
  }

  hide_library_runs(stays, rules.min_library_run, edit fates)
}

// For each frame, the position of the first one with the same site. That also serves as its id.
fn first_positions(stack: [Entry]) -> List<Size> {
  var first_at = Map<Site?, Size>(), firsts = List<Size>()
  for at, entry in stack { firsts.push(first_at.get_or_insert(entry.site, at)) }
  firsts
}

// Hides what's worth hiding in `start..limit`, where every frame has come up before.
fn hide_repeats(ids: [Size], start: Size, limit: Size, edit fates: [Fate]) {
  // What's left before a cycle is its first round, which may hold a shorter cycle. Each pass at
  // least halves the frames that are left.
  var end = limit
  while end - start >= min_repeats {
    period = shortest_period(ids[start..end])
    var cycle_start = end
    while cycle_start > max(start, period)
        and ids[cycle_start - 1] == ids[cycle_start - 1 - period] {
      cycle_start -= 1
    }

    if end - cycle_start < max(period, min_repeats) { break }
    fates[cycle_start..end].fill(:cycle(period))
    end = cycle_start
  }

  if is_deep(ids[start..end], deep_own_visits) { fates[start..end].fill(:recursion) }
}

fn is_deep(ids: [Size], visits: Size) -> Bool {
  ids.size >= min_repeats and ids.size / visits >= Set.of(ids).size
}

// The least distance at which all the ids repeat, by Knuth, Morris and Pratt's table of borders. A
// border is a proper prefix that's also a suffix.
fn shortest_period(ids: [Size]) -> Size {
  var borders = List<Size>.filled(ids.size, 0), border = 0
  for at in 1..ids.size {
    while border > 0 and ids[at] != ids[border] { border = borders[border - 1] }
    if ids[at] == ids[border] { border += 1 }
    borders[at] = border
  }

  ids.size - border
}

fn hide_library_runs(stays: [Bool], min_run: RunLength, edit fates: [Fate]) {
  var start = 0
  while start < fates.size {
    var end = start
    while end < fates.size and fates[end] is none and not stays[end] { end += 1 }
    if end - start >= min_run { fates[start..end].fill(:library) }
    start = end + 1
  }
}
