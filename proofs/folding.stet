// Carries what's known of one stack over to the whole trace.

part of folding

spec fn run_after(entries: [Entry], at: Int) -> [Entry] {
  if not 0 <= at <= entries.size { return [] }
  start = next_frame(entries, at)
  entries[start..next_message(entries, start)]
}

spec fn is_repeat(fate: Fate, ids: [Size], at: Int) -> Bool {
  0 <= at < ids.size
    and if fate is some(:cycle(period)) {
      0 < period <= at and ids[at] == ids[at - period]
    } else {
      fate == :recursion and ids[at] < at
    }
}

spec fn is_explained_in_stack(fate: Fate, stack: [Entry], at: Int, project: Project) -> Bool {
  reason = fate else return true
  0 <= at < stack.size and match reason {
    :library => not promises.is_own(stack[at], project)
    :cycle(period) => 0 < period <= at and stack[at - period].site == stack[at].site
    :recursion => any earlier in 0..at { stack[earlier].site == stack[at].site }
    :shared => false
  }
}

proof fn explained_in_trace(
  entries: [Entry],
  start: Int,
  end: Int,
  fates: [Fate],
  project: Project,
) {
  require 0 <= start <= end <= entries.size, fates.size == end - start
  require every at in start..end { entries[at].site is not none }
  require every at in 0..fates.size {
    is_explained_in_stack(fates[at], entries[start..end], at, project)
  }

  claim every at in start..end { is_explained(fates[at - start], entries, at, project) }
}

proof fn tail_is_shared(entries: [Entry], start: Int, end: Int) {
  require 0 <= start <= end <= entries.size, end == entries.size or entries[end].site is none
  require every at in start..end { entries[at].site is not none }

  spec cause = run_after(entries, end)

  require end - start <= cause.size
  require every at in start..end { entries[at].site == cause[at - end + cause.size].site }

  claim every at in start..end { is_in_shared_tail(entries, at) }
}

spec fn ends_alike(stack: [Entry], cause: [Entry], size: Int) -> Bool {
  0 <= size <= min(stack.size, cause.size) and every at in stack.size - size..stack.size {
    stack[at].site == cause[at - stack.size + cause.size].site and not stack[at].is_buried_origin
  }
}

spec fn may_stay(stack: [Entry], at: Int, project: Project) -> Bool {
  at <= 0
    or at >= stack.size
    or stack[at].is_buried_origin
    or promises.is_own(stack[at], project)
    or any later in at + 1..stack.size { stack[later].site == stack[at].site }
}

spec fn shows_in_stack(
  stack: [Entry],
  fates: [Fate],
  start: Int,
  end: Int,
  project: Project,
) -> Bool {
  0 <= start
    and end <= fates.size
    and every at in start..end { fates[at] is none and not may_stay(stack, at, project) }
}

spec fn is_stack(entries: [Entry], start: Int, end: Int) -> Bool {
  0 <= start < end <= entries.size
    and (start == 0 or entries[start - 1].site is none)
    and (end == entries.size or entries[end].site is none)
    and every at in start..end { entries[at].site is not none }
}

proof fn tail_is_longest(entries: [Entry], start: Int, tail_start: Int, end: Int) {
  require is_stack(entries, start, end)
  require every size in 2..end - start {
    if ends_alike(entries[start..end], run_after(entries, end), size) { size <= end - tail_start }
  }

  claim every at in start..end {
    if starts_foldable_tail(entries, at) { tail_start <= at and at + 2 <= end }
  } by {
    prove ends_alike(entries[start..end], run_after(entries, end), end - at)
  }
}

proof fn library_runs_are_hidden(
  entries: [Entry],
  start: Int,
  tail_start: Int,
  end: Int,
  fates: [Fate],
  rules: Rules,
) {
  require is_stack(entries, start, end), start < tail_start <= end, fates.size == entries.size
  require every at in tail_start..end { fates[at] == :shared }
  require every at in 0..tail_start - start {
    not shows_in_stack(
      entries[start..tail_start],
      fates[start..tail_start],
      at,
      at + rules.min_library_run,
      rules.project,
    )
  }

  claim every at in start..end {
    not shows_library_run(entries, fates, at, at + rules.min_library_run, rules.project)
  } by {
    if shows_library_run(entries, fates, at, at + rules.min_library_run, rules.project) {
      run_is_in_stack(
        entries,
        start,
        tail_start,
        end,
        fates,
        at,
        at + rules.min_library_run,
        rules.project,
      )
    }
  }
}

proof fn run_is_in_stack(
  entries: [Entry],
  start: Int,
  tail_start: Int,
  end: Int,
  fates: [Fate],
  from: Int,
  to: Int,
  project: Project,
) {
  require is_stack(entries, start, end), start < tail_start <= end, fates.size == entries.size
  require every at in tail_start..end { fates[at] == :shared }
  require start <= from < end, from < to, shows_library_run(entries, fates, from, to, project)
  claim to <= tail_start
  claim shows_in_stack(
    entries[start..tail_start],
    fates[start..tail_start],
    from - start,
    to - start,
    project,
  )
}

proof fn stack_is_folded(
  entries: [Entry],
  start: Int,
  tail_start: Int,
  end: Int,
  before: [Fate],
  fates: [Fate],
  rules: Rules,
) {
  require 0 <= start < tail_start <= end <= entries.size, fates.size == entries.size
  require folds_from(end, entries, before, rules)
  require every at in end..entries.size { fates[at] == before[at] }
  require every at in tail_start..end { fates[at] == :shared }
  require every at in start..end {
    if starts_foldable_tail(entries, at) { tail_start <= at and at + 2 <= end }
  }

  require every at in start..end {
    not shows_library_run(entries, fates, at, at + rules.min_library_run, rules.project)
  }

  claim folds_from(start, entries, fates, rules)
}
