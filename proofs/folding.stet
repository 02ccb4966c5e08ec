// Carries what's known of one stack over to the whole trace.

part of folding

spec fn run_after(entries: [Entry], at: Int) -> [Entry] {
  if not 0 <= at <= entries.size { return [] }
  start = next_frame(entries, at)
  entries[start..next_message(entries, start)]
}

spec fn is_repeat(fate: Fate, ids: [Size], at: Int) -> Bool {
  0 <= at < ids.size
    and if fate is some(:cycle(period)) {
      0 < period <= at and ids[at] == ids[at - period]
    } else {
      fate == :recursion and ids[at] < at
    }
}

spec fn is_explained_in_stack(fate: Fate, stack: [Entry], at: Int, own: [Str]) -> Bool {
  reason = fate else return true
  0 <= at < stack.size and match reason {
    :library => not promises.is_own(stack[at], own)
    :cycle(period) => 0 < period <= at and stack[at - period].site == stack[at].site
    :recursion => any earlier in 0..at { stack[earlier].site == stack[at].site }
    :shared => false
  }
}

proof fn repeats_are_explained(stack: [Entry], firsts: [Size], fates: [Fate], own: [Str]) {
  require firsts.size == stack.size, fates.size == stack.size
  require every at, first in firsts { first <= at and stack[first].site == stack[at].site }
  require every at in 0..stack.size { fates[at] is none or is_repeat(fates[at], firsts, at) }
  claim every at in 0..stack.size { is_explained_in_stack(fates[at], stack, at, own) }
}

proof fn explained_in_trace(entries: [Entry], start: Int, end: Int, fates: [Fate], own: [Str]) {
  require 0 <= start <= end <= entries.size, fates.size == end - start
  require every at in start..end { entries[at].site is not none }
  require every at in 0..fates.size {
    is_explained_in_stack(fates[at], entries[start..end], at, own)
  }

  claim every at in start..end { is_explained(fates[at - start], entries, at, own) } by {
    one_explained_in_trace(entries, start, end, at, fates[at - start], own)
  }
}

proof fn one_explained_in_trace(
  entries: [Entry],
  start: Int,
  end: Int,
  at: Int,
  fate: Fate,
  own: [Str],
) {
  require 0 <= start <= at < end <= entries.size
  require every other in start..end { entries[other].site is not none }
  require is_explained_in_stack(fate, entries[start..end], at - start, own)
  claim is_explained(fate, entries, at, own)

  prove every earlier in 0..at - start {
    if entries[start..end][earlier].site == entries[at].site {
      repeats(entries, start + earlier, at)
    }
  }
}

proof fn tail_is_shared(entries: [Entry], start: Int, end: Int) {
  require 0 <= start <= end <= entries.size, end == entries.size or entries[end].site is none
  require every at in start..end { entries[at].site is not none }

  spec cause = run_after(entries, end)

  require end - start <= cause.size
  require every at in start..end { entries[at].site == cause[at - end + cause.size].site }

  claim every at in start..end { is_in_shared_tail(entries, at) } by {
    prove next_message(entries, at) == end
  }
}
