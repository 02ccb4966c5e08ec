// Carries what one stretch gives over to the rule for a whole thread.

part of grouping

spec fn gives_in(stretch: [Entry], at: Int, heads_run: Bool) -> Bool {
  0 <= at < stretch.size
    and (names_error(stretch[at])
      or (heads_run and names_lowercase(stretch[at]) and every other in 0..stretch.size {
        not names_error(stretch[other]) and not (other < at and names_lowercase(stretch[other]))
      }))
}

proof fn stretch_gives(thread: [Entry], start: Int, end: Int, order: Order) {
  require 0 <= start <= end <= thread.size
  require start == 0 or thread[start - 1].site is not none
  require end == thread.size or thread[end].site is not none
  require every at in start..end { thread[at].site is none }

  spec heads_run = if order == :innermost_first { end < thread.size } else { start > 0 }
  claim every at in start..end {
    group_rules.gives_type(thread, at, order) == gives_in(thread[start..end], at - start, heads_run)
  }

  claim not group_rules.gives_type(thread, end, order)
}
