// Carries facts about the innermost-first order over to the order of the page.

part of condenser

proof fn in_view_when_turned(
  site: layout.Site?,
  entries: [layout.Entry],
  decided: [folding.Fate],
  order: Order,
) {
  require decided.size == entries.size,
    folding.is_in_view(site, innermost_first(entries, order), decided)
  claim folding.is_in_view(site, entries, innermost_first(decided, order))
}

proof fn marks_show_frames(
  entries: [layout.Entry],
  outward: [layout.Entry],
  marks: [signature.Mark],
  order: Order,
) {
  require outward == innermost_first(entries, order), marks.size == outward.size
  require every at in 0..marks.size {
    (marks[at] is :frame(_, _)) == (outward[at].site is not none)
  }

  claim marks.all(mark => mark is not :frame(_, _))
    == (entries.count(entry => entry.site is not none) == 0)
}
