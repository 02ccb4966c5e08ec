// Carries the rules for places and types across a deploy.

part of proved

// Where an entry was before the deploy. It means nothing for one that was added.
spec fn moved_from(at: Int, gap: Int, added: Int) -> Int {
  if at < gap { at } else { at - added }
}

proof fn same_frames_count(
  thread: [Entry],
  project: Project,
  other: [Entry],
  other_project: Project,
  gap: Int,
  added: Int,
  place: Place,
) {
  require is_deployed(thread, project, other, other_project, gap, added)
  require thread.any(entry => is_own(entry, project))
  claim every at in 0..thread.size {
    counts_for(thread, at, project, place)
      == counts_for(other, moved(at, gap, added), other_project, place)
  }

  claim every at in gap..gap + added { not counts_for(other, at, other_project, place) }
}

proof fn same_repeats(
  thread: [Entry],
  project: Project,
  other: [Entry],
  other_project: Project,
  gap: Int,
  added: Int,
  place: Place,
) {
  require is_deployed(thread, project, other, other_project, gap, added)
  require thread.any(entry => is_own(entry, project))
  claim comes_up(thread, thread.size, project, place)
    == comes_up(other, other.size, other_project, place)
  claim comes_up_twice(thread, thread.size, project, place)
    == comes_up_twice(other, other.size, other_project, place)

  same_frames_count(thread, project, other, other_project, gap, added, place)
  prove every at in 0..other.size {
    if counts_for(other, at, other_project, place) {
      counts_for(thread, moved_from(at, gap, added), project, place)
    }
  }
}

proof fn same_places(
  thread: [Entry],
  project: Project,
  other: [Entry],
  other_project: Project,
  gap: Int,
  added: Int,
) {
  require is_deployed(thread, project, other, other_project, gap, added)
  require thread.any(entry => is_own(entry, project))
  require every entry in thread { entry.site is none or not entry.tells_of_overflow }
  require every entry in other { entry.site is none or not entry.tells_of_overflow }
  claim every place: Place {
    is_kept_place(thread, project, place) == is_kept_place(other, other_project, place)
  }

  prove every place: Place {
    comes_up(thread, thread.size, project, place)
        == comes_up(other, other.size, other_project, place)
      and comes_up_twice(thread, thread.size, project, place)
        == comes_up_twice(other, other.size, other_project, place)
  } by {
    same_repeats(thread, project, other, other_project, gap, added, place)
  }

  prove every at in 0..other.size {
    if other[at].tells_of_overflow { thread[moved_from(at, gap, added)].tells_of_overflow }
  }
}

proof fn same_type(
  thread: [Entry],
  project: Project,
  other: [Entry],
  other_project: Project,
  gap: Int,
  added: Int,
  order: Order,
  at: Int,
) {
  require is_deployed(thread, project, other, other_project, gap, added)
  require 0 <= at < thread.size
  claim gives_type(thread, at, order) == gives_type(other, moved(at, gap, added), order)

  if thread[at].site is not none { return }
  spec to = moved(at, gap, added)

  prove every two in 0..other.size {
    gap <= two < gap + added
      or (other[two].site is none) == (thread[moved_from(two, gap, added)].site is none)
  }

  prove every two in 0..other.size {
    if in_one_stretch(other, to, two) {
      in_one_stretch(thread, at, moved_from(two, gap, added))
        and other[two].error == thread[moved_from(two, gap, added)].error
    }
  }
}

proof fn same_types(
  thread: [Entry],
  project: Project,
  other: [Entry],
  other_project: Project,
  gap: Int,
  added: Int,
  order: Order,
) {
  require is_deployed(thread, project, other, other_project, gap, added)
  claim every name: Text {
    has_type(thread, thread.size, order, name) == has_type(other, other.size, order, name)
  }

  prove every at in 0..thread.size {
    gives_type(thread, at, order) == gives_type(other, moved(at, gap, added), order)
  } by {
    same_type(thread, project, other, other_project, gap, added, order, at)
  }

  prove every at in 0..other.size {
    if gives_type(other, at, order) {
      gives_type(thread, moved_from(at, gap, added), order)
        and other[at].error == thread[moved_from(at, gap, added)].error
    }
  }
}
