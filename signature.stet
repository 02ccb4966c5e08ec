// Names a crash, so that reports of the same one can be grouped.
//
// Users store signatures, so a change to what's hashed would split every group that they have.

import codec
import sha256 { Sha256 }
import ./format { Order }
import ./layout { Entry }

const signature_bytes = 16

// All that the signature is told of an entry. A line number has no place to go.
pub type Mark = frame(Str, Str) | error(Str) | other

pub fn marks_of(entries: [Entry]) -> List<Mark> {
  from entries

  entries.map(entry => mark_of(entry))
}

fn mark_of(entry: Entry) -> Mark {
  from entry

  if entry.site is some(site) { return :frame(site.function, site.file) }
  if entry.error is some(name) { :error(name) } else { :other }
}

// Hashes each error's type, and the distinct functions and files of its frames. The marks run from
// the innermost frame outward. What was folded plays no part, as it depends on line numbers.
pub fn of(marks: [Mark], order: Order) -> Text? {
  claim (result is none) == marks.all(mark => mark is not :frame(_, _))

  // Otherwise the wrong format would quietly put all crashes in one group.
  if marks.all(mark => mark is not :frame(_, _)) { return none }

  var hash = Sha256(), seen = Set<(Str, Str)>(), start = 0
  while start < marks.size {
    if marks[start] is :frame(function, file) {
      if not seen.has((function, file)) {
        seen.add((function, file))
        hash.add("frame\n{function}\n{file}\n")  // No field holds a line break.
      }

      start += 1
      continue
    }

    rest = marks[start..]
    message = rest[..rest.find_where(mark => mark is :frame(_, _)) else rest.size]
    if type_of_error(message, order) is some(name) {
      hash.add("error\n{name}\n")
      seen.clear()
    }

    start += message.size
  }

  codec.hex(hash.digest()[..signature_bytes])
}

// Takes the first type in the order of the page, since a message's later lines can say anything.
fn type_of_error(message: [Mark], order: Order) -> Str? {
  from message

  names = message.filter_map(mark => if mark is :error(name) { name } else { none })
  match order {
    :innermost_first => try names.first()
    :innermost_last => try names.last()
  }
}
