// Names a crash, so that reports of the same one can be grouped.
//
// Users store signatures, so a change to what's hashed would split every group that they have.

import codec
import sha256 { Sha256 }
import ./layout { Entry, Format }

const signature_bytes = 16

// Hashes each error's type, and the distinct functions and files of its frames. The entries run
// from the innermost frame outward. What was folded plays no part, as it depends on line numbers.
pub fn of(entries: [Entry], format: Format) -> Text? {
  // Otherwise the wrong format would quietly put all crashes in one group.
  if entries.all(entry => entry.site is none) { return none }

  var hash = Sha256(), seen = Set<(Str, Str)>(), start = 0
  while start < entries.size {
    if entries[start].site is some(site) {
      if not seen.has((site.function, site.file)) {
        seen.add((site.function, site.file))
        hash.add("frame\n{site.function}\n{site.file}\n")  // No field holds a line break.
      }

      start += 1
      continue
    }

    rest = entries[start..]
    message = rest[..rest.find_where(entry => entry.site is not none) else rest.size]
    if type_of_error(message, format) is some(name) {
      hash.add("error\n{name}\n")
      seen.clear()
    }

    start += message.size
  }

  codec.hex(hash.digest()[..signature_bytes])
}

// Takes the first type in the order of the page, since a message's later lines can say anything.
fn type_of_error(message: [Entry], format: Format) -> Str? {
  from message

  names = message.filter_map(line => layout.error_type(format, line.text))
  match format.order {
    :innermost_first => try names.first()
    :innermost_last => try names.last()
  }
}
