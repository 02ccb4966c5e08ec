// Says where a frame is, in terms that a deploy leaves alone.

import ./layout { Site }
import ./misreadings { repaired_file, repaired_function }
import ./paths { without_folders }

pub data Place { function: Text, file: Text }

Place is Ordered

// `text` is the frame as it was printed.
pub fn place_of(site: Site, text: Str) -> Place {
  Place {
    function: without_made_up_parts(repaired_function(site, text)),
    file: without_folders(repaired_file(site)),
  }
}

// Compilers and runtimes number the names that they make up, as in `lambda$run$0` or
// `$Proxy42.run`.
fn without_made_up_parts(function: Str) -> Text {
  var kept = ""
  for index, part in function.split('$').list() {
    if index == 0 {
      kept.add(part)
    } else {
      (name, rest) = part.cut('.')
      kept.push('$')
      if not name.bytes.any(byte => byte.is_digit()) { kept.add(name) }
      if rest is some(member) { kept.add(".{member}") }
    }
  }

  kept
}
