// Says where a frame is, in terms that a deploy leaves alone.

import ./layout { Site }

pub data Place { function: Text, file: Text }

Place is Ordered

pub fn place_of(site: Site) -> Place {
  Place { function: without_made_up_parts(site.function), file: without_folders(site.file) }
}

fn without_folders(path: Str) -> Str {
  from path

  name = path.cut_last('/').1 else path
  name.cut_last('\\').1 else name
}

// Compilers and runtimes number the names that they make up, as in `lambda$run$0` or
// `$Proxy42.run`.
fn without_made_up_parts(function: Str) -> Text {
  var kept = ""
  for index, part in function.split('$').list() {
    if index == 0 {
      kept.add(part)
    } else {
      (name, rest) = part.cut('.')
      kept.push('$')
      if not name.bytes.any(byte => byte.is_digit()) { kept.add(name) }
      if rest is some(member) { kept.add(".{member}") }
    }
  }

  kept
}
