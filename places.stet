// Says where a frame is, in terms that a deploy leaves alone.

import ./layout { Site }
import ./paths { without_folders }
import ./pattern { Pattern }

pub data Place { function: Text, file: Text }

Place is Ordered

// `text` is the frame as it was printed.
pub fn place_of(site: Site, text: Str) -> Place {
  Place {
    function: without_made_up_parts(function_of(site, text)),
    file: without_folders(file_of(site)),
  }
}

// Parentheses in a folder's name can mislead the reading of a Node frame, which is kept as it is
// for the signature's sake. In `at async (/srv/app (old)/a.js:1:2)`, the function's name is taken
// for a keyword, and the start of the path for the function.
fn function_of(site: Site, text: Str) -> Str {
  from site

  function = site.function
  if function.starts_with("(") and without_folders(function) != function {
    if text.contains(" async {function} (") { return "async" }
    if text.contains(" new {function} (") { return "new" }
  }

  function
}

const eval_origin = Pattern(`<longest_text>/<file>:<number>:<number>)<text>, \<anonymous>`)

// An eval's file is cut short at a folder such as `backup (12:30:45)`, but its detail has all of
// it.
fn file_of(site: Site) -> Str {
  from site

  if site.detail.is_empty() or not site.file.has('/') { return site.file }
  eval_origin.read(site.detail)?.file else site.file
}

// Compilers and runtimes number the names that they make up, as in `lambda$run$0` or
// `$Proxy42.run`.
fn without_made_up_parts(function: Str) -> Text {
  var kept = ""
  for index, part in function.split('$').list() {
    if index == 0 {
      kept.add(part)
    } else {
      (name, rest) = part.cut('.')
      kept.push('$')
      if not name.bytes.any(byte => byte.is_digit()) { kept.add(name) }
      if rest is some(member) { kept.add(".{member}") }
    }
  }

  kept
}
