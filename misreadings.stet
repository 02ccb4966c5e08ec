// Repairs the frames that a pattern misreads.
//
// Node prints `name (path:1:2)`, and the name and the path may have parentheses of their own. So a
// pattern can part them at the wrong " (", or cut an eval's file short. Reading them otherwise
// would change stored signatures, so a site stays as it was read, and is repaired for each use.
//
// An eval is printed as `eval (eval at f (/a.js:1:2), <anonymous>:3:4)`, and its detail is
// `f (/a.js:1:2), <anonymous>`. Nothing else in its site says that it's an eval.
//
//   Use              The path follows             A detail is an eval's if it has
//   prefixes         any "(", in the detail too   the file and a colon, right after a "("
//   library folders  one "(", see `path_after`    the file and a colon, anywhere
//   a key's place    (only its end is used)       Node's `, <anonymous>` after the path
//
// These disagree on odd frames, in users' own formats too, and stored keys depend on each of the
// differences. misreadings.tests has a frame for each.

import ./layout { Site }
import ./parameters { after_parameters, file_after_parameters }
import ./paths { has_in_parentheses, without_folders, without_prefix }
import ./pattern { Pattern }

// The parts of a site where a path may be, which leaves out a function's parameters. `lead` is the
// end of what was read as the function: what follows its parameters, or all of it if it has none.
pub data PathParts { lead: Str, file: Str, detail: Str }

pub fn path_parts_of(site: Site) -> PathParts {
  from site

  Site { function, file, detail_for_paths: detail, .. } = site
  lead = after_parameters(function)
  PathParts {
    lead,
    file: if lead.has('(') { file } else { file_after_parameters(function, file) },
    detail: if has_file_in_parentheses(detail, file) { detail } else { after_parameters(detail) },
  }
}

// This test for an eval is strict, since a detail that passes it keeps any parameters that it has.
fn has_file_in_parentheses(detail: Str, file: Str) -> Bool {
  detail.has('(') and not file.is_empty() and has_in_parentheses(detail, "{file}:")
}

// This one is loose, and also passes Lua's `function </a.lua:10>`.
fn mentions_file(detail: Str, file: Str) -> Bool {
  not file.is_empty() and detail.contains("{file}:")
}

// Puts `name (path` back together.
fn rejoined(lead: Str, path: Str) -> Text { "{lead} ({path}" }

// Says whether anything that may be the frame's path starts with one of the prefixes.
pub fn path_has_prefix(site: Site, prefixes: [Str]) -> Bool {
  if not (site.function.has('(')
      or site.file.has('(')
      or site.detail_for_paths.has('(')
      or site.file.has('%')) {
    return prefixes.any(prefix => site.file.starts_with(prefix))
  }

  PathParts { lead, file, detail } = path_parts_of(site)
  call = "{rejoined(lead, file)}\n{detail}"
  opens_with_any(call, prefixes) or opens_with_any(call.percent_decode_lenient(), prefixes)
}

fn opens_with_any(call: [u8], prefixes: [Str]) -> Bool {
  prefixes.any(prefix => has_in_parentheses(call, prefix))
}

// The frame's `name (path`, for `path_after`. An eval's detail stands in for its file, since it has
// all of the path.
pub fn rejoined_call(site: Site) -> Text {
  PathParts { lead, file, detail } = path_parts_of(site)
  rejoined(lead, if mentions_file(detail, file) { detail.cut_last(':').0 } else { file })
}

// Returns the rest of the call's path, if that starts with the prefix. The path follows the last
// "(" that's left open, or else the last that has the prefix, as a folder's may not be in pairs.
pub fn path_after(prefix: Str, call: [u8]) -> [u8]? {
  from call

  var found: [u8]? = none, unopened = 0
  for at, byte in reverse call {
    if byte == ')' { unopened += 1 }
    if byte != '(' { continue }
    rest = without_prefix(call[at + 1..], prefix)
    if unopened == 0 and rest is not none { return rest }
    if unopened > 0 { unopened -= 1 }
    found = found else rest
  }

  found
}

// The function for a key's place, from the frame's text. In `at async (/srv/app (old)/a.js:1:2)`,
// the function's name is read as a keyword, and the start of the path as the function.
pub fn repaired_function(site: Site, text: Str) -> Str {
  from site

  function = site.function
  if function.starts_with("(") and without_folders(function) != function {
    if text.contains(" async {function} (") { return "async" }
    if text.contains(" new {function} (") { return "new" }
  }

  function
}

const eval_detail = Pattern(`<longest_text>/<file>:<number>:<number>)<text>, \<anonymous>`)

// The file for a key's place. An eval's is cut short at a folder such as `backup (12:30:45)`, so
// the end of its path is taken from its detail.
pub fn repaired_file(site: Site) -> Str {
  from site

  if site.detail_for_paths.is_empty() or not site.file.has('/') { return site.file }
  eval_detail.read(site.detail_for_paths)?.file else site.file
}
