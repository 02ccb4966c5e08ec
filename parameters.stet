// Tells the parentheses around a function's parameters from those around a path, as Node prints it.

import ./layout { Site }
import ./paths { has_in_parentheses, separators }

const parentheses = ascii_set("()")
const type_ends = ascii_set("(),<")
const digits = ascii_set("0123456789")

// Leaves just the parts of a site where a path may be. The function loses its name too, if that
// comes before parameters.
pub fn without_parameters(site: Site) -> Site {
  from site

  function = after_parameters(site.function)
  Site {
    ..site,
    function,
    file: if function.has('(') { site.file } else { file_after_parameters(site) },
    detail: if is_eval_origin(site) { site.detail } else { after_parameters(site.detail) },
  }
}

// A pattern such as `<function> (<file>:<line>)` ends the function too soon in
// `f(void (*)(T)) (a.h:1)`, and reads the rest of the parameters as the start of the file.
fn file_after_parameters(site: Site) -> Str {
  from site

  if not site.file.has(')') or not has_open_bracket(site.function) or starts_path(site.file, true) {
    return site.file
  }

  after_parameters(site.file).strip_prefix(" ") else site.file
}

fn has_open_bracket(text: Str) -> Bool {
  text.count("(") > text.count(")") or text.count("<") > text.count(">")
}

fn is_eval_origin(site: Site) -> Bool {
  Site { file, detail, .. } = site
  detail.has('(') and not file.is_empty() and has_in_parentheses(detail, "{file}:")
}

// Returns what follows the last parenthesis that comes before any path.
fn after_parameters(text: Str) -> Str {
  from text

  var start = 0
  for at, byte in text.bytes {
    if byte == '(' and starts_path(text[at + 1..], at == 0 or text[at - 1] == ' ') { break }
    if byte is '(' | ')' { start = at + 1 }
  }

  text[start..]
}

// Says whether what follows a "(" is a path and not a type. No type begins with a separator or ends
// in a line number. Any other path has to be apart from the name before it.
fn starts_path(rest: Str, is_apart: Bool) -> Bool {
  // Clang names a type for where it was written, as in `(lambda at /a.cc:1:2)`.
  first = rest.cut_in(type_ends).0.cut_text(" at ").0
  separator = first.bytes.find_in(separators)
  unnumbered = first.trim_end_chars(digits)
  separator == 0
    or (unnumbered.size < first.size and unnumbered.ends_with(":"))
    or (is_apart and (separator is not none or rest.bytes.find_in(parentheses) is none))
}
