// Tells the parentheses around a function's parameters from those around a path, as Node prints it.

import ./paths { separators }

const parentheses = ascii_set("()")
const type_ends = ascii_set("(),<")
const digits = ascii_set("0123456789")

// Returns what follows the last parenthesis that comes before any path.
pub fn after_parameters(text: Str) -> Str {
  from text

  var start = 0
  for at, byte in text.bytes {
    if byte == '(' and starts_path(text[at + 1..], at == 0 or text[at - 1] == ' ') { break }
    if byte is '(' | ')' { start = at + 1 }
  }

  text[start..]
}

// A pattern such as `<function> (<file>:<line>)` ends the function too soon in
// `f(void (*)(T)) (a.h:1)`, and reads the rest of the parameters as the start of the file.
pub fn file_after_parameters(function: Str, file: Str) -> Str {
  from file

  if not file.has(')') or not has_open_bracket(function) or starts_path(file, true) { return file }
  after_parameters(file).strip_prefix(" ") else file
}

fn has_open_bracket(text: Str) -> Bool {
  text.count("(") > text.count(")") or text.count("<") > text.count(">")
}

// Says whether what follows a "(" is a path and not a type. No type begins with a separator or ends
// in a line number. Any other path has to be apart from the name before it.
fn starts_path(rest: Str, is_apart: Bool) -> Bool {
  // Clang names a type for where it was written, as in `(lambda at /a.cc:1:2)`.
  first = rest.cut_in(type_ends).0.cut_text(" at ").0
  separator = first.bytes.find_in(separators)
  unnumbered = first.trim_end_chars(digits)
  separator == 0
    or (unnumbered.size < first.size and unnumbered.ends_with(":"))
    or (is_apart and (separator is not none or rest.bytes.find_in(parentheses) is none))
}
