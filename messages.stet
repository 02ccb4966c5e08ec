// Reads what a message's line says: a type of error, the start of a thread or an overflow.

import ./format { Format }
import ./lines { content_of }

// The type of error that a line of a message names, if any.
pub fn error_type(format: Format, line: Str) -> Str? {
  from line

  for error in format.errors {
    if error.read(content_of(line)) is some(fields) { return fields.error }
  }

  for error in format.possible_errors {
    fields = error.read(content_of(line)) else continue
    if is_named_as_error(fields.error) { return fields.error }
  }

  none
}

pub fn is_named_as_error(name: Str) -> Bool {
  name.ends_with("Error") or name.ends_with("Exception")
}

pub fn is_heading(format: Format, line: Str) -> Bool {
  format.headings.any(heading => heading.read(content_of(line)) is not none)
}

pub fn tells_of_overflow(format: Format, line: Str) -> Bool {
  format.overflows.any(words => line.contains(words))
}
