// Describes how a runtime's traces look, and checks the patterns in that description.

import ./lines { content_of }
import ./pattern { BadPattern, Hole, Pattern, Problem }

// Which end of an error's frames is the one where it arose. An error's cause is taken to be the
// next one in the same direction as its callers: below it in Java, and above it in Python.
pub type Order = innermost_first | innermost_last

// `Format.new` says what the fields mean. Users see this type, so only `order` is `pub`.
pub type Format {
  internal frames: List<LinesPattern>,
  pub readonly order: Order,
  internal has_source_lines: Bool,
  internal messages: List<LinesPattern>,

  internal errors: List<Pattern>,
  internal possible_errors: List<Pattern>,
  internal headings: List<Pattern>,
  internal overflows: List<Text>,

  internal raisers: List<Pattern>,
  internal fatals: List<Text>,
  internal runtime_prefixes: List<Text>,
  internal omissions: List<Pattern>,
}

internal data LinesPattern { lines: List<Pattern> } where lines.size >= 1

// Makes a format, or fails at the first pattern that has a mistake.
//
// Which lines are frames:
// - `frames` are tried in order, and one with line breaks describes a frame of several lines.
// - `order` says at which end of its frames an error arose.
// - With `has_source_lines`, the lines that follow a frame and are indented further are part of it.
// - No frame or source line begins where one of `messages` matches.
//
// What a message's line says, for the signature and the group key:
// - `errors` find an error's type.
// - `possible_errors` are tried next, and find a type only if it ends in Error or Exception.
// - `headings` match the line that begins each thread.
// - `overflows` are words, any of which in the line says that the stack overflowed.
//
// Where an error arose, besides its innermost frame:
// - `raisers` match the functions that raise an error for their caller.
// - `fatals` name the functions that raise one for the next frame outside the runtime.
// - `runtime_prefixes` begin the runtime's functions. If there are any, raisers are fatals too.
// - `omissions` match the lines that count the frames which an error shares with its wrapper.
//
// `overflows`, `fatals` and `runtime_prefixes` are plain text, and the other lists are patterns.
// Callers rely on the order of the parameters, even when they use labels.
pub fn Format.new(
  frames: [Str],
  order: Order = :innermost_first,
  has_source_lines: Bool = false,
  errors: [Str] = [],
  messages: [Str] = [],
  raisers: [Str] = [],
  omissions: [Str] = [],
  headings: [Str] = [],
  overflows: [Str] = [],
  possible_errors: [Str] = [],
  fatals: [Str] = [],
  runtime_prefixes: [Str] = [],
) -> Format fails BadPattern {
  Format {
    frames: frames.map(source => frame_pattern(source)),
    order,
    has_source_lines,
    errors: errors.map(source => pattern_with(:error, source, :names_no_error)),
    messages: messages.map(source => LinesPattern(source)),
    raisers: raisers.map(source => Pattern(source)),
    omissions: omissions.map(source => pattern_with(:count, source, :names_no_count)),
    headings: headings.map(source => Pattern(content_of(source))),
    overflows: overflows.map(words => "{words}"),
    possible_errors: possible_errors.map(source => pattern_with(:error, source, :names_no_error)),
    fatals: fatals.map(name => "{name}"),
    runtime_prefixes: runtime_prefixes.map(prefix => "{prefix}"),
  }
}

fn pattern_with(hole: Hole, source: Str, problem: Problem) -> Pattern fails BadPattern {
  line = Pattern(content_of(source))
  if not line.has(hole) { fail BadPattern { pattern: source, problem } }
  line
}

fn frame_pattern(source: Str) -> LinesPattern fails BadPattern {
  frame = LinesPattern(source)

  // All its frames would look alike, and none could be known for the user's own.
  if not frame.lines.any(line => line.has(:function) or line.has(:file)) {
    fail BadPattern { pattern: source, problem: :names_no_code }
  }

  frame
}

fn LinesPattern.new(source: Str) -> LinesPattern fails BadPattern {
  lines = source.lines().map(line => Pattern(content_of(line)))
  LinesPattern { lines: if lines.is_empty() { [Pattern("")] } else { lines } }
}
