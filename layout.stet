// Splits a trace into frames and messages, by a description of how its lines look.

import ./pattern { BadPattern, Fields, Pattern }

// Which end of an error's frames is the one where it arose. An error's cause is taken to be the
// next one in the same direction as its callers: below it in Java, and above it in Python.
pub type Order = innermost_first | innermost_last

pub type Format {
  frames: List<FramePattern>,
  pub readonly order: Order,
  has_source_lines: Bool,
  errors: List<Pattern>,
}

type FramePattern { lines: List<Pattern> } where lines.size >= 1

// Two frames repeat each other if their sites are equal.
pub data Site { function: Str, file: Str, line: Str, column: Str }

// A frame, which has a site, or one line of anything else, which is called a message. The text has
// its line ends.
pub data Entry { text: Str, site: Site? }

// `frames` are tried in order, and one with line breaks describes a frame of several lines. With
// `has_source_lines`, the lines that follow a frame and are indented further are part of it.
// `errors` find an error's type in its message, for the signature.
pub fn Format.new(
  frames: [Str],
  order: Order = :innermost_first,
  has_source_lines: Bool = false,
  errors: [Str] = [],
) -> Format fails BadPattern {
  Format {
    frames: frames.map(source => FramePattern(source)),
    order,
    has_source_lines,
    errors: errors.map(source => error_pattern(source)),
  }
}

fn error_pattern(source: Str) -> Pattern fails BadPattern {
  error = Pattern(content_of(source))
  if not error.has(:error) {
    fail BadPattern { pattern: source, problem: :names_no_error }
  }

  error
}

fn FramePattern.new(source: Str) -> FramePattern fails BadPattern {
  lines = source.lines().map(line => Pattern(content_of(line)))

  // All its frames would look alike, and none could be known for the user's own.
  if not lines.any(line => line.has(:function) or line.has(:file)) {
    fail BadPattern { pattern: source, problem: :names_no_code }
  }

  FramePattern { lines }
}

// The entries' texts, put together, are the trace.
pub fn entries_of(format: Format, trace: Str) -> List<Entry> {
  from trace

  lines = trace.split_inclusive('\n')
  var entries = List<Entry>(), next_line = 0, start = 0
  while next_line < lines.size {
    (site, line_count) = format.read_entry(lines[next_line..])
    end = start + lines[next_line..next_line + line_count].sum(line => line.size)
    entries.push(Entry { text: trace[start..end], site })
    next_line += line_count
    start = end
  }

  entries
}

// Returns the site of the frame that the lines begin with, if any, and the entry's number of lines.
fn Format.read_entry(self, lines: [Str]) -> (Site?, Size) {
  from lines
  claim result.1 >= 1

  (site, frame_lines) = @read_frame(lines) else return (none, 1)
  var line_count = frame_lines
  if @has_source_lines {
    // A trace that was trimmed has its first frame further left than the others.
    depth = margin_of(lines[0]).size
    while lines.get(line_count) is some(line)
        and margin_of(line).size > depth
        and @read_frame(lines[line_count..]) is none {
      line_count += 1
    }
  }

  (site, line_count)
}

fn Format.read_frame(self, lines: [Str]) -> (Site, Size)? {
  from lines
  claim if result is some(found) { found.1 >= 1 }

  for frame in @frames {
    if frame.read(lines) is some(site) { return (site, frame.lines.size) }
  }

  none
}

fn FramePattern.read(self, lines: [Str]) -> Site? {
  from lines

  var fields = Fields {}
  for index, line_pattern in @lines {
    fields = try line_pattern.read(content_of(try lines.get(index)), fields)
  }

  Site { function: fields.function, file: fields.file, line: fields.line, column: fields.column }
}

// The type of error that a line of a message names, if any.
pub fn error_type(format: Format, line: Str) -> Str? {
  from line

  for error in format.errors {
    if error.read(content_of(line)) is some(fields) { return fields.error }
  }

  none
}

// Python draws bars down the side of a group of errors.
const margin_characters = ascii_set(" \t|")

pub fn margin_of(line: Str) -> Str { line[..line.bytes.skip(0, margin_characters)] }

fn content_of(line: Str) -> Str { line.trim_start_chars(margin_characters).trim_end() }
