// Splits a trace into frames and messages, by a description of how its lines look.

part proofs/layout

import ./pattern { BadPattern, Fields, Pattern }

// Which end of an error's frames is the one where it arose. An error's cause is taken to be the
// next one in the same direction as its callers: below it in Java, and above it in Python.
pub type Order = innermost_first | innermost_last

pub type Format {
  frames: List<FramePattern>,
  pub readonly order: Order,
  has_source_lines: Bool,
  errors: List<Pattern>,
}

type FramePattern { lines: List<Pattern> } where lines.size >= 1

// Two frames repeat each other if their sites are equal.
pub data Site { function: Str, file: Str, line: Str, column: Str }

// A frame, which has a site, or one line of anything else, which is called a message. The text has
// its line ends.
pub data Entry { text: Str, site: Site? }

// `frames` are tried in order, and one with line breaks describes a frame of several lines. With
// `has_source_lines`, the lines that follow a frame and are indented further are part of it.
// `errors` find an error's type in its message, for the signature.
pub fn Format.new(
  frames: [Str],
  order: Order = :innermost_first,
  has_source_lines: Bool = false,
  errors: [Str] = [],
) -> Format fails BadPattern {
  Format {
    frames: frames.map(source => FramePattern(source)),
    order,
    has_source_lines,
    errors: errors.map(source => error_pattern(source)),
  }
}

fn error_pattern(source: Str) -> Pattern fails BadPattern {
  error = Pattern(content_of(source))
  if not error.has(:error) {
    fail BadPattern { pattern: source, problem: :names_no_error }
  }

  error
}

fn FramePattern.new(source: Str) -> FramePattern fails BadPattern {
  lines = source.lines().map(line => Pattern(content_of(line)))

  // All its frames would look alike, and none could be known for the user's own.
  if not lines.any(line => line.has(:function) or line.has(:file)) {
    fail BadPattern { pattern: source, problem: :names_no_code }
  }

  FramePattern { lines }
}

pub fn entries_of(format: Format, trace: Str) -> List<Entry> {
  from trace
  claim result.flat_map(entry => entry.text.bytes) == trace
  claim every at in 0..result.size - 1 { result[at].text.ends_with("\n") }

  lines = lines_of(trace)
  var entries = List<Entry>(), next_line = 0, start = 0
  while next_line < lines.size {
    invariant 0 <= next_line <= lines.size and start == size_of(lines[..next_line])
    invariant 0 <= start <= trace.size and trace.is_boundary(start)
    invariant entries.flat_map(entry => entry.text.bytes) == trace[..start]
    invariant every at, entry in entries {
      entry.text.ends_with("\n") or (next_line == lines.size and at == entries.size - 1)
    }

    (site, line_count) = format.read_entry(lines[next_line..])
    proof lines_end_at(trace, lines, next_line + line_count)
    proof sizes_add_up(lines, next_line, next_line + line_count)
    end = start + total_size(lines[next_line..next_line + line_count])
    entries.push(Entry { text: trace[start..end], site })
    next_line += line_count
    start = end
  }

  proof size_counts_bytes(lines)
  entries
}

fn total_size(lines: [Str]) -> Size {
  proved require size_of(lines) <= Size.largest()
  claim result == size_of(lines)

  lines.sum(line => line.size)
}

// This is `split_inclusive`, whose proof is too long a search for a user's build to repeat.
fn lines_of(trace: Str) -> List<Str> {
  from trace
  claim are_lines_of(result, trace)

  var lines = List<Str>(), start = 0
  while start < trace.size {
    invariant trace.is_boundary(start) and bytes_of(lines) == trace[..start]
    invariant every at, line in lines {
      line.ends_with("\n") or (start == trace.size and at == lines.size - 1)
    }

    end = if trace[start..].find('\n') is some(size) { start + size + 1 } else { trace.size }
    lines.push(trace[start..end])
    start = end
  }

  lines
}

// Returns the site of the frame that the lines begin with, if any, and the entry's number of lines.
fn Format.read_entry(self, lines: [Str]) -> (Site?, Size) {
  from lines
  proved require lines.size > 0
  claim 1 <= result.1 <= lines.size

  (site, frame_lines) = @read_frame(lines) else return (none, 1)
  var line_count = frame_lines
  if @has_source_lines {
    // A trace that was trimmed has its first frame further left than the others.
    depth = margin_of(lines[0]).size
    while lines.get(line_count) is some(line)
        and margin_of(line).size > depth
        and @read_frame(lines[line_count..]) is none {
      line_count += 1
    }
  }

  (site, line_count)
}

fn Format.read_frame(self, lines: [Str]) -> (Site, Size)? {
  from lines
  claim if result is some(found) { 1 <= found.1 <= lines.size }

  for frame in @frames {
    if frame.read(lines) is some(site) { return (site, frame.lines.size) }
  }

  none
}

fn FramePattern.read(self, lines: [Str]) -> Site? {
  from lines
  claim result is none or @lines.size <= lines.size

  var fields = Fields {}
  for index, line_pattern in @lines {
    fields = try line_pattern.read(content_of(try lines.get(index)), fields)
  }

  Site { function: fields.function, file: fields.file, line: fields.line, column: fields.column }
}

// The type of error that a line of a message names, if any.
pub fn error_type(format: Format, line: Str) -> Str? {
  from line

  for error in format.errors {
    if error.read(content_of(line)) is some(fields) { return fields.error }
  }

  none
}

// Python draws bars down the side of a group of errors.
const margin_characters = ascii_set(" \t|")

pub fn margin_of(line: Str) -> Str { line[..line.bytes.skip(0, margin_characters)] }

fn content_of(line: Str) -> Str { line.trim_start_chars(margin_characters).trim_end() }
