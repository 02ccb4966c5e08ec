// The parts of a trace's line: its margin, its content and its end.

// Python draws bars down the side of a group of errors.
const margin_characters = ascii_set(" \t|")

pub fn margin_of(line: Str) -> Str { line[..line.bytes.skip(0, margin_characters)] }

// What a pattern is matched against.
pub fn content_of(line: Str) -> Str { line.trim_start_chars(margin_characters).trim_end() }

// Where the line that begins at `start` ends, after its line break if it has one.
pub fn line_end(trace: Str, start: Size) -> Size {
  require start < trace.size
  claim start < result <= trace.size
  claim is_line_end(trace, result)

  if trace.bytes[start..].find('\n') is some(size) { start + size + 1 } else { trace.size }
}

pub spec fn is_line_end(trace: Str, at: Int) -> Bool {
  trace.is_boundary(at) and (at == trace.size or (0 < at < trace.size and trace[at - 1] == '\n'))
}
