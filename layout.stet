// Splits a trace into frames and messages, by a description of how its lines look.

import ./origins { Call, Role }
import ./pattern { BadPattern, Fields, Hole, Pattern, Problem }

// Which end of an error's frames is the one where it arose. An error's cause is taken to be the
// next one in the same direction as its callers: below it in Java, and above it in Python.
pub type Order = innermost_first | innermost_last

pub type Format {
  frames: List<LinesPattern>,
  pub readonly order: Order,
  has_source_lines: Bool,
  errors: List<Pattern>,
  messages: List<LinesPattern>,
  raisers: List<Pattern>,
  omissions: List<Pattern>,
  headings: List<Pattern>,
  overflows: List<Text>,
  possible_errors: List<Pattern>,
  fatals: List<Text>,
  runtime_prefixes: List<Text>,
}

type LinesPattern { lines: List<Pattern> } where lines.size >= 1

// Two frames repeat each other if their sites are equal.
pub data Site {
  function: Str,
  file: Str,
  line: Str,
  column: Str,

  // The last detail. A path is looked for in this one alone, or keys that users store would change.
  detail: Str,

  // Each detail that isn't empty, and which of the frame's lines it's on.
  details: List<(Size, Str)> = [],
}

// A frame, which has a site, or one line of anything else, which is called a message. The text has
// its line ends. A message has an `error` if it names a type of error. A buried origin is a
// frame where an error arose, though it needn't be the innermost of its run. A heading is a message
// that begins a thread.
pub data Entry {
  text: Str,
  site: Site?,
  error: Str?,
  is_heading: Bool,
  tells_of_overflow: Bool,
  is_buried_origin: Bool = false,
}

// `frames` are tried in order, and one with line breaks describes a frame of several lines. With
// `has_source_lines`, the lines that follow a frame and are indented further are part of it.
// `errors` find an error's type in its message, for the signature. No frame or source line begins
// where one of `messages` matches. `raisers` match the functions that raise an error for their
// caller, and `omissions` the lines that count the frames which an error shares with its wrapper.
// For the group key, `headings` match the line that begins each thread, and `overflows` are plain
// words, any of which in a message's line says that the stack overflowed. `possible_errors` are
// tried after `errors`, and find a type only if its name ends in Error or Exception. `fatals` name
// the functions that raise an error for the next frame whose function has none of
// `runtime_prefixes`. If there are such prefixes, `raisers` do that too. Both lists are plain text.
pub fn Format.new(
  frames: [Str],
  order: Order = :innermost_first,
  has_source_lines: Bool = false,
  errors: [Str] = [],
  messages: [Str] = [],
  raisers: [Str] = [],
  omissions: [Str] = [],
  headings: [Str] = [],
  overflows: [Str] = [],
  possible_errors: [Str] = [],
  fatals: [Str] = [],
  runtime_prefixes: [Str] = [],
) -> Format fails BadPattern {
  Format {
    frames: frames.map(source => frame_pattern(source)),
    order,
    has_source_lines,
    errors: errors.map(source => pattern_with(:error, source, :names_no_error)),
    messages: messages.map(source => LinesPattern(source)),
    raisers: raisers.map(source => Pattern(source)),
    omissions: omissions.map(source => pattern_with(:count, source, :names_no_count)),
    headings: headings.map(source => Pattern(content_of(source))),
    overflows: overflows.map(words => "{words}"),
    possible_errors: possible_errors.map(source => pattern_with(:error, source, :names_no_error)),
    fatals: fatals.map(name => "{name}"),
    runtime_prefixes: runtime_prefixes.map(prefix => "{prefix}"),
  }
}

fn pattern_with(hole: Hole, source: Str, problem: Problem) -> Pattern fails BadPattern {
  line = Pattern(content_of(source))
  if not line.has(hole) { fail BadPattern { pattern: source, problem } }
  line
}

fn frame_pattern(source: Str) -> LinesPattern fails BadPattern {
  frame = LinesPattern(source)

  // All its frames would look alike, and none could be known for the user's own.
  if not frame.lines.any(line => line.has(:function) or line.has(:file)) {
    fail BadPattern { pattern: source, problem: :names_no_code }
  }

  frame
}

fn LinesPattern.new(source: Str) -> LinesPattern fails BadPattern {
  lines = source.lines().map(line => Pattern(content_of(line)))
  LinesPattern { lines: if lines.is_empty() { [Pattern("")] } else { lines } }
}

pub fn entries_of(format: Format, trace: Str) -> List<Entry> {
  from trace
  claim result.flat_map(entry => entry.text.bytes) == trace
  claim every at in 0..result.size - 1 { result[at].text.ends_with("\n") }
  claim every entry in result {
    entry.site is none or not (entry.is_heading or entry.tells_of_overflow)
  }

  var entries = List<Entry>(), start = 0
  while start < trace.size {
    // The entries so far make up what has been read.
    invariant entries.flat_map(entry => entry.text.bytes) == trace[..start]
    invariant every at, entry in entries {
      entry.text.ends_with("\n") or (start == trace.size and at == entries.size - 1)
    }

    (site, end) = format.read_entry(trace, start)
    text = trace[start..end]
    entries.push(Entry {
      text,
      site,
      error: if site is none { error_type(format, text) } else { none },
      is_heading: site is none and format.is_heading(text),
      tells_of_overflow: site is none and format.overflows.any(words => text.contains(words)),
    })

    start = end
  }

  for at, is_buried in format.buried_origins(entries) { entries[at].is_buried_origin = is_buried }
  entries
}

fn Format.buried_origins(self, entries: [Entry]) -> List<Bool> {
  claim result.size == entries.size

  roles = entries.map(entry => @role_of(entry))
  match @order {
    :innermost_first => origins.buried(roles)
    :innermost_last => origins.buried(roles.reversed()).reversed()
  }
}

fn Format.role_of(self, entry: Entry) -> Role {
  if entry.site is some(site) { return :frame(@call_of(site.function)) }

  for omission in @omissions {
    fields = omission.read(content_of(entry.text)) else continue

    // No trace is deep enough for a count that doesn't fit.
    if fields.count.to_int() is some(number) and Size.of(number) is some(count) {
      return :omission(count)
    }
  }

  :message
}

fn Format.call_of(self, function: Str) -> Call {
  is_raiser = @raisers.any(raiser => raiser.read(function) is not none)
  is_fatal = @fatals.any(name => name == function)

  // With no prefixes, the next frame outside the runtime is simply the caller, even one that's a
  // raiser too. A format that only names raisers would then show every raiser in a chain.
  knows_runtime = not @runtime_prefixes.is_empty()
  Call {
    is_raiser,
    raises_past_runtime: is_fatal or (is_raiser and knows_runtime),
    is_runtime: @runtime_prefixes.any(prefix => function.starts_with(prefix)),
  }
}

// Returns the site of the frame that begins at `start`, if any, and where the entry ends.
fn Format.read_entry(self, trace: Str, start: Size) -> (Site?, Size) {
  from trace
  require start < trace.size and trace.is_boundary(start)
  claim start < result.1 <= trace.size
  claim is_line_end(trace, result.1)

  (site, frame_end) = @read_frame(trace, start) else return (none, line_end(trace, start))
  var end = frame_end
  if @has_source_lines {
    // A trace that was trimmed has its first frame further left than the others.
    depth = margin_of(trace[start..]).size
    while end < trace.size
        and margin_of(trace[end..]).size > depth
        and @read_frame(trace, end) is none
        and not @is_message(trace, end) {
      end = line_end(trace, end)
    }
  }

  (site, end)
}

fn Format.read_frame(self, trace: Str, start: Size) -> (Site, Size)? {
  from trace
  require trace.is_boundary(start)
  claim if result is some(found) { start < found.1 <= trace.size }
  claim if result is some(found) { is_line_end(trace, found.1) }

  for frame in @frames {
    found = frame.read(trace, start) else continue
    return if @is_message(trace, start) { none } else { found }
  }

  none
}

fn Format.is_message(self, trace: Str, start: Size) -> Bool {
  require trace.is_boundary(start)

  @messages.any(message => message.read(trace, start) is not none)
}

fn LinesPattern.read(self, trace: Str, start: Size) -> (Site, Size)? {
  from trace
  require trace.is_boundary(start)
  claim if result is some(found) { start < found.1 <= trace.size }
  claim if result is some(found) { is_line_end(trace, found.1) }

  var fields = Fields {}, detail: Str = "", details = List<(Size, Str)>(), end = start
  for index, line_pattern in @lines {
    if end == trace.size { return none }
    line_start = end
    end = line_end(trace, line_start)
    fields = try line_pattern.read(content_of(trace[line_start..end]), fields)
    detail = fields.detail.take() else continue
    if not detail.is_empty() { details.push((index, detail)) }
  }

  Fields { function, file, line, column, .. } = fields
  (Site { function, file, line, column, detail, details }, end)
}

// Where the line that begins at `start` ends, after its line break if it has one.
fn line_end(trace: Str, start: Size) -> Size {
  require start < trace.size
  claim start < result <= trace.size
  claim is_line_end(trace, result)

  if trace.bytes[start..].find('\n') is some(size) { start + size + 1 } else { trace.size }
}

spec fn is_line_end(trace: Str, at: Int) -> Bool {
  trace.is_boundary(at) and (at == trace.size or (0 < at < trace.size and trace[at - 1] == '\n'))
}

// The type of error that a line of a message names, if any.
pub fn error_type(format: Format, line: Str) -> Str? {
  from line

  for error in format.errors {
    if error.read(content_of(line)) is some(fields) { return fields.error }
  }

  for error in format.possible_errors {
    fields = error.read(content_of(line)) else continue
    if is_named_as_error(fields.error) { return fields.error }
  }

  none
}

pub fn is_named_as_error(name: Str) -> Bool {
  name.ends_with("Error") or name.ends_with("Exception")
}

fn Format.is_heading(self, line: Str) -> Bool {
  @headings.any(heading => heading.read(content_of(line)) is not none)
}

// Python draws bars down the side of a group of errors.
const margin_characters = ascii_set(" \t|")

pub fn margin_of(line: Str) -> Str { line[..line.bytes.skip(0, margin_characters)] }

fn content_of(line: Str) -> Str { line.trim_start_chars(margin_characters).trim_end() }
