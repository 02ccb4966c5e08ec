// Splits a trace into frames and messages, by a description of how its lines look.

import ./format { Format, LinesPattern }
import ./lines { content_of, is_line_end, line_end, margin_of }
import ./messages
import ./origins
import ./pattern { Fields }

// Two frames repeat each other if their sites are equal.
pub data Site {
  function: Str,
  file: Str,
  line: Str,
  column: Str,

  // The last detail. A path is looked for in this one alone, or keys that users store would change.
  detail_for_paths: Str,

  // Each detail that isn't empty, and which of the frame's lines it's on.
  details_for_repeats: List<(Size, Str)> = [],
}

// A frame, which has a site, or one line of anything else, which is called a message. The text has
// its line ends. A message has an `error` if it names a type of error. A buried origin is a
// frame where an error arose, though it needn't be the innermost of its run. A heading is a message
// that begins a thread.
pub data Entry {
  text: Str,
  site: Site?,
  error: Str?,
  is_heading: Bool,
  tells_of_overflow: Bool,
  is_buried_origin: Bool = false,
}

pub fn entries_of(format: Format, trace: Str) -> List<Entry> {
  from trace
  claim result.flat_map(entry => entry.text.bytes) == trace
  claim every at in 0..result.size - 1 { result[at].text.ends_with("\n") }
  claim every entry in result {
    entry.site is none or not (entry.is_heading or entry.tells_of_overflow)
  }

  var entries = List<Entry>(), start = 0
  while start < trace.size {
    // The entries so far make up what has been read.
    invariant entries.flat_map(entry => entry.text.bytes) == trace[..start]
    invariant every at, entry in entries {
      entry.text.ends_with("\n") or (start == trace.size and at == entries.size - 1)
    }

    (site, end) = read_entry(format, trace, start)
    text = trace[start..end]
    entries.push(Entry {
      text,
      site,
      error: if site is none { messages.error_type(format, text) } else { none },
      is_heading: site is none and messages.is_heading(format, text),
      tells_of_overflow: site is none and messages.tells_of_overflow(format, text),
    })

    start = end
  }

  for at, is_buried in origins.buried(format, entries) { entries[at].is_buried_origin = is_buried }
  entries
}

// Returns the site of the frame that begins at `start`, if any, and where the entry ends.
fn read_entry(format: Format, trace: Str, start: Size) -> (Site?, Size) {
  from trace
  require start < trace.size and trace.is_boundary(start)
  claim start < result.1 <= trace.size
  claim is_line_end(trace, result.1)

  (site, frame_end) = read_frame(format, trace, start) else return (none, line_end(trace, start))
  var end = frame_end
  if format.has_source_lines {
    // A trace that was trimmed has its first frame further left than the others.
    depth = margin_of(trace[start..]).size
    while end < trace.size
        and margin_of(trace[end..]).size > depth
        and read_frame(format, trace, end) is none
        and not is_message(format, trace, end) {
      end = line_end(trace, end)
    }
  }

  (site, end)
}

fn read_frame(format: Format, trace: Str, start: Size) -> (Site, Size)? {
  from trace
  require trace.is_boundary(start)
  claim if result is some(found) { start < found.1 <= trace.size }
  claim if result is some(found) { is_line_end(trace, found.1) }

  for frame in format.frames {
    found = read_lines(frame, trace, start) else continue
    return if is_message(format, trace, start) { none } else { found }
  }

  none
}

fn is_message(format: Format, trace: Str, start: Size) -> Bool {
  require trace.is_boundary(start)

  format.messages.any(message => read_lines(message, trace, start) is not none)
}

fn read_lines(pattern: LinesPattern, trace: Str, start: Size) -> (Site, Size)? {
  from trace
  require trace.is_boundary(start)
  claim if result is some(found) { start < found.1 <= trace.size }
  claim if result is some(found) { is_line_end(trace, found.1) }

  var fields = Fields {}, end = start
  var detail_for_paths: Str = "", details_for_repeats = List<(Size, Str)>()
  for index, line_pattern in pattern.lines {
    if end == trace.size { return none }
    line_start = end
    end = line_end(trace, line_start)
    fields = try line_pattern.read(content_of(trace[line_start..end]), fields)
    detail = fields.detail.take() else continue
    detail_for_paths = detail
    if not detail.is_empty() { details_for_repeats.push((index, detail)) }
  }

  Fields { function, file, line, column, .. } = fields
  (Site { function, file, line, column, detail_for_paths, details_for_repeats }, end)
}
