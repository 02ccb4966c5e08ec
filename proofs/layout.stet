// Why the sizes of a trace's lines add up to places where it can be cut.

part of layout

spec fn are_lines_of(lines: [Str], trace: Str) -> Bool {
  bytes_of(lines) == trace and every at in 0..lines.size - 1 { lines[at].ends_with("\n") }
}

spec fn bytes_of(lines: [Str]) -> [u8] { lines.flat_map(line => line.bytes) }

spec fn size_of(lines: [Str]) -> Int { lines.sum(line => line.size) }

proof fn size_counts_bytes(lines: [Str]) {
  claim size_of(lines) == bytes_of(lines).size

  if lines.size > 0 {
    size_counts_bytes(lines[..lines.size - 1])
    cut_at(lines, lines.size - 1)
  }
}

proof fn cut_at(lines: [Str], count: Int) {
  require 0 <= count <= lines.size
  claim bytes_of(lines) == bytes_of(lines[..count]) + bytes_of(lines[count..])

  flat_map_join(lines[..count], lines[count..], line => line.bytes)
}

proof fn sizes_add_up(lines: [Str], start: Int, end: Int) {
  require 0 <= start <= end <= lines.size
  claim size_of(lines[..end]) == size_of(lines[..start]) + size_of(lines[start..end])
  claim size_of(lines[start..end]) >= 0
}

proof fn lines_end_at(trace: Str, lines: [Str], count: Int) {
  require are_lines_of(lines, trace), 0 < count <= lines.size

  spec end = size_of(lines[..count])
  claim if count == lines.size {
    end == trace.size
  } else {
    0 < end <= trace.size and trace[end - 1] == '\n'
  }

  claim count == lines.size or size_of(lines[..count - 1]) < end
  claim trace.is_boundary(end)

  size_counts_bytes(lines[..count])
  cut_at(lines, count)
  cut_at(lines[..count], count - 1)
}
