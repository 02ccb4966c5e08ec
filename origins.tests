import ./condenser { Order, condense, go, java }
import ./layout { entries_of }
import ./tests/helpers { folds_of }
import ./tests/real_traces { go_recovered_trace, java_frameless_trace }

// The lines are given innermost first.
fn buried_lines(lines: [Str], order: Order) -> List<Text> {
  format = Format(["at <function>"], order, raisers: ["raise<text>"], omissions: ["<count> more"])
  page = (if order == :innermost_first { copy lines } else { lines.reversed() }).join("\n")
  entries_of(format, page)
    .filter(entry => entry.is_buried_origin)
    .map(entry => "{entry.text.trim()}")
}

// The callers of raisers

test "an error arose in the frame that called the raisers" {
  expect buried_lines(
    ["at a", "at raise", "at raise_more", "at b", "at c", "at raise", "E", "at d"],
    each(Order.all),
  ) == ["at b"]
}

test "the frame where a Go panic arose is shown below the handler that printed it" {
  short = condense(go_recovered_trace.utf8_lossy(), go, ["main."]).text
  expect short.contains("bytes.(*Buffer).Write(")
  expect folds_of(go_recovered_trace, go, "main.") == ["9 frames", "... 4 library frames"]
}

// The next frame outside the runtime

test "a fatal error arose in the next frame that isn't the runtime's" {
  order = each(Order.all)
  format = Format(["at <function>"], order, fatals: ["die"], runtime_prefixes: ["vm."])
  lines: List<Str> = ["at a", "at die", "at vm.b", "at c", "at d", "at die", "at vm.b", "E", "at f"]
  page = (if order == :innermost_first { copy lines } else { lines.reversed() }).join("\n")
  expect entries_of(format, page)
      .filter(entry => entry.is_buried_origin)
      .map(entry => entry.text.trim())
    == ["at c"]
}

const map_writers = """
  lib.store(...)
  \tlib/l.go:5
  lib.put(...)
  \tlib/l.go:6
  lib.add(...)
  \tlib/l.go:7
  lib.Set(...)
  \tlib/l.go:8
  """

const fatal_heading = "fatal error: concurrent map writes\n\ngoroutine 7 [running]:\n"
const fatal_call = "(\{0x4afa70?, 0x0?})\n\truntime/panic.go:1181 +0x18\n"

test "the frame where a Go fatal error arose is shown" {
  head = "{fatal_heading}internal/runtime/maps.fatal{fatal_call}"
  condensed = condense("{head}{map_writers}", go, ["main."])
  expect condensed.text == "{head}lib.store(...)\n\tlib/l.go:5\n... 3 library frames"
  expect condensed.signature == "42b67f81e0b94cc3d3947a9f304dd96b"
  expect condensed.group_key == "cceff6d774b44578654588670055fb56"
}

test "the frame where a Go panic arose is shown below the runtime's own frames" {
  head = fatal_heading
    + "panic(\{0x496cc0?, 0x54fe40?})\n\truntime/panic.go:879 +0x16f\n"
    + "runtime.mapassign_fast64(0x1?, 0x2?, 0x3?)\n"
    + "\tinternal/runtime/maps/runtime_fast64.go:198 +0x359\n"

  expect condense("{head}{map_writers}", go, ["main."]).text
    == "{head}lib.store(...)\n\tlib/l.go:5\n... 3 library frames"
}

test "no error arose in a Go frame that only waits in the runtime" {
  head = "{fatal_heading}runtime.gopark{fatal_call}"
  expect condense("{head}{map_writers}", go, ["main."]).text == "{head}... 4 library frames"
}

// Errors that list no frames

test "an error that lists no frames arose at the depth that it omits" {
  wrappers: List<Str> = ["E", "at a", "at b", "at c", "F", "at d", "at e", "at f", "2 more", "G"]
  order = each(Order.all)
  expect buried_lines(wrappers + ["2 more"], order) == ["at b"]
  expect buried_lines(wrappers + ["4 more"], order) == ["at e"]
  expect buried_lines(wrappers + [each("0 more", "6 more", "99999999999999999999 more")], order)
    .is_empty()
}

test "the frame where a Java cause arose is shown, even if only its wrapper lists it" {
  short = condense(java_frameless_trace.utf8_lossy(), java, ["W.main"], 2).text
  expect short.contains("\tat W.read(W.java:2)\n\t... 2 library frames\n")
}
