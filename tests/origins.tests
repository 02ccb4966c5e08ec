// Makes up errors, prints them as Go and Java would, and looks for the frame where each one arose.

import condenser { Condensed, condense }
import ./model { Few, Line, Stretch, lines_of }

// Says whether the frame at this position among all the frames is shown.
fn shows_frame(condensed: Condensed, position: Int) -> Bool {
  var count = 0
  for piece in condensed.pieces {
    count += piece.frame_count()
    if count > position { return piece.kind == :frame }
  }

  false
}

const ways_to_panic: [[Str]] = [
  ["panic"],
  ["runtime.gopanic"],
  ["panic", "runtime.goPanicIndex"],
  ["panic", "runtime.panicmem", "runtime.sigpanic"],
  ["panic", "runtime.closechan"],
  ["runtime.throw", "runtime.mapassign_faststr"],
  ["runtime.fatal", "internal/runtime/maps.(*Map).Delete", "runtime.mapdelete"],
  ["internal/runtime/maps.fatal"],
]

// Each panic's handler is above it, and may have panicked too.
test "every Go frame that panicked is shown" (stretches: List<Stretch>, run: Few) {
  raisers = each(ways_to_panic)
  var functions: List<Text> = ["net/http.serve.func1"], origins = List<Int>()
  for line in lines_of(stretches) {
    if line == :message {
      functions += raisers.map(name => "{name}")
      origins.push(functions.size)
      functions.push("lib.library_a")
    } else {
      functions.push("{if model.is_own(line) { "main" } else { "lib" }}.{line}")
    }
  }

  // Two goroutines that crash alike share all their frames.
  goroutine = functions.map(name => "{name}(0x1)\n\t/a.go:5 +0x1d\n").join("")
  condensed =
    condense("goroutine 7 [running]:\n{goroutine}".repeat(2), condenser.go, ["main."], run)
  expect origins.all(
    at => shows_frame(condensed, at) and shows_frame(condensed, functions.size + at)
  )
}

// A panic's caller is an origin, and so is the first frame outside the
// runtime that's further out than a panic or a fatal error.
table GoLine | function: Str                      | panics: Bool | is_fatal: Bool | is_runtime: Bool {
  message    | ""                                 | false        | false          | false
  panic      | "panic"                            | true         | false          | false
  helper     | "runtime.goPanicIndex"             | true         | false          | true
  signal     | "runtime.sigpanic"                 | true         | false          | true
  fatal      | "runtime.fatal"                    | false        | true           | true
  throw      | "runtime.throw"                    | false        | true           | true
  map_fatal  | "internal/runtime/maps.fatal"      | false        | true           | true
  runtime    | "runtime.fatalthrow"               | false        | false          | true
  map        | "internal/runtime/maps.(*Map).Put" | false        | false          | true
  debug      | "runtime/debug.Stack"              | false        | false          | false
  mutex      | "internal/sync.fatal"              | false        | false          | false
  library    | "lib.org/runtime.throw"            | false        | false          | false
}

fn is_go_origin(lines: [GoLine], at: Int) -> Bool {
  if at == 0 or lines[at - 1] == :message { return true }
  if lines[at - 1].panics and not lines[at].panics { return true }
  not lines[at].is_runtime and any start in 0..at {
    (lines[start].panics or lines[start].is_fatal)
      and lines[start + 1..at].all(line => line.is_runtime)
  }
}

// No frame repeats or is the user's, so all but the origins are folded.
fn check_go_origins(lines: [GoLine]) {
  var trace = "", origins = List<Text>()
  for at, line in lines {
    text = if line == :message {
      "...5 frames elided...\n"
    } else {
      "{line.function}()\n\ta.go:{at}\n"
    }

    trace += text
    if line != :message and is_go_origin(lines, at) { origins.push(text) }
  }

  shown = condense(trace, condenser.go, [], 1).pieces.filter(piece => piece.kind == :frame)
  expect shown.map(piece => "{piece.text}") == origins
}

test "just the Go frames where an error arose are shown" (lines: List<GoLine>) {
  check_go_origins(lines)
}

test "so it is in every Go trace of four lines" {
  check_go_origins([each(GoLine.all), each(GoLine.all), each(GoLine.all), each(GoLine.all)])
}

type UpToFour = Int where 0 <= it <= 4

// An error has some frames of its own, and then all but the innermost few of its wrapper's.
data Inner { is_suppressed: Bool, added: UpToFour, dropped: UpToFour }

test "every Java frame where an error arose is shown" (inners: List<Inner>, run: Few) {
  omitted = each("more", "common frames omitted")
  var wrapper = List.filled_by(8, at => "at lib.A.m{at}(A.java:1)\n")
  var trace = "Outer\n" + wrapper.map(frame => "\t{frame}").join("")
  var origins = [wrapper[0]] + List<Text>()
  for index, inner in inners {
    added = List.filled_by(inner.added, at => "at lib.B{index}.m{at}(B.java:1)\n")
    common = wrapper[min(inner.dropped, wrapper.size - 1)..]
    margin = if inner.is_suppressed { "\t\t" } else { "\t" }
    trace += if inner.is_suppressed { "\tSuppressed: Inner\n" } else { "Caused by: Inner\n" }
    trace += added.map(frame => "{margin}{frame}").join("")
      + "{margin}... {common.size} {omitted}\n"
    frames = added + common
    origins.push(frames[0])
    if not inner.is_suppressed { wrapper = frames }
  }

  short = condense(trace, condenser.java, [], run).text
  expect origins.all(frame => short.contains(frame))
}
