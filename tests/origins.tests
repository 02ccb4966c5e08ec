// Makes up errors, prints them as Go and Java would, and looks for the frame where each one arose.

import condenser { Condensed, condense }
import ./model { Few, Line, Stretch, lines_of }

// Says whether the frame at this position among all the frames is shown.
fn shows_frame(condensed: Condensed, position: Int) -> Bool {
  var count = 0
  for piece in condensed.pieces {
    count += piece.frame_count()
    if count > position { return piece.kind == :frame }
  }

  false
}

const ways_to_panic: [[Str]] = [
  ["panic"],
  ["runtime.gopanic"],
  ["panic", "runtime.goPanicIndex"],
  ["panic", "runtime.panicmem", "runtime.sigpanic"],
]

// Each panic's handler is above it, and may have panicked too.
test "every Go frame that panicked is shown" (stretches: List<Stretch>, run: Few) {
  raisers = each(ways_to_panic)
  var functions: List<Text> = ["net/http.serve.func1"], origins = List<Int>()
  for line in lines_of(stretches) {
    if line == :message {
      functions += raisers.map(name => "{name}")
      origins.push(functions.size)
      functions.push("lib.library_a")
    } else {
      functions.push("{if model.is_own(line) { "main" } else { "lib" }}.{line}")
    }
  }

  // Two goroutines that crash alike share all their frames.
  goroutine = functions.map(name => "{name}(0x1)\n\t/a.go:5 +0x1d\n").join("")
  condensed =
    condense("goroutine 7 [running]:\n{goroutine}".repeat(2), condenser.go, ["main."], run)
  expect origins.all(
    at => shows_frame(condensed, at) and shows_frame(condensed, functions.size + at)
  )
}

type UpToFour = Int where 0 <= it <= 4

// An error has some frames of its own, and then all but the innermost few of its wrapper's.
data Inner { is_suppressed: Bool, added: UpToFour, dropped: UpToFour }

test "every Java frame where an error arose is shown" (inners: List<Inner>, run: Few) {
  omitted = each("more", "common frames omitted")
  var wrapper = List.filled_by(8, at => "at lib.A.m{at}(A.java:1)\n")
  var trace = "Outer\n" + wrapper.map(frame => "\t{frame}").join("")
  var origins = [wrapper[0]] + List<Text>()
  for index, inner in inners {
    added = List.filled_by(inner.added, at => "at lib.B{index}.m{at}(B.java:1)\n")
    common = wrapper[min(inner.dropped, wrapper.size - 1)..]
    margin = if inner.is_suppressed { "\t\t" } else { "\t" }
    trace += if inner.is_suppressed { "\tSuppressed: Inner\n" } else { "Caused by: Inner\n" }
    trace += added.map(frame => "{margin}{frame}").join("")
      + "{margin}... {common.size} {omitted}\n"
    frames = added + common
    origins.push(frames[0])
    if not inner.is_suppressed { wrapper = frames }
  }

  short = condense(trace, condenser.java, [], run).text
  expect origins.all(frame => short.contains(frame))
}
