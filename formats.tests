// How the built-in formats read frames, and what becomes of a real trace in each.

import ./condenser
import ./tests/helpers { is_own }
import ./tests/real_traces {
  go_recovered_trace, go_trace, java_frameless_trace, java_trace, node_trace, python_group_trace,
  python_overflow_trace, python_trace,
}

// The number of frames, and then the folds' lines.
fn folds_of(trace: [u8], format: Format, own: Str) -> List<Text> {
  condensed = condenser.condense(trace.utf8_lossy(), format, [own])
  folds = condensed.pieces.filter(piece => piece.kind is :fold(_))
  ["{condensed.frame_count} frames"] + folds.map(piece => "{piece.text.trim_end()}")
}

fn error_types(trace: [u8], format: Format) -> List<Text> {
  text = trace.utf8_lossy()
  text.lines().filter_map(line => layout.error_type(format, line).map(name => "{name}"))
}

fn place_of(frame: Str, format: Format) -> Text? {
  entries = layout.entries_of(format, frame)
  site = try entries[0].site
  "{site.function}|{site.file}|{site.line}"
}

test "a Java trace with causes" {
  expect folds_of(java_trace, java, "com.acme.") == [
    "40 frames",
    "\t... 3 library frames",
    "\t... 8 library frames",
    "\t... 21 frames repeating the 10 above",
  ]

  expect error_types(java_trace, java) == [
    "java.lang.reflect.InvocationTargetException",
    "java.lang.IllegalStateException",
    "java.lang.NumberFormatException",
  ]
}

test "Python traces with a cause, a group and an overflow" {
  expect folds_of(python_trace, python, "/srv/shop/")
    == ["11 frames", "  ... 4 frames repeating the 2 below"]

  expect folds_of(python_group_trace, python, "/srv/shop/")
    == ["16 frames", "  |   ... 3 library frames", "    |   ... 4 frames repeating the 2 below"]

  expect folds_of(python_overflow_trace, python, "/srv/shop/")
    == ["4 frames", "  ... 2 frames repeating the 1 below"]

  expect error_types(python_trace, python) == ["json.decoder.JSONDecodeError", "RuntimeError"]
}

test "a Node trace with a cause" {
  expect folds_of(node_trace, node, "/srv/shop/") == ["17 frames", "      ... 7 library frames"]
  expect error_types(node_trace, node) == ["Error", "SyntaxError"]
}

test "a Go panic" {
  expect folds_of(go_trace, go, "main.")
    == ["12 frames", "... 4 frames repeating the 1 above", "... 3 library frames"]
}

test "what a runtime puts around a name doesn't hide it from a prefix" {
  expect place_of("at {each("app//", "shop@1.0/", "app/shop/")}a.B.c(B.java:3)", java)
    == "a.B.c|B.java|3"

  expect place_of("at a.B.c(B.java:3) {each("~[classes/:na]", "[shop-1.jar:1]")}", java)
    == "a.B.c|B.java|3"

  expect place_of("at a.B$$Lambda$14/0x0000000800c01.run(Unknown Source)", java) == "a.B||"
  expect place_of("at a.B.adds two items(B.kt:3)", java) == "a.B.adds two items|B.kt|3"
  expect place_of("at async Cart.add (file:///srv/a.mjs:3:9)", node) == "Cart.add|/srv/a.mjs|3"
  expect place_of("at async file:///srv/a.mjs:3:9", node) == "|/srv/a.mjs|3"
  expect place_of("at eval (eval at f (/a.js:2:45), <anonymous>:1:6)", node) == "eval|/a.js|1"
  expect place_of("main.(*T).f(\{0x1, 0x2})\n\tC:/a.go:5 +0x65", go) == "main.(*T).f|C:/a.go|5"
}

test "messages that resemble frames aren't taken for them" {
  jackson = ` at [Source: (String)"x"; line: 1, column: 2] (through reference chain: A["b"])`
  expect place_of(jackson, java) is none
  expect place_of("at least 3 items (got 2)", each(java, node)) is none
  expect place_of("panic: main.Code(5)\n\ngoroutine 1 [running]:", go) is none
}

test "the time on a log's line isn't an error's type" {
  crash = "java.io.IOException: gone\n\tat a.B.c(B.java:3)\n"
  expect condenser.condense("12:00:05 ERROR no stock\n{crash}", java, []).signature
    == condenser.condense(crash, java, []).signature
}

test "a Node frame is the user's even if its name has parentheses, or comes from a nested eval" {
  frame = each(
    "at adds (twice) (/srv/shop/a.js:10:26)",
    "at adds (twice) (file:///srv/shop/app (old)/a.mjs:10:26)",
    "at eval (eval at <anonymous> (eval at <anonymous> (/srv/shop/a.js:2:7)), <anonymous>:1:6)",
  )

  expect is_own(frame, node, ["/srv/shop/"])
  expect not is_own(frame, node, ["/srv/other/"])
}

// Users store signatures, so each way of printing a frame has to go on being read as it is today.
test "the rarer ways of printing a frame are read" {
  expect place_of("at a.B.c(Unknown Source)", java) == "a.B.c||"
  expect place_of("at a.B.c({each("B.java", "B.kt")})", java) == "a.B.c|B|"
  expect place_of("at a.B$$Proxy.c(<generated>)", java) == "a.B$$Proxy.c||"
  expect place_of(`File "/srv/a.py", line 3`, python) == "|/srv/a.py|3"
  expect place_of("at async Promise.all (index 2)", node) == "Promise.all||"
  expect place_of("at eval (eval at f (file:///a.mjs:2:45), <anonymous>:1:6)", node)
    == "eval|/a.mjs|1"
  expect place_of("at adds (twice) (/a.js:10:26)", node) == "adds|twice) (/a.js|10"
  expect place_of("created by main.run\n\t/a.go:9 +0x1a", go) == "main.run|/a.go|9"
  expect place_of("main.f()\n\t/a.go:4 {each("fp=0x1 sp=0x2 pc=0x3", "pc=0x3")}", go)
    == "main.f|/a.go|4"
  expect place_of("type:.eq.struct \{ x int }(0x1)\n\t<autogenerated>:1 +0x30", go)
    == "type:.eq.struct \{ x int }|<autogenerated>|1"
  expect place_of("at a.B.c (B.java:3)", java) == "a.B.c |B.java|3"
  expect place_of("at REPL1:1:5", node) == "|REPL1|1"
}

test "an error's type may have underscores" {
  expect layout.error_type(python, "_csv.Error: bad line") == "_csv.Error"
  expect layout.error_type(python, "my_shop.NoStock") == "my_shop.NoStock"
}

test "calls from different columns of a line don't repeat each other" {
  trace = "Error\nat f (/a.js:1:1)\nat f (/a.js:1:2)\nat f (/a.js:1:3)\nat f (/a.js:1:4)\n"
  expect condenser.condense(trace, node, ["/a.js"]).text == trace
}

// This is how Node 22 prints them.
test "a Node frame is the user's however its path is spelled" {
  (own, frame) = each(
    ("/srv/my shöp/", "at b (file:///srv/my%20sh%C3%B6p/a.mjs:2:14)"),
    ("/srv/my shöp/", "at file:///srv/my%20sh%C3%B6p/a.mjs:4:1"),
    ("/srv/app (old)/", "at adds (twice) (/srv/app (old)/a.js:1:32)"),
    ("/srv/", "at eval (eval at f (eval at g (a:1:1) (/srv/a.js:3:1)), <anonymous>:1:1)"),
    ("/srv/app (old)/", "at async (/srv/app (old)/a.js:2:20)"),
    (
      "/srv/app (old)/",
      "at eval (eval at f (eval at <anonymous> (/srv/app (old)/a.js:3:1)), <anonymous>:1:1)",
    ),
  )

  expect is_own(frame, node, [own])
}

// Node 22 printed these, for functions that `new Function` made on lines 1, 2 and 3.
test "functions that were made in different places don't repeat each other" {
  evals =
    [3, 2, 1].map(line => "at eval (eval at <anonymous> (/srv/a.js:{line}:14), <anonymous>:3:8)")
  trace = "Error\n{evals.join("\n")}"
  expect condenser.condense(trace, node, ["/srv/"]).text == trace
}

test "different lambdas of a class don't repeat each other" {
  lambdas = [30, 31, 32].map(id => "at a.B$$Lambda${id}/0x00007fc17c0{id}a08.run(Unknown Source)")
  trace = "Error\n{lambdas.join("\n")}"
  expect condenser.condense(trace, java, ["a."]).text == trace
}

// Java 17 printed these, for a class loader that's named after its jar, and for a hidden class.
test "a Java frame is the user's whatever is around its class's name" {
  frame = each(
    "at /opt/plugins/shop-1.2.jar//com.acme.Shop.b(Shop.java:4)",
    "at com.acme.Rule/0x00007f2d74000400.b(Rule.java:4)",
  )

  expect is_own(frame, java, ["com.acme."])
}

// Go 1.26 printed these, for lines of a log and for errors that were joined.
test "a Go program's messages aren't folded as frames" {
  logged = List.filled_by(8, at => "2027/01/07 22:10:13 payment refused (order {at})\n").join("")
  joined = List.filled_by(5, at => "replica {at} failed (timeout)\n\tno route to 10.0.0.{at}:5432")
  message = each("{logged}panic: refused", "panic: {joined.join("\n\t")}")
  trace = "{message}\n\ngoroutine 1 [running]:\nmain.main()\n\t/srv/main.go:15 +0x779\n"
  condensed = condenser.condense(trace, go, ["main."])
  expect condensed.text == trace and condensed.frame_count == 1
}

test "a time in a Node message doesn't pass for the frame where the error arose" {
  message = "Error: lock expired\n  at 2027-01-07 22:10:20\n"
  origin = "    at fail (/lib/db.js:1:24)\n"
  callers = "    at b (/lib/db.js:2:14)\n    at c (/lib/db.js:2:35)\n    at q (/lib/db.js:2:54)\n"
  expect condenser.condense("{message}{origin}{callers}", node, []).text
    == "{message}{origin}    ... 3 library frames\n"
}

test "the frame where a Go panic arose is shown below the handler that printed it" {
  short = condenser.condense(go_recovered_trace.utf8_lossy(), go, ["main."]).text
  expect short.contains("bytes.(*Buffer).Write(")
  expect folds_of(go_recovered_trace, go, "main.") == ["9 frames", "... 4 library frames"]
}

test "the frame where a Java cause arose is shown, even if only its wrapper lists it" {
  short = condenser.condense(java_frameless_trace.utf8_lossy(), java, ["W.main"], 2).text
  expect short.contains("\tat W.read(W.java:2)\n\t... 2 library frames\n")
}

test "a Node error has its type even if its message is empty or begins with a line break" {
  message = each(
    "TypeError: Invalid call to find",
    "TypeError:\nInvalid call to find",
    "TypeError: \nInvalid call to find",
    "TypeError: \nprice: missing",
    "Stack:\nTypeError: x",
  )

  condensed = condenser.condense("{message}\n    at f (/srv/a.js:1:1)", node, ["/srv/"])
  expect condensed.types == ["TypeError"]
  expect condensed.signature == "65e4304a6d06eabdb6b7e62462ea0966"
  expect condensed.group_key == "f6229c66a36783e217e7ca868b06cf24"
}

test "a Node error with a code has its type even if its message begins with a line break" {
  trace = "AggregateError [ECONNREFUSED]: \nInvalid call to find\n    at f (/srv/a.js:1:1)"
  expect condenser.condense(trace, node, ["/srv/"]).types == ["AggregateError"]
}

const map_writers = """
  lib.store(...)
  \tlib/l.go:5
  lib.put(...)
  \tlib/l.go:6
  lib.add(...)
  \tlib/l.go:7
  lib.Set(...)
  \tlib/l.go:8
  """

const fatal_heading = "fatal error: concurrent map writes\n\ngoroutine 7 [running]:\n"
const fatal_call = "(\{0x4afa70?, 0x0?})\n\truntime/panic.go:1181 +0x18\n"

test "the frame where a Go fatal error arose is shown" {
  head = "{fatal_heading}internal/runtime/maps.fatal{fatal_call}"
  condensed = condenser.condense("{head}{map_writers}", go, ["main."])
  expect condensed.text == "{head}lib.store(...)\n\tlib/l.go:5\n... 3 library frames"
  expect condensed.signature == "42b67f81e0b94cc3d3947a9f304dd96b"
  expect condensed.group_key == "cceff6d774b44578654588670055fb56"
}

test "the frame where a Go panic arose is shown below the runtime's own frames" {
  head = fatal_heading
    + "panic(\{0x496cc0?, 0x54fe40?})\n\truntime/panic.go:879 +0x16f\n"
    + "runtime.mapassign_fast64(0x1?, 0x2?, 0x3?)\n"
    + "\tinternal/runtime/maps/runtime_fast64.go:198 +0x359\n"

  expect condenser.condense("{head}{map_writers}", go, ["main."]).text
    == "{head}lib.store(...)\n\tlib/l.go:5\n... 3 library frames"
}

test "no error arose in a Go frame that only waits in the runtime" {
  head = "{fatal_heading}runtime.gopark{fatal_call}"
  expect condenser.condense("{head}{map_writers}", go, ["main."]).text
    == "{head}... 4 library frames"
}
