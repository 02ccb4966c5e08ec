// How the built-in formats read frames, and what becomes of a real trace in each.

import ./layout
import ./messages
import ./tests/helpers { folds_of }
import ./tests/real_traces {
  go_trace, java_trace, node_trace, python_group_trace, python_overflow_trace, python_trace,
}

fn error_types(trace: [u8], format: Format) -> List<Text> {
  text = trace.utf8_lossy()
  text.lines().filter_map(line => messages.error_type(format, line).map(name => "{name}"))
}

fn site_of(frame: Str, format: Format) -> Text? {
  entries = layout.entries_of(format, frame)
  site = try entries[0].site
  "{site.function}|{site.file}|{site.line}"
}

test "a Java trace with causes" {
  expect folds_of(java_trace, java, "com.acme.") == [
    "40 frames",
    "\t... 3 library frames",
    "\t... 8 library frames",
    "\t... 21 frames repeating the 10 above",
  ]

  expect error_types(java_trace, java) == [
    "java.lang.reflect.InvocationTargetException",
    "java.lang.IllegalStateException",
    "java.lang.NumberFormatException",
  ]
}

test "Python traces with a cause, a group and an overflow" {
  expect folds_of(python_trace, python, "/srv/shop/")
    == ["11 frames", "  ... 4 frames repeating the 2 below"]

  expect folds_of(python_group_trace, python, "/srv/shop/")
    == ["16 frames", "  |   ... 3 library frames", "    |   ... 4 frames repeating the 2 below"]

  expect folds_of(python_overflow_trace, python, "/srv/shop/")
    == ["4 frames", "  ... 2 frames repeating the 1 below"]

  expect error_types(python_trace, python) == ["json.decoder.JSONDecodeError", "RuntimeError"]
}

test "a Node trace with a cause" {
  expect folds_of(node_trace, node, "/srv/shop/") == ["17 frames", "      ... 7 library frames"]
  expect error_types(node_trace, node) == ["Error", "SyntaxError"]
}

test "a Go panic" {
  expect folds_of(go_trace, go, "main.")
    == ["12 frames", "... 4 frames repeating the 1 above", "... 3 library frames"]
}

test "what a runtime puts around a name doesn't hide it from a prefix" {
  expect site_of("at {each("app//", "shop@1.0/", "app/shop/")}a.B.c(B.java:3)", java)
    == "a.B.c|B.java|3"

  expect site_of("at a.B.c(B.java:3) {each("~[classes/:na]", "[shop-1.jar:1]")}", java)
    == "a.B.c|B.java|3"

  expect site_of("at a.B$$Lambda$14/0x0000000800c01.run(Unknown Source)", java) == "a.B||"
  expect site_of("at a.B.adds two items(B.kt:3)", java) == "a.B.adds two items|B.kt|3"
  expect site_of("at async Cart.add (file:///srv/a.mjs:3:9)", node) == "Cart.add|/srv/a.mjs|3"
  expect site_of("at async file:///srv/a.mjs:3:9", node) == "|/srv/a.mjs|3"
  expect site_of("at eval (eval at f (/a.js:2:45), <anonymous>:1:6)", node) == "eval|/a.js|1"
  expect site_of("main.(*T).f(\{0x1, 0x2})\n\tC:/a.go:5 +0x65", go) == "main.(*T).f|C:/a.go|5"
}

// Users store signatures, so each way of printing a frame has to go on being read as it is today.
test "the rarer ways of printing a frame are read" {
  expect site_of("at a.B.c(Unknown Source)", java) == "a.B.c||"
  expect site_of("at a.B.c({each("B.java", "B.kt")})", java) == "a.B.c|B|"
  expect site_of("at a.B$$Proxy.c(<generated>)", java) == "a.B$$Proxy.c||"
  expect site_of(`File "/srv/a.py", line 3`, python) == "|/srv/a.py|3"
  expect site_of("at async Promise.all (index 2)", node) == "Promise.all||"
  expect site_of("at eval (eval at f (file:///a.mjs:2:45), <anonymous>:1:6)", node)
    == "eval|/a.mjs|1"
  expect site_of("at adds (twice) (/a.js:10:26)", node) == "adds|twice) (/a.js|10"
  expect site_of("created by main.run\n\t/a.go:9 +0x1a", go) == "main.run|/a.go|9"
  expect site_of("main.f()\n\t/a.go:4 {each("fp=0x1 sp=0x2 pc=0x3", "pc=0x3")}", go)
    == "main.f|/a.go|4"
  expect site_of("type:.eq.struct \{ x int }(0x1)\n\t<autogenerated>:1 +0x30", go)
    == "type:.eq.struct \{ x int }|<autogenerated>|1"
  expect site_of("at a.B.c (B.java:3)", java) == "a.B.c |B.java|3"
  expect site_of("at REPL1:1:5", node) == "|REPL1|1"
}

test "messages that resemble frames aren't taken for them" {
  jackson = ` at [Source: (String)"x"; line: 1, column: 2] (through reference chain: A["b"])`
  expect site_of(jackson, java) is none
  expect site_of("at least 3 items (got 2)", each(java, node)) is none
  expect site_of("panic: main.Code(5)\n\ngoroutine 1 [running]:", go) is none
}

test "an error's type may have underscores" {
  expect messages.error_type(python, "_csv.Error: bad line") == "_csv.Error"
  expect messages.error_type(python, "my_shop.NoStock") == "my_shop.NoStock"
}
