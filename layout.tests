// Each entry's text, with a frame's function in front of it.
fn outline(format: Format, trace: Str) -> List<Text> {
  entries_of(format, trace).map(entry => match entry.site {
    some(site) => "{site.function}={entry.text}"
    none => "{entry.text}"
  })
}

test "a line is a frame if a pattern matches it, whatever its margin and line end" {
  expect outline(Format(["at <function>:<line>"]), "oops\n\tat f:1\r\n\n | at g:2 \nat home")
    == ["oops\n", "f=\tat f:1\r\n", "\n", "g= | at g:2 \n", "at home"]
}

test "the first pattern that matches is used" {
  format = Format(["at new <function>", "at <function>"])
  expect outline(format, "at new A\nat b") == ["A=at new A\n", "b=at b"]
}

test "a frame of several lines needs all of them" {
  format = Format(["<function>()\n  <file>:<line>"])
  expect outline(format, "bad()\nf()\n\ta.go:1\ng()") == ["bad()\n", "f=f()\n\ta.go:1\n", "g()"]
  expect entries_of(format, "f()\n\ta.go:1")[0].site
    == Site { function: "f", file: "a.go", line: "1", column: "", detail_for_paths: "" }
}

test "source lines belong to their frame only if the format has them" {
  trace = " in f\n  x = 1\n  ^\n in g\n oops\n"
  expect outline(Format(["in <function>"], has_source_lines: true), trace)
    == ["f= in f\n  x = 1\n  ^\n", "g= in g\n", " oops\n"]

  expect outline(Format(["in <function>"]), " in f\n  ^\n") == ["f= in f\n", "  ^\n"]
}

test "a frame is never taken for another's source line" {
  expect outline(Format(["in <function>"], has_source_lines: true), "in f\n   f()\n in g\n")
    == ["f=in f\n   f()\n", "g= in g\n"]
}

test "no frame begins where a pattern for messages matches" {
  format = Format(["at <function>"], messages: ["", "at noon", "at <text>\nwe left"])
  expect outline(format, "at noon\nat f\nat one\nwe left\nat g")
    == ["at noon\n", "f=at f\n", "at one\n", "we left\n", "g=at g"]
}

test "a line that a pattern for messages matches isn't a source line" {
  format = Format(["in <function>"], has_source_lines: true, messages: ["in time"])
  expect outline(format, "in f\n  f()\n  in time\n") == ["f=in f\n  f()\n", "  in time\n"]
}

test "the entries make up the trace" (trace: Text, has_source_lines: Bool) {
  format =
    Format(["<function>:<line>\n<file>", "<function> <text>"], has_source_lines: has_source_lines)
  expect entries_of(format, trace).map(entry => entry.text).join("") == trace
}
