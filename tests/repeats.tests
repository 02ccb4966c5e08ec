// Checks which frames repeat each other, and which differences tell them apart.

import condenser { Format, condense }

// Each # is a digit that says which code ran. Loaders, arguments and offsets don't, so have none.
const frames_of_code: [(Format, Str)] = [
  (condenser.java, "at a#.B#.c#(B#.java:#)"),
  (condenser.java, "at a#.B#.c#(Native Method)"),
  (condenser.java, "at a#.B#.c#(Unknown Source)"),
  (condenser.java, "at a#.B#.c#(B#.kt)"),
  (condenser.java, "at a#.B#$$Lambda$#/0x#.run#(Unknown Source)"),
  (condenser.java, "at a#.B#$$Lambda/0x#.run#(Unknown Source)"),
  (condenser.java, "at a#.B#/0x0000#.c#(B#.java:#)"),
  (condenser.python, `File "/a#.py", line #, in f#`),
  (condenser.node, "at f# (/a#.js:#:#)"),
  (condenser.node, "at /a#.js:#:#"),
  (condenser.node, "at f# (eval at g# (/a#.js:#:#), <anonymous>:#:#)"),
  (condenser.node, "at f# (eval at g# (eval at h# (/a#.js:#:#)), <anonymous>:#:#)"),
  (condenser.go, "a#.f#(...)\n\t/a#.go:#"),
]

test "frames that differ anywhere in the code that they name aren't repeats, and others are" {
  (format, frame) = each(frames_of_code)
  at = each(0..frame.size)
  if frame[at] != '#' { return }

  changed = [2, 3, 4].map(digit => "{frame[..at]}{digit}{frame[at + 1..]}\n".replace("#", "1"))
  expect condense(changed.join(""), format, [""]).pieces.map(piece => piece.kind)
    == [:frame, :frame, :frame]
  expect condense(changed[0].repeat(3), format, [""]).pieces.size == 2
}

const detail_texts: [Str] = ["", " a", " b", " a b"]

type DetailText = Int where 0 <= it < detail_texts.size

// What two frames have on one of their lines.
data Details { one: DetailText, other: DetailText }

type DetailLines = List<Details> where it.size <= 4

// The number and the margin differ from frame to frame, and are ignored.
fn frame_with(details: [DetailText], number: Int) -> Text {
  margin = " ".repeat(number)
  "at f\n" + details.map(detail => "{margin}#{number}{detail_texts[detail]}\n").join("")
}

test "frames are repeats just if their details are the same on every line" (lines: DetailLines) {
  format = Format(["at <function>" + "\n#<number>[ <detail>]".repeat(lines.size)])
  one = lines.map(line => line.one)
  other = each(lines.map(line => line.other), one.reversed(), one)
  trace = frame_with(one, 1) + frame_with(other, 2) + frame_with(other, 3)
  expect condense(trace, format, ["f"]).pieces.map(piece => piece.frame_count())
    == if one == other { [1, 2] } else { [1, 1, 1] }
}

const two_details = Format(["<function> <detail>\n<file>:<line> <detail>"])

test "frames that differ in the detail on their first line don't repeat each other" {
  trace = "boom\nf int\nx.c:1 app\nf long\nx.c:1 app\nf char\nx.c:1 app"
  condensed = condense(trace, two_details, ["f"])
  expect condensed.text == trace
  expect condensed.signature == "601c99acf496fcd10f7d41e7bdb51bda"
  expect condensed.group_key == "277c5e166e904449744e960b5beef89c"

  same = trace.replace("long", "int").replace("char", "int")
  expect condense(same, two_details, ["f"]).text
    == "boom\nf int\nx.c:1 app\n... 2 frames repeating the 1 above"
}

test "calls from different columns of a line don't repeat each other" {
  trace = "Error\nat f (/a.js:1:1)\nat f (/a.js:1:2)\nat f (/a.js:1:3)\nat f (/a.js:1:4)\n"
  expect condense(trace, condenser.node, ["/a.js"]).text == trace
}

// Node 22 printed these, for functions that `new Function` made on lines 1, 2 and 3.
test "functions that were made in different places don't repeat each other" {
  evals =
    [3, 2, 1].map(line => "at eval (eval at <anonymous> (/srv/a.js:{line}:14), <anonymous>:3:8)")
  trace = "Error\n{evals.join("\n")}"
  expect condense(trace, condenser.node, ["/srv/"]).text == trace
}

test "different lambdas of a class don't repeat each other" {
  lambdas = [30, 31, 32].map(id => "at a.B$$Lambda${id}/0x00007fc17c0{id}a08.run(Unknown Source)")
  trace = "Error\n{lambdas.join("\n")}"
  expect condense(trace, condenser.java, ["a."]).text == trace
}
