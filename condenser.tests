const downward = Format(["at <function>[:<line>][ in <file>]"])
const upward = Format(["at <function>[:<line>][ in <file>]"], order: :innermost_last)

// Writes a trace in shorthand. A word in capitals is a message, and any other is a frame.
fn trace_of(words: Str) -> Text {
  words.words().map(word => if word[0] is 'A'..='Z' { "{word}\n" } else { "at {word}\n" }).join("")
}

// Condenses a trace in shorthand, with its folds in brackets. The user's frames begin with "my".
fn short(words: Str, format: Format = downward, min_library_run: RunLength = 3) -> Text {
  lines = condense(trace_of(words), format, ["my"], min_library_run).text
  lines.lines()
    .map(line => {
      if line.strip_prefix("... ") is some(fold) { "[{fold}]" } else { "{line.trim_prefix("at ")}" }
    })
    .join(" ")
}

test "a long run of library frames is folded, and a short one isn't" {
  expect short("E my1 a b c my2 d e my3") == "E my1 [3 library frames] my2 d e my3"
  expect short("E my1 a my2", min_library_run: 1) == "E my1 [1 library frame] my2"
  expect short("E my1 a b c", min_library_run: 4) == "E my1 a b c"
}

test "the frame where each error arose is kept, even in a library" {
  expect short("E a b c d F e f g h") == "E a [3 library frames] F e [3 library frames]"
  expect short("a b c d E e f g h F", upward) == "[3 library frames] d E [3 library frames] h F"
}

test "a prefix matches the start of a function or of a file" {
  trace = "at a\nat b in src/b\nat shop.c in c\nat d in lib/src/d\nat workshop.e\n"
  expect condense(trace, downward, ["src/", "shop."], 1).text
    == "at a\nat b in src/b\nat shop.c in c\n... 2 library frames\n"
}

test "a fold has the margin and the line end of what it hides" {
  expect condense("E\r\n\tat a\r\n\tat b\r\n\tat c\r\n\tat d\r\n", downward, []).text
    == "E\r\n\tat a\r\n\t... 3 library frames\r\n"

  expect condense("at a\nat b\nat c\nat d", downward, []).text == "at a\n... 3 library frames"
}

test "a fold has its first frame's margin and its last one's line end, and hides Node's brace" {
  head = "Error\n  at f (/srv/a.js:1:1)\n"
  library = "  at a (/l.js:1:1)\n    at b (/l.js:2:1)\n      at c (/l.js:3:1) \{\r\n"
  expect condense("{head}{library}}", node, ["/srv/"]).text == "{head}  ... 3 library frames\r\n}"
}

test "the pieces say what each line is" {
  condensed = condense(trace_of("E a b c d"), downward, [])
  expect condensed.frame_count == 4
  expect condensed.pieces.map(piece => piece.kind)
    == [:message, :frame, :fold(Fold { reason: :library, count: 3 })]

  expect condensed.pieces.map(piece => piece.frame_count()) == [0, 1, 3]
}

test "text without frames comes back as it was" {
  text = each("", "\n", "no frames\r\n\n  here")
  condensed = condense(text, downward, [])
  expect condensed.text == text and condensed.frame_count == 0
}

test "a cycle is shown once" {
  expect short("E my1 my1 my1 my1 my2") == "E my1 [3 frames repeating the 1 above] my2"
  expect short("E my1 a my1 a my1 my2") == "E my1 a [3 frames repeating the 2 above] my2"
  expect short("my2 my1 a my1 a E", upward) == "my2 [2 frames repeating the 2 below] my1 a E"
}

test "a cycle is folded in README.md's format for gdb" {
  gdb = Format([
    "#<number> [ ][0x<text> in ]<function> (<text>) at <file>:<line>",
    "#<number> [ ][0x<text> in ]<function> (<text>) from <file>",
  ])

  lines: List<Str> = [
    "Program received signal SIGSEGV",
    "#0  0x00007f01 in strlen () from /lib/libc.so.6",
    "#1  0x00004011 in walk (n=1) at /srv/shop/a.c:5",
    "#2  0x00004011 in walk (n=2) at /srv/shop/a.c:5",
    "#3  0x00004011 in walk (n=3) at /srv/shop/a.c:5",
    "#4  main () at /srv/shop/a.c:9",
  ]

  condensed = condense(lines.join("\n"), gdb, ["/srv/shop/"])
  expect condensed.frame_count == 5
  expect condensed.text.lines() == lines[..3] + ["... 2 frames repeating the 1 above", lines[5]]
  expect condensed.places
    == [Place { function: "main", file: "a.c" }, Place { function: "walk", file: "a.c" }]
}

test "a cycle of any length is found" {
  length = each(2, 3, 50, 700)
  round = List.filled_by(length, at => "my{at}").join(" ")
  expect short("E {round} {round} {round} mymain")
    == "E {round} [{2 * length} frames repeating the {length} above] mymain"
}

test "a cycle may have repeats of its own" {
  expect short("E my1 my2 my1 my1 my2 my1 my1 my2 my1")
    == "E my1 my2 my1 [6 frames repeating the 3 above]"

  expect short("E " + "my1 {"my2 ".repeat(9)}".repeat(3))
    == "E my1 my2 [8 frames repeating the 1 above] [20 frames repeating the 10 above]"
}

test "recursion in no fixed order is folded" {
  expect short("E my:1 my:2 my:2 my:1 my:1 my:1 my:2 my:1 my:2 my:2 mymain")
    == "E my:1 my:2 [8 frames repeating ones above] mymain"
}

test "calls from different lines or files don't repeat each other" {
  words = "E my:1 my:2 my:3 my:4"
  expect short(words) == words
  trace = "at my in a\nat my in b\nat my in c\n"
  expect condense(trace, downward, ["my"]).text == trace
}

test "own frames that just come up again aren't recursion" {
  words = each("E my1 my1 my2", "E my1 my2 my3 my1 my2 my4")
  expect short(words) == words
}

test "library frames are folded inside a cycle's first round" {
  expect short("E " + "my1 a b c ".repeat(3))
    == "E my1 [3 library frames] [8 frames repeating the 4 above]"
}

test "deep recursion in a library shows what recursed, and shallow recursion doesn't" {
  expect short("E a b c d {"e f g ".repeat(5)} h i j my1")
    == "E a [3 library frames] e f g [12 frames repeating the 3 above] [3 library frames] my1"

  expect short("E a b c d {"e f g ".repeat(4)} h i j my1") == "E a [18 library frames] my1"
}

test "recursion isn't followed across a message" {
  expect short("E my1 my2 F my1 my2 my3") == "E my1 my2 F my1 my2 my3"
}

test "a tail that's shared with the cause is shown only there" {
  expect short("E my1 my2 my3 F my4 my5 my2 my3")
    == "E my1 [2 frames shared with the trace below] F my4 my5 my2 my3"

  expect short("my3 my2 my4 F my3 my2 my1 E", upward)
    == "my3 my2 my4 F [2 frames shared with the trace above] my1 E"
}

test "a chain's tail is shown at its root" {
  shared = "frames shared with the trace below"
  expect short("E my1 my8 my9 F G my2 my7 my8 my9 H my3 my7 my8 my9")
    == "E my1 [2 {shared}] F G my2 [3 {shared}] H my3 my7 my8 my9"
}

test "an error whose frames are all shared still shows where it arose" {
  expect short("E my1 my2 my3 F my0 my1 my2 my3")
    == "E my1 [2 frames shared with the trace below] F my0 my1 my2 my3"
}

test "only a tail of two frames or more is shared" {
  words = each("E my1 my2 F my3 my2", "E my1 my2 my3 my4 F my1 my2 my3 my5")
  expect short(words) == words
}

test "all the kinds of fold work together" {
  expect short("E my1 my1 my1 a b c my2 d e f F my3 my2 d e f")
    == "E my1 [2 frames repeating the 1 above] [3 library frames] "
      + "[4 frames shared with the trace below] F my3 my2 [3 library frames]"
}
