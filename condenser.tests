const downward = Format(["at <function>[:<line>][ in <file>]"])
const upward = Format(["at <function>[:<line>][ in <file>]"], order: :innermost_last)

// Writes a trace in shorthand. A word in capitals is a message, and any other is a frame.
fn trace_of(words: Str) -> Text {
  words.words().map(word => if word[0] is 'A'..='Z' { "{word}\n" } else { "at {word}\n" }).join("")
}

// Condenses a trace in shorthand, with its folds in brackets. The user's frames begin with "my".
fn short(words: Str, format: Format = downward, min_library_run: RunLength = 3) -> Text {
  lines = condense(trace_of(words), format, ["my"], min_library_run).text
  lines.lines()
    .map(line => {
      if line.strip_prefix("... ") is some(fold) { "[{fold}]" } else { "{line.trim_prefix("at ")}" }
    })
    .join(" ")
}

test "a long run of library frames is folded, and a short one isn't" {
  expect short("E my1 a b c my2 d e my3") == "E my1 [3 library frames] my2 d e my3"
  expect short("E my1 a my2", min_library_run: 1) == "E my1 [1 library frame] my2"
  expect short("E my1 a b c", min_library_run: 4) == "E my1 a b c"
}

test "the frame where each error arose is kept, even in a library" {
  expect short("E a b c d F e f g h") == "E a [3 library frames] F e [3 library frames]"
  expect short("a b c d E e f g h F", upward) == "[3 library frames] d E [3 library frames] h F"
}

test "a prefix matches the start of a function or of a file" {
  trace = "at a\nat b in src/b\nat shop.c in c\nat d in lib/src/d\nat workshop.e\n"
  expect condense(trace, downward, ["src/", "shop."], 1).text
    == "at a\nat b in src/b\nat shop.c in c\n... 2 library frames\n"
}

test "a fold has the margin and the line end of what it hides" {
  expect condense("E\r\n\tat a\r\n\tat b\r\n\tat c\r\n\tat d\r\n", downward, []).text
    == "E\r\n\tat a\r\n\t... 3 library frames\r\n"

  expect condense("at a\nat b\nat c\nat d", downward, []).text == "at a\n... 3 library frames"
}

test "the pieces say what each line is" {
  condensed = condense(trace_of("E a b c d"), downward, [])
  expect condensed.frame_count == 4
  expect condensed.pieces.map(piece => piece.kind)
    == [:message, :frame, :fold(Fold { reason: :library, count: 3 })]

  expect condensed.pieces.map(piece => piece.frame_count()) == [0, 1, 3]
}

test "text without frames comes back as it was" {
  text = each("", "\n", "no frames\r\n\n  here")
  condensed = condense(text, downward, [])
  expect condensed.text == text and condensed.frame_count == 0
}
