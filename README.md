# condenser
A Stet package that shortens stack traces. It folds recursion, long runs of library frames and tails
that an error shares with its cause, and keeps your own code in view. It also gives each trace a
signature that ignores line numbers, for grouping reports of the same crash.

Add it with `stet add DIR local/condenser`, where DIR is this folder.

```stet
import io
import local/condenser

fn main() {
  trace = io.read_stdin().utf8_lossy()
  short = condenser.condense(trace, condenser.java, own: ["com.acme."])
  Console.print(short.text)
  if short.signature is some(signature) { Console.print(signature) }
}
```

The 1,024 frames of a stack overflow come back as:

```
Exception in thread "main" java.lang.StackOverflowError
	at com.acme.Shop.b(Shop.java:10)
	at com.acme.Shop.a(Shop.java:9)
	... 1022 frames repeating the 2 above
```

To try it on a trace, build the demo:

    stet build demo/main.stet -o tmp/demo
    tmp/demo java com.acme. < fixtures/java.txt

## What you get
`condense(trace, format, own, min_library_run = 3)` accepts any text. A million frames take a second
or two, and about 300 MB.

| Field | What it holds |
|-|-|
| `text` | The short trace. Every line but a fold's is as you passed it in. |
| `pieces` | The same in parts, each with its `text`, its `frame_count()` and its `kind`: `:message`, `:frame` or `:fold(fold)`. |
| `frame_count` | How many frames were found. If it's 0, check the format. |
| `signature` | 32 hexadecimal digits, or none if no frame was found. It depends on the errors' types and the frames' functions and files, and not on `own`. |

| A fold's line | `fold.reason` | What it hides |
|-|-|-|
| `... 12 library frames` | `:library` | At least `min_library_run` frames that aren't yours. |
| `... 998 frames repeating the 2 above` | `:cycle(2)` | A cycle's further rounds. The 2 counts folded frames too. |
| `... 640 frames repeating ones above` | `:recursion` | Recursion in no fixed order, as in a tree. |
| `... 7 frames shared with the trace below` | `:shared` | Outermost frames that the error's cause also has. |

## Your own code
A frame is yours if its function or its file starts with one of the prefixes in `own`. So is
one whose file has a prefix right after ` (`, since that's where Node's path ends up when a
function's name has parentheses.

| Format | A typical prefix | Leave out of the prefix |
|-|-|-|
| `condenser.java` | `com.acme.` | A loader or a module, such as `app//` |
| `condenser.python` | `/srv/shop/src/` | |
| `condenser.node` | `/srv/shop/src/` | `file://`, `async` and `new` |
| `condenser.go` | `main.` or `acme.com/shop` | `created by` |

## Describing another format
```stet
const gdb = condenser.Format([
  "#<number> [ ][0x<text> in ]<function> (<text>) at <file>:<line>",
  "#<number> [ ][0x<text> in ]<function> (<text>) from <file>",
])
```

Each line is matched whole, apart from spaces, tabs and `|` at its start and white space at its end.
The first pattern that matches makes it a frame. Any other line is a message, and is kept, so make
patterns narrow: a line of a message that matches one counts as a frame.

| In a pattern | It matches |
|-|-|
| `<function>`, `<file>` | As little text as lets the rest match, but some. A frame's pattern needs one of these. |
| `<line>`, `<column>` | Digits. They tell frames apart, but stay out of the signature. |
| `<text>` | Any text or none, which is ignored. |
| `<number>` | Digits that are ignored, such as a frame's position. |
| `<arguments>` | All the text up to the next parenthesis, which is ignored. |
| `<error>` | An error's type, such as `java.io.IOException`. It's for `errors`. |
| `[…]` | An optional part. |
| `\[`, `\]`, `\<`, `\\` | That character. Write such a pattern in backticks. |
| A line break | The frame's next line, as in Go. |

`Format` fails with a `BadPattern` that says what's wrong. A line of a pattern may have up to 256
holes, optional parts and stretches of text. `Format` also takes:
- `order: :innermost_last`, if the frame where an error arose is printed last, as in Python.
- `has_source_lines: true`, if lines that are indented further than a frame belong to it.
- `errors: ["<error>: <text>"]`, to put each error's type in the signature.

## What's proved
For every trace, format and list of prefixes, of the `pieces` that `condense` returns:
- The frames shown and the folded counts add up to the number of frames that were found.
- Every message, and the frame where each error arose, is there word for word and in its place.
- A frame of yours is hidden only if one with the same function, file, line and column is shown.

The rest is only tested: telling frames from messages (with real traces from all four runtimes),
what gets folded, each fold's reason and wording, joining the pieces into `text`, and the signature.
Generated traces are checked by reading the short text back against the original.

`condense` and `Format` are also proved never to panic, and always to end.
