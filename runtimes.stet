// The formats of some common runtimes.
//
// The patterns are narrow on purpose. A frame that they miss is kept like a message, but a message
// that they took for a frame could be folded away.

import ./format { Format }

// A class loader and a module may come before the class, and Logback adds the jar at the end. The
// name of a lambda or of any other hidden class has an address in it.
const java_start = "at [<longest_text>/]<function>"
const java_end = `[ [~]\[<text>\]]`

const java_positions: [Str] = [
  "<file>:<line>",
  "Native Method",
  "Unknown Source",
  "<file>.java",
  "<file>.kt",
  `\<generated>`,
]

fn java_frames() -> List<Text> {
  var frames: List<Text> = ["{java_start}$$Lambda<detail>(Unknown Source){java_end}"]
  for position in java_positions {
    frames.push("{java_start}/0x0000<detail>({position}){java_end}")
    frames.push("{java_start}({position}){java_end}")
  }

  frames
}

pub const java = Format(
  java_frames().map(frame => frame[..]),
  errors: [`[Exception in thread "<text>" ][Caused by: ][Suppressed: ]<error>[:<text>]`],
  messages: ["at <text> <text> (<arguments>)"],  // Words and a remark, as in "at byte 9 (2:5)".
  omissions: ["... <count> more", "... <count> common frames omitted"],
  overflows: ["java.lang.StackOverflowError"],
)

pub const python = Format(
  [`File "<file>", line <line>[, in <function>]`],
  order: :innermost_last,
  has_source_lines: true,
  errors: ["<error>[:<text>]"],
  overflows: ["RecursionError"],
)

// The last frame is followed by a brace if the error has properties, or a comma if it's in a list.
const node_start = "at [async ][new ]"
const node_end = `[ {][,]`

const node_error = `[\[cause\]: ]<error>[ \[<text>\]]`

pub const node = Format(
  [
    node_start
      + "<function> (eval at <detail> ([file://]<file>:<number>:<number>)<detail>:<line>:<column>)"
      + node_end,
    node_start + "<function> ([file://]<file>:<line>:<column>)" + node_end,
    node_start + `<function> (\<anonymous>)` + node_end,
    node_start + "<function> (index <number>)" + node_end,
    node_start + "[file://]<file>:<line>:<column>" + node_end,
  ],
  errors: [node_error + "[: <text>]"],
  // A time of day looks like a file, a line and a column.
  messages: [
    "at [<text> ][(][<number>-<number>-<number>T]<number>:<number>:<number>[)]" + node_end,
  ],
  overflows: ["Maximum call stack size exceeded"],
  // The message is empty or begins with a line break. But a log's "Stack:" looks the same.
  possible_errors: [node_error + ":"],
)

const go_position = "\n<file>:<line>[ +0x<text>][ fp=<text>][ pc=<text>]"

pub const go = Format(
  [
    "<function>(<arguments>)" + go_position,
    "created by <function>[ in goroutine <number>]" + go_position,
  ],
  // Words and a remark, and then a line that ends in a time or a port. The few functions with a
  // space in their name are the compiler's, and their position is followed by an offset.
  messages: ["<text> <text>(<arguments>)\n<text>:<number>"],
  raisers: [
    "panic",
    "runtime.gopanic",
    "runtime.panic<text>",
    "runtime.goPanic<text>",
    "runtime.sigpanic",
  ],
  headings: ["goroutine <nonzero><text>"],  // Goroutine 0 is the runtime's own stack.
  overflows: ["fatal error: stack overflow"],
  fatals: ["runtime.fatal", "runtime.throw", "internal/runtime/maps.fatal"],
  runtime_prefixes: ["runtime.", "internal/runtime/"],
)
