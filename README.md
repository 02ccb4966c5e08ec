# condenser
A crash report can list thousands of frames when only a dozen matter. This Stet package shortens
such a stack trace. It folds recursion, long runs of library frames and the tail that an error
shares with its cause, and it keeps your own code in view. It also gives each trace a signature and
a group key, so that you can group reports of the same crash.

It reads traces from Java, Python, Node and Go, and you can describe other formats yourself.

## Shortening a trace
Add the package with `stet add DIR local/condenser`, where DIR is this folder. Then call `condense`
with a trace, its format and the prefixes of your own code:

```stet
import local/condenser

const trace = """
  java.lang.IllegalStateException: no price
      at com.acme.Shop.price(Shop.java:4)
      at com.acme.Shop.total(Shop.java:9)
      at com.acme.Shop.total(Shop.java:9)
      at com.acme.Shop.total(Shop.java:9)
      at org.web.Router.route(Router.java:51)
      at org.web.Filter.apply(Filter.java:18)
      at org.web.Server.run(Server.java:70)
      at com.acme.Shop.main(Shop.java:13)
  """

fn main() {
  short = condenser.condense(trace, condenser.java, own: ["com.acme."])
  Console.print(short.text)
  if short.group_key is some(key) { Console.print("group key {key}") }
}
```

That program prints:

```text
java.lang.IllegalStateException: no price
    at com.acme.Shop.price(Shop.java:4)
    at com.acme.Shop.total(Shop.java:9)
    ... 2 frames repeating the 1 above
    ... 3 library frames
    at com.acme.Shop.main(Shop.java:13)
group key 65b434b1d43bcfa66768de05f30698f6
```

To try a trace from a file, build the demo in this folder. It prints the short trace, and writes the
signature and the key to standard error.

    stet build demo/main.stet -o tmp/demo
    tmp/demo java com.acme. < fixtures/java.txt

## What you get
The full call is `condense(trace, format, own, min_library_run = 3, library_folders = [])`. It
accepts any text, and returns these fields:

| Field | What it holds |
|-|-|
| `text` | The short trace. Every line but a fold's is as you passed it in. |
| `pieces` | The same in parts, each with its `text`, its `frame_count()` and its `kind`: `:message`, `:frame` or `:fold(fold)`. |
| `frame_count` | How many frames were found. If it's 0, check the format. |
| `signature` | 32 hexadecimal digits, or none if no frame was found. It depends on the errors' types and the frames' functions and files, and not on `own` or `library_folders`. |
| `group_key` | 32 hexadecimal digits, or none if no frame counts. It's made from the next two and nothing else. |
| `types` | The types of error that count, sorted by bytes, with no repeats. |
| `places` | The places that count, each a `function` and a `file`, sorted by bytes in that order, with no repeats. |

There are four kinds of fold:

| A fold's line | `fold.reason` | What it hides |
|-|-|-|
| `... 12 library frames` | `:library` | At least `min_library_run` frames that aren't yours. |
| `... 998 frames repeating the 2 above` | `:cycle(2)` | A cycle's further rounds. The 2 counts folded frames too. |
| `... 640 frames repeating ones above` | `:recursion` | Recursion in no fixed order, as in a tree. |
| `... 7 frames shared with the trace below` | `:shared` | Outermost frames that the error's cause also has. |

Every line that isn't a frame is called a message, and is kept. The frame where each error arose is
shown too, even if it's a library's. In Go, that includes the caller of `panic`, and the first frame
outside the runtime after a panic or a fatal error.

## Your own code
A frame is yours if its function or its file starts with one of the prefixes in `own`.

| Format | A typical prefix | Leave out of the prefix |
|-|-|-|
| `condenser.java` | `com.acme.` | A loader or a module, such as `app//` |
| `condenser.python` | `/srv/shop/src/` | |
| `condenser.node` | `/srv/shop/src/` | `file://`, `async` and `new` |
| `condenser.go` | `main.` or `acme.com/shop` | `created by` |

Write a folder or a package as it's named, even if it has parentheses or the runtime prints it with
escapes. For example, `acme.com/shop.v2` matches Go's `acme.com/shop%2ev2.Pay`. For Node on Windows,
give both `C:\shop\` and `/C:/shop/`, since that's how an ES module's URL spells it.

The types of a function's parameters don't decide whose frame it is, so with the prefix `shop::`,
`lib::f(shop::Order)` is a library's.

### Installed dependencies
If your project keeps its dependencies in its own folder, name the folders that hold them:

```stet
short = condenser.condense(trace, condenser.node, ["/srv/shop/"], library_folders: ["node_modules"])
```

A file that the project keeps in such a folder, at any depth, is a dependency's. Its frames are
library frames, for folding and for the group key. So **giving names can change a key,** as changing
prefixes can. It never changes the signature or `frame_count`. The demo takes each name as
`--library-folder=NAME`, anywhere among the prefixes.

- A name matches the whole name of one folder, and case matters. Both `/` and `\` separate folders,
  so a name that has one matches nothing, and nor does an empty name. It doesn't match a file's own
  name, or a function's.
- Write it as the folder is named: `third party` also matches a URL's `third%20party`.
- Only folders that come after your prefix count, so a project in `/usr/lib/node_modules/shop/` is
  still yours. The longest prefix decides: add `/srv/shop/node_modules/@acme/` to keep those
  packages as your own.
- A function's prefix, such as `main.`, doesn't say where your project's folder is, so give that
  folder as a prefix too.

## Grouping reports
To group the reports of one bug, use `group_key`. The signature ignores line numbers, but it changes
with a release's folder, with library frames, and with where an overflow struck. Once a frame of
yours counts, the key stays the same when line numbers change, when your code moves to another
folder and your prefixes with it, and when library frames are renamed or more are put beside them.

To see why two keys differ, compare `types` and `places`, which are chosen by the rules below. If no
frame counts, there's no key, and both lists are empty.

- **Threads.** Nothing counts from the second heading on. In `go`, a heading is a message's line
  that starts with `goroutine ` and a number other than 0, after any margin. The other built-in
  formats have none.
- **Places.** Your own frames count, shown or folded. If none is yours, every frame counts. A place
  is the frame's function and file, as they're printed. Of the file, only what follows the last `/`
  or `\` is kept. In the function, the text after each `$`, up to the next `$` or `.` or the end, is
  dropped if it has a digit, so `Job.lambda$run$0` becomes `Job.lambda$run$`.
- **Overflows.** If a message's line contains the format's words for an overflow, only the places
  that two or more counted frames have are kept, unless there are none such. The words are
  `java.lang.StackOverflowError` in `java`, `RecursionError` in `python`,
  `Maximum call stack size exceeded` in `node`, and `fatal error: stack overflow` in `go`.
- **Types.** In each stretch of lines with no frame among them, every type whose name ends in
  `Error` or `Exception` counts. If there's none, and the stretch heads a run of frames, its topmost
  type with a letter from a to z counts, which passes over a log's `ERROR:`. It heads the run just
  below it, or the one just above where the innermost frame comes last. `go` names no types.

### If you store keys
A key stays the same from one release of this package to the next, apart from the traces below.
Earlier releases misread them, so they can now have new keys. Only the Node errors among them have
new signatures.
- A prefix matches a function only with its escapes undone, as `acme.com/shop.v2` does in Go. Those
  frames are now yours.
- In `node`, a message's line ends at the colon after a type, as in `TypeError:` or
  `[cause]: AggregateError [ECONNREFUSED]:`. It now names that type, so **the signature can be new
  too.**
- A prefix matches the type of a function's parameter, as `shop::` does in `lib::f(shop::Order)`, or
  that type's package has a library folder's name. The frame used to be taken for yours, or with
  library folders for a dependency's. The same goes for a relative path that's now taken for
  parameters, as "Limits" says.

## Describing another format
Give `Format` a pattern for each way that a frame is printed, and pass the result to `condense`.
This one reads gdb's traces:

```stet
const gdb = condenser.Format([
  "#<number> [ ][0x<text> in ]<function> (<text>) at <file>:<line>",
  "#<number> [ ][0x<text> in ]<function> (<text>) from <file>",
])
```

Each line is matched whole, apart from spaces, tabs and `|` at its start and white space at its end.
The first pattern that matches makes it a frame. Any other line is a message, and is kept, so make
patterns narrow: a line of a message that matches one counts as a frame, unless it matches one of
`messages` too. If a log puts a time or a name before each line, strip that first.

| In a pattern | It matches |
|-|-|
| `<function>`, `<file>` | As little text as lets the rest match, but some. A frame's pattern needs one of these. |
| `<line>`, `<column>` | Digits. They tell frames apart, but stay out of the signature. |
| `<detail>` | Any text or none. It tells frames apart, on any of their lines, but stays out of the signature. Two in a line also take in what's between them. |
| `<text>` | Any text or none, which is ignored. |
| `<longest_text>` | The same, but as much as lets the rest match, as in `[<longest_text>/]<function>`. |
| `<number>` | Digits that are ignored, such as a frame's position. |
| `<nonzero>` | The same, but not if they're all 0. |
| `<arguments>` | All the text up to the next parenthesis, which is ignored. |
| `<error>` | An error's type, such as `java.io.IOException`. It's for `errors` and `possible_errors`. |
| `<count>` | Digits that count frames. It's for `omissions`. |
| `[…]` | An optional part. |
| `\[`, `\]`, `\<`, `\\` | That character. Write such a pattern in backticks. |
| A line break | The frame's next line, as in Go. |

If any other hole is filled twice in a frame, only one of its texts is kept.

If a pattern has a mistake, `Format` fails with a `BadPattern` that says what's wrong. After the
frames' patterns, you can pass any of these, in this order:
- `order: :innermost_last` says that the frame where an error arose is printed last, as in Python.
- `has_source_lines: true` says that lines which are indented further than a frame belong to it.
- `errors: ["<error>: <text>"]` finds each error's type, for the signature and the group key.
- `messages: ["at <number>:<number>"]` matches lines that fit a frame's pattern but aren't frames.
- `raisers: ["panic"]` matches functions that raise an error for their caller, which is then shown.
- `omissions: ["... <count> more"]` matches lines that stand for frames which the error's wrapper
  lists. If they're all of the error's frames, the one where it arose is shown in the wrapper.
- `headings: ["Thread <number>"]` matches the line that begins each thread. The group key takes the
  first thread for the one that crashed.
- `overflows: ["too deep"]` gives words that say that the stack overflowed. These are plain text,
  not patterns, and any of them may be anywhere in a message's line.
- `possible_errors: ["<error>:"]` matches lines that name a type only if it ends in `Error` or
  `Exception`. They're tried after `errors`.
- `fatals: ["runtime.throw"]` and `runtime_prefixes: ["runtime."]` are for errors that a runtime
  raises deep in its own code. Going outward from a function in `fatals`, the next frame that has
  none of the prefixes is shown. If you give prefixes, the same goes for `raisers`. Both lists are
  plain text.

## Limits
Many of these remain because mending them would change signatures or keys that users have stored.
You're likeliest to meet these three:
- **`go mod vendor` needs your project's folder as a prefix.** With only `acme.com/` and the library
  folder `vendor`, a vendored `acme.com/orm.Get` stays yours. Add a prefix such as `/srv/shop/`.
- **Some Java frames with no line number are misread or missed.** `(Shop.java)` and `(Shop.kt)` are
  read as the file `Shop`, so the signature and the key differ from those with a line number.
  `(Shop.groovy)`, `(Shop.scala)` and a thread dump's `(java.base@17.0.15/Native Method)` are kept
  as messages, and aren't counted. Compile with line numbers, or describe a format of your own.
- **The signature can miss a cause's type.** In Java, that happens when the error above the cause
  lists no frames, and in Python, when an error in a chain or a group was never raised. Use the
  group key, which has every type that ends in `Error` or `Exception`.

### Time and memory
- A million frames take one to three seconds, and about 350 to 650 MB, depending on the frames. Any
  other line takes nearly as much memory as a frame, even a blank one.
- Many prefixes or library folders take longer. With 200 prefixes and one library folder, or one
  prefix and 100 folders, a million frames can take 10 to 15 seconds. Use a few broad prefixes.

### Reading a trace
- A message's line that looks just like a frame counts as one, such as Node's `at config.yaml:3:5`,
  a stack that's quoted in a message, or Go's `Dial()` above `host:80`. It can be folded, and if it
  ends the message, it's shown in place of the frame where the error arose.
- The frame where a Go error arose can be folded if the error is raised by way of a package outside
  the runtime, as it is for a misused mutex. A frame of your own is still shown.
- Python's `faulthandler` dumps have no frames in the format `python`. Describe them with the
  pattern `File "<file>", line <line> in <function>`.
- A line of a pattern may have up to 256 holes, optional parts and stretches of text.

### Whose a frame is
- A prefix that ends partway through a library folder's name makes that folder yours, as
  `/srv/shop/node` does to `node_modules`. End the prefix with a `/`.
- A library folder can be missed if the frame's `<detail>` mentions its file, as Lua's
  `in function </srv/shop/vendor/web.lua:10>` does. Match that part with `<text>` instead.
- With an empty prefix, an unpaired parenthesis in a path can hide a library folder. Give your
  project's folder as the prefix instead.
- `void shop::f(shop::Order)` starts with its return type, so the prefix `shop::` doesn't match it.
  Give its folder as a prefix too.
- A parameter's type is taken for a path if it comes right after ` (` and its first name has a `/`,
  or if a pattern reads the function's name as part of the file. So for `void f(int) /a.cc:1`, write
  `<function> /<file>:<line>`, and not `<function> <file>:<line>`.
- A relative path with parentheses in its first folder can be taken for parameters, if the
  function's name leaves a `(` or a `<` open, or is Node's `async` or `new`.
- The demo takes `--library-folder NAME`, with a space, for two prefixes. Write it with `=`.

### Types, signatures and keys
- Two bugs with the same types and places share a key, such as two in one function.
- Changing your prefixes or library folders can change which frames are yours, and so the key.
- Moving a project can change the key if a frame is yours only by its function, and its package is
  named for a library folder but isn't kept in one. With the name `vendor`, `acme.com/shop/vendor.G`
  in `shop/suppliers/` becomes a dependency's when the project moves to `/srv/vendor/`. Giving your
  project's folder as a prefix prevents that.
- An overflow's group can split if its cycle isn't listed twice, as in Node, which lists ten frames
  unless you raise `Error.stackTraceLimit`.
- An overflow's key can rest on a place that comes up twice outside its cycle, such as a decorator
  or an overload. That can join two bugs' groups, or split one.
- A Python error has no type if its class is local, as in `mk.<locals>.AError`, or if its name isn't
  ASCII. Such errors are told apart only by their frames.
- In Node, a line that ends at the colon, as when a message is empty, names a type only if the name
  ends in `Error` or `Exception`. So a log's `Stack:` names none, and nor does `NotFound:`.
- In Node, `cause: TypeError: y` has the type `cause`, and `Uncaught TypeError: x` has none. Nor has
  a line that starts with a byte order mark. Strip what comes before the type first.
- A Go panic has no key if a later line of its message begins like `goroutine 3 stuck`, since that
  counts as the first heading. Fall back on the signature. A whole stack that's quoted in the
  message counts as the thread that crashed.
- A frame of a Java hidden class, such as `a.Rule/0x00007f4fec000400.check`, loses its method's
  name, so crashes in two of its methods can share a signature and a key. Java prints those frames
  under `-XX:+ShowHiddenFrames`.

## What's proved
The proofs hold for every trace and format, and any prefixes and library folders. But they take
these answers from the code, and don't show that they're right:
- **How each line is read:** whether it's a frame or a message, and what it names. A message that's
  taken for a frame can be folded.
- **Which frames are yours,** and which are a dependency's. One of yours that's taken for a
  library's can be folded, and left out of the key.
- **Each frame's place.**

Those are only tested, and "Limits" has cases where they're wrong. Given them, this is proved:
- **Nothing is lost or moved.** Every line of the trace belongs to a frame or a message. Each of
  those is shown word for word and in order, or is a frame that's counted in the fold that replaces
  it. `text` is the pieces put together, and each starts a new line.
- **The counts add up.** The frames shown and the folded counts come to `frame_count`, which is the
  number of frames that were found. A fold's line begins with its count, after a margin and `...`.
- **Every message is shown,** and so is the frame where each error arose: the innermost of each run
  of frames, and any that was found by `raisers`, `fatals` or `omissions`. Finding those is only
  tested. A run is frames with no message between them.
- **A frame of yours is hidden only** if one with the same function, file, line, column and details
  is shown.
- **Each fold's `reason` is true.** A library fold has no frame of yours. Each frame of a cycle
  repeats the one that many frames further in, and each of a recursion repeats some frame further
  in, in the same run. A shared frame is part of a tail that the cause ends in too. The cause is
  taken to be the next run, even if that's another thread or more of the same error.
- **A shared tail of two frames or more is folded,** unless an error arose in one of those frames.
- **`min_library_run` library frames in a row are never all shown,** unless an error arose in one of
  them, or one comes up again further out in the same run.
- **The signature ignores line numbers.** Two traces have the same one if, line for line, they're
  read as the same functions, files and types of error. `own` and `min_library_run` don't change it,
  and it's none just when no frame was found.
- **Library folders never change the signature or `frame_count`.** They never make a frame yours.
  With no names, or only ones that are empty or have a `/` or `\`, they take no frame from you.
- **`types` and `places` are just what the group key's rules give,** sorted and with no repeats.
- **The group key is made from those two lists alone.** It's none, and they're empty, just when no
  frame comes before the second heading.
- **A deploy leaves the key alone,** once a frame of yours counts, provided that the messages are
  read alike, and that the same frames are yours and keep their places. Library frames may be
  renamed, and more may be put beside any frame. That new line numbers or a move to another folder
  leave your frames yours, with the same places, is only tested.
- **`condense` and `Format` never panic, and always end,** given enough memory, and stack for 256
  nested calls. So a program with `must not panic` and `must terminate` can call `condense`.

The claims are on `condense`, `entries_of`, `crashed_thread` and `is_dependency`, and in
proved.stet. promises.stet and group_rules.stet define their terms.

## What's only tested
- **Reading a trace** is tested on real traces from the four runtimes, also renumbered, and on
  generated ones in each format, whose short text and signature have to match exactly. Generated
  messages that resemble frames are put above real traces, and a Node error has to keep its type
  under generated wordings. The proofs don't show that a line number stays out of a file's name, or
  that a message isn't taken for a frame.
- **Which frames are yours** is tested on generated names, folders, Go modules, parameters and class
  loaders. The claims define it just as the code does, and take the code's answer for where the
  parameters end. Windows paths haven't been tried on Node.
- **Which frames are a dependency's** is tested on examples of each rule, and on generated names and
  folders. Generated crashes in each format have to fold and group as if their dependencies were
  outside the project, also after it moves into a folder with a library folder's name.
- **Finding an origin by `raisers`, `fatals` or `omissions`** is tested on generated Go panics, Go
  fatal errors and Java causes.
- **Folding recursion** is compared with a plain model on generated traces. That also checks that a
  cycle is the shortest one, and that nothing more is folded than NOTES.md says.
- **The rest of a fold's line** is checked on examples and generated traces. That covers its margin,
  the words after its count, and its line end.
- **What the key starts from** is each frame's place, and which lines are headings or tell of an
  overflow. Generated traces are compared with a plain model of the key's rules. Generated crashes
  in each format are also renumbered, moved to other folders and given other library frames.
- **The values of the signature and the key** are pinned for a real trace in each format, and
  examples check that different crashes get different ones.
- **Time** is tested by condensing traces of 300,000 frames, and by trying generated patterns on
  long lines that nearly match.

## Working on the package
NOTES.md has the rules that a change has to keep. `condense` is in condenser.stet, and these files
do its work:

| Job | Files |
|-|-|
| Describing a format | format.stet and pattern.stet, with the built-in ones in runtimes.stet |
| Reading a trace | layout.stet, with lines.stet, messages.stet and origins.stet |
| Deciding whose a frame is | ownership.stet |
| Finding a frame's true path | misreadings.stet, with parameters.stet and paths.stet |
| Folding | folding.stet and pieces.stet |
| Naming a crash | signature.stet, grouping.stet and places.stet |

Examples of a module's rules are in the .tests file beside it. tests/ checks the package from
outside, by subject, and has the slow models and shared helpers. test/ has scripts.

Check a change with `stet prove --thorough` and `stet test --thorough --scripts`. If you changed a
proof, run slow/add.sh too. It adds the package to a new program, which repeats some of the proofs.
