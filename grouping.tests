import ./condenser { Format, Order, condense, go, java, node, python }
import ./tests/helpers { places_in }

const failed_job = """
  ERROR: job failed
  java.io.IOException: disk 7
      at java.io.File.open(File.java:1)
      at com.acme.Job.lambda$run$0(Job.java:12)
      at com.acme.Job$$Enhancer$$1a2b.run(<generated>)
  """

const failed_lookup = """
  ERROR:root:lookup failed
  Traceback (most recent call last):
    File "/srv/41/shop/views.py", line 9, in show
      return find(7)
    File "/usr/lib/orm/query.py", line 80, in find
      raise Missing(n)
  orm.Missing: 7
  done
  """

test "only the user's frames have places" {
  expect places_in(condense(failed_job, java, ["com.acme."]))
    == ["com.acme.Job$$Enhancer$$.run ", "com.acme.Job.lambda$run$ Job.java"]

  expect places_in(condense(failed_lookup, python, ["/srv/41/"])) == ["show views.py"]
}

test "every frame has a place if none is the user's" {
  expect places_in(condense(failed_job, java, [])) == [
    "com.acme.Job$$Enhancer$$.run ",
    "com.acme.Job.lambda$run$ Job.java",
    "java.io.File.open File.java",
  ]
}

test "places have no repeats, and are sorted by bytes, by function and then by file" {
  trace = "é:a\na b:a\na:z\nZ:z\na:/x/b\na:/y/z"
  expect places_in(condense(trace, Format(["<function>:<file>"]), []))
    == ["Z z", "a b", "a z", "a b a", "é a"]
}

test "a log's level isn't a type, and doesn't hide one" {
  expect condense(failed_job, java, each(["com.acme."][..], [])).types == ["java.io.IOException"]
  expect condense(failed_lookup, python, ["/srv/41/"]).types == ["orm.Missing"]
}

test "causes that list no frames have types too" {
  trace = """
    WARN: retrying
    com.acme.Refused: twice
        at com.acme.Job.run(Job.java:5)
    Caused by: java.net.SocketException: reset
        ... 1 more
    Caused by: java.io.EOFException
        ... 1 more
    """

  condensed = condense(trace, java, ["com.acme."])
  expect condensed.types == ["com.acme.Refused", "java.io.EOFException", "java.net.SocketException"]
  expect places_in(condensed) == ["com.acme.Job.run Job.java"]
}

// Each word is a line, and a dash is a frame.
fn types_among(words: Str, order: Order) -> Text {
  format = Format(["-<function>"], order, errors: ["<error>"])
  condense(words.replace("-", "-f").replace(" ", "\n"), format, []).types.join(" ")
}

test "every type that ends in Error or Exception counts once, and others beside it don't" {
  expect types_among("Oops bError Error - ErrorCode bError - AException Oops", each(Order.all))
    == "AException Error bError"
}

test "any other type counts only if it's the topmost with a lowercase letter, and heads a run" {
  words = "LOG Top Second - - LOG_2 Mid Other - WARN - LOG Last Done"
  expect types_among(words, :innermost_first) == "Mid Top"
  expect types_among(words, :innermost_last) == "Last Mid"
}

test "a trace without frames has no key, no types and no places" {
  condensed = condense("java.io.IOException: x", java, ["com.acme."])
  expect condensed.group_key is none and condensed.types.is_empty() and condensed.places.is_empty()
}

const aborted = """
  SIGABRT: abort

  goroutine 0 [idle]:
  runtime.futex()
      /go/src/runtime/sys.s:5 +0x21

  goroutine 7 [running]:
  main.pay(0x1)
      /ci/88/pay.go:14 +0x1d

  goroutine 1 [sleep]:
  main.main()
      /ci/88/main.go:6 +0x2a
  """

test "only the goroutine that crashed counts, even if another has the user's only frame" {
  condensed = condense(aborted, go, ["main."])
  expect condensed.types.is_empty() and places_in(condensed) == ["main.pay pay.go"]
  expect places_in(condense(aborted, go, ["main.main"]))
    == ["main.pay pay.go", "runtime.futex sys.s"]
}

test "a Go heading has any number but 0, and may have a margin" {
  (line, is_heading) = each(
    ("goroutine 10 gp=0xc000002380 m=nil [sleep]:", true),
    ("goroutine 2", true),
    ("goroutine 007 [sleep]:", true),
    ("  | goroutine 1 [sleep]:\r", true),
    ("goroutine 0 gp=0x5a1 m=1 [idle]:", false),
    ("goroutine 00 [idle]:", false),
    ("goroutine running on other thread; stack unavailable", false),
    ("[originating from goroutine 1]:", false),
  )

  condensed = condense(aborted.replace("goroutine 1 [sleep]:", line), go, ["main."])
  expect condensed.places.size == if is_heading { 1 } else { 2 }
}

test "no type counts from the second heading on, or heads the frames there" {
  format = Format(["at <function>"], errors: ["<error>:"], headings: ["Thread <number>"])
  trace = "Thread 0\nOops:\nat f\nLater:\nThread 1\nOtherError:\nat g"
  expect condense(trace, format, []).types == ["Oops"]

  frameless = condense(trace.replace("at f", "AnError:"), format, [])
  expect frameless.group_key is none and frameless.types.is_empty() and frameless.places.is_empty()
}

const too_deep = """
  RangeError: Maximum call stack size exceeded
      at note (/srv/a.js:1:1)
      at b (/srv/a.js:3:1)
      at a (/srv/a.js:2:1)
      at b (/srv/a.js:3:1)
      at a (/srv/a.js:2:1)
  """

test "an overflow keeps the places that come up twice, unless there are none" {
  condensed = condense(too_deep, node, ["/srv/"])
  expect condensed.types == ["RangeError"] and places_in(condensed) == ["a a.js", "b a.js"]

  other = each(
    too_deep.replace("Maximum call stack size exceeded", "bad length"),
    too_deep.lines()[..4].join("\n"),
  )

  expect places_in(condense(other, node, ["/srv/"])) == ["a a.js", "b a.js", "note a.js"]
}

test "a place comes up twice even from different lines, and a library's repeats don't count" {
  trace = """
    java.lang.StackOverflowError
    at lib.A.f(A.java:1)
    at lib.A.f(A.java:1)
    at my.B.g(B.java:2)
    at my.B.h$0(B.java:3)
    """

  expect places_in(condense(trace, java, ["my."])) == ["my.B.g B.java", "my.B.h$ B.java"]
  expect places_in(condense("{trace}\nat my.B.h$1(B.java:4)", java, ["my."])) == ["my.B.h$ B.java"]
}

test "the words for an overflow count only in a message of the thread that crashed" {
  frames = [`File "a", line 1, in f`, `File "a", line 1, in f`, `File "a", line 2, in g`].join("\n")
  expect condense("{frames}\nRecursionError", python, []).places.size == 1
  expect condense("{frames}\n  raise RecursionError", python, []).places.size == 2

  crashed = "goroutine 1:\nf()\na:1\nf()\na:1\ng()\na:2\n"
  expect condense("fatal error: stack overflow\n{crashed}", go, []).places.size == 1
  expect condense("{crashed}goroutine 2: fatal error: stack overflow", go, []).places.size == 2
}

test "a format of one's own may have headings and words for an overflow" {
  frames: List<Str> = ["at <function> <file>:<line>"]
  trace = [
    "too deep",
    "Thread 1",
    `at app.log C:\x\l.c:1`,
    `at app.f C:\x\f.c:2`,
    `at app.f C:\x\f.c:3`,
    "Thread 2",
    `at app.log C:\x\l.c:1`,
  ].join("\n")

  format = Format(frames, headings: ["Thread <number>"], overflows: ["too deep"])
  expect places_in(condense(trace, format, ["app."])) == ["app.f f.c"]
  expect places_in(condense(trace, Format(frames), ["app."])) == ["app.f f.c", "app.log l.c"]
}

fn key_for(trace: Str, format: Format, own: Str) -> Text {
  condense(trace, format, [own]).group_key else panic("each of these traces has a frame")
}

test "a key ignores a log's line, library frames and made-up names, but not the type" {
  same = each(
    failed_job.replace("ERROR: job failed\n", ""),
    failed_job.replace("    at java.io.File.open(File.java:1)\n", ""),
    failed_job.replace("$0", "$3").replace("$$1a2b", "$$9f"),
  )

  expect same != failed_job
  expect key_for(same, java, "com.acme.") == key_for(failed_job, java, "com.acme.")

  other = failed_job.replace("java.io.IOException", "java.lang.NullPointerException")
  expect key_for(other, java, "com.acme.") != key_for(failed_job, java, "com.acme.")
  expect condense(other, java, []).signature == condense(failed_job, java, []).signature
}

test "a key ignores the release's folder, where an overflow struck and other goroutines" {
  expect key_for(failed_lookup.replace("/srv/41/", "/srv/42/"), python, "/srv/42/")
    == key_for(failed_lookup, python, "/srv/41/")

  lines = too_deep.lines()
  elsewhere = [0, 3, 2, 3, 2, 3].map(at => lines[at]).join("\n")
  expect key_for(elsewhere, node, "/srv/") == key_for(too_deep, node, "/srv/")
  expect key_for(aborted.cut_text("goroutine 1").0, go, "main.") == key_for(aborted, go, "main.")
}

test "lists that would run together have different keys" {
  format = Format(["at [<function>]:[<file>]"], errors: ["<error>"])
  traces = ["at ab:", "at a:b", "at :ab", "at a:\nat b:", "a\nat b:", "a\nat :b", "ab\nat :"]
  expect Set.of(traces.map(trace => key_for(trace, format, ""))).size == traces.size
}
