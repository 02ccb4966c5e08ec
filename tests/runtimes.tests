// Prints generated traces as Java, Python, Node and Go would, and expects the exact short text and
// signature. Those are worked out from what was printed, so they don't depend on any parsing.

import codec
import condenser { Format, Reason, condense }
import sha256
import ./model { Few, Line, Stretch, lines_of }

type Runtime = java | python | node | go

table format_of(runtime: Runtime) -> Format {
  :java   => condenser.java
  :python => condenser.python
  :node   => condenser.node
  :go     => condenser.go
}

// Java's and Go's frames are the user's by their function, and the others' by their file.
const own: [Str] = ["com.acme.", "/srv/shop/", "main."]

table package_of(runtime: Runtime, is_own: Bool) -> Str {
  :java            | true  => "com.acme.Shop."
  :java            | false => "org.lib.Größe$1."
  :go              | true  => "main.(*Order)."
  :go              | false => "lib.org/x/v2.Map[...]."
  :python or :node | _     => ""
}

table file_of(runtime: Runtime, is_own: Bool) -> Str {
  :java   | true  => "Shop.java"
  :java   | false => "Größe.kt"
  :python | true  => "/srv/shop/my shop.py"
  :python | false => "<frozen importlib._bootstrap>"
  :node   | true  => "/srv/shop/app (old)/shop.js"
  :node   | false => "node:internal/modules/cjs/loader"
  :go     | true  => "C:/my shop/shop.go"
  :go     | false => "/go/pkg/mod/lib.org/x/v2@v2.1.0/map.go"
}

data Call { function: Text, file: Str }

fn call_of(runtime: Runtime, line: Line) -> Call {
  name = if line is :own_b | :library_b { "b" } else { "a" }
  is_own = model.is_own(line)
  Call { function: "{package_of(runtime, is_own)}{name}", file: file_of(runtime, is_own) }
}

// Returns the lines of a frame, in one of the ways that the runtime prints the same call.
fn frame_lines(runtime: Runtime, call: Call, number: Int, way: Int) -> List<Text> {
  Call { function, file } = call
  match runtime {
    :java => {
      loader = ["", "app//", "shop@1.0/", "app/shop/"][way % 4]
      jar = ["", " ~[classes/:na]", " [shop-1.jar:1]"][way % 3]
      ["\tat {loader}{function}({file}:{number}){jar}"]
    }
    :python => {
      source: List<Text> = ["    total: int = f({way})", "           ~~^^^", "      | more"]
      ["  File \"{file}\", line {number}, in {function}"] + source[..way % 4]
    }
    :node => {
      lead = ["", "async ", "new "][way % 3]
      scheme = ["", "file://"][way % 2]
      end = ["", "", "", " \{", ","][way % 5]
      ["    at {lead}{function} ({scheme}{file}:{number}:{number + 1}){end}"]
    }
    :go => {
      call_line = [
        "{function}(...)",
        "{function}(\{0x{way}, 0x2?}, 0x0)",
        "{function}()",
        "created by {function} in goroutine {way}",
      ][way % 4]

      offset = ["", " +0x{way}", " +0x1c fp=0xc0 sp=0xb8 pc=0x4f"][way % 3]
      [call_line, "\t{file}:{number}{offset}"]
    }
  }
}

// Each message holds a line number too. Go's errors have no type.
fn message_lines(runtime: Runtime, error: Str, number: Int, way: Int) -> List<Text> {
  match runtime {
    :java => [
      ["\t... {way} more", "", "12:00:05 ERROR at Shop.java:{number}"][way % 3],
      ["", "Caused by: ", "\tSuppressed: ", `Exception in thread "main" `][way % 4]
        + "{error}: line {number}",
      "detail: at least {way} (got 2)",
    ]
    :python => ["{error}: line {number}", "detail: {way}", "", "Traceback (most recent call last):"]
    :node => [
      "/srv/shop/shop.js:{number}",
      ["{error}: line {number}", "  [cause]: {error} [ERR_{way}]: no", "{error}"][way % 3],
      "detail: at {way}",
    ]
    :go => ["panic: main.Code({number})", "", "goroutine {way} [running]:"]
  }
}

type Margin = plain | spaces | tab | bars

// What a log does to each line of a trace.
data Page { margin: Margin, has_returns: Bool, has_last_line_end: Bool }

fn Page.text(self, lines: [Text]) -> Text {
  margin = ["", "   ", "\t", "  | "][Int(@margin)]
  line_end = if @has_returns { "\r\n" } else { "\n" }
  lines.map(line => "{margin}{line}").join(line_end)
    + if @has_last_line_end and not lines.is_empty() { line_end } else { "" }
}

// `ways` chooses how each line is printed, by its position.
data Crash { stretches: List<Stretch>, ways: List<u8>, page: Page }

fn Crash.way_at(self, at: Int) -> Int { at + (@ways.get(at) else 0) }

// Returns the printed lines of each frame and message, innermost first.
fn Crash.printed(self, runtime: Runtime, number_of: fn(Int, Line) -> Int) -> List<List<Text>> {
  lines = lines_of(@stretches)
  List.filled_by(lines.size, at => {
    way = @way_at(at)
    number = number_of(at, lines[at])
    if lines[at] == :message {
      message_lines(runtime, error_at(at), number, way)
    } else {
      frame_lines(runtime, call_of(runtime, lines[at]), number, way)
    }
  })
}

fn error_at(at: Int) -> Text { "shop.Error{at}" }

fn Crash.text(self, runtime: Runtime, printed: [List<Text>]) -> Text {
  in_order = if runtime == :python { printed.reversed() } else { copy printed }
  @page.text(in_order.flat_map(lines => lines))
}

fn fold_line(runtime: Runtime, reason: Reason, count: Int) -> Text {
  margin = ["\t", "  ", "    ", ""][Int(runtime)]
  (inward, outward) = if runtime == :python { ("below", "above") } else { ("above", "below") }
  words = match reason {
    :library => if count == 1 { "library frame" } else { "library frames" }
    :cycle(period) => "frames repeating the {period} {inward}"
    :recursion => "frames repeating ones {inward}"
    :shared => "frames shared with the trace {outward}"
  }

  "{margin}... {count} {words}"
}

// How many frames a Java message begins by omitting.
fn Crash.omitted_at(self, at: Int) -> Int? {
  way = @way_at(at)
  if way % 3 == 0 { way } else { none }
}

// Where a message omits frames and comes right after another, that one's error lists none. It arose
// in an earlier frame that has as many frames from there outward, listed or omitted.
fn Crash.buried_in_java(self, lines: [Line]) -> List<Int> {
  var buried = List<Int>()
  for at, line in lines {
    if line == :message { continue }
    end = at + (lines[at..].find(:message) else continue)
    depth = end - at + (@omitted_at(end) else 0)
    for later in end + 1..lines.size {
      if lines[later - 1] == :message and lines[later] == :message and @omitted_at(later) == depth {
        buried.push(at)
      }
    }
  }

  buried
}

test "a trace from each runtime is folded as the model says" (crash: Crash, run: Few) {
  lines = lines_of(crash.stretches)
  for runtime in Runtime.all {
    buried = if runtime == :java { crash.buried_in_java(lines) } else { List<Int>() }
    fates = model.fates_of(lines, run, buried)
    printed = crash.printed(runtime, (_, line) => if line == :own_a_elsewhere { 120 } else { 12 })
    var short = List<List<Text>>(), at = 0
    for same in fates.chunks_by(fate => fate) {
      if same[0] is some(reason) {
        short.push([fold_line(runtime, reason, same.size)])
      } else {
        short.extend(printed[at..at + same.size])
      }

      at += same.size
    }

    condensed = condense(crash.text(runtime, printed), format_of(runtime), own, run)
    expect condensed.text == crash.text(runtime, short)
    expect condensed.frame_count == lines.count(line => line != :message)
  }
}

fn expected_signature(runtime: Runtime, lines: [Line]) -> Text? {
  if lines.all(line => line == :message) { return none }

  var hashed = "", seen = List<Text>()
  for at, line in lines {
    if line != :message {
      call = call_of(runtime, line)
      frame = "frame\n{call.function}\n{call.file}\n"
      if not seen.has(frame) { hashed += frame }
      seen.push(frame)
      continue
    }

    above = if runtime == :python { at + 1 } else { at - 1 }
    if runtime != :go and lines.get(above) != Line.message {
      hashed += "error\n{error_at(at)}\n"
      seen.clear()
    }
  }

  codec.hex(sha256.sha256(hashed)[..16])
}

test "a trace from each runtime has one signature, whatever its line numbers" (
  crash: Crash,
  numbers: List<u32>,
) {
  for runtime in Runtime.all {
    printed = crash.printed(runtime, (at, _) => numbers.get(at) else (7 * at))
    expect condense(crash.text(runtime, printed), format_of(runtime), own).signature
      == expected_signature(runtime, lines_of(crash.stretches))
  }
}

// What may change from one deploy to the next. `extra` says how many more library frames go beside
// each library frame, and `numbers` are the new line numbers.
data Deploy { numbers: List<u32>, extra: List<Few>, release: u8 }

fn Crash.printed_after(self, runtime: Runtime, deploy: Deploy) -> List<List<Text>> {
  var printed = @printed(runtime, (at, _) => deploy.numbers.get(at) else (7 * at))
  for at, line in lines_of(@stretches) {
    if line is not :library_a | :library_b { continue }
    printed[at].clear()
    for index in 0..=(deploy.extra.get(at) else 0) {
      call = Call { function: "org.other.f{index % 2}", file: "Other{deploy.release}.x" }
      printed[at].extend(frame_lines(runtime, call, at, @way_at(at + index)))
    }
  }

  printed
}

table overflow_line(runtime: Runtime) -> Str {
  :java   => "Caused by: java.lang.StackOverflowError"
  :python => "RecursionError: maximum recursion depth exceeded"
  :node   => "RangeError: Maximum call stack size exceeded"
  :go     => "fatal error: stack overflow"
}

test "a trace from each runtime keeps its group key after a deploy" (drawn: Crash, deploy: Deploy) {
  // A frame of the user's comes before any of Go's headings, so it counts.
  crash = Crash { ..drawn, stretches: [Stretch { lines: [:own_b], rounds: 1 }] + drawn.stretches }
  runtime = each(Runtime.all)
  lead = each("", "{overflow_line(runtime)}\n")
  before = lead + crash.text(runtime, crash.printed(runtime, (_, _) => 12))
  after = lead + crash.text(runtime, crash.printed_after(runtime, deploy))

  folder = "/opt/releases/{deploy.release}/"
  moved = after.replace("/srv/shop/", folder).replace("C:/my shop/", folder)
  key = condense(before, format_of(runtime), own).group_key
  expect key is not none
  expect condense(moved, format_of(runtime), ["com.acme.", folder, "main."]).group_key == key
}

test "a trace from each runtime is condensed as if its dependencies were outside the project" (
  crash: Crash,
  run: Few,
) {
  runtime = each(Runtime.all)
  printed = crash.text(runtime, crash.printed(runtime, (_, _) => 12))
  outside = printed.replace(file_of(runtime, false), "/opt/lib/x.y")
  expected = condense(outside, format_of(runtime), own, run)

  // The project may have moved into a folder of the same name.
  folder = each("/srv/shop/", "/opt/vendor/shop/")
  installed = "{folder}api/vendor/lib/"
  moved = outside.replace("/srv/shop/", folder).replace("C:/my shop/", "C:/vendor/")
  trace = moved.replace("/opt/lib/", installed)
  prefixes: List<Str> = ["com.acme.", folder, "main."]
  condensed = condense(trace, format_of(runtime), prefixes, run, ["vendor"])
  expect condensed.pieces.map(piece => piece.kind) == expected.pieces.map(piece => piece.kind)
  expect condensed.places == expected.places and condensed.group_key == expected.group_key

  unnamed = condense(trace, format_of(runtime), prefixes, run)
  expect condensed.signature == unnamed.signature and condensed.frame_count == unnamed.frame_count
}
