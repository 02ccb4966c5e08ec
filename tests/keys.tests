// Compares the types, the places and the key with a slow, plain version of their rules in
// README.md. It works from what was printed, and shares no code with the package.

import codec
import condenser { Format, Order, Place, condense }
import sha256

table Function | printed: Str | kept: Str {
  own_a        | "my.a"       | "my.a"
  own_b_1      | "my.b$1"     | "my.b$"
  own_b_2      | "my.b$x2"    | "my.b$"
  library_a    | "lib.a"      | "lib.a"
  library_b    | "lib.B$1.b"  | "lib.B$.b"
}

table File | printed: Str       | kept: Str {
  bare     | "x.c"              | "x.c"
  nested   | "/41/x.c"          | "x.c"
  windows  | `C:\y.c`           | "y.c"
  project  | "/shop/z.c"        | "z.c"
  vendored | "/shop/vendor/z.c" | "z.c"
}

table Name  | text: Str     | is_error: Bool | has_lowercase: Bool {
  error     | "bError"      | true           | true
  exception | "ZException"  | true           | true
  missing   | "orm.Missing" | false          | true
  plural    | "Errors"      | false          | true
  level     | "ERROR"       | false          | false
}

type Line = frame(Function, File) | named(Name) | heading | overflow | other

fn text_of(line: Line, number: Int) -> Text {
  match line {
    :frame(function, file) => "at {function.printed} {file.printed}:{number}"
    :named(name) => "{name.text}: {number}"
    :heading => "Thread {number}"
    :overflow => "it went too deep at {number}"
    :other => "... {number} more"
  }
}

fn counted_lines(lines: [Line]) -> List<Line> {
  var counted = List<Line>()
  for line in lines {
    if line == :heading and counted.has(:heading) { break }
    counted.push(line)
  }

  counted
}

fn is_frame(line: Line?) -> Bool { line is some(:frame(_, _)) }

fn is_own(line: Line, names_vendor: Bool) -> Bool {
  if line is :frame(_, :vendored) { return not names_vendor }
  line is :frame(:own_a | :own_b_1 | :own_b_2, _) | :frame(_, :project)
}

fn expected_places(lines: [Line], names_vendor: Bool) -> List<(Str, Str)> {
  has_own = lines.any(line => is_own(line, names_vendor))
  var places = List<(Str, Str)>()
  for line in lines {
    if line is :frame(function, file) and (is_own(line, names_vendor) or not has_own) {
      places.push((function.kept, file.kept))
    }
  }

  twice = places.filter(place => places.count(other => other == place) >= 2)
  var kept = (if lines.has(:overflow) and not twice.is_empty() { twice } else { places }).sorted()
  kept.dedup()
  kept
}

fn expected_types(lines: [Line], order: Order) -> List<Str> {
  var types = List<Str>()
  for at, line in lines {
    :named(name) = line else continue
    var start = at, end = at
    while start > 0 and not is_frame(lines[start - 1]) { start -= 1 }
    while end < lines.size and not is_frame(lines[end]) { end += 1 }

    heads_run = is_frame(lines.get(if order == :innermost_first { end } else { start - 1 }))
    has_error = lines[start..end].any(other => other is :named(it) and it.is_error)
    is_topmost = not lines[start..at].any(other => other is :named(it) and it.has_lowercase)
    if name.is_error or (not has_error and heads_run and name.has_lowercase and is_topmost) {
      types.push_unique(name.text)
    }
  }

  if lines.any(line => is_frame(line)) { types.sorted() } else { [] }
}

fn format_for(order: Order) -> Format {
  Format(
    ["at <function> <file>:<line>"],
    order,
    errors: ["<error>: <text>"],
    headings: ["Thread <number>"],
    overflows: ["no stack left", "too deep"],
  ) catch e {
    panic("{e}")
  }
}

fn check_group(lines: [Line], order: Order, names_vendor: Bool = false) {
  types = expected_types(counted_lines(lines), order)
  places = expected_places(counted_lines(lines), names_vendor)
  hashed = types.map(name => "type\n{name}\n")
    + places.map(((function, file)) => "place\n{function}\n{file}\n")

  trace = List.filled_by(lines.size, at => text_of(lines[at], at % 3)).join("\n")
  names: List<Str> = if names_vendor { ["vendor", "shop", "41"] } else { [] }
  condensed = condense(trace, format_for(order), ["my.", "/shop/"], 1, names)
  expect condensed.types == types.map(name => "{name}")
  expect condensed.places == places.map(((function, file)) => Place { function, file })
  expect condensed.group_key
    == if places.is_empty() { none } else { codec.hex(sha256.sha256(hashed.join(""))[..16]) }
}

test "a trace has the types, the places and the key that the rules give" (lines: List<Line>) {
  names_vendor = each(false, true)
  check_group(lines, each(Order.all), names_vendor)

  // Otherwise little of a long trace would count.
  check_group(lines.filter(line => line != :heading), each(Order.all), names_vendor)
}

const few_lines: [Line] = [
  :frame(:own_b_1, :bare),
  :frame(:own_a, :nested),
  :frame(:library_a, :windows),
  :named(:error),
  :named(:missing),
  :named(:plural),
  :heading,
  :overflow,
]

test "so does every trace of four lines" {
  lines = [each(few_lines), each(few_lines), each(few_lines), each(few_lines)]
  check_group(lines, each(Order.all))
}
