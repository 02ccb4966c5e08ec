fn fields_of(source: Str, line: Str) -> Fields? { Pattern(source).read(line) }

test "holes are filled from the line" {
  expect fields_of("at <function> (<file>:<line>:<column>)", "at größe (C:/a (x86)/b.js:12:5)")
    == Fields { function: "größe", file: "C:/a (x86)/b.js", line: "12", column: "5" }

  expect fields_of("<error>: <text>", "a.B$C: no: really") == Fields { error: "a.B$C" }
  expect fields_of("#<number> <function>(<arguments>)", "#7 main.(*T).run(0x1, 2)")
    == Fields { function: "main.(*T).run" }
}

test "a pattern has to match the whole line" {
  line = each("", "at f", "at f:", "at :1", "at f:x", "at f:1 ", "so at f:1")
  expect fields_of("at <function>:<line>", line) is none
}

test "only the text and arguments holes may be empty" {
  expect fields_of(each("(<text>)", "(<arguments>)"), "()") == Fields {}
  hole = each("function", "file", "line", "column", "error", "number", "nonzero")
  expect fields_of("(<{hole}>)", "()") is none
}

test "a nonzero hole takes any number but 0" {
  source = each("#<nonzero>", "#<text><nonzero>", "#<longest_text><nonzero>")
  expect fields_of(source, each("#7", "#100", "#007", "#99999999999999999999")) == Fields {}
  expect fields_of(source, each("#0", "#000", "#x")) is none
}

test "an optional part is taken if it can be" {
  source = "<file>[:<line>[:<column>]]"
  expect fields_of(source, "a") == Fields { file: "a" }
  expect fields_of(source, "a:1") == Fields { file: "a", line: "1" }
  expect fields_of(source, "a:1:2") == Fields { file: "a", line: "1", column: "2" }
  expect fields_of(source, "a:1:b") == Fields { file: "a:1:b" }
}

test "two details make one, with what's between them" {
  expect fields_of("<file> <detail>", "a b c") == Fields { file: "a", detail: "b c" }
  expect fields_of("(<detail>:<line>:<detail>)", "(a:1:b)") == Fields { line: "1", detail: "a:1:b" }
}

test "a backslash makes a character stand for itself" {
  expect fields_of(`\[\<<function>>\]\\`, `[<f>]\`) == Fields { function: "f" }
}

test "a hole never ends inside a character" {
  expect fields_of("<function><file>", "éa") == Fields { function: "é", file: "a" }
}

test "a mistake in a pattern is refused" {
  expect Pattern("at <name>") fails BadPattern { problem: :unknown_hole("name"), .. }
  expect Pattern("at <file") fails BadPattern { problem: :unclosed_hole, .. }
  expect Pattern(each("[a", "a]", "[[a]")) fails BadPattern { problem: :unpaired_bracket, .. }
  expect Pattern(`a\`) fails BadPattern { problem: :dangling_backslash, .. }
  expect "{BadPattern { pattern: "at <name>", problem: :unknown_hole("name") }}"
    == "the pattern `at <name>` has the unknown hole <name>"
}

test "the longest pattern is matched, and a longer one is refused" {
  expect fields_of("<number>,".repeat(128), "1,".repeat(128)) == Fields {}
  expect Pattern("<number>,".repeat(128) + "<text>") fails BadPattern { problem: :too_long, .. }
  expect Pattern("[]".repeat(1_000_000)) fails BadPattern { problem: :too_long, .. }
}

test "a long line that nearly matches is refused quickly" {
  expect fields_of("<text> <function> <file> <text>!", "a ".repeat(20_000)) is none
}

table Part       | source: Str {
  free_text      | "<text>"
  longest_text   | "<longest_text>"
  function       | "<function>"
  digit_run      | "<line>"
  nonzero        | "<nonzero>"
  name_run       | "<error>"
  arguments      | "<arguments>"
  colon          | ":"
  optional_colon | "[:]"
  optional_one   | "[1]"
}

type Symbol = one | zero | colon | letter | parenthesis

// The sizes that a part may have at the start of the line, in the order that they're preferred.
fn sizes_of(part: Part, line: Str) -> List<Int> {
  digits = line.bytes.skip(0, ascii_set("01"))
  match part {
    :free_text => List.filled_by(line.size + 1, size => size)
    :longest_text => List.filled_by(line.size + 1, size => line.size - size)
    :function => List.filled_by(line.size, size => size + 1)
    :digit_run if digits > 0 => [digits]
    :nonzero if line[..digits].has('1') => [digits]
    :name_run if line.starts_with("a") => [line.bytes.skip(0, ascii_set("a01"))]
    :arguments => [line.bytes.find_or_end('(')]
    :colon if line.starts_with(":") => [1]
    :optional_colon if line.starts_with(":") => [1, 0]
    :optional_one if line.starts_with("1") => [1, 0]
    :optional_colon | :optional_one => [0]
    :digit_run | :nonzero | :name_run | :colon => []
  }
}

// Tries every way to match, and remembers nothing. Returns what the first <function> matched.
fn match_slowly(parts: [Part], line: Str) -> Text? {
  [part, ..] = parts else return if line.is_empty() { "" } else { none }
  for size in sizes_of(part, line) {
    if match_slowly(parts[1..], line[size..]) is some(later) {
      return if part == :function { "{line[..size]}" } else { later }
    }
  }

  none
}

type Parts = List<Part> where it.size <= 6
type Symbols = List<Symbol> where it.size <= 8

fn check_match(parts: [Part], symbols: [Symbol]) {
  source = parts.map(part => part.source).join("")
  line = symbols.map(symbol => ["1", "0", ":", "a", "("][Int(symbol)]).join("")
  expect fields_of(source, line).map(fields => "{fields.function}") == match_slowly(parts, line)
}

test "remembering failures loses no match" (parts: Parts, symbols: Symbols) {
  check_match(parts, symbols)
}

test "every pattern of three parts reads every short line as trying all ways does" {
  parts = [each(Part.all), each(Part.all), each(Part.all)]
  for size in 0..=4 {
    for code in 0..5.pow(size) {
      check_match(parts, List.filled_by(size, at => Symbol.all[code / 5.pow(at) % 5]))
    }
  }
}

test "optional parts that match the same text don't multiply the work" {
  expect fields_of("[a]".repeat(60) + "<function>!", "a".repeat(30)) is none
}

test "a run of a name's characters isn't read again from each place in it" {
  expect fields_of("<text><error>: <text>", "a".repeat(500_000)) is none
}

test "a run of digits isn't read again from each place in it" {
  digits = each("0".repeat(500_000), "1" + "0".repeat(500_000), "10".repeat(250_000))
  expect fields_of("{each("<text>", "<longest_text>")}<nonzero>!", digits) is none
}

// Each of these can begin at many places in a line of ones.
const overlapping: [Str] = [
  "<text>", "<longest_text>", "<function>", "<number>", "<error>", "<arguments>", "1", "[1]", "[]",
  "[<number>:]", "[<arguments>(]",
]

type Choice = Int where 0 <= it < overlapping.size
type Choices = List<Choice> where it.size <= 3

test "a near miss takes time by its length, whatever the pattern" (head: Choices, round: Choices) {
  repeated = round.map(choice => overlapping[choice]).join("").repeat(12)
  source = head.map(choice => overlapping[choice]).join("") + repeated + "!"
  run = each("1", "a").repeat(50_000)
  expect fields_of(source, "{run}:{run}") is none
}
