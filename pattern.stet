// The patterns that describe one line of a trace, such as `at <function>(<file>[:<line>])`.
//
// A name in angle brackets is a hole, square brackets hold an optional part, and a backslash makes
// the next character stand for itself.

// What the holes of a pattern matched. A field is empty if no hole filled it.
pub data Fields {
  function: Str = "",
  file: Str = "",
  line: Str = "",
  column: Str = "",
  error: Str = "",
}

pub type Hole = function | file | line | column | error | text | number | arguments

pub type Pattern { steps: List<Step> }

// An optional part is followed by its own steps, and holds the position of the step after those.
type Step = literal(Text) | hole(Hole) | optional(Size)

pub data BadPattern { pattern: Text, problem: Problem }

pub type Problem =
  | unknown_hole(Text)
  | unclosed_hole
  | unpaired_bracket
  | dangling_backslash
  | names_no_code
  | names_no_error

BadPattern is Shown {
  fn text(self) -> Text {
    reason = match @problem {
      :unknown_hole(name) => "has the unknown hole <{name}>"
      :unclosed_hole => "has a < with no >"
      :unpaired_bracket => "has a square bracket with no partner"
      :dangling_backslash => "ends in a backslash"
      :names_no_code => "has neither <function> nor <file>"
      :names_no_error => "has no <error>"
    }

    "the pattern `{@pattern}` {reason}"
  }
}

pub fn Pattern.new(source: Str) -> Pattern fails BadPattern {
  var steps = List<Step>(), open_brackets = List<Size>(), literal = "", rest = source
  while rest.next_char() is some(char) {
    if char is '<' | '[' | ']' and not literal.is_empty() {
      steps.push(:literal(replace(edit literal, "")))
    }

    match char {
      '<' => {
        (name, after) = rest.cut('>')
        rest = after else fail BadPattern { pattern: source, problem: :unclosed_hole }
        hole = Hole.from_name(name)
          else fail BadPattern { pattern: source, problem: :unknown_hole(name) }

        steps.push(:hole(hole))
      }
      '[' => {
        open_brackets.push(steps.size)
        steps.push(:optional(0))
      }
      ']' => {
        start = open_brackets.pop()
          else fail BadPattern { pattern: source, problem: :unpaired_bracket }

        steps[start] = :optional(steps.size)
      }
      '\\' => {
        escaped = rest.next_char()
          else fail BadPattern { pattern: source, problem: :dangling_backslash }

        literal.push_char(escaped)
      }
      else => literal.push_char(char)
    }
  }

  if not open_brackets.is_empty() {
    fail BadPattern { pattern: source, problem: :unpaired_bracket }
  }

  if not literal.is_empty() { steps.push(:literal(literal)) }
  Pattern { steps }
}

pub fn Pattern.has(self, hole: Hole) -> Bool { @steps.has(:hole(hole)) }

// Matches the whole of a line, and returns `earlier` with the fields that this pattern fills.
pub fn Pattern.read(self, line: Str, earlier: Fields = Fields {}) -> Fields? {
  from line, earlier

  var search = Search {
    line,
    fields: earlier,
    failed_from: List.filled(@steps.size, line.size + 1),
  }

  if search.matches(@steps, 0, 0) { search.fields } else { none }
}

// A hole of free text doesn't try again to end at or after its step's `failed_from`. Without that,
// a long line that nearly matches would take its length to the power of the number of holes.
type Search { line: Str, fields: Fields, failed_from: List<Int> }

// Says whether the steps from `index` on match the line from `at` on. Fields are filled only on the
// way back from a match.
// allow(may-not-terminate): each call is for a later step, so the pattern's length is the limit.
fn Search.matches(edit self, steps: [Step], index: Size, at: Size) -> Bool {
  step = steps.get(index) else return at == @line.size
  match step {
    :literal(text) => {
      @line.bytes[at..].starts_with(text) and @matches(steps, index + 1, at + text.size)
    }
    :optional(after) => @matches(steps, index + 1, at) or @matches(steps, after, at)
    :hole(hole) => {
      (first_end, last_end) = @possible_ends(hole, index, at)
      for end in first_end..=last_end {
        if @line.is_boundary(end) and @matches(steps, index + 1, end) {
          @fields.fill(hole, @line[at..end])
          return true
        }
      }

      @failed_from[index] = min(@failed_from[index], first_end)
      false
    }
  }
}

const digits = ascii_set_where(c => c.is_digit())
const name_starts = ascii_set_where(c => c.is_letter() or c is '_' | '$')
const name_characters = ascii_set_where(c => c.is_letter() or c.is_digit() or c is '_' | '.' | '$')
const parentheses = ascii_set("()")

// Returns the first and last places where a hole that starts at `at` may end. Free text may end
// anywhere, and the other holes take all that they can.
fn Search.possible_ends(self, hole: Hole, index: Size, at: Size) -> (Int, Int) {
  match hole {
    :function | :file => (at + 1, @failed_from[index] - 1)
    :text => (at, @failed_from[index] - 1)
    :line | :column | :number => @whole_run(at, digits)
    // A name can't begin with a digit, or the hour in a log's "12:00:05" would pass for one.
    :error if @line.get(at) is some(first) and name_starts.has(first) =>
      @whole_run(at, name_characters)
    :error => (at + 1, at)
    :arguments => {
      end = if @line.bytes[at..].find_in(parentheses) is some(size) {
        at + size
      } else {
        @line.size
      }

      (end, end)
    }
  }
}

// The range is empty if no character of the set is at `at`.
fn Search.whole_run(self, at: Size, set: AsciiSet) -> (Int, Int) {
  end = @line.bytes.skip(at, set)
  (max(end, at + 1), end)
}

fn Fields.fill(edit self, hole: Hole, text: Str) {
  from text

  match hole {
    :function => @function = text
    :file => @file = text
    :line => @line = text
    :column => @column = text
    :error => @error = text
    :text | :number | :arguments => {}
  }
}
