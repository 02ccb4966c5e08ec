// The patterns that describe one line of a trace, such as `at <function>(<file>[:<line>])`.
//
// A name in angle brackets is a hole, square brackets hold an optional part, and a backslash makes
// the next character stand for itself.

// What the holes of a pattern matched. A field is empty if no hole filled it.
pub data Fields {
  function: Str = "",
  file: Str = "",
  line: Str = "",
  column: Str = "",
  error: Str = "",
}

pub type Hole = function | file | line | column | error | text | number | arguments

// Matching goes one call deeper for each step, so this is what keeps it within the stack.
const max_steps = 256

pub type Pattern { steps: List<Step> }
  where steps.size <= max_steps and every index, step in steps {
    if step is :optional(after) { index < after }
  }

// An optional part is followed by its own steps, and holds the position of the step after those.
type Step = literal(Text) | hole(Hole) | optional(Size)

pub data BadPattern { pattern: Text, problem: Problem }

pub type Problem =
  | unknown_hole(Text)
  | unclosed_hole
  | unpaired_bracket
  | dangling_backslash
  | names_no_code
  | names_no_error
  | too_long

BadPattern is Shown {
  fn text(self) -> Text {
    reason = match @problem {
      :unknown_hole(name) => "has the unknown hole <{name}>"
      :unclosed_hole => "has a < with no >"
      :unpaired_bracket => "has a square bracket with no partner"
      :dangling_backslash => "ends in a backslash"
      :names_no_code => "has neither <function> nor <file>"
      :names_no_error => "has no <error>"
      :too_long => "has more than {max_steps} holes, optional parts and stretches of text"
    }

    "the pattern `{@pattern}` {reason}"
  }
}

pub fn Pattern.new(source: Str) -> Pattern fails BadPattern {
  var steps = List<Step>(), open_brackets = List<Size>(), literal = "", rest = source
  while rest.next_char() is some(char) {
    if char is '<' | '[' | ']' and not literal.is_empty() {
      steps.push(:literal(replace(edit literal, "")))
    }

    match char {
      '<' => {
        (name, after) = rest.cut('>')
        rest = after else fail BadPattern { pattern: source, problem: :unclosed_hole }
        hole = Hole.from_name(name)
          else fail BadPattern { pattern: source, problem: :unknown_hole(name) }

        steps.push(:hole(hole))
      }
      '[' => {
        open_brackets.push(steps.size)
        steps.push(:optional(steps.size + 1))
      }
      ']' => {
        start = open_brackets.pop()
          else fail BadPattern { pattern: source, problem: :unpaired_bracket }

        steps[start] = :optional(steps.size)
      }
      '\\' => {
        escaped = rest.next_char()
          else fail BadPattern { pattern: source, problem: :dangling_backslash }

        literal.push_char(escaped)
      }
      else => literal.push_char(char)
    }
  }

  if not open_brackets.is_empty() {
    fail BadPattern { pattern: source, problem: :unpaired_bracket }
  }

  if not literal.is_empty() { steps.push(:literal(literal)) }
  if steps.size > max_steps { fail BadPattern { pattern: source, problem: :too_long } }
  Pattern { steps }
}

pub fn Pattern.has(self, hole: Hole) -> Bool { @steps.has(:hole(hole)) }

// Matches the whole of a line, and returns `earlier` with the fields that this pattern fills.
pub fn Pattern.read(self, line: Str, earlier: Fields = Fields {}) -> Fields? {
  from line, earlier

  var search = Search {
    line,
    fields: earlier,
    failed_from: List.filled(@steps.size, line.size + 1),
  }

  if search.matches(self, 0, 0) { search.fields } else { none }
}

// A hole of free text doesn't try again to end at or after its step's `failed_from`. Without that,
// a long line that nearly matches would take its length to the power of the number of holes.
type Search { line: Str, fields: Fields, failed_from: List<Int> }
  claim every end in @failed_from { 0 <= end <= @line.size + 1 }

// Says whether the steps from `index` on match the line from `at` on. Fields are filled only on the
// way back from a match.
fn Search.matches(edit self, pattern: Pattern, index: Size, at: Size) -> Bool {
  proved require @failed_from.size == pattern.steps.size and @line.is_boundary(at)
  claim @line == old @line and @failed_from.size == old @failed_from.size
  decreases max(max_steps - index, 0)

  step = pattern.steps.get(index) else return at == @line.size
  match step {
    :literal(text) => {
      @line.bytes[at..].starts_with(text) and @matches(pattern, index + 1, at + text.size)
    }
    :optional(after) => @matches(pattern, index + 1, at) or @matches(pattern, after, at)
    :hole(hole) => {
      (first_end, last_end) = @possible_ends(hole, index, at)
      for end in first_end..=last_end {
        if @line.is_boundary(end) and @matches(pattern, index + 1, end) {
          @fields.fill(hole, @line[at..end])
          return true
        }
      }

      @failed_from[index] = min(@failed_from[index], first_end)
      false
    }
  }
}

const digits = ascii_set_where(c => c.is_digit())
const name_starts = ascii_set_where(c => c.is_letter() or c is '_' | '$')
const name_characters = ascii_set_where(c => c.is_letter() or c.is_digit() or c is '_' | '.' | '$')
const parentheses = ascii_set("()")

// Returns the first and last places where a hole that starts at `at` may end. Free text may end
// anywhere, and the other holes take all that they can.
fn Search.possible_ends(self, hole: Hole, index: Size, at: Size) -> (Int, Int) {
  proved require index < @failed_from.size and at <= @line.size

  match hole {
    :function | :file => (at + 1, @failed_from[index] - 1)
    :text => (at, @failed_from[index] - 1)
    :line | :column | :number => @whole_run(at, digits)
    // A name can't begin with a digit, or the hour in a log's "12:00:05" would pass for one.
    :error if @line.get(at) is some(first) and name_starts.has(first) =>
      @whole_run(at, name_characters)
    :error => (at + 1, at)
    :arguments => {
      end = if @line.bytes[at..].find_in(parentheses) is some(size) {
        at + size
      } else {
        @line.size
      }

      (end, end)
    }
  }
}

// The range is empty if no character of the set is at `at`.
fn Search.whole_run(self, at: Size, set: AsciiSet) -> (Int, Int) {
  proved require at <= @line.size

  end = @line.bytes.skip(at, set)
  (max(end, at + 1), end)
}

fn Fields.fill(edit self, hole: Hole, text: Str) {
  from text

  match hole {
    :function => @function = text
    :file => @file = text
    :line => @line = text
    :column => @column = text
    :error => @error = text
    :text | :number | :arguments => {}
  }
}
