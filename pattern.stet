// The patterns that describe one line of a trace, such as `at <function>(<file>[:<line>])`.
//
// A name in angle brackets is a hole, square brackets hold an optional part, and a backslash makes
// the next character stand for itself.

// What the holes of a pattern matched. A field is empty if no hole filled it, but a detail, which
// may be filled with no text, is none.
pub data Fields {
  function: Str = "",
  file: Str = "",
  line: Str = "",
  column: Str = "",
  detail: Str? = none,
  error: Str = "",
  count: Str = "",
}

pub type Hole =
  | function
  | file
  | line
  | column
  | detail
  | error
  | count
  | text
  | longest_text
  | number
  | nonzero
  | arguments

// Matching goes one call deeper for each step, so this is what keeps it within the stack.
const max_steps = 256

pub type Pattern { steps: List<Step> }
  where steps.size <= max_steps and every index, step in steps {
    if step is :optional(after) { index < after }
  }

// An optional part is followed by its own steps, and holds the position of the step after those.
type Step = literal(Text) | hole(Hole) | optional(Size)

pub data BadPattern { pattern: Text, problem: Problem }

pub type Problem =
  | unknown_hole(Text)
  | unclosed_hole
  | unpaired_bracket
  | dangling_backslash
  | names_no_code
  | names_no_error
  | names_no_count
  | too_long

BadPattern is Shown {
  fn text(self) -> Text {
    reason = match @problem {
      :unknown_hole(name) => "has the unknown hole <{name}>"
      :unclosed_hole => "has a < with no >"
      :unpaired_bracket => "has a square bracket with no partner"
      :dangling_backslash => "ends in a backslash"
      :names_no_code => "has neither <function> nor <file>"
      :names_no_error => "has no <error>"
      :names_no_count => "has no <count>"
      :too_long => "has more than {max_steps} holes, optional parts and stretches of text"
    }

    "the pattern `{@pattern}` {reason}"
  }
}

pub fn Pattern.new(source: Str) -> Pattern fails BadPattern {
  var steps = List<Step>(), open_brackets = List<Size>(), literal = "", rest = source
  while rest.next_char() is some(char) {
    if char is '<' | '[' | ']' and not literal.is_empty() {
      steps.push(:literal(replace(edit literal, "")))
    }

    match char {
      '<' => {
        (name, after) = rest.cut('>')
        rest = after else fail BadPattern { pattern: source, problem: :unclosed_hole }
        hole = Hole.from_name(name)
          else fail BadPattern { pattern: source, problem: :unknown_hole(name) }

        steps.push(:hole(hole))
      }
      '[' => {
        open_brackets.push(steps.size)
        steps.push(:optional(steps.size + 1))
      }
      ']' => {
        start = open_brackets.pop()
          else fail BadPattern { pattern: source, problem: :unpaired_bracket }

        steps[start] = :optional(steps.size)
      }
      '\\' => {
        escaped = rest.next_char()
          else fail BadPattern { pattern: source, problem: :dangling_backslash }

        literal.push_char(escaped)
      }
      else => literal.push_char(char)
    }
  }

  if not open_brackets.is_empty() {
    fail BadPattern { pattern: source, problem: :unpaired_bracket }
  }

  if not literal.is_empty() { steps.push(:literal(literal)) }
  if steps.size > max_steps { fail BadPattern { pattern: source, problem: :too_long } }
  Pattern { steps }
}

pub fn Pattern.has(self, hole: Hole) -> Bool { @steps.has(:hole(hole)) }

// The byte that a step begins with, if it's a literal.
fn Pattern.first_byte_of(self, index: Int) -> u8? {
  some(:literal(text)) = @steps.get(index) else return none
  text.get(0)
}

// Matches the whole of a line, and returns `earlier` with the fields that this pattern fills.
pub fn Pattern.read(self, line: Str, earlier: Fields = Fields {}) -> Fields? {
  from line, earlier

  tried = List.filled_by(@steps.size / steps_per_word + 1, _ => List.filled(line.size + 1, u32(0)))
  var search = Search { line, fields: earlier, tried }
  if search.matches(self, 0, 0) { search.fields } else { none }
}

const steps_per_word = 32

// `tried` has a bit for each step at each place in the line. The first match ends the search, so a
// step that's back at a place has already failed from there. Giving up then keeps the work in
// proportion to the line's length, however many ways the pattern's parts can overlap.
type Search { line: Str, fields: Fields, tried: List<List<u32>>, detail_end: Size = 0 }
  claim every words in @tried { words.size == @line.size + 1 }
  claim @line.is_boundary(@detail_end)

// Notes that the step has reached this place, and says whether that's the first time.
fn Search.visit(edit self, index: Size, at: Size) -> Bool {
  proved require index / steps_per_word < @tried.size and at <= @line.size

  bit = u32(1) << (index % steps_per_word)
  edit word = @tried[index / steps_per_word][at]
  is_first = word & bit == 0
  word |= bit
  is_first
}

// Says whether the steps from `index` on match the line from `at` on. Fields are filled only on the
// way back from a match.
fn Search.matches(edit self, pattern: Pattern, index: Size, at: Size) -> Bool {
  proved require pattern.steps.size / steps_per_word < @tried.size and @line.is_boundary(at)
  claim @line == old @line and @tried.size == old @tried.size
  decreases max(max_steps - index, 0)

  step = pattern.steps.get(index) else return at == @line.size
  match step {
    :literal(text) => {
      @line.bytes[at..].starts_with(text) and @matches(pattern, index + 1, at + text.size)
    }
    :optional(after) => {
      @visit(index, at) and (@matches(pattern, index + 1, at) or @matches(pattern, after, at))
    }
    :hole(hole) => {
      (first_end, last_end) = @untried_ends(hole, index, at) else return false
      next_byte = pattern.first_byte_of(index + 1)
      for nearest in first_end..=last_end {
        end = if hole == :longest_text { last_end - (nearest - first_end) } else { nearest }

        // Most ends fail on the next byte, and a call for each would take much of the time.
        if next_byte is some(byte) and @line.get(end) != byte { continue }
        if @line.is_boundary(end) and @matches(pattern, index + 1, end) {
          // Two details in a line make one, with all that's between them.
          if hole == :detail { @detail_end = max(@detail_end, end) }
          @fields.fill(hole, @line[at..if hole == :detail { @detail_end } else { end }])
          return true
        }
      }

      false
    }
  }
}

const name_starts = ascii_set_where(c => c.is_letter() or c is '_' | '$')
const name_characters = ascii_set_where(c => c.is_letter() or c.is_digit() or c is '_' | '.' | '$')

// Returns the first and last places where a hole that starts at `at` may end, and hasn't yet. Free
// text may end anywhere, and the other holes take all that they can.
fn Search.untried_ends(edit self, hole: Hole, index: Size, at: Size) -> (Int, Int)? {
  proved require index / steps_per_word < @tried.size and at <= @line.size

  end = match hole {
    :function | :file => return @free_text_ends(index, at + 1)
    :detail | :text | :longest_text => return @free_text_ends(index, at)
    :line | :column | :count | :number => try @number_end(index, at)
    :nonzero => try @nonzero_end(index, at)
    :error => try @name_end(index, at)
    :arguments => try @run_end(index, at, byte => byte is not '(' | ')')
  }

  (end, end)
}

fn Search.free_text_ends(edit self, index: Size, first_end: Size) -> (Int, Int)? {
  proved require index / steps_per_word < @tried.size

  var end = first_end
  while end <= @line.size and @visit(index, end) { end += 1 }
  (first_end, end - 1)
}

fn Search.number_end(edit self, index: Size, at: Size) -> Size? {
  proved require index / steps_per_word < @tried.size

  if not (try @line.get(at)).is_digit() { return none }
  @run_end(index, at, byte => byte.is_digit())
}

// Takes any zeros, and then digits that begin with another. The zeros among those aren't visited,
// since a hole that failed from the zeros of "100" may still match from the 1.
fn Search.nonzero_end(edit self, index: Size, at: Size) -> Size? {
  proved require index / steps_per_word < @tried.size

  var end = try @run_end(index, at, byte => byte == '0')
  if not (try @line.get(end)).is_digit() { return none }
  while end < @line.size and @line[end].is_digit() {
    if @line[end] != '0' and not @visit(index, end) { return none }
    end += 1
  }

  end
}

// A name can't begin with a digit, or the hour in a log's "12:00:05" would pass for one.
fn Search.name_end(edit self, index: Size, at: Size) -> Size? {
  proved require index / steps_per_word < @tried.size

  if not name_starts.has(try @line.get(at)) { return none }
  @run_end(index, at, byte => name_characters.has(byte))
}

// Returns where a run of the bytes that a hole takes ends. If the step has visited one of them, it
// has already failed from that end, and this returns none.
fn Search.run_end(edit self, index: Size, at: Size, takes: pure fn(u8) -> Bool) -> Size? {
  proved require index / steps_per_word < @tried.size

  var end = at
  while end < @line.size and takes(@line[end]) {
    if not @visit(index, end) { return none }
    end += 1
  }

  end
}

fn Fields.fill(edit self, hole: Hole, text: Str) {
  from text

  match hole {
    :function => @function = text
    :file => @file = text
    :line => @line = text
    :column => @column = text
    :detail => @detail = text
    :error => @error = text
    :count => @count = text
    :text | :longest_text | :number | :nonzero | :arguments => {}
  }
}
