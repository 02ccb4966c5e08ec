// Checks the rules in NOTES.md from outside, by reading the short text against the original. None
// of the package's own parsing or bookkeeping is used to do that. What's folded also has to be just
// what the model folds.

import condenser { Condensed, Format, Order, Reason, condense }
import ./model { Few, Line, Stretch, is_own, lines_of }

const downward = Format(["at <function>:<line>"])
const upward = Format(["at <function>:<line>"], order: :innermost_last)

fn format_for(order: Order) -> Format {
  if order == :innermost_first { downward } else { upward }
}

table text_of(line: Line) -> Str {
  :message         => "Error"
  :own_a           => "at my.a:1"
  :own_a_elsewhere => "at my.a:2"
  :own_b           => "at my.b:1"
  :library_a       => "at a:1"
  :library_b       => "at b:1"
}

// The lines are given innermost first, and are turned for the page and back if the order says so.
fn check_rules(lines: [Line], order: Order, min_library_run: Few) {
  var page = lines.map(line => text_of(line))
  if order == :innermost_last { page.reverse() }
  condensed = condense(page.join("\n"), format_for(order), ["my."], min_library_run)
  var output = condensed.text.lines()
  if order == :innermost_last { output.reverse() }

  var at = 0, shown = List<Line>()
  for line in output {
    if line.strip_prefix("... ") is some(fold) {
      (number, label) = fold.cut(' ')
      end = at + (number.to_int() else panic("a fold starts with its count"))
      expect at < end <= lines.size
      expect not lines[at..end].has(:message)
      expect at > 0 and lines[at - 1] != :message
      check_label(label else "", lines, at, end, order)
      at = end
    } else {
      expect line == text_of(lines[at])
      shown.push(lines[at])
      at += 1
    }
  }

  expect at == lines.size
  expect condensed.frame_count == lines.count(line => line != :message)
  expect lines.all(line => shown.has(line) or not is_own(line))
  expect fates_in(condensed, order) == model.fates_of(lines, min_library_run)
}

// Why each line is hidden, innermost first.
fn fates_in(condensed: Condensed, order: Order) -> List<Reason?> {
  var fates = List<Reason?>()
  for piece in condensed.pieces {
    if piece.kind is :fold(fold) {
      fates.grow_by(fold.count, fold.reason)
    } else {
      fates.push(none)
    }
  }

  if order == :innermost_last { fates.reverse() }
  fates
}

fn check_label(label: Str, lines: [Line], start: Int, end: Int, order: Order) {
  (inward, outward) = if order == :innermost_first {
    ("above", "below")
  } else {
    ("below", "above")
  }

  hidden = lines[start..end]
  further_in = last_stack(lines[..start])
  if label is "library frame" | "library frames" {
    expect not hidden.any(line => is_own(line))
  } else if label == "frames repeating ones {inward}" {
    expect hidden.all(line => further_in.has(line))
  } else if label == "frames shared with the trace {outward}" {
    expect lines[end] == :message
    cause = first_stack(lines[end..])
    expect cause.last_items(hidden.size) == hidden
  } else {
    period = label.trim_prefix("frames repeating the ").trim_suffix(" {inward}").to_int()
      else panic("unknown fold: {label}")

    expect 1 <= period <= min(further_in.size, hidden.size)
    expect lines[start - period..end - period] == hidden
  }
}

fn last_stack(lines: [Line]) -> [Line] {
  lines[(lines.find_last_where(line => line == :message) else -1) + 1..]
}

fn first_stack(lines: [Line]) -> [Line] {
  rest = lines[lines.find_where(line => line != :message) else lines.size..]
  rest[..rest.find(:message) else rest.size]
}

test "every short trace keeps the rules" {
  set_time_limit(120s)
  kinds: [Line] = [:message, :own_a, :own_b, :library_a]
  order = each(Order.all)
  for size in 0..=7 {
    for code in 0..1 << (2 * size) {
      check_rules(List.filled_by(size, at => kinds[(code >> (2 * at)) & 3]), order, 2)
    }
  }
}

test "traces with recursion keep the rules" (stretches: List<Stretch>, order: Order, run: Few) {
  check_rules(lines_of(stretches), order, run)
}

test "chains with a common tail keep the rules" (
  heads: List<Stretch>,
  tail: Stretch,
  order: Order,
) {
  var lines = List<Line>()
  for head in heads { lines += [Line.message] + lines_of([head, tail]) }
  check_rules(lines, order, 3)
}

test "long runs of frames keep the rules" (stretches: List<Stretch>, order: Order, run: Few) {
  check_rules(lines_of(stretches).filter(line => line != :message), order, run)
}

const raising = Format(["at <function>:<line>"], raisers: ["b"])

test "folds stop at the frames that called a raiser" (stretches: List<Stretch>, run: Few) {
  lines = lines_of(stretches)
  var buried = List<Int>()
  for at in 1..lines.size {
    if lines[at - 1] == :library_b and lines[at] is not :library_b | :message { buried.push(at) }
  }

  condensed = condense(lines.map(line => text_of(line)).join("\n"), raising, ["my."], run)
  expect fates_in(condensed, :innermost_first) == model.fates_of(lines, run, buried)
}

test "a deep recursion comes out short, whatever is around it" (
  inner: Stretch,
  round: Stretch,
  outer: Stretch,
  order: Order,
) {
  cycle = round.lines.filter(line => line != :message)
  lines = inner.lines + List.filled(200, cycle).flat_map(copied => copied) + outer.lines
  var page = lines.map(line => text_of(line))
  if order == :innermost_last { page.reverse() }
  pieces = condense(page.join("\n"), format_for(order), ["my."]).pieces
  expect pieces.count(piece => piece.kind is not :fold(_))
    <= inner.lines.size + cycle.size + outer.lines.size
}

test "new line numbers leave the signature alone" (
  stretches: List<Stretch>,
  numbers: List<u16>,
  order: Order,
) {
  page = lines_of(stretches).map(line => text_of(line))
  var renumbered = ""
  for at, line in page {
    (name, number) = line.cut(':')
    renumbered += if number is none { "{line}\n" } else { "{name}:{numbers.get(at) else 7}\n" }
  }

  expect condense(renumbered, format_for(order), ["my."]).signature
    == condense(page.join("\n"), format_for(order), ["my."]).signature
}

test "any text with nothing to fold comes back unchanged" (text: Text) {
  format = each(condenser.java, condenser.python, condenser.node, condenser.go)
  condensed = condense(text, format, [])
  expect condensed.text == text or condensed.pieces.any(piece => piece.kind is :fold(_))
}
