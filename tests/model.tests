// Traces to generate, and a slow, plain version of the rules in NOTES.md for what gets folded. It
// shares no code with the package. Lines run from the innermost frame outward.

import condenser { Reason }

// With so few frames, they often repeat.
pub type Line = message | own_a | own_a_elsewhere | own_b | library_a | library_b

pub type Few = Int where 1 <= it <= 6
pub data Stretch { lines: List<Line>, rounds: Few } where lines.size <= 6

pub fn is_own(line: Line) -> Bool { line is :own_a | :own_a_elsewhere | :own_b }

pub fn lines_of(stretches: [Stretch]) -> List<Line> {
  var lines = List<Line>()
  for stretch in stretches {
    for _ in 0..stretch.rounds { lines.extend(stretch.lines) }
  }

  lines
}

// Why each line is hidden, or none if it's shown. `buried` has the positions of any other frames
// where an error arose than the first of each run.
pub fn fates_of(lines: [Line], min_library_run: Int, buried: [Int] = []) -> List<Reason?> {
  is_buried = List.filled_by(lines.size, at => buried.has(at))
  var fates = List<Reason?>.filled(lines.size, none)
  runs = ranges_where(lines.map(line => line != :message))
  for index, (start, end) in runs {
    cause = if runs.get(index + 1) is some(next) { lines[next.0..next.1] } else { lines[..0] }
    var tail_start = start + 1
    while cause.last_items(end - tail_start) != lines[tail_start..end]
        or is_buried[tail_start..end].has(true) {
      tail_start += 1
    }

    if end - tail_start < 2 { tail_start = end }
    fates[tail_start..end].fill(:shared)
    fold_run(
      lines[start..tail_start],
      is_buried[start..tail_start],
      min_library_run,
      edit fates[start..tail_start],
    )
  }

  fates
}

// A buried origin that repeats a frame is told apart from all the others by its position.
data Frame { line: Line, position: Int? }

fn fold_run(lines: [Line], is_buried: [Bool], min_library_run: Int, edit fates: [Reason?]) {
  run = List.filled_by(lines.size, at => Frame {
    line: lines[at],
    position: if is_buried[at] and lines[..at].has(lines[at]) { at } else { none },
  })

  var recursed = List<Frame>()
  for (start, end) in ranges_where(List.filled_by(run.size, at => run[..at].has(run[at]))) {
    repeats = run[start..end]
    if repeats.any(frame => is_own(frame.line)) {
      fold_repeats(run[..end], start, edit fates[..end])
    } else if repeats.size >= 4 * Set.of(repeats).size {
      fold_repeats(run[..end], start, edit fates[..end])
      recursed.extend(repeats)
    }
  }

  is_library = List.filled_by(run.size, at => {
    shows_recursion = recursed.has(run[at]) and not run[..at].has(run[at])
    at > 0
      and not is_buried[at]
      and fates[at] is none
      and not is_own(lines[at])
      and not shows_recursion
  })

  for (start, end) in ranges_where(is_library) {
    if end - start >= min_library_run { fates[start..end].fill(:library) }
  }
}

// The frames from `start` on have all come up before.
fn fold_repeats(run: [Frame], start: Int, edit fates: [Reason?]) {
  repeats = run[start..]
  if repeats.size < 2 { return }

  var period = 1
  while repeats[period..] != repeats[..repeats.size - period] { period += 1 }

  var cycle_start = max(start, period)
  while run[cycle_start..] != run[cycle_start - period..run.size - period] { cycle_start += 1 }

  if run.size - cycle_start >= max(period, 2) {
    fates[cycle_start..].fill(:cycle(period))
    fold_repeats(run[..cycle_start], start, edit fates[..cycle_start])
  } else if repeats.size >= 2 * Set.of(repeats).size {
    fates[start..].fill(:recursion)
  }
}

// The start and the end of each run of trues.
fn ranges_where(flags: [Bool]) -> List<(Int, Int)> {
  var ranges = List<(Int, Int)>(), start = 0
  for run in flags.chunks_by(flag => flag) {
    if run[0] { ranges.push((start, start + run.size)) }
    start += run.size
  }

  ranges
}
