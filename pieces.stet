// Turns entries and their fates into the pieces of the short trace.

import ./folding { Fate, Reason }
import ./format { Order }
import ./layout { Entry }
import ./lines { margin_of }

// A part of the short trace. The text has its line ends.
pub data Piece { text: Text, kind: Kind }

pub type Kind = message | frame | fold(Fold)

pub data Fold { reason: Reason, count: Size }

// The number of the original frames that this piece stands for.
pub fn Piece.frame_count(self) -> Size {
  match @kind {
    :message => 0
    :frame => 1
    :fold(fold) => fold.count
  }
}

// For each entry of the original, in order, the piece that stands for it.
pub spec fn spread(pieces: [Piece]) -> [Piece] {
  last = pieces.last() else return []
  copies = if last.kind is :fold(fold) { fold.count } else { 1 }
  spread(pieces[..pieces.size - 1]) + range_list(0, copies).map(_ => last)
}

pub spec fn shows(piece: Piece, entry: Entry) -> Bool {
  piece.text == entry.text and piece.kind == if entry.site is none { :message } else { :frame }
}

// A fold hides something, and its line gives the number, after a margin and three dots.
pub spec fn tells_its_count(piece: Piece) -> Bool {
  :fold(fold) = piece.kind else return true
  fold.count > 0 and begins_with_count(piece.text, fold.count)
}

spec fn begins_with_count(line: [u8], count: Int) -> Bool {
  opaque
  any at in 0..line.size {
    is_margin(line[..at]) and appears_at(line, "... " + signed_decimal(count) + " ", at)
  }
}

spec fn is_margin(text: [u8]) -> Bool {
  every byte in text { byte is ' ' | '\t' | '|' }
}

// For each entry of the original, in order, the reason that the pieces give for hiding it.
pub spec fn fates_of(pieces: [Piece]) -> [Fate] { spread(pieces).map(piece => fate_of(piece)) }

spec fn fate_of(piece: Piece) -> Fate {
  if piece.kind is :fold(fold) { fold.reason } else { none }
}

// Neighbors that are hidden for the same reason make one fold.
pub fn gather(entries: [Entry], fates: [Fate], order: Order) -> List<Piece> {
  proved require fates.size == entries.size
  proved require every at in 0..entries.size {
    if entries[at].site is none { fates[at] is none }
  }

  proved require every at in 0..entries.size - 1 { entries[at].text.ends_with("\n") }

  claim result.sum(piece => piece.frame_count()) == entries.count(entry => entry.site is not none)
  claim spread(result).size == entries.size
  claim every at in 0..entries.size {
    if fates[at] is none { shows(spread(result)[at], entries[at]) }
  }

  claim every at in 0..entries.size { fate_of(spread(result)[at]) == fates[at] }
  claim every piece in result { tells_its_count(piece) }
  claim every at in 0..result.size - 1 { result[at].text.ends_with("\n") }

  var pieces = List<Piece>(), start = 0
  while start < entries.size {
    invariant 0 <= start <= entries.size and spread(pieces).size == start
    invariant pieces.sum(piece => piece.frame_count())
      == entries[..start].count(entry => entry.site is not none)
    invariant every at in 0..start { fate_of(spread(pieces)[at]) == fates[at] }
    invariant every at, piece in pieces {
      piece.text.ends_with("\n") or (start == entries.size and at == pieces.size - 1)
    }

    var end = start + 1
    if fates[start] is some(reason) {
      while end < entries.size and fates[end] == reason {
        invariant every at in start..end { fates[at] == reason }

        end += 1
      }

      fold = Fold { reason, count: end - start }
      text = fold_line(fold, order, entries[start].text, entries[end - 1].text)
      pieces.push(Piece { text, kind: :fold(fold) })
    } else {
      entry = entries[start]
      pieces.push(Piece {
        text: entry.text,
        kind: if entry.site is none { :message } else { :frame },
      })
    }

    start = end
  }

  pieces
}

// The line is indented like the first frame that it hides, and ends like the last.
fn fold_line(fold: Fold, order: Order, first: Str, last: Str) -> Text {
  claim begins_with_count(result, fold.count)
  claim if last.ends_with("\n") { result.ends_with("\n") }

  line_end = if last.ends_with("\r\n") { "\r\n" } else if last.ends_with("\n") { "\n" } else { "" }
  margin = margin_of(first)
  line = "{margin}... {fold.count} {fold.description(order)}{line_end}"
  prove appears_at(line, "... " + signed_decimal(fold.count) + " ", margin.size)
  line
}

fn Fold.description(self, order: Order) -> Text {
  frames = if @count == 1 { "frame" } else { "frames" }
  (inward, outward) = match order {
    :innermost_first => ("above", "below")
    :innermost_last => ("below", "above")
  }

  match @reason {
    :library => "library {frames}"
    :cycle(period) => "{frames} repeating the {period} {inward}"
    :recursion => "{frames} repeating ones {inward}"
    :shared => "{frames} shared with the trace {outward}"
  }
}
