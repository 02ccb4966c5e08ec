// Shortens a stack trace by folding recursion, library frames and tails that are shared with a
// cause, and keeps the user's own code in view.

pub module

// It runs inside crash handlers, on any text.
must not panic
must terminate

part proofs/condenser

import ./folding
import ./format
import ./group_rules
import ./grouping
import ./layout
import ./ownership { Project }
import ./pattern
import ./pieces
import ./places
import ./promises
import ./runtimes
import ./signature

pub type Format = format.Format
pub type Order = format.Order
pub type BadPattern = pattern.BadPattern
pub type Problem = pattern.Problem
pub type Piece = pieces.Piece
pub type Kind = pieces.Kind
pub type Fold = pieces.Fold
pub type Place = places.Place
pub type Reason = folding.Reason
pub type RunLength = folding.RunLength

pub const java: Format = runtimes.java
pub const python: Format = runtimes.python
pub const node: Format = runtimes.node
pub const go: Format = runtimes.go

pub data Condensed {
  text: Text,  // The short trace, which is the pieces' texts put together.
  pieces: List<Piece>,
  frame_count: Size,  // How many frames the original had.
  signature: Text?,   // 32 hexadecimal digits, or none if no frame was found.

  // 32 hexadecimal digits that are made from the two lists alone, or none if no frame counts. These
  // have defaults so that a caller who builds a result needn't name them.
  group_key: Text? = none,
  types: List<Text> = [],
  places: List<Place> = [],
}

// A frame is the user's own if its function or its file starts with one of the prefixes in `own`,
// or the path that Node prints in parentheses or as a URL does. A function also matches with its
// escapes undone. But it's a library's if the project keeps its file in a folder that
// `library_folders` names, such as `node_modules`. Fewer than `min_library_run` library frames in a
// row aren't folded.
pub fn condense(
  trace: Str,
  format: Format,
  own: [Str],
  min_library_run: RunLength = 3,
  library_folders: [Str] = [],
) -> Condensed {
  spec mine = Project { prefixes: own, library_folders }

  // The claims on `entries_of` say that these make up the trace.
  spec original = layout.entries_of(format, trace)
  claim result.text == result.pieces.map(piece => piece.text).join("")
  claim every at in 0..result.pieces.size - 1 { result.pieces[at].text.ends_with("\n") }

  claim result.frame_count == original.count(entry => entry.site is not none)
  claim result.pieces.sum(piece => piece.frame_count()) == result.frame_count
  claim pieces.spread(result.pieces).size == original.size

  claim every at in 0..original.size {
    if original[at].site is none or is_origin(original, at, format.order) {
      is_shown(result, original, at)
    }
  }

  // Whatever isn't shown is a frame, and is counted in a fold.
  claim every at in 0..original.size {
    is_shown(result, original, at)
      or (original[at].site is not none and pieces.spread(result.pieces)[at].kind is :fold(_))
  }

  claim every piece in result.pieces { pieces.tells_its_count(piece) }

  claim every entry in original {
    if promises.is_own(entry, mine) {
      any at in 0..original.size {
        original[at].site == entry.site and is_shown(result, original, at)
      }
    }
  }

  spec frames = innermost_first(original, format.order)
  spec reasons = innermost_first(pieces.fates_of(result.pieces), format.order)
  claim every at in 0..frames.size {
    if reasons[at] is some(reason) { promises.is_true(reason, frames, at, mine) }
  }

  // Shared tails and long runs of library frames do get folded.
  claim every at in 0..frames.size {
    if promises.starts_foldable_tail(frames, at) {
      reasons[at] == :shared and reasons[at + 1] == :shared
    }
  }

  claim every at in 0..frames.size {
    not promises.shows_library_run(frames, reasons, at, at + min_library_run, mine)
  }

  claim (result.signature is none) == (result.frame_count == 0)

  // proved.stet shows from this that line numbers play no part.
  claim result.signature
    == signature.of(signature.marks_of(turned(original, format.order)), format.order)

  // A claim on `crashed_thread` says that this is all that comes before the second heading.
  spec thread = grouping.crashed_thread(original)
  claim (result.group_key is none) == thread.all(entry => entry.site is none)
  claim if result.group_key is some(key) {
    key == grouping.key_of(result.types, result.places) and not result.places.is_empty()
  } else {
    result.types.is_empty() and result.places.is_empty()
  }

  claim result.types.strictly_sorted((a, b) => a < b)
  claim if result.group_key is not none {
    every name: Text {
      result.types.has(name) == group_rules.has_type(thread, thread.size, format.order, name)
    }
  }

  claim result.places.strictly_sorted((a, b) => a < b)
  claim every place: Place {
    result.places.has(place) == group_rules.is_kept_place(thread, mine, place)
  }

  entries = layout.entries_of(format, trace)
  outward = turned(entries, format.order)
  project = Project { prefixes: own, library_folders }
  decided = folding.decide(outward, folding.Rules { project, min_library_run })
  fates = turned(decided, format.order)
  kept = pieces.gather(entries, fates, format.order)
  group = grouping.group_of(entries, format.order, project)

  // Without these two steps the search is too long for a user's `stet add` to repeat.
  prove every at in 0..entries.size {
    if promises.is_own(entries[at], mine) { folding.is_in_view(entries[at].site, entries, fates) }
  } by {
    prove entries[at]
      == outward[if format.order == :innermost_first { at } else { entries.size - 1 - at }]
    in_view_when_turned(entries[at].site, entries, decided, format.order)
  }

  prove every at in 0..entries.size {
    if fates[at] is none { pieces.shows(pieces.spread(kept)[at], entries[at]) }
  }

  proof marks_show_frames(entries, outward, signature.marks_of(outward), format.order)
  prove pieces.fates_of(kept) == fates
  prove innermost_first(fates, format.order) == decided
  prove innermost_first(entries, format.order) == outward
  Condensed {
    text: kept.map(piece => piece.text[..]).join(""),
    pieces: kept,
    frame_count: entries.count(entry => entry.site is not none),
    signature: signature.of(signature.marks_of(outward), format.order),
    group_key: group.key,
    types: group.types,
    places: group.places,
  }
}

// An error arose in the frame that has no other frame next to it on the inner side, and in any
// that the reading marked.
spec fn is_origin(entries: [layout.Entry], at: Int, order: Order) -> Bool {
  inner = if order == :innermost_first { at - 1 } else { at + 1 }
  entries.get(inner)?.site is none or entries.get(at)?.is_buried_origin == true
}

// The entry is there word for word, and in its place.
spec fn is_shown(condensed: Condensed, entries: [layout.Entry], at: Int) -> Bool {
  spread = pieces.spread(condensed.pieces)
  0 <= at < min(spread.size, entries.size) and pieces.shows(spread[at], entries[at])
}

spec fn innermost_first<T: Exact>(items: [T], order: Order) -> [T] {
  if order == :innermost_first { items } else { items.reversed() }
}

// Turns a list from the order of the page to innermost first, or back.
fn turned<T: Copy>(items: [T], order: Order) -> List<T> {
  match order {
    :innermost_first => copy items
    :innermost_last => items.reversed()
  }
}
