// Questions that tests in several files ask.

import condenser { Condensed, Format, condense }

// Each place as its function, a space and its file.
pub fn places_in(condensed: Condensed) -> List<Text> {
  condensed.places.map(place => "{place.function} {place.file}")
}

// Says whether the frame is the user's. It's printed twice, since a run's innermost frame is shown
// whoever it belongs to. One repeat is too few to be folded as recursion, so the other copy is
// folded just if it's a library's.
pub fn is_own(frame: Str, format: Format, prefixes: [Str], library_folders: [Str] = []) -> Bool {
  trace = "{frame}\n{frame}"
  condensed = condense(trace, format, prefixes, 1, library_folders)
  is_shown = condensed.pieces.map(piece => piece.kind) == [:frame, :frame]
  folded = match format.order {
    :innermost_first => "{frame}\n... 1 library frame"
    :innermost_last => "... 1 library frame\n{frame}"
  }

  expect condensed.text == if is_shown { trace } else { folded }
  is_shown
}

// Says whether the library folders take a frame from the user. It has to be theirs without them.
pub fn is_dependency(
  frame: Str,
  format: Format,
  prefixes: [Str],
  library_folders: [Str] = ["vendor"],
) -> Bool {
  expect is_own(frame, format, prefixes)
  not is_own(frame, format, prefixes, library_folders)
}

// The number of frames, and then the folds' lines.
pub fn folds_of(trace: [u8], format: Format, own: Str) -> List<Text> {
  condensed = condense(trace.utf8_lossy(), format, [own])
  folds = condensed.pieces.filter(piece => piece.kind is :fold(_))
  ["{condensed.frame_count} frames"] + folds.map(piece => "{piece.text.trim_end()}")
}
