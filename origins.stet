// Finds the frames where an error arose that aren't the innermost of their run.

// What a line or a frame says about that.
pub type Role =
  | frame
  | raiser  // A frame that raises an error for its caller, as Go's `panic` does.
  | message
  | omission(Size)  // It stands for this many outermost frames, which the error's wrapper has too.

// Says of each entry whether it's such a frame. The roles run from the innermost frame outward.
//
// An error that lists no frame, but omits some, arose at that depth in its wrapper. With suppressed
// errors, any earlier run could be the wrapper, so the frame at that depth is taken from each.
pub fn buried(roles: [Role]) -> List<Bool> {
  claim result.size == roles.size

  var is_buried = List.filled(roles.size, false), unlisted_depths = Set<Int>(), depth = 0
  for at, role in reverse roles {
    invariant depth <= (1 << 56) + roles.size - at  // A count is a Size.

    inner = roles.get(at - 1) else :message
    match role {
      :message => depth = 0
      :omission(count) => {
        depth = count
        if inner is :message | :omission(_) { unlisted_depths.add(count) }
      }
      :frame | :raiser => {
        depth += 1
        is_buried[at] = unlisted_depths.has(depth) or (role == :frame and inner == :raiser)
      }
    }
  }

  is_buried
}
