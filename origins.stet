// Finds the frames where an error arose that aren't the innermost of their run.

// What a line or a frame says about that.
pub type Role =
  | frame(Call)
  | message
  | omission(Size)  // It stands for this many outermost frames, which the error's wrapper has too.

pub data Call {
  is_raiser: Bool,              // It raises an error for its caller, as Go's `panic` does.
  blames_runtime_caller: Bool,  // It raises one for the next frame that isn't the runtime's.
  is_runtime: Bool,
}

// Says of each entry whether it's such a frame. The roles run from the innermost frame outward.
//
// An error that lists no frame, but omits some, arose at that depth in its wrapper. With suppressed
// errors, any earlier run could be the wrapper, so the frame at that depth is taken from each.
pub fn buried(roles: [Role]) -> List<Bool> {
  claim result.size == roles.size

  var is_buried = List.filled(roles.size, false), unlisted_depths = Set<Int>(), depth = 0
  for at, role in reverse roles {
    invariant depth <= (1 << 56) + roles.size - at  // A count is a Size.

    inner = roles.get(at - 1) else :message
    match role {
      :message => depth = 0
      :omission(count) => {
        depth = count
        if inner is :message | :omission(_) { unlisted_depths.add(count) }
      }
      :frame(call) => {
        depth += 1
        called_raiser = inner is :frame(callee) and callee.is_raiser
        is_buried[at] = unlisted_depths.has(depth) or (called_raiser and not call.is_raiser)
      }
    }
  }

  var is_blamed = false
  for at, role in roles {
    if role is :frame(call) {
      if is_blamed and not call.is_runtime { is_buried[at] = true }
      is_blamed = call.blames_runtime_caller or (is_blamed and call.is_runtime)
    } else {
      is_blamed = false
    }
  }

  is_buried
}
