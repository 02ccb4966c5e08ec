// Finds the frames where an error arose that aren't the innermost of their run.

// What a line or a frame says about that.
pub type Role =
  | frame(Call)
  | message
  | omission(Size)  // It stands for this many outermost frames, which the error's wrapper has too.

pub data Call {
  is_raiser: Bool,            // It raises an error for its caller, as Go's `panic` does.
  raises_past_runtime: Bool,  // It raises one for the next frame that isn't the runtime's.
  is_runtime: Bool,
}

// Says of each entry whether it's such a frame. The roles run from the innermost frame outward.
pub fn buried(roles: [Role]) -> List<Bool> {
  claim result.size == roles.size

  var is_buried = List.filled(roles.size, false)
  mark_callers_of_raisers(roles, edit is_buried)
  mark_frames_past_runtime(roles, edit is_buried)
  mark_omitted_origins(roles, edit is_buried)
  is_buried
}

// An error arose in the frame that called a raiser, unless that's a raiser too.
fn mark_callers_of_raisers(roles: [Role], edit is_buried: [Bool]) {
  proved require is_buried.size == roles.size

  for at in 1..roles.size {
    :frame(callee) = roles[at - 1] else continue
    :frame(caller) = roles[at] else continue
    if callee.is_raiser and not caller.is_raiser { is_buried[at] = true }
  }
}

// An error that's raised deep in the runtime arose in the run's next frame outside it.
fn mark_frames_past_runtime(roles: [Role], edit is_buried: [Bool]) {
  proved require is_buried.size == roles.size

  var seeks_origin = false
  for at, role in roles {
    if role is :frame(call) {
      if seeks_origin and not call.is_runtime { is_buried[at] = true }
      seeks_origin = call.raises_past_runtime or (seeks_origin and call.is_runtime)
    } else {
      seeks_origin = false
    }
  }
}

// An error that lists no frame, but omits some, arose at that depth in its wrapper. With suppressed
// errors, any earlier run could be the wrapper, so the frame at that depth is taken from each.
fn mark_omitted_origins(roles: [Role], edit is_buried: [Bool]) {
  proved require is_buried.size == roles.size

  var unlisted_depths = Set<Int>(), depth = 0
  for at, role in reverse roles {
    invariant depth <= (1 << 56) + roles.size - at  // A count is a Size.

    match role {
      :message => depth = 0
      :omission(count) => {
        depth = count
        if roles.get(at - 1) is not some(:frame(_)) { unlisted_depths.add(count) }
      }
      :frame(_) => {
        depth += 1
        if unlisted_depths.has(depth) { is_buried[at] = true }
      }
    }
  }
}
