// Finds the frames where an error arose that aren't the innermost of their run.

import ./format { Format }
import ./layout { Entry }
import ./lines { content_of }

// What a line or a frame says about where an error arose.
type Role =
  | frame(Call)
  | message
  | omission(Size)  // It stands for this many outermost frames, which the error's wrapper has too.

data Call {
  is_raiser: Bool,            // It raises an error for its caller, as Go's `panic` does.
  raises_past_runtime: Bool,  // It raises one for the next frame that isn't the runtime's.
  is_runtime: Bool,
}

// Says of each entry, in the order of the page, whether it's such a frame.
pub fn buried(format: Format, entries: [Entry]) -> List<Bool> {
  claim result.size == entries.size

  roles = entries.map(entry => role_of(format, entry))
  match format.order {
    :innermost_first => buried_among(roles)
    :innermost_last => buried_among(roles.reversed()).reversed()
  }
}

fn role_of(format: Format, entry: Entry) -> Role {
  if entry.site is some(site) { return :frame(call_of(format, site.function)) }

  for omission in format.omissions {
    fields = omission.read(content_of(entry.text)) else continue

    // No trace is deep enough for a count that doesn't fit.
    if fields.count.to_int() is some(number) and Size.of(number) is some(count) {
      return :omission(count)
    }
  }

  :message
}

fn call_of(format: Format, function: Str) -> Call {
  is_raiser = format.raisers.any(raiser => raiser.read(function) is not none)
  is_fatal = format.fatals.any(name => name == function)

  // With no prefixes, the next frame outside the runtime is simply the caller, even one that's a
  // raiser too. A format that only names raisers would then show every raiser in a chain.
  knows_runtime = not format.runtime_prefixes.is_empty()
  Call {
    is_raiser,
    raises_past_runtime: is_fatal or (is_raiser and knows_runtime),
    is_runtime: format.runtime_prefixes.any(prefix => function.starts_with(prefix)),
  }
}

// Here and below, the roles run from the innermost frame outward.
fn buried_among(roles: [Role]) -> List<Bool> {
  claim result.size == roles.size

  var is_buried = List.filled(roles.size, false)
  mark_callers_of_raisers(roles, edit is_buried)
  mark_frames_past_runtime(roles, edit is_buried)
  mark_omitted_origins(roles, edit is_buried)
  is_buried
}

// An error arose in the frame that called a raiser, unless that's a raiser too.
fn mark_callers_of_raisers(roles: [Role], edit is_buried: [Bool]) {
  proved require is_buried.size == roles.size

  for at in 1..roles.size {
    :frame(callee) = roles[at - 1] else continue
    :frame(caller) = roles[at] else continue
    if callee.is_raiser and not caller.is_raiser { is_buried[at] = true }
  }
}

// An error that's raised deep in the runtime arose in the run's next frame outside it.
fn mark_frames_past_runtime(roles: [Role], edit is_buried: [Bool]) {
  proved require is_buried.size == roles.size

  var seeks_origin = false
  for at, role in roles {
    if role is :frame(call) {
      if seeks_origin and not call.is_runtime { is_buried[at] = true }
      seeks_origin = call.raises_past_runtime or (seeks_origin and call.is_runtime)
    } else {
      seeks_origin = false
    }
  }
}

// An error that lists no frame, but omits some, arose at that depth in its wrapper. With suppressed
// errors, any earlier run could be the wrapper, so the frame at that depth is taken from each.
fn mark_omitted_origins(roles: [Role], edit is_buried: [Bool]) {
  proved require is_buried.size == roles.size

  var unlisted_depths = Set<Int>(), depth = 0
  for at, role in reverse roles {
    invariant depth <= (1 << 56) + roles.size - at  // A count is a Size.

    match role {
      :message => depth = 0
      :omission(count) => {
        depth = count
        if roles.get(at - 1) is not some(:frame(_)) { unlisted_depths.add(count) }
      }
      :frame(_) => {
        depth += 1
        if unlisted_depths.has(depth) { is_buried[at] = true }
      }
    }
  }
}
