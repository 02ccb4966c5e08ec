// What users have stored or written has to go on working: their signatures, keys and calls.

import condenser { Condensed, Format, condense, go, java, node, python }
import ./real_traces {
  go_trace, java_trace, node_trace, python_group_trace, python_overflow_trace, python_trace,
}

fn signature_of(trace: [u8], format: Format) -> Text? {
  condense(trace.utf8_lossy(), format, []).signature
}

// Users store these. They were worked out by another program, with its own parsing and SHA-256.
test "the signatures of real traces don't change from one release to the next" {
  expect signature_of(java_trace, java) == "d0af80a1b3b7ba230b8a72f39bac3903"
  expect signature_of(python_trace, python) == "d91a697ade190a097220b493bb6f3deb"
  expect signature_of(python_group_trace, python) == "75a1d1c4c102a062a74791cf943c1325"
  expect signature_of(python_overflow_trace, python) == "6a71742a5d9ba358ea1cbee0e28cfbbb"
  expect signature_of(node_trace, node) == "edd36ec12c129ad6086005cc667a3999"
  expect signature_of(go_trace, go) == "564f8102f5b20ef478bb03136120d082"
}

fn group_key_of(trace: [u8], format: Format, own: Str) -> Text? {
  condense(trace.utf8_lossy(), format, [own]).group_key
}

// Users store these too. The lists were written out by hand, and hashed by another program.
test "the group keys of real traces don't change from one release to the next" {
  expect group_key_of(java_trace, java, "com.acme.") == "febad379ea35aa6efd49c5ce1b28c025"
  expect group_key_of(python_trace, python, "/srv/shop/") == "8667aec9f898e9717de6dba35398a6ae"
  expect group_key_of(python_group_trace, python, "/srv/shop/")
    == "611c5f992adf827387b5d9dcf12c9102"
  expect group_key_of(python_overflow_trace, python, "/srv/shop/")
    == "3fd8731aa8f7be2161f97794426d0d71"
  expect group_key_of(node_trace, node, "/srv/shop/") == "1b051193798b4b85a2396dd977da97f1"
  expect group_key_of(go_trace, go, "main.") == "39e8a0ddf27505581f5b7d91cb71574f"
}

// Replaces each number that follows a colon, "line " or "+0x", in frames and messages alike. The
// new ones are taken in turn from `first` and `others`.
fn renumbered(trace: [u8], first: u32, others: [u32]) -> List<u8> {
  numbers = [first] + others
  var output = List<u8>(), at = 0, replaced = 0
  while at < trace.size {
    end = trace.skip(at, ascii_set("0123456789"))
    if end > at and [":", "line ", "+0x"].any(lead => trace[..at].ends_with(lead)) {
      output.extend("{numbers[replaced % numbers.size]}")
      replaced += 1
      at = end
    } else {
      output.push(trace[at])
      at += 1
    }
  }

  output
}

test "renumbering a real trace leaves its signature and its key alone" (
  first: u32,
  others: List<u32>,
) {
  for (trace, format) in [
    (java_trace, java),
    (python_trace, python),
    (python_group_trace, python),
    (python_overflow_trace, python),
    (node_trace, node),
    (go_trace, go),
  ] {
    expect renumbered(trace, 0, []) != trace
    expect signature_of(renumbered(trace, first, others), format) == signature_of(trace, format)
    expect group_key_of(renumbered(trace, first, others), format, "")
      == group_key_of(trace, format, "")
  }
}

test "what callers wrote before there was a key still builds, and means the same" {
  format = Format(
    ["at <function>"],
    :innermost_first,
    false,
    ["<error>:"],
    ["at noon"],
    ["raise"],
    ["<count> more"],
  )
  condensed = condense("Oops:\nat noon\nat f", format, [], 3)
  expect condensed.frame_count == 1 and condensed.types == ["Oops"]
  expect Condensed { text: "", pieces: [], frame_count: 0, signature: none }
    == condense("", format, [])
}
