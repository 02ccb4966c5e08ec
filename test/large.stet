// Condenses very large traces of several shapes. Work that grew with the square of a trace's size
// wouldn't finish.

import condenser { condense }
import random

const frames = 300_000

fn frame(package: Str, number: Int) -> Text { "\tat {package}.A.m{number}(A.java:{number})\n" }

fn check(name: Str, trace: Str, frame_count: Int, line_count: Int) {
  condensed = condense(trace, condenser.java, ["my."])
  lines = condensed.text.lines().size
  if condensed.frame_count != frame_count or lines != line_count {
    panic("{name}: {condensed.frame_count} frames in {lines} lines")
  }
}

fn check_group(name: Str, trace: Str, type_count: Int, place_count: Int) {
  condensed = condense(trace, condenser.java, ["my."])
  if condensed.types.size != type_count or condensed.places.size != place_count {
    panic("{name}: {condensed.types.size} types and {condensed.places.size} places")
  }
}

// Only the trace's first frame is shown, since all the others are dependencies'.
fn check_dependencies(name: Str, trace: Str) {
  own: List<Str> = ["/my shop/", "my/"]
  text = condense("at f (/a.js:1:1)\n{trace}", condenser.node, own, 1, ["vendor", "lib"]).text
  if text.lines().size != 2 or not text.contains(" library frame") {
    panic("{name}: {text.first_bytes(200)}")
  }
}

fn main() {
  check("a cycle", List.filled_by(frames, at => frame("my", at % 7)).join(""), frames, 8)
  check("library code", List.filled_by(frames, at => frame("lib", at)).join(""), frames, 2)

  var rng = random.new(1)
  tree = List.filled_by(frames, at => frame("my", if at < 5 { at } else { rng.below(5) }))
  check("recursion in no order", tree.join(""), frames, 6)

  // Each error is shown as its message, its first frame and a fold, but the root has two more
  // lines.
  errors = frames / 4
  tail = frame("my", 1) + frame("my", 2) + frame("my", 3)
  chain = List.filled_by(errors, at => "Caused by: E\n{frame("lib", at)}{tail}")
  check("a chain", chain.join(""), frames, 3 * errors + 2)

  check("a long line that nearly matches", "at " + "a/(b:1".repeat(frames), 0, 1)

  distinct = List.filled_by(frames, at => "Caused by: E{at}Error\n{frame("my", at)}").join("")
  check_group("types and places that all differ", distinct, frames, frames)
  overflow = "java.lang.StackOverflowError\n{distinct}{frame("my", 7)}"
  check_group("an overflow", overflow, frames + 1, 1)
  check_group("a long message", "Oops: no\n".repeat(frames) + frame("my", 1), 1, 1)
  check_group("a long name", "at my.A{"$1".repeat(frames)}.f(A.java:1)", 0, 1)

  installed = List.filled_by(frames, at => "at f (file:///my%20shop/vendor/a.js:{at}:1)\n")
  check_dependencies("dependencies", installed.join(""))
  check_dependencies("a deep path", "at /my shop/{"a/".repeat(frames)}vendor/a.js:1:1")
  check_dependencies("many starts", "at f {"(/my%20shop/) ".repeat(frames)}(/my shop/lib/a.js:1:1)")
  check_dependencies("many parameters", "at f{"(my/a)".repeat(frames)} (/my shop/lib/a.js:1:1)")
  check_dependencies("a cut function", "at f(a{" (a)".repeat(frames)}) (/my shop/lib/a.js:1:1)")
  check_dependencies(
    "a deep package",
    "at my/{"vendor/".repeat(frames)}lib.f ({"/a".repeat(frames)}/lib/a.js:1:1)",
  )
}
