// Prints frames whose names and folders are as odd as a runtime allows, and checks whose they are.

import condenser { Format, condense }

const odd_parts: [Str] = [
  "a", " ", " (", ")", "(", "ö", "%", "%20", ":1", "/", "//", "async", "new",
]

type OddPart = Int where 0 <= it < odd_parts.size
type OddText = List<OddPart> where 1 <= it.size <= 4

fn text_of(odd: OddText) -> Text { odd.map(part => odd_parts[part]).join("") }

// The frame is shown if it has the prefix, and is folded as library code if not.
fn check_owner(frame: Str, format: Format, prefix: Str) {
  origin = "at f (f.js:1:1)\n"
  expect condense("{origin}{frame}", format, [prefix], 1).text == "{origin}{frame}"
  expect condense("{origin}{frame}", format, ["{prefix}other"], 1).text
    == "{origin}... 1 library frame"
}

fn file_url(path: Str) -> Text {
  "file://" + path.replace("%", "%25").replace(" ", "%20").replace("ö", "%C3%B6")
}

test "a Node frame is the user's just if it's in their folder" (name: OddText, folder: OddText) {
  prefix = "/srv/{text_of(folder)}/"
  place = each("{prefix}a.js", file_url("{prefix}a.js")) + ":1:2"
  function = each(text_of(name), "async", "new")
  frame = each(
    "{place}",
    "{function} ({place})",
    "{function} (eval at {function} ({place}), <anonymous>:3:4)",
    "{function} (eval at f (eval at {function} ({place})), <anonymous>:3:4)",
  )

  check_owner("at {each("", "async ", "new ")}{frame}", condenser.node, prefix)
}
