// Names and folders that are as odd as a runtime allows, and the ways that Node prints them.

const odd_parts: [Str] = [
  "a", " ", " (", ")", "(", "ö", "%", "%20", ":1", "/", "//", "async", "new",
]

type OddPart = Int where 0 <= it < odd_parts.size
pub type OddText = List<OddPart> where 1 <= it.size <= 4

pub fn text_of(odd: OddText) -> Text { odd.map(part => odd_parts[part]).join("") }

pub fn file_url(path: Str) -> Text {
  "file://" + path.replace("%", "%25").replace(" ", "%20").replace("ö", "%C3%B6")
}

// A Node frame in each of its four forms. `file` is a path or a URL.
pub fn each_node_frame(function: Str, file: Str, keyword: Str = "") -> Text {
  position = "{file}:1:2"
  "at {keyword}" + each(
    "{position}",
    "{function} ({position})",
    "{function} (eval at {function} ({position}), <anonymous>:3:4)",
    "{function} (eval at f (eval at {function} ({position})), <anonymous>:3:4)",
  )
}

pub const node_keywords: [Str] = ["", "async ", "new "]
