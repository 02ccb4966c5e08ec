// The ways that a trace spells a path: with either separator, and as a URL, with escapes.

pub const separators = ascii_set(`/\`)

// Node prints this before an ES module's path, and the user's prefixes may leave it out.
const url_scheme = "file://"

// Says whether `start` comes right after any "(" in the text, by itself or as a URL.
pub fn has_in_parentheses(text: [u8], start: Str) -> Bool {
  text.contains("({start}") or text.contains("({url_scheme}{start}")
}

// Returns what follows the prefix, which may be spelled with escapes or as a URL. That keeps its
// escapes, so that an escaped separator isn't taken for one.
pub fn without_prefix(path: [u8], prefix: Str) -> [u8]? {
  from path

  if path.strip_prefix(prefix) is some(rest) { return rest }
  var rest = path.strip_prefix(url_scheme) else path
  if rest.strip_prefix(prefix) is some(after) { return after }
  for byte in prefix.bytes {
    is_escaped = rest.size >= 3 and rest[0] == '%' and rest[1..3].parse_digits(16) == u64(byte)
    rest = if is_escaped { rest[3..] } else { try rest.strip_prefix([byte]) }
  }

  rest
}

pub fn without_folders(path: Str) -> Str {
  from path

  name = path.cut_last('/').1 else path
  name.cut_last('\\').1 else name
}
