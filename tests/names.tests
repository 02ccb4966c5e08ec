// Prints frames whose names and folders are as odd as a runtime allows, and checks whose they are.

import condenser { Format, condense }
import ./helpers { is_dependency, is_own }
import ./odd_frames { OddText, each_node_frame, file_url, node_keywords, text_of }

test "a Node frame is the user's just if it's in their folder" (name: OddText, folder: OddText) {
  prefix = "/srv/{text_of(folder)}/"
  file = each("{prefix}a.js", file_url("{prefix}a.js"))
  frame = each_node_frame(each(text_of(name), "async", "new"), file, each(node_keywords))
  expect is_own(frame, condenser.node, [prefix])
  expect not is_own(frame, condenser.node, ["{prefix}other"])
}

test "a Node frame is a dependency's just if a library folder is between its project and its file" (
  name: OddText,
  above: OddText,
  below: OddText,
  library: OddText,
) {
  folder = "lib{text_of(library).replace("/", "")}"
  prefix = "/srv/{folder}/{text_of(above)}/shop{each("", "/")}"
  (inside, is_installed) = each(
    ("{folder}/{text_of(below)}/a.js", true),
    ("{text_of(below)}/{folder}/a.js", true),
    ("{text_of(below)}/{folder}.d/a.js", false),
    ("{text_of(below)}/{folder}", false),
  )

  function = each("{text_of(name)}/{folder}/f", "async")
  path = "{prefix.trim_suffix("/")}/{inside}"
  frame = each_node_frame(function, each("{path}", file_url(path)))
  expect is_dependency(frame, condenser.node, [prefix], [folder]) == is_installed
}

const package_parts: [Str] = ["a", ".", ".v2", "/a", "-", "ö", " ", "%", "%2e", "+"]

type PackagePart = Int where 0 <= it < package_parts.size
type PackageName = List<PackagePart> where it.size <= 4

fn package_of(name: PackageName) -> Text { name.map(part => package_parts[part]).join("") }

// Go escapes these bytes in a package's path, and the dots in its last name.
fn go_frame(package: Str, function: Str) -> Text {
  last_slash = package.bytes.find_last('/') else -1
  var printed = ""
  for at, byte in package.bytes {
    is_escaped =
      byte <= ' ' or byte >= 0x7f or byte is '%' | '"' or (byte == '.' and at > last_slash)
    printed += if is_escaped { "%{Int(byte).hex(2)}" } else { "{Char(byte)}" }
  }

  "{printed}.{function}(0x1)\n\t/srv/{package}/a.go:1 +0x1d"
}

test "a Go frame is the user's just if it's in their module, and not in its library folder" (
  name: PackageName,
  below: PackageName,
) {
  module = "acme.com/shop{package_of(name)}"
  inner = "orm{package_of(below)}"
  function = each("F", "(*T).F")
  names: List<Str> = ["vendor"]

  own = go_frame(each(module, "{module}/{inner}"), function)
  expect is_own(own, condenser.go, [module], names)
  expect not is_own(own, condenser.go, ["{module}other"], names)

  vendored = go_frame("{module}/vendor/{inner}", function)
  expect is_dependency(vendored, condenser.go, [module], names)
  expect is_own(vendored, condenser.go, [module, "{module}/vendor/{inner}"], names)
}

const parameter_types: [Str] = [
  "int",
  "shop::Order",
  "shop::Order const&",
  "shop::Ratio<1/2>",
  "void (*)(shop::Order)",
  "void (shop::Order::*)() const",
  "std::function<void (shop::Order)>",
  "(anonymous namespace)::Key",
  "(lambda at /opt/vendor/shop/a.cc:5:3)",
  "acme.com/shop/vendor/orm.Row",
]

type ParameterType = Int where 0 <= it < parameter_types.size
type Parameters = List<ParameterType> where it.size <= 4

// The second is how Valgrind prints a frame, and the third how gdb does. They both end the function
// at a " (" among its types.
const frames_with_parameters: [(Format, Str)] = [
  (Format(["at <function> in <file>:<line>"]), "at NAME(TYPES) in PATH:1"),
  (Format(["by <function> (<file>:<line>)"]), "by NAME(TYPES) const (PATH:1)"),
  (Format(["in <function> (<text>) at <file>:<line>"]), "in NAME(TYPES) (a=1) at PATH:1"),
  (Format(["<file>:<line> <function> takes <detail>"]), "PATH:1 NAME takes f(TYPES)"),
]

test "a frame's owner doesn't depend on the types of its function's parameters" (
  parameters: Parameters,
) {
  (format, shape) = each(frames_with_parameters)
  (name, path, is_users) = each(
    ("shop::f", "/opt/vendor/shop/a.cc", true),
    ("shop::Cart<TYPES>::operator()", "/opt/vendor/shop/a.cc", true),
    ("acme.com/shop.F", "/opt/vendor/shop/a.go", true),
    ("lib::f", "/srv/app (old)/a.cc", true),
    ("lib::f", "cart.cc", true),
    ("shop::f", "/srv/app (old)/vendor/a.cc", false),
    ("lib::f", "/usr/include/lib.h", false),
    ("lib::Call<void (shop::Order, TYPES)>::operator()", "lib.h", false),
  )

  types = parameters.map(index => parameter_types[index]).join(", ")
  frame = shape.replace("NAME", name).replace("TYPES", types).replace("PATH", path)
  own: List<Str> = ["shop::", "acme.com/shop", "/srv/app (old)/", "cart."]
  expect is_own(frame, format, own, ["vendor"]) == is_users
}

test "a Java frame's owner and signature don't depend on where its class was loaded" (
  loader: OddText,
  address: u32,
) {
  start = each("", "shop@1.0/", "{text_of(loader)}//", "{text_of(loader)}/shop@1.0/")
  call = each(
    "com.acme.Shop.b(Shop.java:4)",
    "com.acme.Shop.b(Native Method)",
    "com.acme.Shop/0x#.b(Shop.java:4)",
    "com.acme.Shop/0x#.b(Shop.kt)",
    "com.acme.Shop/0x#.b(Shop.java)",
    "com.acme.Shop/0x#.b(Native Method)",
    "com.acme.Shop/0x#.b(Unknown Source)",
    "com.acme.Shop$$Lambda$30/0x#.run(Unknown Source)",
  )

  jar = each("", " ~[shop.jar!/lib/a.jar:1]")
  frame = "at {start}{call.replace("#", Int(address).hex(16))}{jar}"
  expect is_own(frame, condenser.java, ["com.acme."])
  expect not is_own(frame, condenser.java, ["com.acme.other"])
  expect condense(frame, condenser.java, []).signature
    == condense("at {call.replace("#", 1.hex(16))}", condenser.java, []).signature
}

// Each # is a digit that says which code ran. Loaders, arguments and offsets don't, so have none.
const frames_of_code: [(Format, Str)] = [
  (condenser.java, "at a#.B#.c#(B#.java:#)"),
  (condenser.java, "at a#.B#.c#(Native Method)"),
  (condenser.java, "at a#.B#.c#(Unknown Source)"),
  (condenser.java, "at a#.B#.c#(B#.kt)"),
  (condenser.java, "at a#.B#$$Lambda$#/0x#.run#(Unknown Source)"),
  (condenser.java, "at a#.B#$$Lambda/0x#.run#(Unknown Source)"),
  (condenser.java, "at a#.B#/0x0000#.c#(B#.java:#)"),
  (condenser.python, `File "/a#.py", line #, in f#`),
  (condenser.node, "at f# (/a#.js:#:#)"),
  (condenser.node, "at /a#.js:#:#"),
  (condenser.node, "at f# (eval at g# (/a#.js:#:#), <anonymous>:#:#)"),
  (condenser.node, "at f# (eval at g# (eval at h# (/a#.js:#:#)), <anonymous>:#:#)"),
  (condenser.go, "a#.f#(...)\n\t/a#.go:#"),
]

test "frames that differ anywhere in the code that they name aren't repeats, and others are" {
  (format, frame) = each(frames_of_code)
  at = each(0..frame.size)
  if frame[at] != '#' { return }

  changed = [2, 3, 4].map(digit => "{frame[..at]}{digit}{frame[at + 1..]}\n".replace("#", "1"))
  expect condense(changed.join(""), format, [""]).pieces.map(piece => piece.kind)
    == [:frame, :frame, :frame]
  expect condense(changed[0].repeat(3), format, [""]).pieces.size == 2
}

const detail_texts: [Str] = ["", " a", " b", " a b"]

type DetailText = Int where 0 <= it < detail_texts.size

// What two frames have on one of their lines.
data Details { one: DetailText, other: DetailText }

type DetailLines = List<Details> where it.size <= 4

// The number and the margin differ from frame to frame, and are ignored.
fn frame_with(details: [DetailText], number: Int) -> Text {
  margin = " ".repeat(number)
  "at f\n" + details.map(detail => "{margin}#{number}{detail_texts[detail]}\n").join("")
}

test "frames are repeats just if their details are the same on every line" (lines: DetailLines) {
  format = Format(["at <function>" + "\n#<number>[ <detail>]".repeat(lines.size)])
  one = lines.map(line => line.one)
  other = each(lines.map(line => line.other), one.reversed(), one)
  trace = frame_with(one, 1) + frame_with(other, 2) + frame_with(other, 3)
  expect condense(trace, format, ["f"]).pieces.map(piece => piece.frame_count())
    == if one == other { [1, 2] } else { [1, 1, 1] }
}

// The frame has # for its folder, which ends in a separator.
fn check_move(frame: Str, format: Format, folder: Str, printed_folder: Str) {
  before = condense(frame.replace("#", "/srv/shop/"), format, ["/srv/shop/"])
  after = condense(frame.replace("#", printed_folder), format, [folder])
  expect before.places.all(place => place.file.starts_with("a."))
  expect before.group_key is not none and after.group_key == before.group_key
}

fn check_node_move(folder: Str, printed_folder: Str) {
  function = each("f", "async", "new", "adds (twice)", "GET /a")
  frame = each_node_frame(function, "#a.js", each(node_keywords))
  check_move(frame, condenser.node, folder, printed_folder)
}

test "a Node frame keeps its group key whatever folder it moves to" (name: OddText) {
  folder = "/srv/{text_of(name)}/"
  check_node_move(folder, each(folder, file_url(folder)))
}

test "a Node frame keeps its group key in a folder that misleads the reading" {
  folder = each("/srv/app (old)/", `C:\Program Files (x86)\`, "/srv/backup (12:30:45)/")
  check_node_move(folder, folder)
}

test "a Python or Go frame keeps its group key whatever folder it moves to" (name: OddText) {
  folder = "/srv/{text_of(name)}/"
  check_move(`File "#a.py", line 1, in f`, condenser.python, folder, folder)
  check_move("shop.f(0x1)\n\t#a.go:1{each("", " +0x1d")}", condenser.go, folder, folder)
}
