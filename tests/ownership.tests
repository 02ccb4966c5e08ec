// Prints frames whose names and folders are as odd as a runtime allows, and checks whose they are.

import condenser { Format, condense }
import ./helpers { is_dependency, is_own }
import ./odd_frames { OddText, each_node_frame, file_url, node_keywords, text_of }

test "a Node frame is the user's just if it's in their folder" (name: OddText, folder: OddText) {
  prefix = "/srv/{text_of(folder)}/"
  file = each("{prefix}a.js", file_url("{prefix}a.js"))
  frame = each_node_frame(each(text_of(name), "async", "new"), file, each(node_keywords))
  expect is_own(frame, condenser.node, [prefix])
  expect not is_own(frame, condenser.node, ["{prefix}other"])
}

test "a Node frame is a dependency's just if a library folder is between its project and its file" (
  name: OddText,
  above: OddText,
  below: OddText,
  library: OddText,
) {
  folder = "lib{text_of(library).replace("/", "")}"
  prefix = "/srv/{folder}/{text_of(above)}/shop{each("", "/")}"
  (inside, is_installed) = each(
    ("{folder}/{text_of(below)}/a.js", true),
    ("{text_of(below)}/{folder}/a.js", true),
    ("{text_of(below)}/{folder}.d/a.js", false),
    ("{text_of(below)}/{folder}", false),
  )

  function = each("{text_of(name)}/{folder}/f", "async")
  path = "{prefix.trim_suffix("/")}/{inside}"
  frame = each_node_frame(function, each("{path}", file_url(path)))
  expect is_dependency(frame, condenser.node, [prefix], [folder]) == is_installed
}

const package_parts: [Str] = ["a", ".", ".v2", "/a", "-", "ö", " ", "%", "%2e", "+"]

type PackagePart = Int where 0 <= it < package_parts.size
type PackageName = List<PackagePart> where it.size <= 4

fn package_of(name: PackageName) -> Text { name.map(part => package_parts[part]).join("") }

// Go escapes these bytes in a package's path, and the dots in its last name.
fn go_frame(package: Str, function: Str) -> Text {
  last_slash = package.bytes.find_last('/') else -1
  var printed = ""
  for at, byte in package.bytes {
    is_escaped =
      byte <= ' ' or byte >= 0x7f or byte is '%' | '"' or (byte == '.' and at > last_slash)
    printed += if is_escaped { "%{Int(byte).hex(2)}" } else { "{Char(byte)}" }
  }

  "{printed}.{function}(0x1)\n\t/srv/{package}/a.go:1 +0x1d"
}

test "a Go frame is the user's just if it's in their module, and not in its library folder" (
  name: PackageName,
  below: PackageName,
) {
  module = "acme.com/shop{package_of(name)}"
  inner = "orm{package_of(below)}"
  function = each("F", "(*T).F")
  names: List<Str> = ["vendor"]

  own = go_frame(each(module, "{module}/{inner}"), function)
  expect is_own(own, condenser.go, [module], names)
  expect not is_own(own, condenser.go, ["{module}other"], names)

  vendored = go_frame("{module}/vendor/{inner}", function)
  expect is_dependency(vendored, condenser.go, [module], names)
  expect is_own(vendored, condenser.go, [module, "{module}/vendor/{inner}"], names)
}

const parameter_types: [Str] = [
  "int",
  "shop::Order",
  "shop::Order const&",
  "shop::Ratio<1/2>",
  "void (*)(shop::Order)",
  "void (shop::Order::*)() const",
  "std::function<void (shop::Order)>",
  "(anonymous namespace)::Key",
  "(lambda at /opt/vendor/shop/a.cc:5:3)",
  "acme.com/shop/vendor/orm.Row",
]

type ParameterType = Int where 0 <= it < parameter_types.size
type Parameters = List<ParameterType> where it.size <= 4

// The second is how Valgrind prints a frame, and the third how gdb does. They both end the function
// at a " (" among its types.
const frames_with_parameters: [(Format, Str)] = [
  (Format(["at <function> in <file>:<line>"]), "at NAME(TYPES) in PATH:1"),
  (Format(["by <function> (<file>:<line>)"]), "by NAME(TYPES) const (PATH:1)"),
  (Format(["in <function> (<text>) at <file>:<line>"]), "in NAME(TYPES) (a=1) at PATH:1"),
  (Format(["<file>:<line> <function> takes <detail>"]), "PATH:1 NAME takes f(TYPES)"),
]

test "a frame's owner doesn't depend on the types of its function's parameters" (
  parameters: Parameters,
) {
  (format, shape) = each(frames_with_parameters)
  (name, path, is_users) = each(
    ("shop::f", "/opt/vendor/shop/a.cc", true),
    ("shop::Cart<TYPES>::operator()", "/opt/vendor/shop/a.cc", true),
    ("acme.com/shop.F", "/opt/vendor/shop/a.go", true),
    ("lib::f", "/srv/app (old)/a.cc", true),
    ("lib::f", "cart.cc", true),
    ("shop::f", "/srv/app (old)/vendor/a.cc", false),
    ("lib::f", "/usr/include/lib.h", false),
    ("lib::Call<void (shop::Order, TYPES)>::operator()", "lib.h", false),
  )

  types = parameters.map(index => parameter_types[index]).join(", ")
  frame = shape.replace("NAME", name).replace("TYPES", types).replace("PATH", path)
  own: List<Str> = ["shop::", "acme.com/shop", "/srv/app (old)/", "cart."]
  expect is_own(frame, format, own, ["vendor"]) == is_users
}

test "a Java frame's owner and signature don't depend on where its class was loaded" (
  loader: OddText,
  address: u32,
) {
  start = each("", "shop@1.0/", "{text_of(loader)}//", "{text_of(loader)}/shop@1.0/")
  call = each(
    "com.acme.Shop.b(Shop.java:4)",
    "com.acme.Shop.b(Native Method)",
    "com.acme.Shop/0x#.b(Shop.java:4)",
    "com.acme.Shop/0x#.b(Shop.kt)",
    "com.acme.Shop/0x#.b(Shop.java)",
    "com.acme.Shop/0x#.b(Native Method)",
    "com.acme.Shop/0x#.b(Unknown Source)",
    "com.acme.Shop$$Lambda$30/0x#.run(Unknown Source)",
  )

  jar = each("", " ~[shop.jar!/lib/a.jar:1]")
  frame = "at {start}{call.replace("#", Int(address).hex(16))}{jar}"
  expect is_own(frame, condenser.java, ["com.acme."])
  expect not is_own(frame, condenser.java, ["com.acme.other"])
  expect condense(frame, condenser.java, []).signature
    == condense("at {call.replace("#", 1.hex(16))}", condenser.java, []).signature
}
