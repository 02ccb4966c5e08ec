import ./condenser { Condensed, Format, condense, go, java, node, python }
import ./tests/helpers { is_dependency, is_own, places_in }
import ./tests/odd_frames { each_node_frame }

// Prefixes

test "a Node frame is the user's even if its name has parentheses, or comes from a nested eval" {
  frame = each(
    "at adds (twice) (/srv/shop/a.js:10:26)",
    "at adds (twice) (file:///srv/shop/app (old)/a.mjs:10:26)",
    "at eval (eval at <anonymous> (eval at <anonymous> (/srv/shop/a.js:2:7)), <anonymous>:1:6)",
  )

  expect is_own(frame, node, ["/srv/shop/"])
  expect not is_own(frame, node, ["/srv/other/"])
}

// This is how Node 22 prints them.
test "a Node frame is the user's however its path is spelled" {
  (own, frame) = each(
    ("/srv/my shöp/", "at b (file:///srv/my%20sh%C3%B6p/a.mjs:2:14)"),
    ("/srv/my shöp/", "at file:///srv/my%20sh%C3%B6p/a.mjs:4:1"),
    ("/srv/app (old)/", "at adds (twice) (/srv/app (old)/a.js:1:32)"),
    ("/srv/", "at eval (eval at f (eval at g (a:1:1) (/srv/a.js:3:1)), <anonymous>:1:1)"),
    ("/srv/app (old)/", "at async (/srv/app (old)/a.js:2:20)"),
    (
      "/srv/app (old)/",
      "at eval (eval at f (eval at <anonymous> (/srv/app (old)/a.js:3:1)), <anonymous>:1:1)",
    ),
  )

  expect is_own(frame, node, [own])
}

// Java 17 printed these, for a class loader that's named after its jar, and for a hidden class.
test "a Java frame is the user's whatever is around its class's name" {
  frame = each(
    "at /opt/plugins/shop-1.2.jar//com.acme.Shop.b(Shop.java:4)",
    "at com.acme.Rule/0x00007f2d74000400.b(Rule.java:4)",
  )

  expect is_own(frame, java, ["com.acme."])
}

const dotted_package = """
  panic: x

  goroutine 1 [running]:
  main.boom()
  \t/srv/shop/m.go:5 +0x38
  acme.com/shop%2ev2.C(...)
  \t/srv/shop/s.go:4
  acme.com/shop%2ev2.B(...)
  \t/srv/shop/s.go:3
  acme.com/shop%2ev2.A(...)
  \t/srv/shop/s.go:2
  """

test "a prefix matches a function as it's printed or with its escapes undone" {
  prefix = each("acme.com/shop.v2", "acme.com/shop%2ev2")
  condensed = condense(dotted_package, go, ["main.", prefix])
  expect condensed.text == dotted_package
  expect condensed.places.size == 4 and places_in(condensed)[0] == "acme.com/shop%2ev2.A s.go"
  expect condensed.group_key == "351092c0081d1e57314007491c4f3309"

  expect condense(dotted_package, go, ["main.", "acme.com/shop.v3"]).text.lines()
    == dotted_package.lines()[..5] + ["... 3 library frames"]
}

test "a path in parentheses is still the user's in a format of their own" {
  (source, frame, prefix) = each(
    ("at <function> (<file>:<line>)", "at adds (twice) (/srv/a.js:1)", "/srv/"),
    ("at <function> (<file>:<line>)", "at adds (twice) (cart.js:1)", "cart"),
    ("at <function> (<file>:<line>)", "at a < b (app (old)/a.js:1)", "app (old)/"),
    ("at <function> (<file>:<line>)", "at f (1) intro/a.js:1)", "1) intro/"),
    ("at <function>", "at a.B.c(Shop.java:3)", "Shop."),
    ("at <function>", "at f(int) (bin/shop+0x1d)", "bin/"),
    ("at <function> <detail>", "at f with(/srv/shop+0x1d)", "/srv/"),
  )

  format = Format([source])
  expect is_own(frame, format, [prefix])
  expect not is_own(frame, format, ["other"])
}

test "only a frame's last detail is searched for a path" {
  format = Format(["<function> <detail>\n<file>:<line>[ from<detail>]"])
  (frame, is_users) = each(
    ("f (/lib/a)\na:1 from (/srv/a)", true),
    ("f (/srv/a)\na:1", true),
    ("f (/srv/a)\na:1 from (/lib/a)", false),
    ("f (/srv/a)\na:1 from", false),
  )

  expect is_own(frame, format, ["/srv/"]) == is_users
}

// The types of parameters

const cpp = Format(["at <function> in <file>:<line>"])

const priced_order = """
  boom
  at shop::price(int) in /opt/vendor/shop/a.cc:5
  at shop::total(shop::Order) in /opt/vendor/shop/a.cc:6
  at shop::bill(shop::Order) in /opt/vendor/shop/a.cc:7
  at shop::pay(shop::Order) in /opt/vendor/shop/a.cc:8
  """

test "a parameter of the user's type doesn't make a library's frame theirs" {
  trace = priced_order.replace("at shop::", "at lib::").replace("lib::price", "shop::price")
  condensed = condense(trace, cpp, ["shop::"])
  expect condensed.text.lines() == trace.lines()[..2] + ["... 3 library frames"]
  expect places_in(condensed) == ["shop::price(int) a.cc"]
}

test "a parameter of the user's type doesn't make a library folder above the project count" {
  trace = each(priced_order, priced_order.replace("/vendor", ""))
  condensed = condense(trace, cpp, ["shop::"], library_folders: ["vendor"])
  expect condensed.text == trace and condensed.places.size == 4
  expect condensed.group_key == "db1993732d64db42920d56500feab505"
}

// Library folders

const no_price = """
  TypeError: no price
      at total (/srv/shop/cart.js:4:9)
      at handle (/srv/shop/node_modules/web/layer.js:95:5)
      at next (/srv/shop/node_modules/web/route.js:149:13)
      at run (/srv/shop/api/node_modules/queue/index.js:7:3)
      at main (/srv/shop/index.js:2:1)
  """

fn in_shop(trace: Str, own: Str = "/srv/shop/") -> Condensed {
  condense(trace, node, [own], library_folders: ["node_modules"])
}

test "frames in a library folder are folded, and stay out of the key" {
  condensed = in_shop(no_price)
  expect condensed.text == """
    TypeError: no price
        at total (/srv/shop/cart.js:4:9)
        ... 3 library frames
        at main (/srv/shop/index.js:2:1)
    """

  expect places_in(condensed) == ["main index.js", "total cart.js"]
  expect in_shop(no_price, "/srv/shop") == condensed
  expect in_shop(no_price.replace("handle", "dispatch")).group_key == condensed.group_key
}

test "with no name that matches, a dependency's frames are the user's" {
  condensed = condense(no_price, node, ["/srv/shop/"])
  expect condensed.text == no_price and condensed.places.size == 5
  expect condensed.signature == in_shop(no_price).signature
  expect condense(no_price, node, ["/srv/shop/"], 3, ["Node_Modules", "node_modules/web", ""])
    == condensed
}

test "a name has to be all of a folder's" {
  trace = no_price.replace("api/node_modules", "api/node_modules_old")
  expect in_shop(trace).text == trace
  expect places_in(in_shop(trace)) == ["main index.js", "run index.js", "total cart.js"]
}

test "every frame has a place if they're all dependencies'" {
  trace = [0, 2, 3, 4].map(at => no_price.lines()[at]).join("\n")
  expect in_shop(trace).text == trace
  expect places_in(in_shop(trace)) == ["handle layer.js", "next route.js", "run index.js"]
}

test "a name doesn't match a file's or a function's, and backslashes separate folders" {
  lines: List<Str> = [
    "Traceback (most recent call last):",
    `  File "C:\shop\vendor", line 3, in <module>`,
    `  File "C:\shop\.venv\Lib\orm\query.py", line 1, in get`,
    `  File "C:\shop\vendor\rows.py", line 2, in fetch`,
    `  File "C:\shop\vendor\rows.py", line 5, in each`,
    `  File "C:\shop\models.py", line 8, in vendor`,
    "KeyError: 7",
  ]

  condensed = condense(lines.join("\n"), python, [`C:\shop\`], library_folders: [".venv", "vendor"])
  expect condensed.text.lines()
    == [lines[0], lines[1], "  ... 3 library frames", lines[5], lines[6]]
  expect places_in(condensed) == ["<module> vendor", "vendor models.py"]
}

test "a name is written as the folder is named, where a URL escapes it" {
  trace = """
    Error: no route
        at find (file:///srv/shop/app.mjs:4:9)
        at a (file:///srv/shop/third%20party/web.mjs:1:1)
        at async b (file:///srv/shop/third%20party/web.mjs:2:1)
        at file:///srv/shop/third%20party/web.mjs:3:1
    """

  condensed = condense(trace, node, ["/srv/shop/"], library_folders: ["third party"])
  expect condensed.text.lines() == trace.lines()[..2] + ["    ... 3 library frames"]
  expect places_in(condensed) == ["find app.mjs"]
}

const plain = Format(["<function> in <file>"])

test "a library folder may be in any format's path" {
  (format, frame) = each(
    (java, "at com.acme.A.f(/srv/#/A.java:1)"),
    (python, `File "/srv/#/a.py", line 1, in f`),
    (node, "at /srv/#/a.js:1:2"),
    (go, "main.f()\n\t/srv/#/a.go:1 +0x1d"),
    (plain, `f in /srv/a\#\b/c`),
  )

  own: List<Str> = ["com.acme.", "main.", "/srv/"]
  expect is_dependency(frame.replace("#", "vendor"), format, own)
  expect not is_dependency(frame.replace("#", "src"), format, own)
}

test "a folder that a prefix reaches into is the project's own" {
  prefix = each("/opt/vendor/shop/", "/opt/vendor/", "/opt/vendor", "/opt/ven")
  expect not is_dependency("f in /opt/vendor/shop/a", plain, [prefix])
  expect is_dependency("f in /opt/vendor/shop/vendor/a", plain, [prefix])
  expect not is_dependency("f in /srv/shopvendor/a", plain, ["/srv/shop"])
}

test "the longest prefix decides" {
  kept = "/srv/vendor/acme/"
  own: List<Str> = each(["/srv/", kept], [kept, "/srv/"])
  expect not is_dependency("f in /srv/vendor/acme/a", plain, own)
  expect is_dependency("f in /srv/vendor/{each("other", "acme/vendor")}/a", plain, own)
}

test "with an empty prefix, a library folder may be anywhere in the path" {
  expect is_dependency("f in {each("", "./", "/", "/srv/")}vendor/a", plain, [""])
  expect not is_dependency("a/vendor/f in {each("a", "vendor", "src/vendor")}", plain, [""])
}

test "a folder that the path leaves again doesn't hold the file" {
  expect not is_dependency("f in /srv/vendor/{each("..", "./..", "/..", "a/../..")}/b", plain, [
    "/srv/",
  ])
  expect is_dependency("f in /srv/{each("vendor/a/..", "a/../vendor")}/b", plain, ["/srv/"])
}

test "a name that's empty or has a separator matches nothing" {
  name = each("", "/", "a/b", `a\b`, "a/", "/a", `b\`)
  expect not is_dependency(`f in /srv//a/b/a\b\c`, plain, ["/srv/"], [name])
}

test "escapes are undone once, and don't separate folders" {
  own: List<Str> = ["/srv/my shop/"]
  root = each("/srv/my shop", "file:///srv/my%20shop")
  expect is_dependency("at {root}/a%2520b/c.js:1:2", node, own, ["a%20b"])
  expect not is_dependency("at {root}/a%2520b/c.js:1:2", node, own, ["a b"])
  expect not is_dependency("at {root}/a%2Fb%5Cc/d.js:1:2", node, own, ["a", "b", "c", `a/b\c`])
}

test "a prefix may have a URL's scheme" {
  prefix = each("file:///srv/", "http://localhost/")
  expect is_dependency("f in {prefix}th%C3%AFrd/a", plain, [prefix], ["thïrd"])
}

test "a Node function's name isn't taken for its path, nor a folder's parentheses for its start" {
  prefix = each("/srv/", "/", "")
  function = each("loads (/srv/vendor/a.js)", "loads (/srv/a.js)", "GET /vendor/a", "async")
  path = "/srv/#/{each("", "(group)/", "app (old (2))/", "backup (12:30:45)/")}a.js"
  frame = each_node_frame(function, path)
  expect is_dependency(frame.replace("#", "vendor"), node, [prefix])
  expect not is_dependency(frame.replace("#", "src"), node, [prefix])
}

test "a detail that isn't an eval's origin doesn't stand for the file" {
  format = Format(["<function> in <file> with <detail>"])
  expect is_dependency("f in /srv/vendor/a with (/srv/a:1)", format, ["/srv/"])
  expect not is_dependency("f in /srv/a with (/srv/vendor/a:1)", format, ["/srv/"])
}

test "a Go frame that's the user's by its function needs the folder in its package and its path" {
  own: List<Str> = ["main.", "acme.com/shop.", each("acme.com/shop", "acme.com/shop/", "acme.com/")]
  expect is_dependency("acme.com/shop/vendor/orm.(*T).Get()\n\t/srv/vendor/orm/a.go:1", go, own)
  expect is_dependency("acme.com/shop/vendor.Get[...]()\n\t/srv/vendor/a.go:1", go, own)
  expect not is_dependency("acme.com/shop/vendor/orm.Get()\n\t/srv/orm/a.go:1", go, own)

  function = each("main.f", "main.vendor", "acme.com/shop.vendor", "acme.com/shop/cart.vendor")
  expect not is_dependency("{function}()\n\t/home/vendor/shop/a.go:1", go, own)
}

test "a prefix keeps a Go package that's in a library folder" {
  frame = "acme.com/vendor/orm.Get()\n\t/srv/vendor/orm/a.go:1"
  prefix = each("acme.com/vendor", "acme.com/vendor/orm.", "/srv/vendor/")
  expect not is_dependency(frame, go, ["acme.com/", prefix])
}

test "a package that's only named for a library folder needs the project's folder to survive a move" {
  frame = "acme.com/shop/vendor.G()\n\t#/shop/suppliers/a.go:1"
  moved = frame.replace("#", "/srv/vendor")
  expect not is_dependency(frame.replace("#", "/srv"), go, ["acme.com/shop"])
  expect is_dependency(moved, go, ["acme.com/shop"])
  expect not is_dependency(moved, go, ["acme.com/shop", "/srv/vendor/shop/"])
}
