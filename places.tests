import ./condenser

fn place_at(function: Str, file: Str) -> Place {
  place_of(
    Site { function, file, line: "7", column: "3", detail: "" },
    "at {function} ({file}:7:3)",
  )
}

test "a file loses its folders" {
  path = each("a.c", "/x/a.c", `C:\x\a.c`, `C:/x\a.c`, `C:\x/a.c`)
  expect place_at("f", path) == Place { function: "f", file: "a.c" }
  expect place_at("f", each("", "/x/")).file == ""
}

test "a function loses each part that follows a dollar sign and has a digit" {
  (function, kept) = each(
    ("a.B.lambda$run$0", "a.B.lambda$run$"),
    ("a.B$$Enhancer$$1a2b.run", "a.B$$Enhancer$$.run"),
    ("jdk.proxy2.$Proxy42.md5", "jdk.proxy2.$.md5"),
    ("a.B$Inner.run2", "a.B$Inner.run2"),
    ("a.B$1$Größe$2ö.c$", "a.B$$Größe$.c$"),
    ("acme.com/v2/shop.main.func1", "acme.com/v2/shop.main.func1"),
    ("", ""),
  )

  expect place_at(function, "a$1.c") == Place { function: kept, file: "a$1.c" }
}

fn node_place(frame: Str) -> Text {
  places = condenser.condense(frame, condenser.node, []).places
  places.map(place => "{place.function} {place.file}").join("")
}

test "a folder's parentheses don't get it into a Node frame's place" {
  expect node_place("at async (/srv/app (old)/a.js:1:2)") == "async a.js"
  expect node_place(`at async new (C:\Program Files (x86)\a.js:1:2)`) == "new a.js"
  expect node_place("at eval (eval at f (/b (12:30:45)/a.js:1:2), <anonymous>:1:6)") == "eval a.js"
}

test "a name that only resembles a path is left as it's read" {
  expect node_place("at async (anonymous) (/srv/a.js:1:2)") == "(anonymous) a.js"
  expect node_place("at (/users) (/srv/a.js:1:2)") == "(/users) a.js"
  expect node_place("at eval (eval at GET /b (a.js:1:2), <anonymous>:1:6)") == "eval a.js"
}
