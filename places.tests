fn place_at(function: Str, file: Str) -> Place {
  place_of(
    Site { function, file, line: "7", column: "3", detail_for_paths: "" },
    "at {function} ({file}:7:3)",
  )
}

test "a file loses its folders" {
  path = each("a.c", "/x/a.c", `C:\x\a.c`, `C:/x\a.c`, `C:\x/a.c`)
  expect place_at("f", path) == Place { function: "f", file: "a.c" }
  expect place_at("f", each("", "/x/")).file == ""
}

test "a function loses each part that follows a dollar sign and has a digit" {
  (function, kept) = each(
    ("a.B.lambda$run$0", "a.B.lambda$run$"),
    ("a.B$$Enhancer$$1a2b.run", "a.B$$Enhancer$$.run"),
    ("jdk.proxy2.$Proxy42.md5", "jdk.proxy2.$.md5"),
    ("a.B$Inner.run2", "a.B$Inner.run2"),
    ("a.B$1$Größe$2ö.c$", "a.B$$Größe$.c$"),
    ("acme.com/v2/shop.main.func1", "acme.com/v2/shop.main.func1"),
    ("", ""),
  )

  expect place_at(function, "a$1.c") == Place { function: kept, file: "a$1.c" }
}
