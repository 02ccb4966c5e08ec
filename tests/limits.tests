// Pins some answers that README.md gives under "Limits". Users store signatures and keys, so even a
// wrong one mustn't change by accident.

import condenser { Format, Place, condense, go, java, python }

test "`go mod vendor` needs the project's folder as a prefix" {
  trace = """
    acme.com/shop.Pay()
    \t/srv/shop/pay.go:1
    acme.com/orm.Get()
    \t/srv/shop/vendor/acme.com/orm/get.go:2
    """

  expect condense(trace, go, ["acme.com/"], library_folders: ["vendor"]).places.size == 2
  expect condense(trace, go, ["acme.com/", "/srv/shop/"], library_folders: ["vendor"]).places
    == [Place { function: "acme.com/shop.Pay", file: "pay.go" }]
}

test "the signature misses a cause's type if the error above it lists no frames" {
  trace = """
    a.AError
    \tat a.B.f(B.java:5)
    Caused by: a.BError
    \t... 1 more
    Caused by: java.lang.NullPointerException
    \tat a.B.g(B.java:4)
    \t... 1 more
    """

  (cause, key) = each(
    ("NullPointerException", "ab5df5185dd75f72df31bd493ff8d237"),
    ("ArithmeticException", "d98452bcc1888b42c1d59bf8e445210d"),
  )

  condensed = condense(trace.replace("NullPointerException", cause), java, ["a."])
  expect condensed.signature == "18b1d54318f648549fc5d47f1db845b0"
  expect condensed.group_key == key
}

test "a Python error has no type if its class is local, or its name isn't ASCII" {
  name = each("mk.<locals>.AError", "GrößeError")
  condensed = condense("File \"/srv/a.py\", line 1, in f\n{name}: x", python, ["/srv/"])
  expect condensed.types.is_empty()
  expect condensed.group_key == "f008964e0a49c80a64cff0b0762ff2a8"
}

test "a Go panic has no key if a line of its message looks like a heading" {
  trace = "panic: x\n\tgoroutine 3 stuck\n\ngoroutine 1 [running]:\nmain.f()\n\t/srv/a.go:1"
  condensed = condense(trace, go, ["main."])
  expect condensed.text == trace and condensed.frame_count == 1
  expect condensed.signature == "bc9dc8da642750b5e7bdf883170227ce"
  expect condensed.group_key is none and condensed.types.is_empty() and condensed.places.is_empty()
}

test "a library folder is missed if the frame's detail mentions its file" {
  lua = Format(["<file>:<line>: in <detail>"])
  trace = """
    /srv/shop/vendor/web.lua:12: in function </srv/shop/vendor/web.lua:10>
    /srv/shop/cart.lua:4: in main chunk
    """

  cart = Place { function: "", file: "cart.lua" }
  expect condense(trace, lua, ["/srv/shop/"], library_folders: ["vendor"]).places
    == [cart, Place { function: "", file: "web.lua" }]

  unnamed = trace.replace("</srv/shop/vendor/web.lua:10>", "<?>")
  expect condense(unnamed, lua, ["/srv/shop/"], library_folders: ["vendor"]).places == [cart]
}
