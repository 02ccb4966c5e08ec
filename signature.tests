import ./condenser { Format, Order }

// Semicolons stand for line breaks.
fn sign(lines: Str, order: Order = :innermost_first) -> Text? {
  format = Format(["at <function> <file>:<line>[:<column>]"], order, errors: ["<error>: <text>"])
  condenser.condense(lines.replace(";", "\n"), format, []).signature
}

const crash = "Oops: order 7;at f a:1:5;at g a:2;at main b:3"

// This was worked out with another program's SHA-256.
test "signatures don't change from one release to the next" {
  expect sign(crash) == "1e3757b86542f51deeca024d11c3faee"
}

test "line numbers, wording, margins and the depth of a recursion are ignored" {
  same = each(
    "Oops: order 7;at f a:91:6;at g a:92;at main b:93",
    "12:00 failed;Oops: order 8;id42: more;at f a:1:5;at g a:2;at main b:3",
    "Oops: order 7\r;  at f a:1:5\r;  at g a:2\r;  at main b:3\r;",
    "Oops: order 7;at f a:1;at g a:2;at f a:4;at g a:2;... 9 more;at f a:4;at main b:3",
  )

  expect sign(same) == sign(crash)
}

test "error types, functions, files, their order and causes all count" {
  other = each(
    "Whoops: order 7;at f a:1:5;at g a:2;at main b:3",
    "Oops: order 7;at h a:1:5;at g a:2;at main b:3",
    "Oops: order 7;at f c:1:5;at g a:2;at main b:3",
    "Oops: order 7;at g a:2;at f a:1:5;at main b:3",
    "Oops: order 7;at f a:1:5;at g a:2",
    "Oops: order 7;at f a:1:5;at g a:2;at main b:3;Cause: x;at main b:3",
  )

  expect sign(other) != sign(crash)
  expect sign("at ab c:1") != sign("at a bc:1")
}

test "where a cause arose counts, even if its wrapper passed through there" {
  expect sign("{crash};Cause: x;at f a:1") != sign("{crash};Cause: x;at g a:2")
}

test "a trace that's printed upward has the same signature" {
  expect sign("at main b:3;at g a:2;at f a:1:5;Oops: order 7;id42: more", :innermost_last)
    == sign(crash)
}

test "a trace without frames has no signature" { expect sign(each("", "Oops: order 7")) is none }
