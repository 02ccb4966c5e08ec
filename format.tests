test "a frame pattern has to name a function or a file" {
  expect Format([each("", "at <text>:<line>")]) fails BadPattern { problem: :names_no_code, .. }
}

test "an error pattern has to name the error" {
  expect Format(["at <file>"], errors: ["<text>"]) fails BadPattern { problem: :names_no_error, .. }
  expect Format(["at <file>"], possible_errors: ["<text>"]) fails BadPattern {
    problem: :names_no_error,
    ..,
  }
}

test "a pattern for omissions has to name the count" {
  expect Format(["at <file>"], omissions: ["<number> more"]) fails BadPattern {
    problem: :names_no_count,
    ..,
  }
}
