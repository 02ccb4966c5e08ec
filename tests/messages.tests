// Checks that messages aren't taken for frames, and which types of error they name.

import condenser { Format, condense }
import ./real_traces { go_trace, java_trace, node_trace }

table Lead | text: Str {
  nothing  | ""
  at       | "  at "
  tab      | "\t"
  panic    | "panic: "
  log      | "2027/01/07 22:10:13 "
}

table Ending    | text: Str {
  word          | " failed"
  call          | " Close()"
  remark        | " (order 7)"
  code          | " (0x80070005)"
  port          | " 10.0.0.1:5432"
  port_and_more | " 10.0.0.1:5432 refused"
  time          | " 22:10:20"
  date          | " 2027-01-07T22:10:20"
  time_remark   | " (22:10:20)"
  date_remark   | " (2027-01-07 22:10:20)"
  zone_remark   | " (UTC+01:00)"
}

data Sentence { lead: Lead, ending: Ending }

// Puts a message above a real trace. It has what frames have too: "at", parentheses, and numbers
// after colons. It mustn't change how the frames below are read.
fn check_message(sentences: [Sentence], trace: [u8], format: Format) {
  lines = sentences.map(sentence => "{sentence.lead.text}the job{sentence.ending.text}\n")
  message = "Failure: it broke\n{lines.join("")}"
  plain = condense("Failure: it broke\n{trace.utf8_lossy()}", format, [], 1)
  condensed = condense("{message}{trace.utf8_lossy()}", format, [], 1)
  expect condensed.text == message + plain.text.trim_prefix("Failure: it broke\n")
  expect condensed.frame_count == plain.frame_count and condensed.signature == plain.signature
}

test "a message is kept, and adds no frame" (sentences: List<Sentence>) {
  check_message(sentences, java_trace, condenser.java)
  check_message(sentences, node_trace, condenser.node)
  check_message(sentences, go_trace, condenser.go)
}

test "no two sentences make a Go frame" {
  first = Sentence { lead: each(Lead.all), ending: each(Ending.all) }
  for lead in Lead.all {
    for ending in Ending.all {
      check_message([first, Sentence { lead, ending }], go_trace, condenser.go)
    }
  }
}

// Go 1.26 printed these, for lines of a log and for errors that were joined.
test "a Go program's messages aren't folded as frames" {
  logged = List.filled_by(8, at => "2027/01/07 22:10:13 payment refused (order {at})\n").join("")
  joined = List.filled_by(5, at => "replica {at} failed (timeout)\n\tno route to 10.0.0.{at}:5432")
  message = each("{logged}panic: refused", "panic: {joined.join("\n\t")}")
  trace = "{message}\n\ngoroutine 1 [running]:\nmain.main()\n\t/srv/main.go:15 +0x779\n"
  condensed = condense(trace, condenser.go, ["main."])
  expect condensed.text == trace and condensed.frame_count == 1
}

test "a time in a Node message doesn't pass for the frame where the error arose" {
  message = "Error: lock expired\n  at 2027-01-07 22:10:20\n"
  origin = "    at fail (/lib/db.js:1:24)\n"
  callers = "    at b (/lib/db.js:2:14)\n    at c (/lib/db.js:2:35)\n    at q (/lib/db.js:2:54)\n"
  expect condense("{message}{origin}{callers}", condenser.node, []).text
    == "{message}{origin}    ... 3 library frames\n"
}

table Wording | text: Str {
  space       | " "
  tab         | "\t"
  line_break  | "\n"
  crlf        | "\r\n"
  word        | "price"
  label       | "price: missing"
  colon       | ":"
  remark      | " [7]"
}

test "a Node error's type, signature and key don't depend on its wording" (words: List<Wording>) {
  name = each("Error", "TypeError", "DOMException", "db.$Query_2Error")
  log = each("", "Stack:\n", "Errors [2]: \n")
  head = each("", "  [cause]: ") + name + each("", " [ERR_X]")
  frame = "\n    at f (/srv/a.js:1:1)"
  plain = condense("{name}: x{frame}", condenser.node, ["/srv/"])

  message = words.map(wording => wording.text).join("")
  condensed = condense("{log}{head}: {message}{frame}", condenser.node, ["/srv/"])
  expect condensed.types == ["{name}"]
  expect condensed.signature == plain.signature and condensed.group_key == plain.group_key
}

test "a Node line that ends at a colon names no type unless it's plainly an error's" {
  name = each("Stack", "Errors", "error", "ERROR", "ErrorCode", "Exceptions", "An Error")
  line = each("", "[cause]: ") + name + each("", " [TypeError]") + each(":", ": ", ":\t")
  frame = "at f (/srv/a.js:1:1)"
  condensed = condense("{line}\n{frame}", condenser.node, [])
  expect condensed.types.is_empty()
  expect condensed.signature == condense(frame, condenser.node, []).signature
}

test "a Node error has its type even if its message is empty or begins with a line break" {
  message = each(
    "TypeError: Invalid call to find",
    "TypeError:\nInvalid call to find",
    "TypeError: \nInvalid call to find",
    "TypeError: \nprice: missing",
    "Stack:\nTypeError: x",
  )

  condensed = condense("{message}\n    at f (/srv/a.js:1:1)", condenser.node, ["/srv/"])
  expect condensed.types == ["TypeError"]
  expect condensed.signature == "65e4304a6d06eabdb6b7e62462ea0966"
  expect condensed.group_key == "f6229c66a36783e217e7ca868b06cf24"
}

test "a Node error with a code has its type even if its message begins with a line break" {
  trace = "AggregateError [ECONNREFUSED]: \nInvalid call to find\n    at f (/srv/a.js:1:1)"
  expect condense(trace, condenser.node, ["/srv/"]).types == ["AggregateError"]
}

test "the time on a log's line isn't an error's type" {
  crash = "java.io.IOException: gone\n\tat a.B.c(B.java:3)\n"
  expect condense("12:00:05 ERROR no stock\n{crash}", condenser.java, []).signature
    == condense(crash, condenser.java, []).signature
}
