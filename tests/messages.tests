// Puts generated messages above real traces. They have what frames have too: "at", parentheses, and
// numbers after colons. None may change how the frames below are read.

import condenser { Format, condense }
import ./real_traces { go_trace, java_trace, node_trace }

table Lead | text: Str {
  nothing  | ""
  at       | "  at "
  tab      | "\t"
  panic    | "panic: "
  log      | "2027/01/07 22:10:13 "
}

table Ending    | text: Str {
  word          | " failed"
  call          | " Close()"
  remark        | " (order 7)"
  code          | " (0x80070005)"
  port          | " 10.0.0.1:5432"
  port_and_more | " 10.0.0.1:5432 refused"
  time          | " 22:10:20"
  date          | " 2027-01-07T22:10:20"
  time_remark   | " (22:10:20)"
  date_remark   | " (2027-01-07 22:10:20)"
  zone_remark   | " (UTC+01:00)"
}

data Sentence { lead: Lead, ending: Ending }

fn check_message(sentences: [Sentence], trace: [u8], format: Format) {
  lines = sentences.map(sentence => "{sentence.lead.text}the job{sentence.ending.text}\n")
  message = "Failure: it broke\n{lines.join("")}"
  plain = condense("Failure: it broke\n{trace.utf8_lossy()}", format, [], 1)
  condensed = condense("{message}{trace.utf8_lossy()}", format, [], 1)
  expect condensed.text == message + plain.text.trim_prefix("Failure: it broke\n")
  expect condensed.frame_count == plain.frame_count and condensed.signature == plain.signature
}

test "a message is kept, and adds no frame" (sentences: List<Sentence>) {
  check_message(sentences, java_trace, condenser.java)
  check_message(sentences, node_trace, condenser.node)
  check_message(sentences, go_trace, condenser.go)
}

test "no two sentences make a Go frame" {
  first = Sentence { lead: each(Lead.all), ending: each(Ending.all) }
  for lead in Lead.all {
    for ending in Ending.all {
      check_message([first, Sentence { lead, ending }], go_trace, condenser.go)
    }
  }
}

table Wording | text: Str {
  space       | " "
  tab         | "\t"
  line_break  | "\n"
  crlf        | "\r\n"
  word        | "price"
  label       | "price: missing"
  colon       | ":"
  remark      | " [7]"
}

test "a Node error's type, signature and key don't depend on its wording" (words: List<Wording>) {
  name = each("Error", "TypeError", "DOMException", "db.$Query_2Error")
  log = each("", "Stack:\n", "Errors [2]: \n")
  head = each("", "  [cause]: ") + name + each("", " [ERR_X]")
  frame = "\n    at f (/srv/a.js:1:1)"
  plain = condense("{name}: x{frame}", condenser.node, ["/srv/"])

  message = words.map(wording => wording.text).join("")
  condensed = condense("{log}{head}: {message}{frame}", condenser.node, ["/srv/"])
  expect condensed.types == ["{name}"]
  expect condensed.signature == plain.signature and condensed.group_key == plain.group_key
}

test "a Node line that ends at a colon names no type unless it's plainly an error's" {
  name = each("Stack", "Errors", "error", "ERROR", "ErrorCode", "Exceptions", "An Error")
  line = each("", "[cause]: ") + name + each("", " [TypeError]") + each(":", ": ", ":\t")
  frame = "at f (/srv/a.js:1:1)"
  condensed = condense("{line}\n{frame}", condenser.node, [])
  expect condensed.types.is_empty()
  expect condensed.signature == condense(frame, condenser.node, []).signature
}
