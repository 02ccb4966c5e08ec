// Moves a project to oddly named folders, and expects its group keys to stay the same.

import condenser { Format, condense }
import ./odd_frames { OddText, each_node_frame, file_url, node_keywords, text_of }

// The frame has # for its folder, which ends in a separator.
fn check_move(frame: Str, format: Format, folder: Str, printed_folder: Str) {
  before = condense(frame.replace("#", "/srv/shop/"), format, ["/srv/shop/"])
  after = condense(frame.replace("#", printed_folder), format, [folder])
  expect before.places.all(place => place.file.starts_with("a."))
  expect before.group_key is not none and after.group_key == before.group_key
}

fn check_node_move(folder: Str, printed_folder: Str) {
  function = each("f", "async", "new", "adds (twice)", "GET /a")
  frame = each_node_frame(function, "#a.js", each(node_keywords))
  check_move(frame, condenser.node, folder, printed_folder)
}

test "a Node frame keeps its group key whatever folder it moves to" (name: OddText) {
  folder = "/srv/{text_of(name)}/"
  check_node_move(folder, each(folder, file_url(folder)))
}

test "a Node frame keeps its group key in a folder that misleads the reading" {
  folder = each("/srv/app (old)/", `C:\Program Files (x86)\`, "/srv/backup (12:30:45)/")
  check_node_move(folder, folder)
}

test "a Python or Go frame keeps its group key whatever folder it moves to" (name: OddText) {
  folder = "/srv/{text_of(name)}/"
  check_move(`File "#a.py", line 1, in f`, condenser.python, folder, folder)
  check_move("shop.f(0x1)\n\t#a.go:1{each("", " +0x1d")}", condenser.go, folder, folder)
}
