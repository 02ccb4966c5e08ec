// Odd frames on which the repairs differ. Making one repair like another would change stored keys.

import ./condenser

fn site_with(file: Str, detail: Str) -> Site {
  from file, detail

  Site { function: "f", file, line: "1", column: "", detail_for_paths: detail }
}

// What's searched for library folders.
fn path_in_project(site: Site) -> Text? {
  call = rejoined_call(site)
  path_after("/srv/", call).map(rest => rest.utf8_lossy())
}

test "a prefix may follow any parenthesis, but library folders follow the last open one" {
  expect path_has_prefix(site_with("/srv/a.js) (/lib/b.js", ""), ["/srv/"])
  expect path_in_project(site_with("/srv/a.js) (/srv/b (/srv/c)/d.js", "")) == "b (/srv/c)/d.js"
}

test "only a prefix is looked for after an escaped parenthesis, or in any detail" {
  site = each(site_with("/lib/%28/srv/a", ""), site_with("/lib/a", "(/srv/b:1)"))
  expect path_has_prefix(site, ["/srv/"]) and path_in_project(site) is none
}

test "a detail keeps its parameters only if it has the file in parentheses" {
  (detail, is_kept) = each(
    ("g(shop::T) (/a:1)", true),
    ("g(shop::T) (file:///a:1)", true),
    ("g(shop::T) /a:1", false),
    ("g(shop::T) (/b:1:2), <anonymous>", false),
  )

  expect path_has_prefix(site_with("/a", detail), ["shop::"]) == is_kept
}

test "for library folders, a detail stands in for the file if it mentions it anywhere" {
  expect path_in_project(site_with("/srv/a", "</srv/a:1> (/srv/b:2)")) == "b"
  expect path_in_project(site_with("/srv/a", "g (/srv/b:1:2), <anonymous>")) == "a"
}

test "for a place, a detail stands in for the file only if it ends as Node's evals do" {
  expect repaired_file(site_with("/a", "g (/b:1:2), <anonymous>")) == "b"
  expect repaired_file(site_with("/b (12", "g (/b (12:30:45)/a.js:1:2)")) == "/b (12"
}

fn node_place(frame: Str) -> Text {
  places = condenser.condense(frame, condenser.node, []).places
  places.map(place => "{place.function} {place.file}").join("")
}

test "a folder's parentheses don't get it into a Node frame's place" {
  expect node_place("at async (/srv/app (old)/a.js:1:2)") == "async a.js"
  expect node_place(`at async new (C:\Program Files (x86)\a.js:1:2)`) == "new a.js"
  expect node_place("at eval (eval at f (/b (12:30:45)/a.js:1:2), <anonymous>:1:6)") == "eval a.js"
}

test "a name that only resembles a path is left as it's read" {
  expect node_place("at async (anonymous) (/srv/a.js:1:2)") == "(anonymous) a.js"
  expect node_place("at (/users) (/srv/a.js:1:2)") == "(/users) a.js"
  expect node_place("at eval (eval at GET /b (a.js:1:2), <anonymous>:1:6)") == "eval a.js"
}
