// Decides whose a frame is. It's the user's if one of their prefixes matches its function or its
// path, unless it's a dependency's, which their project keeps in a library folder.
//
// The group key depends on which frames are the user's, so a new answer here changes stored keys.

import ./layout { Entry, Site }
import ./misreadings { path_after, path_has_prefix, rejoined_call }
import ./paths { separators, without_prefix }
import ./promises

// `library_folders` are the names of the folders that hold dependencies.
pub data Project { prefixes: [Str], library_folders: [Str] }

// Says whether the entry is one of the user's own frames.
pub fn Project.owns(self, entry: Entry) -> Bool {
  claim result == promises.is_own(entry, self)

  site = entry.site else return false
  has_prefix(site, @prefixes) and not @is_dependency(site)
}

fn has_prefix(site: Site, prefixes: [Str]) -> Bool {
  claim result == promises.has_prefix(site, prefixes)

  prefixes.any(prefix => function_has_prefix(site.function, prefix))
    or path_has_prefix(site, prefixes)
}

// Go escapes some bytes in a package's path, such as the dot in `shop.v2`.
fn function_has_prefix(function: Str, prefix: Str) -> Bool {
  function.starts_with(prefix)
    or (function.has('%') and function.percent_decode_lenient().starts_with(prefix))
}

// Says whether the frame's file is in a library folder that's inside the project.
pub fn Project.is_dependency(self, site: Site) -> Bool {
  claim if result { @library_folders.any(name => can_name_folder(name)) }

  if @library_folders.is_empty() { return false }

  // A folder above the project mustn't count, or moving the project could change its group keys. So
  // only what follows a prefix is looked at, and the longest one decides.
  call = rejoined_call(site)
  var is_inside = false
  for prefix in @prefixes {
    rest = path_after(prefix, call) else continue
    folders = folders_in(rest, prefix)
    if not @library_folders.any(name => has_folder(folders, name)) { return false }
    is_inside = true
  }

  is_inside or @is_in_library_package(site)
}

spec fn can_name_folder(name: Str) -> Bool {
  name.size > 0 and every byte in name.bytes { byte != '/' and byte != '\\' }
}

// The types that follow a function's name may have packages of their own.
const name_ends = ascii_set("(<")

// A function's prefix doesn't say where the project's folder begins. But Go names a package for its
// folders, so those that are both in the path and in the package, after the prefix, are inside it.
fn Project.is_in_library_package(self, site: Site) -> Bool {
  claim if result { @library_folders.any(name => can_name_folder(name)) }

  (parent, last) = site.function.cut_in(name_ends).0.cut_last('/')
  package = "{parent}/{(last else return false).cut('.').0}/"
  in_path = folders_in(site.file, "")
  var is_inside = false
  for prefix in @prefixes {
    if not function_has_prefix(site.function, prefix) { continue }
    in_package = folders_in(without_prefix(package, prefix) else return false, prefix)
    if not @library_folders.any(
      name => has_folder(in_package, name) and has_folder(in_path, name)
    ) {
      return false
    }

    is_inside = true
  }

  is_inside
}

fn has_folder(folders: [[u8]], name: Str) -> Bool {
  claim if result { can_name_folder(name) }

  not name.is_empty()
    and name.bytes.find_in(separators) is none
    and folders.any(folder => folder == name or folder.percent_decode_lenient() == name)
}

// The folders that hold a file, of those that begin in `rest`, which is its path after `prefix`.
fn folders_in(rest: [u8], prefix: Str) -> List<[u8]> {
  from rest

  starts_midway = prefix.bytes.last() is some(last) and not separators.has(last)
  parts = rest.split_in(separators)
  var folders = List<[u8]>()
  for at in (if starts_midway { 1 } else { 0 })..parts.size - 1 {
    if parts[at] == ".." {
      _ = folders.pop()
    } else if parts[at] != "" and parts[at] != "." {
      folders.push(parts[at])
    }
  }

  folders
}
