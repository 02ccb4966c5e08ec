// Tells the user's own files from the dependencies that their project keeps among them.

import ./layout { Site }

// `library_folders` are the names of the folders that hold dependencies.
pub data Project { prefixes: [Str], library_folders: [Str] }

const separators = ascii_set(`/\`)

// Says whether the frame's file is in a library folder that's inside the project.
pub fn Project.is_dependency(self, site: Site) -> Bool {
  if @library_folders.is_empty() { return false }

  // A folder above the project mustn't count, or moving the project could change its group keys. So
  // only what follows a prefix is looked at, and the longest one decides.
  var is_inside = false
  for prefix in @prefixes {
    rest = site.file.strip_prefix(prefix) else continue
    if not folders_in(rest, prefix).any(folder => @is_library_folder(folder)) { return false }
    is_inside = true
  }

  is_inside
}

fn Project.is_library_folder(self, folder: [u8]) -> Bool {
  @library_folders.any(name => folder == name)
}

// The folders that hold a file, of those that begin in `rest`, which is its path after `prefix`.
fn folders_in(rest: [u8], prefix: Str) -> List<[u8]> {
  from rest

  starts_midway = prefix.bytes.last() is some(last) and not separators.has(last)
  parts = rest.split_in(separators)
  var folders = List<[u8]>()
  for at in (if starts_midway { 1 } else { 0 })..parts.size - 1 {
    if parts[at] == ".." {
      _ = folders.pop()
    } else if parts[at] != "" and parts[at] != "." {
      folders.push(parts[at])
    }
  }

  folders
}
