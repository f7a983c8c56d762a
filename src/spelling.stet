// Spells paths, and compares them by their spelling alone, which touches no storage.

// The path that the operator knows a place by.
pub fn spell(top: Str, path: [Text]) -> Text {
  if path.is_empty() { top } else { "{top.trim_suffix("/")}/{path.join("/")}" }
}

// `here` is the working folder. If that isn't known, nor is a relative path's place.
pub fn absolute(path: Str, here: Text?) -> Text? {
  if path.starts_with("/") { return joined("/", path) }
  joined(try here, path)
}

// The path that `names` leads to from this absolute folder, if none of them is a link.
pub fn joined(folder: Str, names: Str) -> Text {
  var kept = List<Text>()
  for name in "{folder}/{names}".split('/') {
    match name {
      "" | "." => {}
      ".." => _ = kept.pop()
      else => kept.push(name)
    }
  }

  "/" + kept.join("/")
}

// Both paths are absolute, and have no `.`, `..` or extra slash.
pub fn is_within(path: Str, folder: Str) -> Bool {
  "{path}/".starts_with("{folder.trim_suffix("/")}/")
}

// Returns none if that depends on a working folder that isn't known.
pub fn is_inside(file: Str, top: Str, here: Text?) -> Bool? {
  start: Text? = if needs_working_folder(file, top) { here } else { "/" }
  is_within(try absolute(file, start), try absolute(top, start))
}

fn needs_working_folder(a: Str, b: Str) -> Bool {
  if a.starts_with("/") and b.starts_with("/") { return false }
  [a, b].any(path => path.starts_with("/") or path.split('/').has(".."))
}

expect absolute("./a//b/../c/", "/here") == "/here/a/c" and absolute(".", "/here") == "/here"
expect absolute("../../..", "/here") == "/" and absolute("//a/...", "/here") == "/a/..."
expect absolute("/a", none) == "/a" and absolute("a", none) is none
expect is_within("/top/a", "/top") and is_within("/top", "/top") and is_within("/a", "/")
expect not is_within("/top.rec", "/top") and not is_within("/", "/top")

test "where the working folder isn't needed, any other gives the same answer" {
  paths = [".", "a", "./a/", "a/b", "..", "../a", "a/../../b", "/", "/a", "/a/../b"]
  (a, b, here) = (each(paths), each(paths), each("/a", "/b", "/a/b"))
  if is_inside(a, b, none) is some(answer) {
    expect answer == is_within(absolute(a, here) else "", absolute(b, here) else "")
  }
}
