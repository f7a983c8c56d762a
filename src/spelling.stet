// Compares paths by their spelling alone, since looking through links would touch the tree.

pub fn absolute(path: Str, here: Str) -> Text {
  whole = if path.starts_with("/") { "{path}" } else { "{here}/{path}" }
  var names = List<Text>()
  for name in whole.split('/') {
    match name {
      "" | "." => {}
      ".." => _ = names.pop()
      else => names.push(name)
    }
  }

  "/" + names.join("/")
}

pub fn is_within(path: Str, folder: Str) -> Bool {
  "{path}/".starts_with("{folder.trim_suffix("/")}/")
}

// Whether it can depend on the working folder if one of these paths is within the other.
pub fn needs_working_folder(a: Str, b: Str) -> Bool {
  if a.starts_with("/") and b.starts_with("/") { return false }
  [a, b].any(path => path.starts_with("/") or path.split('/').has(".."))
}

expect absolute("./a//b/../c/", "/here") == "/here/a/c" and absolute(".", "/here") == "/here"
expect absolute("../../..", "/here") == "/" and absolute("//a/...", "/here") == "/a/..."
expect is_within("/top/a", "/top") and is_within("/top", "/top") and is_within("/a", "/")
expect not is_within("/top.rec", "/top") and not is_within("/", "/top")

test "where the working folder isn't needed, any other gives the same answer" {
  paths = [".", "a", "./a/", "a/b", "..", "../a", "a/../../b", "/", "/a", "/a/../b"]
  (a, b, here) = (each(paths), each(paths), each("/a", "/b", "/a/b"))
  if not needs_working_folder(a, b) {
    expect is_within(absolute(a, here), absolute(b, here))
      == is_within(absolute(a, "/"), absolute(b, "/"))
  }
}
