// Compares paths by their spelling alone, since looking through links would touch the tree.

pub fn absolute(path: Str, here: Str) -> Text {
  whole = if path.starts_with("/") { "{path}" } else { "{here}/{path}" }
  var names = List<Text>()
  for name in whole.split('/') {
    match name {
      "" | "." => {}
      ".." => _ = names.pop()
      else => names.push(name)
    }
  }

  "/" + names.join("/")
}

pub fn is_within(path: Str, folder: Str) -> Bool {
  "{path}/".starts_with("{folder.trim_suffix("/")}/")
}

expect absolute("./a//b/../c/", "/here") == "/here/a/c" and absolute(".", "/here") == "/here"
expect absolute("../../..", "/here") == "/" and absolute("//a/...", "/here") == "/a/..."
expect is_within("/top/a", "/top") and is_within("/top", "/top") and is_within("/a", "/")
expect not is_within("/top.rec", "/top") and not is_within("/", "/top")
