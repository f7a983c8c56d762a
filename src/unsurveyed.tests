import system { FakeDisk }
import unix

with Fs, Disk, FileInfo, FileControl = FakeDisk.new()

fn listed(top: Str, gaps: [Gap]) -> List<Text> {
  paths_of(top, gaps).map(path => system.decode_file_name(path))
}

test "paths begin with FOLDER, and only an unfinished listing ends in a slash" {
  gaps = [
    Gap { path: [], missing: :listing },
    Gap { path: [], missing: :untried(["a"]) },
    Gap { path: ["b"], missing: :listing },
    Gap { path: ["b", "c"], missing: :entry },
  ]

  expect listed(each("top", "top/"), gaps) == ["top/", "top/a", "top/b/", "top/b/c"]
  expect listed("top//", gaps) == ["top/", "top//a", "top//b/", "top//b/c"]
  expect listed("/", gaps) == ["/", "/a", "/b/", "/b/c"]
  expect listed(".", gaps) == ["./", "./a", "./b/", "./b/c"]
}

test "paths are sorted by their bytes, and not name by name as in the report" {
  gaps = [
    Gap { path: ["a"], missing: :listing },
    Gap { path: ["a"], missing: :untried(["z", "B"]) },
    Gap { path: ["a-b"], missing: :entry },
    Gap { path: ["a0"], missing: :entry },
  ]

  expect listed("top", gaps) == ["top/a-b", "top/a/", "top/a/B", "top/a/z", "top/a0"]
}

test "a path keeps its exact bytes, which also decide its place" {
  // As text, the lone 0x80 would come after é.
  names: List<List<u8>> = [['\n'], ['\\'], [0x80], [0xc3, 0xa9], [0xff]]
  top: List<u8> = ['t', 0xfe]
  untried = names.reversed().map(name => system.decode_file_name(name))
  expect paths_of(system.decode_file_name(top), [Gap { path: [], missing: :untried(untried) }])
    == names.map(name => concat([top, "/", name]))
}

// It's large enough for a power cut to tear.
const long_name = "name".repeat(300)

// Returns whether the save worked.
fn replace_list() -> Bool {
  file = ListFile { name: "list", path: "list", top: "top", record: none }
  file.save([Gap { path: [], missing: :untried([long_name, "z"]) }]) catch _ { return false }
  true
}

test "a power cut or an error at any write leaves the old list or the whole new one" {
  io.save("list", "old\u{0}")
  (is_power_cut, at) = (each(false, true), each(0..16))
  if is_power_cut { Disk.power_loss_after = at } else { Fs.failing_changes = [at] }
  is_saved = replace_list()
  Disk.restart(each(0..8))

  left = io.read_text("list")
  expect left == "top/{long_name}\u{0}top/z\u{0}" or (left == "old\u{0}" and not is_saved)
  expect is_saved or at < 15  // So the faults reach past the last write.
}
