// Damaged storage, on which folders open as other folders.
import io
import system
import server/scenarios { start_command }
import ../model { Few }
import ../scenes { expect_list, real_helper, usual_tree, with_helpers }

with scenarios

const real_folders: List<Text> = ["top", "top/photos", "top/old", "top/old/1999"]

// An extra subfolder of one real folder, which opens as another.
data CrossLink { home: Few, target: Few }
type CrossLinks = List<CrossLink> where it.size <= 3

// Its cross-links are named by their positions.
type DamagedDisk { links: List<CrossLink> }

DamagedDisk is Disk {
  forward open_like, open_to_change, open_above, save_target, draft, draft_in_turn, draft_like
  forward create_to_replace, publish, copy_range, read_at, read_at_yielding, write_at, sync
  forward sync_yielding, resize, reserve, truncate_and_reopen, size, stat_file, lock, is_locked
  forward sync_parent, unlink, keep_open, free_space, close, real_path

  fn open(self, at: system.At, mode: system.OpenMode, access: system.FileAccess) -> Disk.open {
    if at is :below(_, name)
        and name.trim_end_chars("/").to_int() is some(number)
        and @links.get(number) is some(link) {
      return Disk.open(:path(system.any_path(real_folders[link.target])), mode, access)
    }

    Disk.open(at, mode, access)
  }
}

// Walks down from the last folder of `route`, which is reached by `path`. Returns how many entries
// there are, and notes each path that leads back to a folder on its own route.
fn walk(links: [CrossLink], path: Str, route: [Int], edit loops: List<Text>) -> Int {
  at = route[route.size - 1]
  real: List<List<(Text, Int)>> = [[("photos", 1), ("old", 2)], [], [("1999", 3)], []]
  var subfolders = copy real[at], entries = [1, 3, 0, 1][at]
  for number, link in links {
    if link.home == at { subfolders.push(("{number}", link.target)) }
  }

  for (name, below) in subfolders {
    entries += 1
    if route.has(below) {
      loops.push("{path}/{name}/")
    } else {
      entries += walk(links, "{path}/{name}", copy route + [below], edit loops)
    }
  }

  entries
}

test "however its folders lead to each other, a survey ends, and names just those that lead back" (
  links: CrossLinks,
) {
  disk = DamagedDisk { links }
  with_helpers(() => with Disk = disk { real_helper() }, usual_tree, () => {
    for number, link in links {
      io.make_folders(system.any_path("{real_folders[link.home]}/{number}"))
    }

    var loops = List<Text>()
    entries = walk(links, "top", [0], edit loops)

    process = start_command("top --unsurveyed list")
    expect process.wait_for_exit(10s) == if loops.is_empty() { 0 } else { 1 }
    expect process.stdout().contains("omplete: {entries} entries counted")
    expect process.stdout().count("opening failed (it contains itself) 3 times; given up")
      == loops.size
    expect_list("list", loops.sorted())
  })
}
