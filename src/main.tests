// These run the real surveyor and its real helpers on a simulated machine.
import server/scenarios { run_command, set_disk_fault }

fn with_tree(scene: fn()) {
  files: [(Str, [u8])] = [
    ("top/note", "1"),
    ("top/photos/a", "22"),
    ("top/photos/b", "4444"),
    ("top/photos/c", "88888888"),
    ("top/old/1999/tax", "sixteen bytes..."),
  ]

  scenarios.run(main, autostart: false, files: files, other_programs: _ => main(), scene)
}

test "a healthy tree is counted in full" with scenarios {
  with_tree(() => {
    run = run_command("top --helpers {each(1, 4)}")
    expect run.stderr == ""
    expect run.stdout == """
      Totals
        files            5
        folders          3
        links            0
        others           0
        bytes in files  31  31 B

      """
  })
}

test "a folder on which the disk hangs costs only what it holds" with scenarios {
  with_tree(() => {
    set_disk_fault(:stalled("top/photos"))
    expect run_command("top").stdout.contains("17 B")
  })
}
