// These run the real surveyor and its real helpers on a simulated machine.
import server/scenarios { run_command, set_disk_fault }

fn with_tree(scene: fn()) {
  files: [(Str, [u8])] = [
    ("top/note", "1"),
    ("top/photos/a", "22"),
    ("top/photos/b", "4444"),
    ("top/photos/c", "88888888"),
    ("top/old/1999/tax", "sixteen bytes..."),
  ]

  scenarios.run(main, autostart: false, files: files, other_programs: _ => main(), scene)
}

test "a healthy tree is counted in full" with scenarios {
  with_tree(() => {
    run = run_command("top --helpers {each(1, 4)}")
    expect run.exit_code == 0 and run.stderr == ""
    expect run.stdout == """
      Totals
        files            5
        folders          3
        links            0
        others           0
        bytes in files  31  31 B

      Complete: 8 entries counted.

      """
  })
}

test "a folder on which the disk hangs costs only what it holds" with scenarios {
  with_tree(() => {
    set_disk_fault(:stalled("top/photos"))
    run = run_command("top")
    expect run.exit_code == 1
    expect run.stdout == """
      Trouble spots
        top
          photos  opening stalled 3 times; given up

      Unsurveyed
        top/photos  whatever wasn't listed in this folder

      Totals
        files            2
        folders          3
        links            0
        others           0
        bytes in files  17  17 B

      Incomplete: 5 entries counted, 1 part unsurveyed.

      """
  })
}

test "the surveyor doesn't hang even if the whole tree does" with scenarios {
  with_tree(() => {
    set_disk_fault(:stalled("top"))
    began = Clock.monotonic()
    run = run_command("top --timeout 2s --retries 1")
    expect 4s <= Clock.monotonic() - began < 5s
    expect run.exit_code == 1 and run.stdout.contains("top  opening stalled 2 times; given up")
  })
}

test "a missing folder isn't taken for an empty one" with scenarios {
  with_tree(() => {
    run = run_command("nowhere")
    expect run.exit_code == 1
    expect run.stdout.contains("nowhere  opening failed (no such file or directory)")
  })
}

test "options that are out of range are rejected" with scenarios {
  with_tree(() => {
    for option in ["--helpers 0", "--timeout 0s", "--retries=-1"] {
      expect run_command("top {option}").exit_code == 2
    }
  })
}
