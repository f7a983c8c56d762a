// These run the real surveyor and its real helpers on a simulated machine.
import tasks
import server/scenarios { run_command, set_disk_fault, start_command }

fn with_tree(scene: fn()) {
  files: [(Str, [u8])] = [
    ("top/note", "1"),
    ("top/photos/a", "22"),
    ("top/photos/b", "4444"),
    ("top/photos/c", "88888888"),
    ("top/old/1999/tax", "sixteen bytes..."),
  ]

  scenarios.run(main, autostart: false, files: files, other_programs: _ => main(), scene)
}

test "a healthy tree is counted in full" with scenarios {
  with_tree(() => {
    run = run_command("top --helpers {each(1, 4)}")
    expect run.exit_code == 0 and run.stderr == ""
    expect run.stdout == """
      Totals
        files            5
        folders          3
        links            0
        others           0
        bytes in files  31  31 B

      Complete: 8 entries counted.

      """
  })
}

test "a folder on which the disk hangs costs only what it holds" with scenarios {
  with_tree(() => {
    set_disk_fault(:stalled("top/photos"))
    run = run_command("top")
    expect run.exit_code == 1
    expect run.stderr == "survey: top/photos: opening stalled\n".repeat(3)
    expect run.stdout == """
      Trouble spots
        top
          photos  opening stalled 3 times; given up

      Unsurveyed
        top/photos  whatever wasn't listed in this folder

      Totals
        files            2
        folders          3
        links            0
        others           0
        bytes in files  17  17 B

      Incomplete: 5 entries counted, 1 part unsurveyed.

      """
  })
}

test "the surveyor doesn't hang even if the whole tree does" with scenarios {
  with_tree(() => {
    set_disk_fault(:stalled("top"))
    began = Clock.monotonic()
    run = run_command("top --timeout 2s --retries 1")
    expect 4s <= Clock.monotonic() - began < 5s
    expect run.exit_code == 1 and run.stdout.contains("top  opening stalled 2 times; given up")
  })
}

test "a missing folder isn't taken for an empty one" with scenarios {
  with_tree(() => {
    run = run_command("nowhere")
    expect run.exit_code == 1
    expect run.stdout.contains("nowhere  opening failed (no such file or directory)")
  })
}

test "options that are out of range are rejected" with scenarios {
  with_tree(() => {
    for option in ["--helpers 0", "--timeout 0s", "--retries=-1"] {
      expect run_command("top {option}").exit_code == 2
    }
  })
}

test "a stalled entry costs only itself, wherever it's listed" with scenarios {
  with_tree(() => {
    (name, bytes_left) = each(("a", 29), ("b", 27), ("c", 23))
    run = run_command("top --stall entry=photos/{name} --retries {each(0, 2)} --branch-after 2")
    expect run.exit_code == 1
    expect run.stdout.contains(
      "Unsurveyed\n  top/photos/{name}  this entry, and anything below it\n\n"
    )
    expect run.stdout.contains("{bytes_left} B\n\nThis was a rehearsal")
  })
}

test "a stall that passes in time for the last retry costs nothing" with scenarios {
  with_tree(() => {
    kind = each("entry", "opening", "listing")
    run = run_command("top --stall {kind}:2=photos")
    expect run.exit_code == 0 and run.stdout.contains("photos  {kind} stalled 2 times; recovered")
    expect run.stdout.contains("31 B") and run.stdout.ends_with("Complete: 8 entries counted.\n")
  })
}

test "a slow branch is given up, and named" with scenarios {
  with_tree(() => {
    run = run_command("top --stall branch=photos --branch-after 2 --helpers 1")
    expect run.stdout.contains("photos  slow branch: of 2 entries tried, 2 stalled; given up")
    expect run.stdout.contains("top/photos    1 listed entry, never tried")
  })
}

test "a rule that matches nothing is pointed out" with scenarios {
  with_tree(() => {
    expect run_command("top --stall entry=fotos").stderr
      == "survey: --stall entry=fotos matched nothing\n"
  })
}

test "Ctrl-C reports what has been found so far" with scenarios {
  with_tree(() => {
    process = start_command("top --stall entry=photos")
    _ = tasks.sleep(15s)
    process.signal(:int)
    expect process.wait_for_exit(1s) == 130
    expect process.stdout().contains("photos  entry stalled; unresolved")
    expect process.stdout().ends_with("Incomplete: 4 entries counted, 1 part unsurveyed.\n")
  })
}
