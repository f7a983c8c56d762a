// Storage that hangs, crawls or fails.
import server/scenarios { run_command, set_disk_fault }
import ../scenes { Ailment, expect_list, with_tree }

with scenarios

test "a folder on which the disk hangs costs only what it holds" {
  with_tree(() => {
    set_disk_fault(:stalled("top/photos"))
    run = run_command("top")
    expect run.exit_code == 1
    expect run.stderr == "survey: top/photos: opening stalled\n".repeat(3)
    expect run.stdout == """
      Trouble spots
        top
          photos  opening stalled 3 times; given up

      Unsurveyed
        top/photos  whatever wasn't listed in this folder

      Totals
        files            2
        folders          3
        links            0
        others           0
        bytes in files  17  17 B

      Incomplete: 5 entries counted, 1 part unsurveyed.

      """
  })
}

test "the surveyor doesn't hang even if the whole tree does" {
  with_tree(() => {
    set_disk_fault(:stalled("top"))
    began = Clock.monotonic()
    run = run_command("top --timeout 2s --retries 1")
    expect 4s <= Clock.monotonic() - began < 5s
    expect run.exit_code == 1 and run.stdout.contains("top  opening stalled 2 times; given up")
  })
}

test "a slow helper that keeps reporting is left alone, however long its job" {
  slow = Ailment.takes(9500ms)
  with_tree([("a", slow), ("b", slow), ("c", slow)], () => {
    began = Clock.monotonic()
    run = run_command("top --timeout 10s --retries 0 --helpers {each(1, 4)}")
    expect Clock.monotonic() - began > 28s
    expect run.exit_code == 0 and run.stderr == "" and run.stdout.starts_with("Totals")
  })
}

test "a helper that has long been idle gets the whole timeout for its next job" {
  slow = Ailment.takes(9500ms)
  with_tree([("note", slow), ("photos", slow), ("old", slow), ("a", slow), ("1999", slow)], () => {
    run = run_command("top --timeout 10s --retries 0")
    expect run.exit_code == 0 and run.stderr == ""
  })
}

test "among slow entries, only the one that outlasts the timeout is blamed" {
  culprit = each("a", "b", "c")
  ailments: List<(Text, Ailment)> =
    ["a", "b", "c"].map(name => (name, :takes(if name == culprit { 11500ms } else { 9500ms })))
  with_tree(ailments, () => {
    run = run_command("top --timeout 10s")
    expect run.stderr == "survey: top/photos/{culprit}: entry stalled\n".repeat(3)
    expect run.stdout.ends_with("Incomplete: 7 entries counted, 1 part unsurveyed.\n")
  })
}

test "an entry that answers with an error is named, and not counted or retried" {
  with_tree([("b", :fails_with(:denied)), ("old", :fails_with(:denied))], () => {
    run = run_command("top")
    expect run.exit_code == 1 and run.stderr == ""
    expect run.stdout == """
      Trouble spots
        top
          old     entry failed (access is denied); given up
          photos
            b     entry failed (access is denied); given up

      Unsurveyed
        top/old       this entry, and anything below it
        top/photos/b  this entry, and anything below it

      Totals
        files            3
        folders          1
        links            0
        others           0
        bytes in files  11  11 B

      Incomplete: 4 entries counted, 2 parts unsurveyed.

      """
  })
}

test "a missing folder isn't taken for an empty one" {
  with_tree(() => {
    run = run_command("nowhere")
    expect run.exit_code == 1
    expect run.stdout.contains("nowhere  opening failed (no such file or directory)")
  })
}

test "a missing folder is retried, and then reported and listed" {
  with_tree(() => {
    run = run_command("nowhere --retries 1 --unsurveyed list")
    expect run.exit_code == 1
    expect run.stdout == """
      Trouble spots
        nowhere  opening failed (no such file or directory) 2 times; given up

      Unsurveyed
        nowhere  whatever wasn't listed in this folder

      Totals
        files           0
        folders         0
        links           0
        others          0
        bytes in files  0  0 B

      Incomplete: 0 entries counted, 1 part unsurveyed.

      """
    expect_list("list", ["nowhere/"])
  })
}
