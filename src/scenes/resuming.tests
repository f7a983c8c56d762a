// What a survey goes back for, and reports, when it resumes from a record.
import io
import server/scenarios { run_command, write_file }
import ../scenes { expect_list, expect_refused, with_files, with_tree }

with scenarios

const kept_tree: List<(Str, [u8])> = [
  ("top/a", "abc"),
  ("top/sub/b", "hello"),
  ("top/sub/c", "1234567"),
  ("top/old/x", "eleven char"),
  ("other/y", "y"),
]

// What a first run says of that tree, if old won't open and sub/b won't answer.
const first_kept_report = """
  Trouble spots
    top
      old  opening stalled 2 times; given up
      sub
        b  entry stalled 2 times; given up

  Unsurveyed
    top/old    whatever wasn't listed in this folder
    top/sub/b  this entry, and anything below it

  Totals
    files            2
    folders          2
    links            0
    others           0
    bytes in files  10  10 B

  This was a rehearsal, with helpers told to stall.

  Incomplete: 4 entries counted, 2 parts unsurveyed.

  """

// What a later run says once they both have.
fn recovered_report(stalls: Int, resumed_with: Int) -> Text {
  """
    Trouble spots
      top
        old  opening stalled 2 times; recovered
        sub
          b  entry stalled {stalls} times; recovered

    Totals
      files            4
      folders          2
      links            0
      others           0
      bytes in files  26  26 B

    Resumed with {resumed_with} entries already counted.

    This was a rehearsal, with helpers told to stall.

    Complete: 6 entries counted.

    """
}

test "a kept survey goes back for only what it missed" {
  with_files(kept_tree, () => {
    kept = "top --record top.rec --timeout 500ms"
    first = run_command("{kept} --retries 1 --stall entry=sub/b --stall opening=old")
    expect first.exit_code == 1
    expect first.stdout == first_kept_report

    second =
      run_command("{kept} --retries 0 --stall entry=sub/b --stall entry=a --stall listing=sub")
    expect second.exit_code == 1 and second.stderr.count("matched nothing") == 2
    expect second.stdout == """
      Trouble spots
        top
          old  opening stalled 2 times; recovered
          sub
            b  entry stalled 3 times; given up

      Unsurveyed
        top/sub/b  this entry, and anything below it

      Totals
        files            3
        folders          2
        links            0
        others           0
        bytes in files  21  21 B

      Resumed with 4 entries already counted.

      This was a rehearsal, with helpers told to stall.

      Incomplete: 5 entries counted, 1 part unsurveyed.

      """

    expect_refused("other --record top.rec", "top.rec", "another folder")

    third = run_command("top --record top.rec")
    expect third.exit_code == 0
    expect third.stdout == recovered_report(stalls: 3, resumed_with: 5)

    fourth = run_command("top/ --record ./top.rec --timeout 500ms --stall opening=.")
    expect fourth.exit_code == 0 and fourth.stderr.contains("matched nothing")
    expect fourth.stdout == third.stdout.replace("  top\n", "  top/\n").replace("with 5", "with 6")
  })
}

test "the list has what all runs leave unsurveyed, and is empty once that's nothing" {
  with_files(kept_tree + [("out/list", "A longer list, from an earlier survey.\n")], () => {
    options = "--unsurveyed out/list --record top.rec"
    first = run_command(
      "top {options} --timeout 500ms --retries 1 --stall entry=sub/b --stall opening=old"
    )
    expect first.exit_code == 1
    expect first.stdout == first_kept_report

    expect_refused("other {options}", "out/list", "another folder")
    expect_list("out/list", ["top/old/", "top/sub/b"])
    expect io.list_names("out") == ["list"]

    last = run_command("top {options}")
    expect last.exit_code == 0
    expect last.stdout == recovered_report(stalls: 2, resumed_with: 4)
    expect_list("out/list", [])
  })
}

test "three runs try all six entries of a dead folder" {
  with_tree(() => {
    for name in ["d", "e", "f"] { write_file("top/photos/{name}", "") }
    for tried in [2, 4, 6] {
      run = run_command("top --record kept --stall branch=photos --branch-after 2 --helpers 1")
      expect run.stdout.contains("of {tried} entries tried, {tried} stalled; given up")
    }
  })
}

test "an error is asked about again in each run, and adds up" {
  with_tree([("b", :fails_with(:denied))], () => {
    _ = run_command("top --record kept")
    run = run_command("top --record kept")
    expect run.stdout.contains("b     entry failed (access is denied) 2 times; given up")
    expect run.stdout.ends_with("Incomplete: 7 entries counted, 1 part unsurveyed.\n")
  })
}

test "a slow branch whose entries then give errors is given up" {
  with_tree(() => {
    expect run_command("top --record kept --timeout 200ms --stall branch=photos").exit_code == 1
    for name in ["a", "b", "c"][..each(1..=3)] { io.remove("top/photos/{name}") }
    run = run_command("top --record kept")
    expect run.exit_code == 1
    expect run.stdout.contains("slow branch: of 3 entries tried, 3 stalled; given up")
  })
}

test "what was counted or listed stays so, even if it has changed" {
  with_tree(() => {
    _ = run_command("top/old --record kept --stall entry=1999/tax")
    write_file("top/old/new", "unseen")
    run = run_command("top/old --record kept")
    expect run.stdout.contains("16 B\n\nResumed with 1 entry already counted.\n")
    expect run.stdout.ends_with("Complete: 2 entries counted.\n")
  })
}

test "a disk that has dropped off isn't complete, and is surveyed once it's back" {
  with_tree(() => {
    kept = "top --record kept --unsurveyed list --timeout 200ms"
    expect run_command("{kept} --stall opening=.").exit_code == 1

    io.rename("top", "disk")
    io.make_folders("top")
    bare = run_command(kept)
    expect bare.exit_code == 1
    expect bare.stdout.contains("listing failed (it's empty) 3 times; given up")
    expect_list("list", ["top/"])

    io.rename("disk", "top")
    back = run_command(kept)
    expect back.exit_code == 0 and back.stdout.ends_with("Complete: 8 entries counted.\n")
    expect_list("list", [])
  })
}

test "a resumed listing of FOLDER needs names, though they needn't be new" {
  with_tree(() => {
    expect run_command("top --record kept --stall listing=. --retries 0").exit_code == 1
    io.rename("top", "disk")
    io.make_folders("top")
    expect run_command("top --record kept").stdout.contains("failed (it's empty) 3 times; given up")

    io.rename("disk", "top")
    expect run_command("top --record kept").stdout.ends_with("Complete: 8 entries counted.\n")
  })
}

test "a first run's empty FOLDER is complete, and so is any run's empty subfolder" {
  with_tree(() => {
    io.make_folders("top/bare")
    for _ in 0..2 {
      expect run_command("top/bare --record bare.rec").exit_code == 0
    }

    expect run_command("top --record kept --stall opening={each(".", "bare")}").exit_code == 1
    expect run_command("top --record kept").stdout.ends_with("Complete: 9 entries counted.\n")
  })
}
