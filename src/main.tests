// A plain survey, its options, and the ways that it ends early. scenes/ has the other subjects.
import tasks
import server/scenarios { run_command, start_command }
import ./protocol { Message }
import ./scenes { die, go_astray, hang, with_helpers, with_tree }

with scenarios

test "a healthy tree is counted in full" {
  with_tree(() => {
    run = run_command("top --helpers {each(1, 4)}")
    expect run.exit_code == 0 and run.stderr == ""
    expect run.stdout == """
      Totals
        files            5
        folders          3
        links            0
        others           0
        bytes in files  31  31 B

      Complete: 8 entries counted.

      """
  })
}

test "if no helper starts, the survey says so, and blames nothing on the tree" {
  hangs = each(false, true)
  with_helpers(
    () => if hangs { hang() } else { die() },
    () => {
      began = Clock.monotonic()
      run = run_command("top --helpers 2 --timeout 1s")
      expect run.exit_code == 2 and run.stderr.count("a helper didn't start") == 2
      expect run.stdout.starts_with("Unsurveyed\n  top  whatever wasn't listed in this folder\n")
      if hangs {
        expect 30s <= Clock.monotonic() - began < 31s
      } else {
        expect run.stderr.contains("a helper says: out of luck")
      }
    },
  )
}

test "a survey that a helper's nonsense ends still reports what it found" {
  line = each("junk\n", Message.ready.line(), Message.progress(:listed).line())
  with_helpers(
    () => go_astray(line),
    () => {
      run = run_command("top --helpers 1")
      expect run.stdout.starts_with("Unsurveyed\n  top  1 listed entry, never tried\n")
      expect run.stdout.ends_with("Incomplete: 1 entry counted, 1 part unsurveyed.\n")
      expect run.exit_code == 2
        and run.stderr.starts_with("survey: a helper's report makes no sense")
    },
  )
}

test "options that are out of range are rejected" {
  with_tree(() => {
    for option in ["--helpers 0", "--timeout 0s", "--retries=-1"] {
      expect run_command("top {option}").exit_code == 2
    }
  })
}

test "a helper that no survey started does nothing" {
  with_tree(() => {
    run = run_command("--as-helper top")
    expect run.exit_code == 2 and run.stdout == ""
    expect run.stderr == "survey: only a survey starts helpers\n"
  })
}

test "Ctrl-C reports what has been found so far" {
  with_tree(() => {
    process = start_command("top --stall entry=photos")
    _ = tasks.sleep(15s)
    process.signal(:int)
    expect process.wait_for_exit(1s) == 130
    expect process.stdout().contains("photos  entry stalled; unresolved")
    expect process.stdout().ends_with("Incomplete: 4 entries counted, 1 part unsurveyed.\n")
  })
}
