// A plain survey, its options, and the ways that it ends early. scenes/ has the other subjects.
import file_details
import tasks
import unix
import server/scenarios {
  kill, read_file_bytes, run_command, set_disk_fault, start_command, write_file,
}
import ./protocol { Message }
import ./scenes {
  die, expect_list, expect_refused, go_astray, hang, is_looking_up, real_helper, with_files,
  with_helpers, with_tree,
}

with scenarios

test "a healthy tree is counted in full" {
  with_tree(() => {
    run = run_command("top --helpers {each(1, 4)}")
    expect run.exit_code == 0 and run.stderr == ""
    expect run.stdout == """
      Totals
        files            5
        folders          3
        links            0
        others           0
        bytes in files  31  31 B

      Complete: 8 entries counted.

      """
  })
}

test "if no helper starts, the survey says so, and blames nothing on the tree" {
  hangs = each(false, true)
  with_helpers(
    () => if hangs { hang() } else { die() },
    () => {
      began = Clock.monotonic()
      run = run_command("top --helpers 2 --timeout 1s")
      expect run.exit_code == 2 and run.stderr.count("a helper didn't start") == 2
      expect run.stdout.starts_with("Unsurveyed\n  top  whatever wasn't listed in this folder\n")
      if hangs {
        expect 30s <= Clock.monotonic() - began < 31s
      } else {
        expect run.stderr.contains("a helper says: out of luck")
      }
    },
  )
}

test "a survey that a helper's nonsense ends still reports what it found" {
  line = each("junk\n", Message.ready.line(), Message.progress(:listed).line())
  with_helpers(
    () => go_astray(line),
    () => {
      run = run_command("top --helpers 1")
      expect run.stdout.starts_with("Unsurveyed\n  top  1 listed entry, never tried\n")
      expect run.stdout.ends_with("Incomplete: 1 entry counted, 1 part unsurveyed.\n")
      expect run.exit_code == 2
        and run.stderr.starts_with("survey: a helper's report makes no sense")
    },
  )
}

test "options that are out of range are rejected" {
  with_tree(() => {
    for option in ["--helpers 0", "--timeout 0s", "--retries=-1"] {
      expect run_command("top {option}").exit_code == 2
    }
  })
}

test "a helper that no survey started does nothing" {
  with_tree(() => {
    run = run_command("--as-helper top")
    expect run.exit_code == 2 and run.stdout == ""
    expect run.stderr == "survey: only a survey starts helpers\n"
  })
}

test "Ctrl-C reports what has been found so far" {
  with_tree(() => {
    process = start_command("top --stall entry=photos")
    _ = tasks.sleep(15s)
    process.signal(:int)
    expect process.wait_for_exit(1s) == 130
    expect process.stdout().contains("photos  entry stalled; unresolved")
    expect process.stdout().ends_with("Incomplete: 4 entries counted, 1 part unsurveyed.\n")
  })
}

test "the list has the top's own listing, and names that the report escapes" {
  files: [(Str, [u8])] = [("top/a\nb", "abc"), ("top/c", "hello"), ("out/empty", "")]
  with_files(files, () => {
    stalls = "--stall listing=. --stall 'entry=a\nb'"
    run = run_command("top/ --unsurveyed out/list --timeout 500ms --retries 0 {stalls}")
    expect run.exit_code == 1
    expect run.stdout == """
      Trouble spots
        top/      listing stalled; given up
          a\\x0ab  entry stalled; given up

      Unsurveyed
        top/        whatever wasn't listed in this folder
        top/a\\x0ab  this entry, and anything below it

      Totals
        files           1
        folders         0
        links           0
        others          0
        bytes in files  5  5 B

      This was a rehearsal, with helpers told to stall.

      Incomplete: 1 entry counted, 2 parts unsurveyed.

      """
    expect_list("out/list", ["top/", "top/a\nb"])
  })
}

test "a list that can't be written costs no report" {
  files: [(Str, [u8])] = [("top/a", "abc"), ("notes.txt", "Replace the second disk.\n")]
  with_files(files, () => {
    run = run_command("top --unsurveyed notes.txt/list")
    expect run.exit_code == 2 and run.stderr.contains("can't write")
    expect run.stdout == """
      Totals
        files           1
        folders         0
        links           0
        others          0
        bytes in files  3  3 B

      Complete: 1 entry counted.

      """
  })
}

test "the list has all six entries of a dead folder, though only two were tried" {
  with_tree(() => {
    for name in ["d", "e", "f"] { write_file("top/photos/{name}", "") }
    run = run_command("top --unsurveyed list --stall branch=photos --branch-after 2 --helpers 1")
    expect run.exit_code == 1 and run.stdout.contains("4 listed entries, never tried")
    expect_list("list", ["a", "b", "c", "d", "e", "f"].map(name => "top/photos/{name}"))
  })
}

test "a list in the tree is refused before the record is started" {
  with_tree(() => {
    file = each("top/list", "top/note", "/here/top/list", "../here/top/list", "./out/../top/old/a")
    expect_refused("top --record kept --unsurveyed {file}", file, "can't write")
    expect_refused("top/ --unsurveyed {file} --record kept", file, "inside")
    expect read_file_bytes("kept") is none
  })
}

test "the list is never written over the record" {
  with_tree(() => {
    run = run_command("top --record kept --unsurveyed {each("kept", "./kept")} --stall entry=old")
    expect run.exit_code == 2 and run.stderr.contains("can't write")
    expect run.stdout.ends_with("Incomplete: 5 entries counted, 1 part unsurveyed.\n")
    expect run_command("top --record kept").stdout.contains("Resumed with 5 entries")
  })
}

test "a signal still has the list written, and ends the run even if that fails" {
  with_tree(() => {
    (file, (signal, exit_code)) =
      (each("list", "no/list"), each((unix.SignalKind.int, 130), (:term, 143)))
    process = start_command("/here/top --unsurveyed {file} --stall entry=photos")
    _ = tasks.sleep(15s)
    process.signal(signal)
    expect process.wait_for_exit(1s) == exit_code
    expect process.stdout().ends_with("Incomplete: 4 entries counted, 1 part unsurveyed.\n")
    expect process.stderr().contains("can't write") == (file == "no/list")
    if file == "list" { expect_list("list", ["/here/top/photos"]) }
  })
}

test "a survey that's killed leaves the old list" {
  with_tree(() => {
    write_file("list", "old\u{0}")
    _ = start_command("top --unsurveyed list --stall entry=photos")
    _ = tasks.sleep(15s)
    kill()
    expect_list("list", ["old"])
  })
}

test "a survey that breaks down has its list written" {
  with_helpers(
    () => go_astray("junk\n"),
    () => {
      expect run_command("top --unsurveyed list --helpers 1").exit_code == 2
      expect_list("list", ["top/b"])
    },
  )
}

test "if no helper starts, the list is written unless it may be in the tree" {
  with_helpers(die, () => {
    unplaced = run_command("/here/top --unsurveyed list")
    expect unplaced.exit_code == 2 and unplaced.stderr.contains("can't write")
    expect unplaced.stdout.starts_with("Unsurveyed") and read_file_bytes("list") is none

    expect run_command("top --unsurveyed list").exit_code == 2
    expect_list("list", ["top/"])
  })
}

test "the list is written even if the whole tree hangs" {
  with_tree(() => {
    set_disk_fault(:stalled("top"))
    expect run_command("top --unsurveyed list").exit_code == 1
    expect_list("list", ["top/"])

    inside = run_command("top --unsurveyed top/list")
    expect inside.exit_code == 2 and inside.stderr.contains("can't write")
  })
}

test "a disk that's full or failing leaves the old list" {
  with_tree(() => {
    write_file("list", "old\u{0}")
    set_disk_fault(each(scenarios.DiskFault.full, :error))
    run = run_command("top --unsurveyed list --stall entry=note")
    expect run.exit_code == 2 and run.stderr.contains("can't write")
    expect run.stdout.ends_with("Incomplete: 7 entries counted, 1 part unsurveyed.\n")
    expect_list("list", ["old"])
  })
}

test "surveys that share a list leave the whole of one's" {
  with_tree(() => {
    folders = ["top/old", "top/photos"]
    runs = simulate(only: [], () => {
      tasks.map_index(2, at => {
        run_command("{folders[at]} --unsurveyed list --helpers 1 --retries 0 --stall opening=.")
      })
    })

    expect runs.all(run => run.exit_code == 1)
    expect folders.any(folder => read_file_bytes("list") == "{folder}/\u{0}".bytes)
  })
}

test "a link doesn't let the record or the list be written in the tree" {
  with_tree(() => {
    file_details.make_symlink("top/note", "to-note")
    file_details.make_symlink("top/new", "to-new")
    file_details.make_symlink("top", "to-top")
    option = each("--record", "--unsurveyed")
    (top, file) =
      each(("top", "to-note"), ("top", "to-new"), ("to-top", "top/new"), ("top", "to-top/new"))
    run = run_command("{top} {option} {file}")
    expect read_file_bytes("top/note") == "1".bytes and read_file_bytes("top/new") is none
    expect run.exit_code == 2 and run.stdout == "" and run.stderr.contains("inside")
    expect run.stderr.contains("can't write") == (option == "--unsurveyed")
  })
}

test "names that only begin like FOLDER's are outside it" {
  files: [(Str, [u8])] = [
    ("top/top/top/a", "abc"),
    ("top/old/x", "hello"),
    ("top/old/y", "1234567"),
    ("top.left/note", ""),
  ]

  with_files(files, () => {
    kept = "top --record top.rec --timeout 500ms --retries 0"
    first = run_command("{kept} --unsurveyed top.left/list --stall opening=.")
    expect first.exit_code == 1
    expect first.stdout == """
      Trouble spots
        top  opening stalled; given up

      Unsurveyed
        top  whatever wasn't listed in this folder

      Totals
        files           0
        folders         0
        links           0
        others          0
        bytes in files  0  0 B

      This was a rehearsal, with helpers told to stall.

      Incomplete: 0 entries counted, 1 part unsurveyed.

      """
    expect_list("top.left/list", ["top/"])
    expect io.list_names("top.left") == ["list", "note"]

    second = run_command("{kept} --stall branch=old")
    expect second.exit_code == 1
    expect second.stdout == """
      Trouble spots
        top    opening stalled; recovered
          old  slow branch: of 2 entries tried, 2 stalled; given up
            x  entry stalled; given up
            y  entry stalled; given up

      Unsurveyed
        top/old/x  this entry, and anything below it
        top/old/y  this entry, and anything below it

      Totals
        files           1
        folders         3
        links           0
        others          0
        bytes in files  3  3 B

      Resumed with 0 entries already counted.

      This was a rehearsal, with helpers told to stall.

      Incomplete: 4 entries counted, 2 parts unsurveyed.

      """

    third = run_command("top --record top.rec")
    expect third.exit_code == 0
    expect third.stdout == """
      Trouble spots
        top    opening stalled; recovered
          old  slow branch: of 2 entries tried, 2 stalled; recovered
            x  entry stalled; recovered
            y  entry stalled; recovered

      Totals
        files            3
        folders          3
        links            0
        others           0
        bytes in files  15  15 B

      Resumed with 4 entries already counted.

      This was a rehearsal, with helpers told to stall.

      Complete: 6 entries counted.

      """
  })
}

// Helpers hang, or die, if they have to find out where one of these paths leads.
fn with_lost_paths(paths: [Text], hangs: Bool, scene: fn()) {
  with_helpers(() => lose_paths(paths, hangs), [("top/a", "abc")], scene)
}

fn lose_paths(paths: [Text], hangs: Bool) -> u8 {
  is_lost = is_looking_up() and Env.args().any(word => paths.has("{word}"))
  if not is_lost { real_helper() } else if hangs { hang() } else { die() }
}

test "a FILE that hangs is refused after ten seconds, whatever else hangs" {
  hung = each(List<Text>.filled(1, "new"), ["new", "top"], ["new", "top", "."])
  with_lost_paths(hung, hangs: true, () => {
    (option, words) = each(("--record", "can't keep"), ("--unsurveyed", "can't write"))
    began = Clock.monotonic()
    expect_refused("top {option} new --timeout 1s", "new", words)
    expect 10s <= Clock.monotonic() - began < 11s
  })
}

test "a FOLDER that can't be looked up goes by its spelling" {
  with_lost_paths(["top"], hangs: each(false, true), () => {
    expect run_command("top --record kept --unsurveyed list").exit_code == 0
    expect_list("list", [])

    file_details.make_symlink("top/a", "to-a")
    expect_refused("top --unsurveyed to-a", "top/a", "inside")

    began = Clock.monotonic()
    expect_refused("top --record kept --unsurveyed top/a", "top/a", "inside")
    expect Clock.monotonic() - began < 1s
  })
}

test "a FILE whose helper dies goes by its spelling" {
  with_lost_paths(["top/new", "new"], hangs: false, () => {
    file_details.make_symlink("top", "to-top")
    option = each("--record", "--unsurveyed")
    expect_refused("to-top {option} top/new", "top/new", "inside")
    expect run_command("to-top {option} new").exit_code == 0
  })
}

test "a signal doesn't wait for a lookup that hangs, or let a link through" {
  with_lost_paths(["top"], hangs: true, () => {
    file_details.make_symlink("top/a", "to-a")
    file = each("list", "to-a")
    process = start_command("top --record kept --unsurveyed {file}")
    _ = tasks.sleep(each(10ms, 20ms, 30ms, 1s))
    process.signal(:term)
    expect process.wait_for_exit(5s) == 143 and read_file_bytes("top/a") == "abc".bytes
    if file == "list" {
      expect process.stdout().ends_with("Incomplete: 0 entries counted, 1 part unsurveyed.\n")
      expect_list("list", ["top/"])
    } else {
      expect process.stdout() == "" and process.stderr().contains("inside")
    }
  })
}

test "a record may be reached through FOLDER, and is still known from the list" {
  with_files([("top/a", "abc"), ("top/sub/b", "hello")], () => {
    first = run_command("top --record top/../kept --unsurveyed kept")
    expect first.exit_code == 2 and first.stderr.contains("can't write")
    expect first.stdout == """
      Totals
        files           2
        folders         1
        links           0
        others          0
        bytes in files  8  8 B

      Complete: 3 entries counted.

      """

    second = run_command("top --record kept")
    expect second.exit_code == 0
    expect second.stdout
      == first.stdout.replace("Complete", "Resumed with 3 entries already counted.\n\nComplete")
  })
}

const lost_working_folder = "no helper could find the working folder"

test "without the working folder, a record is refused unless both paths are absolute" {
  with_lost_paths(["."], hangs: each(false, true), () => {
    (top, file) = each(("top", "kept"), ("/here/top", "kept"), ("top", "/here/kept"))
    message = "survey: can't keep the survey in {file}: {lost_working_folder}\n"
    expect_refused("{top} --record {file}", "kept", message)
    expect run_command("/here/top --record /here/kept").exit_code == 0
  })
}

test "a list that can't be placed without the working folder is refused after the report" {
  (top, file, hangs) = each(
    ("top", "/here/list", true),
    ("top", "/here/list", false),
    ("/here/top", "list", false),
    ("top", "../here/list", false),
  )

  with_lost_paths(["."], hangs, () => {
    run = run_command("{top} --unsurveyed {file}")
    expect run.exit_code == 2 and run.stdout.ends_with("Complete: 1 entry counted.\n")
    expect run.stderr == "survey: can't write what's unsurveyed to {file}: {lost_working_folder}\n"
    expect read_file_bytes("list") is none
  })
}

test "a relative list is refused before an absolute record if the working folder hangs" {
  with_lost_paths(["."], hangs: true, () => {
    message = "survey: can't write what's unsurveyed to list: {lost_working_folder}\n"
    expect_refused(
      "{each("top", "/here/top")} --record /here/kept --unsurveyed list",
      "kept",
      message,
    )
  })
}

test "a list in the tree is refused before a record that lacks the working folder" {
  with_lost_paths(["."], hangs: false, () => {
    file_details.make_symlink("top/a", "to-a")
    expect_refused("/here/top --record kept --unsurveyed /here/to-a", "top/a", "inside")
  })
}
