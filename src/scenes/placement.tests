// Keeping the record and the list out of the tree.
import file_details
import io
import tasks
import server/scenarios { read_file_bytes, run_command, start_command }
import ../scenes {
  die, expect_list, expect_refused, hang, is_looking_up, real_helper, with_files, with_helpers,
  with_tree,
}

with scenarios

test "a list in the tree is refused before the record is started" {
  with_tree(() => {
    file = each("top/list", "top/note", "/here/top/list", "../here/top/list", "./out/../top/old/a")
    expect_refused("top --record kept --unsurveyed {file}", file, "can't write")
    expect_refused("top/ --unsurveyed {file} --record kept", file, "inside")
    expect read_file_bytes("kept") is none
  })
}

test "a link doesn't let the record or the list be written in the tree" {
  with_tree(() => {
    file_details.make_symlink("top/note", "to-note")
    file_details.make_symlink("top/new", "to-new")
    file_details.make_symlink("top", "to-top")
    option = each("--record", "--unsurveyed")
    (top, file) =
      each(("top", "to-note"), ("top", "to-new"), ("to-top", "top/new"), ("top", "to-top/new"))
    run = run_command("{top} {option} {file}")
    expect read_file_bytes("top/note") == "1".bytes and read_file_bytes("top/new") is none
    expect run.exit_code == 2 and run.stdout == "" and run.stderr.contains("inside")
    expect run.stderr.contains("can't write") == (option == "--unsurveyed")
  })
}

test "names that only begin like FOLDER's are outside it" {
  files: [(Str, [u8])] = [
    ("top/top/top/a", "abc"),
    ("top/old/x", "hello"),
    ("top/old/y", "1234567"),
    ("top.left/note", ""),
  ]

  with_files(files, () => {
    kept = "top --record top.rec --timeout 500ms --retries 0"
    first = run_command("{kept} --unsurveyed top.left/list --stall opening=.")
    expect first.exit_code == 1
    expect first.stdout == """
      Trouble spots
        top  opening stalled; given up

      Unsurveyed
        top  whatever wasn't listed in this folder

      Totals
        files           0
        folders         0
        links           0
        others          0
        bytes in files  0  0 B

      This was a rehearsal, with helpers told to stall.

      Incomplete: 0 entries counted, 1 part unsurveyed.

      """
    expect_list("top.left/list", ["top/"])
    expect io.list_names("top.left") == ["list", "note"]

    second = run_command("{kept} --stall branch=old")
    expect second.exit_code == 1
    expect second.stdout == """
      Trouble spots
        top    opening stalled; recovered
          old  slow branch: of 2 entries tried, 2 stalled; given up
            x  entry stalled; given up
            y  entry stalled; given up

      Unsurveyed
        top/old/x  this entry, and anything below it
        top/old/y  this entry, and anything below it

      Totals
        files           1
        folders         3
        links           0
        others          0
        bytes in files  3  3 B

      Resumed with 0 entries already counted.

      This was a rehearsal, with helpers told to stall.

      Incomplete: 4 entries counted, 2 parts unsurveyed.

      """

    third = run_command("top --record top.rec")
    expect third.exit_code == 0
    expect third.stdout == """
      Trouble spots
        top    opening stalled; recovered
          old  slow branch: of 2 entries tried, 2 stalled; recovered
            x  entry stalled; recovered
            y  entry stalled; recovered

      Totals
        files            3
        folders          3
        links            0
        others           0
        bytes in files  15  15 B

      Resumed with 4 entries already counted.

      This was a rehearsal, with helpers told to stall.

      Complete: 6 entries counted.

      """
  })
}

// Helpers hang, or die, if they have to find out where one of these paths leads.
fn with_lost_paths(paths: [Text], hangs: Bool, scene: fn()) {
  with_helpers(() => lose_paths(paths, hangs), [("top/a", "abc")], scene)
}

fn lose_paths(paths: [Text], hangs: Bool) -> u8 {
  is_lost = is_looking_up() and Env.args().any(word => paths.has("{word}"))
  if not is_lost { real_helper() } else if hangs { hang() } else { die() }
}

test "a FILE that hangs is refused after ten seconds, whatever else hangs" {
  hung = each(List<Text>.filled(1, "new"), ["new", "top"], ["new", "top", "."])
  with_lost_paths(hung, hangs: true, () => {
    (option, words) = each(("--record", "can't keep"), ("--unsurveyed", "can't write"))
    began = Clock.monotonic()
    expect_refused("top {option} new --timeout 1s", "new", words)
    expect 10s <= Clock.monotonic() - began < 11s
  })
}

test "a FOLDER that can't be looked up goes by its spelling" {
  with_lost_paths(["top"], hangs: each(false, true), () => {
    expect run_command("top --record kept --unsurveyed list").exit_code == 0
    expect_list("list", [])

    file_details.make_symlink("top/a", "to-a")
    expect_refused("top --unsurveyed to-a", "top/a", "inside")

    began = Clock.monotonic()
    expect_refused("top --record kept --unsurveyed top/a", "top/a", "inside")
    expect Clock.monotonic() - began < 1s
  })
}

test "a FILE whose helper dies goes by its spelling" {
  with_lost_paths(["top/new", "new"], hangs: false, () => {
    file_details.make_symlink("top", "to-top")
    option = each("--record", "--unsurveyed")
    expect_refused("to-top {option} top/new", "top/new", "inside")
    expect run_command("to-top {option} new").exit_code == 0
  })
}

test "a signal doesn't wait for a lookup that hangs, or let a link through" {
  with_lost_paths(["top"], hangs: true, () => {
    file_details.make_symlink("top/a", "to-a")
    file = each("list", "to-a")
    process = start_command("top --record kept --unsurveyed {file}")
    _ = tasks.sleep(each(10ms, 20ms, 30ms, 1s))
    process.signal(:term)
    expect process.wait_for_exit(5s) == 143 and read_file_bytes("top/a") == "abc".bytes
    if file == "list" {
      expect process.stdout().ends_with("Incomplete: 0 entries counted, 1 part unsurveyed.\n")
      expect_list("list", ["top/"])
    } else {
      expect process.stdout() == "" and process.stderr().contains("inside")
    }
  })
}

const lost_working_folder = "no helper could find the working folder"

test "without the working folder, a record is refused unless both paths are absolute" {
  with_lost_paths(["."], hangs: each(false, true), () => {
    (top, file) = each(("top", "kept"), ("/here/top", "kept"), ("top", "/here/kept"))
    message = "survey: can't keep the survey in {file}: {lost_working_folder}\n"
    expect_refused("{top} --record {file}", "kept", message)
    expect run_command("/here/top --record /here/kept").exit_code == 0
  })
}

test "a list that can't be placed without the working folder is refused after the report" {
  (top, file, hangs) = each(
    ("top", "/here/list", true),
    ("top", "/here/list", false),
    ("/here/top", "list", false),
    ("top", "../here/list", false),
  )

  with_lost_paths(["."], hangs, () => {
    run = run_command("{top} --unsurveyed {file}")
    expect run.exit_code == 2 and run.stdout.ends_with("Complete: 1 entry counted.\n")
    expect run.stderr == "survey: can't write what's unsurveyed to {file}: {lost_working_folder}\n"
    expect read_file_bytes("list") is none
  })
}

test "a relative list is refused before an absolute record if the working folder hangs" {
  with_lost_paths(["."], hangs: true, () => {
    message = "survey: can't write what's unsurveyed to list: {lost_working_folder}\n"
    expect_refused(
      "{each("top", "/here/top")} --record /here/kept --unsurveyed list",
      "kept",
      message,
    )
  })
}

test "a list in the tree is refused before a record that lacks the working folder" {
  with_lost_paths(["."], hangs: false, () => {
    file_details.make_symlink("top/a", "to-a")
    expect_refused("/here/top --record kept --unsurveyed /here/to-a", "top/a", "inside")
  })
}

test "if no helper starts, the list is written unless it may be in the tree" {
  with_helpers(die, () => {
    unplaced = run_command("/here/top --unsurveyed list")
    expect unplaced.exit_code == 2 and unplaced.stderr.contains("can't write")
    expect unplaced.stdout.starts_with("Unsurveyed") and read_file_bytes("list") is none

    expect run_command("top --unsurveyed list").exit_code == 2
    expect_list("list", ["top/"])
  })
}
