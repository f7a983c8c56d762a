// What --unsurveyed writes, and when it doesn't.
import tasks
import unix
import server/scenarios {
  kill, read_file_bytes, run_command, set_disk_fault, start_command, write_file,
}
import ../scenes { expect_list, go_astray, with_files, with_helpers, with_tree }

with scenarios

test "the list has the top's own listing, and names that the report escapes" {
  files: [(Str, [u8])] = [("top/a\nb", "abc"), ("top/c", "hello"), ("out/empty", "")]
  with_files(files, () => {
    stalls = "--stall listing=. --stall 'entry=a\nb'"
    run = run_command("top/ --unsurveyed out/list --timeout 500ms --retries 0 {stalls}")
    expect run.exit_code == 1
    expect run.stdout == """
      Trouble spots
        top/      listing stalled; given up
          a\\x0ab  entry stalled; given up

      Unsurveyed
        top/        whatever wasn't listed in this folder
        top/a\\x0ab  this entry, and anything below it

      Totals
        files           1
        folders         0
        links           0
        others          0
        bytes in files  5  5 B

      This was a rehearsal, with helpers told to stall.

      Incomplete: 1 entry counted, 2 parts unsurveyed.

      """
    expect_list("out/list", ["top/", "top/a\nb"])
  })
}

test "the list has all six entries of a dead folder, though only two were tried" {
  with_tree(() => {
    for name in ["d", "e", "f"] { write_file("top/photos/{name}", "") }
    run = run_command("top --unsurveyed list --stall branch=photos --branch-after 2 --helpers 1")
    expect run.exit_code == 1 and run.stdout.contains("4 listed entries, never tried")
    expect_list("list", ["a", "b", "c", "d", "e", "f"].map(name => "top/photos/{name}"))
  })
}

test "the list is written even if the whole tree hangs" {
  with_tree(() => {
    set_disk_fault(:stalled("top"))
    expect run_command("top --unsurveyed list").exit_code == 1
    expect_list("list", ["top/"])

    inside = run_command("top --unsurveyed top/list")
    expect inside.exit_code == 2 and inside.stderr.contains("can't write")
  })
}

test "a signal still has the list written, and ends the run even if that fails" {
  with_tree(() => {
    (file, (signal, exit_code)) =
      (each("list", "no/list"), each((unix.SignalKind.int, 130), (:term, 143)))
    process = start_command("/here/top --unsurveyed {file} --stall entry=photos")
    _ = tasks.sleep(15s)
    process.signal(signal)
    expect process.wait_for_exit(1s) == exit_code
    expect process.stdout().ends_with("Incomplete: 4 entries counted, 1 part unsurveyed.\n")
    expect process.stderr().contains("can't write") == (file == "no/list")
    if file == "list" { expect_list("list", ["/here/top/photos"]) }
  })
}

test "a survey that breaks down has its list written" {
  with_helpers(
    () => go_astray("junk\n"),
    () => {
      expect run_command("top --unsurveyed list --helpers 1").exit_code == 2
      expect_list("list", ["top/b"])
    },
  )
}

test "a survey that's killed leaves the old list" {
  with_tree(() => {
    write_file("list", "old\u{0}")
    _ = start_command("top --unsurveyed list --stall entry=photos")
    _ = tasks.sleep(15s)
    kill()
    expect_list("list", ["old"])
  })
}

test "a list that can't be written costs no report" {
  files: [(Str, [u8])] = [("top/a", "abc"), ("notes.txt", "Replace the second disk.\n")]
  with_files(files, () => {
    run = run_command("top --unsurveyed notes.txt/list")
    expect run.exit_code == 2 and run.stderr.contains("can't write")
    expect run.stdout == """
      Totals
        files           1
        folders         0
        links           0
        others          0
        bytes in files  3  3 B

      Complete: 1 entry counted.

      """
  })
}

test "a disk that's full or failing leaves the old list" {
  with_tree(() => {
    write_file("list", "old\u{0}")
    set_disk_fault(each(scenarios.DiskFault.full, :error))
    run = run_command("top --unsurveyed list --stall entry=note")
    expect run.exit_code == 2 and run.stderr.contains("can't write")
    expect run.stdout.ends_with("Incomplete: 7 entries counted, 1 part unsurveyed.\n")
    expect_list("list", ["old"])
  })
}

test "the list is never written over the record" {
  with_tree(() => {
    run = run_command("top --record kept --unsurveyed {each("kept", "./kept")} --stall entry=old")
    expect run.exit_code == 2 and run.stderr.contains("can't write")
    expect run.stdout.ends_with("Incomplete: 5 entries counted, 1 part unsurveyed.\n")
    expect run_command("top --record kept").stdout.contains("Resumed with 5 entries")
  })
}

test "a record may be reached through FOLDER, and is still known from the list" {
  with_files([("top/a", "abc"), ("top/sub/b", "hello")], () => {
    first = run_command("top --record top/../kept --unsurveyed kept")
    expect first.exit_code == 2 and first.stderr.contains("can't write")
    expect first.stdout == """
      Totals
        files           2
        folders         1
        links           0
        others          0
        bytes in files  8  8 B

      Complete: 3 entries counted.

      """

    second = run_command("top --record kept")
    expect second.exit_code == 0
    expect second.stdout
      == first.stdout.replace("Complete", "Resumed with 3 entries already counted.\n\nComplete")
  })
}

test "surveys that share a list leave the whole of one's" {
  with_tree(() => {
    folders = ["top/old", "top/photos"]
    runs = simulate(only: [], () => {
      tasks.map_index(2, at => {
        run_command("{folders[at]} --unsurveyed list --helpers 1 --retries 0 --stall opening=.")
      })
    })

    expect runs.all(run => run.exit_code == 1)
    expect folders.any(folder => read_file_bytes("list") == "{folder}/\u{0}".bytes)
  })
}
