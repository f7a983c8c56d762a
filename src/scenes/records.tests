// When a record is saved, and which files can be one.
import tasks
import server/scenarios { kill, power_loss, run_command, set_disk_fault, start_command, write_file }
import ../scenes { expect_refused, go_astray, with_helpers, with_tree }

with scenarios

type Stop = interrupt | kill | power_cut

test "a survey whose helpers are all stalled has saved what it found" {
  with_tree(() => {
    process = start_command("top --record kept --timeout 1h --stall opening=photos")
    stop = each(Stop.all)
    _ = tasks.sleep(if stop == :interrupt { 500ms } else { 3s })
    match stop {
      :interrupt => {
        process.signal(:int)
        expect process.wait_for_exit(1s) == 130
      }
      :kill => kill()
      :power_cut => power_loss()
    }

    run = run_command("top --record kept")
    expect run.exit_code == 0
    expect run.stdout.contains("31 B\n\nResumed with 5 entries already counted.\n\nThis was a")
  })
}

test "a survey that breaks down is saved" {
  with_helpers(
    () => go_astray("junk\n"),
    () => {
      command = "top --record kept --helpers 1"
      expect run_command(command).exit_code == 2
      expect run_command(command).stdout.contains("Resumed with 1 entry")
    },
  )
}

test "a save that fails midway is announced once, and the survey goes on" {
  with_tree(() => {
    process = start_command("top --record kept --stall opening:2=photos")
    _ = tasks.sleep(5s)
    set_disk_fault(each(scenarios.DiskFault.full, :error))
    expect process.wait_for_exit(1m) == 2
    expect process.stderr().count("can't keep") == 1
    expect process.stdout().ends_with("Complete: 8 entries counted.\n")

    set_disk_fault(:ok)
    run = run_command("top --record kept")
    expect run.exit_code == 0 and run.stdout.contains("31 B\n\nResumed with 5 entries")
  })
}

test "a file that can't be the record is refused, and left as it was" {
  with_tree(() => {
    write_file("notes.txt", "Replace the second disk.\n")
    expect_refused("top --record notes.txt", "notes.txt", "not a survey record")
    expect_refused("top --record ./other/../top/kept", "top/kept", "inside")
    expect_refused("top --record /here/top/kept", "top/kept", "inside")
    expect_refused("top --record notes.txt/kept", "notes.txt", "can't keep")

    set_disk_fault(:full)
    expect_refused("top --record kept", "kept", "can't keep")
  })
}

test "a record is in use only while its survey runs" {
  with_tree(() => {
    process = start_command("top --record kept --stall entry=note")
    _ = tasks.sleep(5s)
    expect_refused("top --record ./kept", "kept", "in use")
    expect process.wait_for_exit(1m) == 1 and run_command("top --record kept").exit_code == 0
  })
}

test "of surveys that start on one new record together, just one goes ahead" {
  with_tree(() => {
    runs = simulate(only: [], () => {
      tasks.map_index(
        3,
        _ => run_command("top/old --record kept --helpers 1 --retries 0 --stall opening=."),
      )
    })

    expect runs.count(run => run.exit_code == 1) == 1
    expect runs.count(run => run.exit_code == 2 and run.stderr.contains("in use")) == 2
  })
}
