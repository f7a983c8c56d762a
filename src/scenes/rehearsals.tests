// Helpers that --stall tells to stall.
import server/scenarios { run_command }
import ../scenes { with_files, with_tree }

with scenarios

test "a stalled entry costs only itself, wherever it's listed" {
  with_tree(() => {
    (name, bytes_left) = each(("a", 29), ("b", 27), ("c", 23))
    run = run_command("top --stall entry=photos/{name} --retries {each(0, 2)} --branch-after 2")
    expect run.exit_code == 1
    expect run.stdout.contains(
      "Unsurveyed\n  top/photos/{name}  this entry, and anything below it\n\n"
    )
    expect run.stdout.contains("{bytes_left} B\n\nThis was a rehearsal")
  })
}

test "a stall that passes in time for the last retry costs nothing" {
  with_tree(() => {
    kind = each("entry", "opening", "listing")
    run = run_command("top --stall {kind}:2=photos")
    expect run.exit_code == 0 and run.stdout.contains("photos  {kind} stalled 2 times; recovered")
    expect run.stdout.contains("31 B") and run.stdout.ends_with("Complete: 8 entries counted.\n")
  })
}

test "a listing, an opening and an entry can each recover in one run" {
  with_files(
    [("top/photos/a", "abc"), ("top/photos/b", "hello"), ("top/mail/inbox", "1234567")],
    () => {
      stalls = "--stall listing:1=mail --stall opening:1=photos --stall entry:2=photos/b"
      run = run_command("top --timeout 500ms {stalls}")
      expect run.exit_code == 0
      expect run.stdout == """
        Trouble spots
          top
            mail    listing stalled; recovered
            photos  opening stalled; recovered
              b     entry stalled 2 times; recovered

        Totals
          files            3
          folders          2
          links            0
          others           0
          bytes in files  15  15 B

        This was a rehearsal, with helpers told to stall.

        Complete: 5 entries counted.

        """
    },
  )
}

test "a slow branch is given up, and named" {
  with_tree(() => {
    run = run_command("top --stall branch=photos --branch-after 2 --helpers 1")
    expect run.stdout.contains("photos  slow branch: of 2 entries tried, 2 stalled; given up")
    expect run.stdout.contains("top/photos    1 listed entry, never tried")
  })
}

test "a slow branch is given up if one of its entries is, though another recovers" {
  with_files([("top/old/x", "abc"), ("top/old/y", "hello")], () => {
    stalls = "--stall branch:1=old --stall entry:1=old/x --stall entry:2=old/y"
    run = run_command("top --timeout 500ms --retries 1 {stalls}")
    expect run.exit_code == 1
    expect run.stdout == """
      Trouble spots
        top
          old  slow branch: of 2 entries tried, 2 stalled; given up
            x  entry stalled; recovered
            y  entry stalled 2 times; given up

      Unsurveyed
        top/old/y  this entry, and anything below it

      Totals
        files           1
        folders         1
        links           0
        others          0
        bytes in files  3  3 B

      This was a rehearsal, with helpers told to stall.

      Incomplete: 2 entries counted, 1 part unsurveyed.

      """
  })
}

test "a backslash in a name is escaped in the report" {
  with_files([(`top/a\b`, "abc"), ("top/c", "hello")], () => {
    run = run_command(`top --timeout 500ms --retries 0 --stall 'entry=a\b'`)
    expect run.exit_code == 1
    expect run.stdout == """
      Trouble spots
        top
          a\\x5cb  entry stalled; given up

      Unsurveyed
        top/a\\x5cb  this entry, and anything below it

      Totals
        files           1
        folders         0
        links           0
        others          0
        bytes in files  5  5 B

      This was a rehearsal, with helpers told to stall.

      Incomplete: 1 entry counted, 1 part unsurveyed.

      """
  })
}

test "a rule that matches nothing is pointed out" {
  with_tree(() => {
    expect run_command("top --stall entry=fotos").stderr
      == "survey: --stall entry=fotos matched nothing\n"
  })
}

test "a rule that leads out of FOLDER is rejected" {
  with_tree(() => {
    run = run_command("top --stall entry=../a")
    expect run.exit_code == 2 and run.stdout == "" and run.stderr.contains("KIND=PATH")
  })
}

test "rules that overlap don't add up, and none is said to match nothing" {
  with_tree(() => {
    passing = run_command("top --stall entry:1=photos/b --stall branch:2=photos")
    expect passing.exit_code == 0 and not passing.stdout.contains("3 times")

    lasting = run_command("top --stall branch=photos --stall entry=photos/b")
    expect lasting.exit_code == 1 and not lasting.stderr.contains("matched nothing")
  })
}
