# Reviews

## 2027-01-07, at d8d55bd

One small bug, in the map. The totals and the list were right, except in the cases that are left for the owner below.

### Bug: a slow branch is called "recovered" when none of it was counted

    mkdir -p top/old; touch top/old/x top/old/y
    survey top --record r --timeout 200ms --stall branch=old
    rm top/old/x top/old/y
    survey top --record r

The second run's map is

    old  slow branch: of 2 entries tried, 2 stalled; recovered
      x  entry stalled 3 times, failed (no such file or directory); given up
      y  entry stalled 3 times, failed (no such file or directory); given up

`old` should be "given up", as it was after the first run. All of its entries are given up and unsurveyed, and an entry that stalls and then fails isn't called recovered. The totals and the exit code are right.

It needs no rehearsal or removal: with strace, real calls that hang and then give an input/output error, as a dying disk's do, get the same line. It also happens within one run, when the retries get the errors.

### For the owner to decide

Each of these was seen, and could hurt a user. README.md or NOTES.md allows or mentions most of them. The worst come first.

1. **A disk that has dropped off can leave its record "Complete" for good.** Run `survey top --record r --unsurveyed l --stall opening=.`, and resume with an empty folder in `top`'s place, as at a bare mount point. It says "Complete: 0 entries counted", exits with 0 and empties the list, and does the same once the real tree is back. A link that now leads to another folder likewise gets the old folder's totals. Should a resumed survey notice that FOLDER isn't the same one?
2. **"No such file" from reading a folder passes for its end.** With that error injected, a tree of 6 entries gave "Complete: 2 entries counted", and no warning. The other 31 errors tried all named the folder as unsurveyed.
3. **Files that are moved during a run can be missed.** Three that went from a stalled folder to a finished one were left out of a "Complete" survey.
4. **A listing that goes round in circles never ends.** With strace giving the same two names at every read, as a damaged folder might, a survey with `--timeout 1s` was still running after 30 seconds, and had announced nothing. SIGTERM got a report that named the folder as unsurveyed. Nothing mentions this case.
5. **A link can put the record and the list in the tree.** If `lt` is a link to `top`, then `cd lt; survey "$PWD" --record rec --unsurveyed list` writes both there, against rule 7.
6. **The surveyor itself can hang,** against rule 6. It does with `survey top --record link/r --unsurveyed top/l`, if `link` is a link and looking up `top/l` hangs. Five seconds after SIGTERM it still hadn't ended or reported.
7. **README.md's tar command can enter what stalls.** If a folder was listed in one run and won't open in the next, the list has its missing entries but not the folder, so tar opens it. And if FOLDER is written `top//`, in both commands, tar leaves nothing out.
8. **Removing a bad file keeps its record from ever being complete.** Each later run names it as unsurveyed, and exits with 1.
9. **A list that's inside FOLDER is only refused at the end,** after what may be hours, and any old list stays. With `/` as FOLDER, no place is allowed, not even /dev/null.
10. **SIGHUP, as from a dropped connection, ends a survey with no report or list.**
11. **A record that's emptied while in use isn't noticed.** The run exits with 0, and the next refuses the record as damaged. One that's removed or replaced is noticed.
12. **`--unsurveyed x > x` loses the report,** and exits with 0.
13. **Two costs that README.md gives.** A dead folder's one healthy entry was left untried. A chain of 1,000 folders took 13 seconds, where `find` took 0.02.

### What else was tried

- 600 random trees, each over five runs of the built program with random `--stall` rules, options, signals and kills. Every list was sorted, had no repeat, covered each uncounted file and named no counted one. Every record ended with the exact totals.
- Every byte in names, 255-byte names, odd names for FOLDER and the working folder, extreme file times, and a pipe or a file as FOLDER.
- 32 errors on each of the calls that open, list, examine and close. Listings with repeats, unknown kinds or just `.` and `..`. Kernels without `openat2` or `pidfd_open`. A hundred helpers hung at once.
- Closed standard streams, a removed working folder, dangling links, a record that's also the list, and extreme options.
- A million entries, healthy (2 seconds) and all failing (13 seconds, 1 GB), 300,000 folders, 5,400 stalls in one run, and /usr against `find`. Under load, saves were a second apart.

Not tried: a really failing disk, real mounts, a real power cut, and running as a user other than root.

## 2027-01-07, a second review, at f4ba97a

The code is unchanged since the review above, so its findings stand. This one looked mostly at the surveyor's surroundings. It found one small bug.

### Bug: while a notice can't be printed, what was found isn't saved

    mkdir -p top/d{0..99}; touch top/d{0..99}/f{0..49}
    sleep 5; survey top --record r --timeout 200ms --stall entry=d1/f1 --retries 100 > report

Press Ctrl-S during the sleep, which pauses the terminal. Twelve seconds into the survey, send it SIGKILL from elsewhere, and then run `survey top --record r`.

That should say "Resumed with 5,099 entries already counted". The entries were examined in the first second, and by rule 10 a kill loses at most the last five seconds' findings. It said "Resumed with 0 entries already counted". With the terminal not paused, it said 5,099.

SIGTERM does no better, though README.md says that it saves the record and prints the report so far. The survey hung for 60 seconds, and then ended with nothing saved, nothing in `report`, and no `--unsurveyed` list.

The record stays usable, and lacks only the last second or two of work before the notice. After Ctrl-Q, a survey that wasn't killed goes on, and blames the right entry.

### For the owner to decide

Each of these was seen. The worst come first.

1. **A folder that contains itself is surveyed without end.** With strace making `loop` open as its own parent, as damaged or remote storage might, a survey of three entries was still running after 30 seconds, and had announced nothing. SIGTERM got totals that counted one file 422 times. Each time had its own path, so "no path counts twice" holds. Nothing mentions this case.
2. **A moment's outage uses up all the retries.** Errors are retried with no pause. With FOLDER renamed away for 20 ms, it was "given up", and the survey ended with 118,838 of 200,000 entries counted. The rest were named as unsurveyed, but without a record it has to start again.
3. **The list waits for the report's reader.** With a long report in a pager, the old list stays until the pager has read it all or quits. After Ctrl-C there, the survey ended a minute later with a dump of its stack, and never wrote the list.
4. **Stopping all its processes together puts healthy places on the map for good.** A shutdown or a service manager sends SIGTERM to the helpers too. In 6 of 20 such stops of a healthy tree, the report had trouble spots, such as "entry lost its helper". The record keeps them, as "recovered".
5. **An entry that's hanging at Ctrl-C is called "never tried".** One that had hung for 8 of its 10 seconds wasn't on the map, and the report gave only its folder. So an operator who stops a survey because it seems stuck isn't told where.
6. **One long path pads every line of the report.** With 200,000 failed entries, adding one unsurveyed path of 3,000 characters took the report from 21 MB to 656 MB, and memory from 146 MB to 1.4 GB.
7. **Spaces at the ends of a name don't show in the report.** The names `a` and `a ` look the same, and a leading space looks like indentation on the map. The list has them exactly.

### What else was tried

- Permissions, as root without its right to override them: folders that can only be read or only be searched, read-only and write-only homes for the record and the list, and a working folder below a closed one.
- Names that resemble the runtime's own escapes for bad bytes, surrogates, byte-order and direction marks, and both spellings of an accent. Each was used as an entry, as FOLDER, as the working folder, in a `--stall` rule, and in the record's and the list's names.
- FOLDER as a chain of links, with `..` after a link, empty, or named like an option. An entry with inode number 0. /dev and /sys/devices against `find`.
- README.md's tar command, with 17 awkward names and 6 spellings of FOLDER. It left out just one file each time.
- Starting with signals blocked, SIGCHLD ignored, an empty or misleading environment, a limit on file size, or 5 to 23 descriptors. Non-blocking pipes and sockets as standard output. A record on a disk that's full or has no locks, which can leave an empty file after the refusal.
- SIGTERM with 100 helpers hung (0.6 seconds to report), and 200 helpers that outlast their kill, which left no zombies and no growing count of descriptors.
- 500 helpers with no false stall, 200,000 folders that won't open (8 seconds), and 200,000 failing entries kept over five runs.

Still not tried: a really failing disk, real mounts, a real power cut, and running as a user other than root.
