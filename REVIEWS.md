# Reviews

## 2027-01-07, at d8d55bd

One small bug, in the map. The totals and the list were right, except in the cases that are left for the owner below.

### Bug: a slow branch is called "recovered" when none of it was counted

    mkdir -p top/old; touch top/old/x top/old/y
    survey top --record r --timeout 200ms --stall branch=old
    rm top/old/x top/old/y
    survey top --record r

The second run's map is

    old  slow branch: of 2 entries tried, 2 stalled; recovered
      x  entry stalled 3 times, failed (no such file or directory); given up
      y  entry stalled 3 times, failed (no such file or directory); given up

`old` should be "given up", as it was after the first run. All of its entries are given up and unsurveyed, and an entry that stalls and then fails isn't called recovered. The totals and the exit code are right.

It needs no rehearsal or removal: with strace, real calls that hang and then give an input/output error, as a dying disk's do, get the same line. It also happens within one run, when the retries get the errors.

### For the owner to decide

Each of these was seen, and could hurt a user. README.md or NOTES.md allows or mentions most of them. The worst come first.

1. **A disk that has dropped off can leave its record "Complete" for good.** Run `survey top --record r --unsurveyed l --stall opening=.`, and resume with an empty folder in `top`'s place, as at a bare mount point. It says "Complete: 0 entries counted", exits with 0 and empties the list, and does the same once the real tree is back. A link that now leads to another folder likewise gets the old folder's totals. Should a resumed survey notice that FOLDER isn't the same one?
2. **"No such file" from reading a folder passes for its end.** With that error injected, a tree of 6 entries gave "Complete: 2 entries counted", and no warning. The other 31 errors tried all named the folder as unsurveyed.
3. **Files that are moved during a run can be missed.** Three that went from a stalled folder to a finished one were left out of a "Complete" survey.
4. **A listing that goes round in circles never ends.** With strace giving the same two names at every read, as a damaged folder might, a survey with `--timeout 1s` was still running after 30 seconds, and had announced nothing. SIGTERM got a report that named the folder as unsurveyed. Nothing mentions this case.
5. **A link can put the record and the list in the tree.** If `lt` is a link to `top`, then `cd lt; survey "$PWD" --record rec --unsurveyed list` writes both there, against rule 7.
6. **The surveyor itself can hang,** against rule 6. It does with `survey top --record link/r --unsurveyed top/l`, if `link` is a link and looking up `top/l` hangs. Five seconds after SIGTERM it still hadn't ended or reported.
7. **README.md's tar command can enter what stalls.** If a folder was listed in one run and won't open in the next, the list has its missing entries but not the folder, so tar opens it. And if FOLDER is written `top//`, in both commands, tar leaves nothing out.
8. **Removing a bad file keeps its record from ever being complete.** Each later run names it as unsurveyed, and exits with 1.
9. **A list that's inside FOLDER is only refused at the end,** after what may be hours, and any old list stays. With `/` as FOLDER, no place is allowed, not even /dev/null.
10. **SIGHUP, as from a dropped connection, ends a survey with no report or list.**
11. **A record that's emptied while in use isn't noticed.** The run exits with 0, and the next refuses the record as damaged. One that's removed or replaced is noticed.
12. **`--unsurveyed x > x` loses the report,** and exits with 0.
13. **Two costs that README.md gives.** A dead folder's one healthy entry was left untried. A chain of 1,000 folders took 13 seconds, where `find` took 0.02.

### What else was tried

- 600 random trees, each over five runs of the built program with random `--stall` rules, options, signals and kills. Every list was sorted, had no repeat, covered each uncounted file and named no counted one. Every record ended with the exact totals.
- Every byte in names, 255-byte names, odd names for FOLDER and the working folder, extreme file times, and a pipe or a file as FOLDER.
- 32 errors on each of the calls that open, list, examine and close. Listings with repeats, unknown kinds or just `.` and `..`. Kernels without `openat2` or `pidfd_open`. A hundred helpers hung at once.
- Closed standard streams, a removed working folder, dangling links, a record that's also the list, and extreme options.
- A million entries, healthy (2 seconds) and all failing (13 seconds, 1 GB), 300,000 folders, 5,400 stalls in one run, and /usr against `find`. Under load, saves were a second apart.

Not tried: a really failing disk, real mounts, a real power cut, and running as a user other than root.
