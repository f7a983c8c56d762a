# Notes

## Rules that must always hold
1. No entry is counted twice, however many helpers report it, and however often a survey is stopped, killed and resumed. Once a survey of an unchanging tree is complete, its totals are those of one untroubled survey.
2. No branch or stalled entry is given up before it has had all its allowed retries, and nothing that keeps stalling is retried forever.
3. Whatever the totals leave out is named as unsurveyed, and is never called recovered. A survey with a gap never says that it's complete.
4. A stall is blamed on the entry or folder that caused it, and not on its neighbors. One stalled entry never keeps its listed siblings from being tried.
5. The surveyor never hangs on the tree: only helpers touch it, and nobody waits for an abandoned helper. The way to the record and the list is the operator's to keep healthy, even if it passes through FOLDER.
6. A survey writes nothing to the tree. An access time doesn't count as a write.
7. The storage is never asked again for an answer or a finished listing that the record has counted.
8. A kill or a power cut loses at most the last five seconds' findings, whoever is reading, and leaves a record that can be used.
9. A refused record is left unchanged, and nothing is surveyed.
10. The `--unsurveyed` list names all that the report calls unsurveyed, each path once, and nothing else. Its file is never left with only part of a list.

## Other rules

### Counting
- The totals are of what's below FOLDER, which isn't counted itself. Bytes are the apparent sizes of regular files, and each hard link counts as a file.
- Links aren't followed, though FOLDER may be one. Mounts are entered, but the runtime denies /proc, which is then named as unsurveyed.
- A folder with the device and inode of one above it, up to FOLDER, counts as one folder, and its opening fails with "it contains itself". One that's reached by two other routes counts at both, and one that leads above FOLDER is surveyed until it gets back down there.

### Retries
- An error in opening or listing a folder is retried like a stall, so a FOLDER that's missing is unsurveyed, with exit code 1. A step whose helper dies is retried and resumed like a stall too.
- Retries are handed out only when no fresh work is waiting. A folder gets its own afresh whenever it opens, and helpers that stall on one folder together use up one try.
- Closing a folder is a step of its own. A stall there after a job's work is shown as "nothing lost", and isn't retried. One on the way to a subfolder is retried like an opening. If it then passes, that's "nothing lost" within a run, and "recovered" in a later one. An error in closing is only passed on to standard error.
- An entry that gave an error in this run counts as given up. One that only gave an error in an earlier run counts toward `--branch-after` if it now stalls, and can be held back like an untried one, which leaves it "unresolved".

### Resuming
- Each run uses its own options. Entries that stalled before are always retried, and don't count toward `--branch-after`, so each run gets further into a dead folder.
- Earlier trouble stays on the map, as "recovered" if it has answered since. "Given up" goes by this run's tries alone. The exit code and the list cover all runs together.
- If a resumed survey lists FOLDER itself and gets no names, that listing fails with "it's empty", and a later run tries it again.
- A record knows its FOLDER as written, made absolute, with `.`, `..` and extra slashes resolved. So a link to the recorded folder counts as another folder.

### Helpers
- A helper has 30 seconds to start, or the timeout if that's longer. Each one that doesn't start leaves the survey with one fewer, and with none left it reports what it has. But if a replacement fails to start beside the process that it replaces, it's tried again once that has gone, or after a second.
- A helper's report that's malformed or out of turn ends the survey, which reports what it has, with exit code 2.
- Time for which the surveyor is suspended doesn't count toward a timeout, beyond a tenth of it. A stall may be noticed a tenth late.
- A rehearsed listing stalls after its first batch of names. Where `--stall` rules overlap, a try stalls if any of them says so, and one that matched nothing is pointed out on standard error.

### The report and the notices
- The map calls a folder a slow branch if its untried entries were held back, or if at least two entries stalled and they're more than half of those tried. It goes by the counts of all runs together, so that line goes once most entries have answered without a stall. Each entry's own trouble is shown either way.
- In the report, control characters, backslashes and bytes that aren't UTF-8 are written as `\xNN`.
- Ctrl-C or SIGTERM ends a run within ten seconds, if standard output is being read.
- A standard error that nobody reads holds up no surveying or saving. Its notices are kept for it.
- At its end, a run waits for its notices to be read, and gives up after two seconds in which none is. If standard error is standard output too, it waits for as long as that takes. After a signal it waits for a second before the report, and a second after.

### The record and the list
- A FILE that's in FOLDER or is FOLDER gets "inside", even by a link whose target doesn't exist yet. A list's refusals all say "can't write".
- A record's other refusals are "not a survey record", "another folder", "in use" and "can't keep". That last is for one that hangs, isn't a regular file, or can't be read or written, even if it's complete.
- Starting a record, and writing a list, each need a scratch file beside it.
- A record that was cut short is damaged, and so is one with bytes added, unless its last run never made its final save.
- Findings are saved every second or two, and at the end. A save that fails is announced once, and tried again with each later one, while the survey goes on. The exit code is 2 even if one of those works, unless a signal ends the run.
- If the record or FOLDER is relative, and a helper can't find the working folder's path in ten seconds, that's "can't keep". For the list it's "can't write": at once if FILE is relative and the working folder hangs, and otherwise after the report, and only if that path is needed to tell whether the list is inside FOLDER.
- A signal cuts a lookup's ten seconds to two more.
- The list is written after every report, also after a signal or a breakdown, and is empty if the survey is complete. A run that prints no report leaves it as it was. One that can't be written, or that is the record, gets "can't write" after the report.
- The list goes to a regular file, a link to one, or /dev/null. A pipe or any other device gets "can't write", since it could be left with part of a list.
- If FOLDER ends in several slashes and its own listing is unfinished, the list gives it with just one. The paths below it are spelled as in the report.
- A report counts as printed if its reader stopped reading, as `head` does, so the list is written. If standard output fails in any other way, the old list stays.
