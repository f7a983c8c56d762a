# Notes

## Open questions
- **Is a FILE inside if its path only passes through FOLDER?** With `lt` a link to `top`, and `top/out` a link that leads out again, `survey top --record lt/out` is allowed, since neither its spelling nor its links put the record in FOLDER. Nothing is written in the tree, but the surveyor follows that path itself, and could hang there, against rule 6. The same goes for `top/../rec`.

## Rules that must always hold
1. No entry is counted twice, however many helpers report it.
2. No branch or stalled entry is given up before it has had all its allowed retries, and nothing that keeps stalling is retried forever.
3. Whatever the totals leave out is named as unsurveyed. A survey with a gap never says that it's complete, and nothing that's left out is called recovered.
4. One stalled entry never keeps its listed siblings from being tried.
5. A stall is blamed on the entry or folder that caused it, and not on its neighbors.
6. The surveyor never hangs on the tree: only helpers touch it, and nobody waits for an abandoned helper.
7. A survey writes nothing to the tree. An access time doesn't count as a write.
8. However often a survey of an unchanging tree is stopped, killed and resumed, nothing counts twice, and once it's complete its totals are those of one untroubled survey.
9. The storage is never asked again for an answer or a finished listing that the record has counted.
10. A kill or a power cut loses at most the last five seconds' findings, whoever is reading, and leaves a record that can be used.
11. A refused record is left unchanged, and nothing is surveyed.
12. The `--unsurveyed` list names all that the report calls unsurveyed, each path once, and nothing else.
13. Its file is never left with only part of a list.

## Other rules
- The totals are of what's below the surveyed folder, which isn't counted itself. Bytes are the apparent sizes of regular files, and each hard link counts as a file.
- Links aren't followed, though the surveyed folder may be one. Mounts are entered, but the runtime denies /proc, which is then named as unsurveyed.
- An error in opening or listing a folder is retried like a stall, and so is a step whose helper dies. A surveyed folder that's missing is unsurveyed, with exit code 1.
- An error in asking about an entry is its answer, and isn't retried until the survey is resumed. The entry is named as unsurveyed, even if it was just removed since it was listed.
- A folder gets its retries afresh whenever it opens, and a listing whenever it finds new names, until it has failed 100 times in this run. Helpers that stall on one folder together use up one try.
- Closing a folder is a step of its own. A stall there after a job's work is shown as "nothing lost", and isn't retried. One on the way to a subfolder is retried like an opening, and if it's given up, so is the work in the subfolders. If it then passes, that's "nothing lost" within a run, and "recovered" in a later one. An error in closing is only passed on to standard error.
- Retries are handed out only when no fresh work is waiting.
- The map calls a folder a slow branch if its untried entries were held back, or if at least two entries stalled and they're more than half of those tried. Other stalled entries are shown by themselves.
- A slow branch is "recovered" only when all its listed entries are counted. An entry that gave an error in this run counts as given up.
- A helper has 30 seconds to start, or the timeout if that's longer. Each one that doesn't start leaves the survey with one fewer, and with none left it reports what it has. But if a replacement fails to start beside the process that it replaces, it's tried again once that has gone, or after a second.
- A helper's report that's malformed or out of turn ends the survey, which reports what it has, with exit code 2.
- Time for which the surveyor is suspended doesn't count toward a timeout, beyond a tenth of it. A stall may be noticed a tenth late.
- In the report, control characters, backslashes and bytes that aren't UTF-8 are written as `\xNN`.
- A `--stall` rule that matched nothing is pointed out on standard error.
- An entry whose helper died in an earlier run is resumed like one that stalled.
- An entry that only gave an error in an earlier run counts toward `--branch-after` if it now stalls. It can be held back like an untried one, which leaves it "unresolved".
- "Slow branch" is judged on the counts of all runs together, so that line goes once most of the folder's entries have answered without a stall. Each entry's own trouble stays.
- A record that's FOLDER itself is "inside". One that isn't a regular file gets "can't keep", and so does a read-only record, even a complete one.
- A record that was cut short is damaged, and so is one with bytes added, unless its last run never made its final save.
- A save that fails is announced once, and tried again with each later one. The exit code is 2 even if one of those works, unless a signal ends the run.
- If the record or FOLDER is relative, and a helper can't find the working folder's path in 10 seconds, that's "can't keep". For the list it's "can't write": at once if FILE is relative and the working folder hangs, and otherwise after the report, and only if that path is needed to tell whether the list is inside FOLDER.
- If FOLDER ends in several slashes and its own listing is unfinished, the list gives it with just one. The paths below it are spelled as in the report.
- The list goes to a regular file, a link to one, or /dev/null. A pipe or any other device gets "can't write", since it could be left with part of a list.
- A list that's the record gets "can't write", after the report.
- A report counts as printed if its reader stopped reading, as `head` does, so the list is written. If standard output fails in any other way, the old list stays.
- At its end, a run waits for its notices to be read, and gives up after two seconds in which none is. If standard error is standard output too, it waits for as long as that takes. After a signal it waits for a second before the report, and a second after.
- A signal cuts a lookup's ten seconds to two more.
