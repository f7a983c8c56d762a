# Notes

## Open questions
- **May many stalled entries keep their siblings from being tried?** SPEC.md says that one never does, and that a branch can be given up. Trying every entry of a dead folder could take days. So the rest of a folder is given up once `--branch-after` different entries (at least 2) have stalled in a row, and each has used all its retries with no answer from any entry of that folder in between. A large value has every entry tried. Subfolders that answer as entries, and then hang when they're opened or listed, don't count toward it: each is a branch with its own retries.
- **How long may a stalling listing go on while it finds new names?** New names may mean that it got further, or just that the folder is gaining files, and then it would be retried forever. So they renew its retries only until it has failed 100 times. A huge folder that stalls more often than that, though it gets further each time, is named as unsurveyed. A larger `--retries` lets it finish.
- **Should a survey notice that the tree changed under it?** It goes by paths. A folder that's moved during a survey may be counted in both places, or in neither, and the report still says "Complete". Going by device and inode would catch the first case, but would also count a folder that's mounted twice only once.
- **Does an access time count as a write?** Listing a folder makes the kernel update its access time, unless it's mounted read-only or `noatime`. That's a write to a failing disk, despite rule 7. Stet has no way to open a folder with `O_NOATIME`, so avoiding it would take foreign code.
- **Is a folder empty if reading it fails with "no such file"?** The runtime takes that one error for the end of the listing, as `ls` does, and the survey can't tell. That's right for a folder that was just removed. Storage that gave it falsely would lose names from a survey that says "Complete". Telling them apart would take foreign code too.
- **Do trees thousands of levels deep matter?** Each job opens every folder from the top, so time grows with the square of the depth: about 3 seconds for 500 levels, and about a minute for 2,000. Helpers could keep folders open between jobs, at the cost of more state in placing blame.

## Rules that must always hold
1. No entry is counted twice, however many helpers report it.
2. No branch or stalled entry is given up before it has had all its allowed retries, and nothing that keeps stalling is retried forever.
3. Whatever the totals leave out is named as unsurveyed. A survey with a gap never says that it's complete.
4. One stalled entry never keeps its listed siblings from being tried.
5. A stall is blamed on the entry or folder that caused it, and not on its neighbors.
6. The surveyor never hangs on the tree: only helpers touch it, and nobody waits for an abandoned helper.
7. A survey writes nothing to the tree.

## Other rules
- The totals are of what's below the surveyed folder, which isn't counted itself. Bytes are the apparent sizes of regular files, and each hard link counts as a file.
- Links aren't followed, though the surveyed folder may be one. Mounts are entered, but the runtime denies /proc, which is then named as unsurveyed.
- An error in opening or listing a folder is retried like a stall, and so is a step whose helper dies. A surveyed folder that's missing is unsurveyed, with exit code 1.
- An error in asking about an entry is its answer, and isn't retried. The entry is named as unsurveyed, even if it was just removed since it was listed.
- A folder gets its retries afresh whenever it opens, and a listing whenever it finds new names, until it has failed 100 times. Helpers that stall on one folder together use up one try.
- Closing a folder is a step of its own. A stall there after a job's work is shown as "nothing lost", and isn't retried. One on the way to a subfolder is retried like an opening, and if it's given up, so is the work in the subfolders. An error in closing is only passed on to standard error.
- Retries are handed out only when no fresh work is waiting.
- The map calls a folder a slow branch if its untried entries were held back, or if at least two entries stalled and they're more than half of those tried. Other stalled entries are shown by themselves.
- A helper has 30 seconds to start, or the timeout if that's longer. Each one that doesn't start leaves the survey with one fewer, and with none left it reports what it has. But if a replacement fails to start beside the process that it replaces, it's tried again once that has gone, or after a second.
- A helper's report that's malformed or out of turn ends the survey, which reports what it has, with exit code 2.
- Time for which the surveyor is suspended doesn't count toward a timeout, beyond a tenth of it. A stall may be noticed a tenth late.
- In the report, control characters, backslashes and bytes that aren't UTF-8 are written as `\xNN`.
- A `--stall` rule that matched nothing is pointed out on standard error.
