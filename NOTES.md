# Notes

## Open questions
- **May many stalled entries keep their siblings from being tried?** SPEC.md says that one never does, and that a branch can be given up. Trying every entry of a dead folder could take days. So the rest of a folder is given up once `--branch-after` different entries (at least 2) have stalled in a row, and each has used all its retries with no answer from any entry of that folder in between. A large value has every entry tried.

## Rules that must always hold
1. No entry is counted twice, however many helpers report it.
2. Nothing is given up before it has had all its allowed retries, and nothing that keeps stalling is retried forever.
3. Whatever the totals leave out is named as unsurveyed. A survey with a gap never says that it's complete.
4. One stalled entry never keeps its listed siblings from being tried.
5. A stall is blamed on the entry or folder that caused it, and not on its neighbors.
6. The surveyor never hangs on the tree: only helpers touch it, and nobody waits for an abandoned helper.
7. A survey writes nothing to the tree.
