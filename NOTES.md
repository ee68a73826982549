# Notes

## Rules that must always hold
1. A child's writes reach its siblings only after it commits to their parent, and reach outsiders only when the root commits.
2. Aborting a transaction removes all its descendants' work, and nobody else's. Nothing that a failed child or an earlier try wrote is ever read afterwards or saved, so no duty is added twice.
3. A parent can't commit while a required child is open or failed.
4. What commits is what would have happened had the committed transactions run one at a time, in the order that they committed, with the failed ones left out. A parent's own steps keep their places among its children's commits. At each of its steps, even a transaction that fails has only seen what it would have seen running alone, after the work that its ancestors and the store had by then. No child waits for its own ancestor's lock.
5. Nobody is left waiting in a deadlock, and nobody is aborted for one that isn't there. There's a deadlock when the waits can't all end unless some open transaction's work is lost, by an abort or by being discarded. A root that could still commit only fails for one that no commits could have ended, though any deadlock may set it back. Nobody fails for a deadlock while one of its rivals has a retry left. Waiting to start again never makes a deadlock of its own, and a total's wait for a descendant's change neither hides one nor invents one.
6. A root that was reported as committed survives a crash or a power cut. No root is ever saved in part or without a `commit`, and nothing else is saved.
7. No root is saved on the strength of a failed `check`, `add` or `total` whose cause another root has since changed.
8. If a script ends every transaction but optional ones and their descendants, no root is left open at its end.
9. A total changes no value, and counts each key once, however often it waits or its transaction is set back. It never gives its sum while a descendant's earlier change under its prefix is still to be taken.

## Other rules
These are the rules that neither SPEC.md nor README.md gives. In their scripts, `;` stands for a line break.

### Steps
- A name is used once in a script, and no step of a transaction may come after its own `commit` or `abort`. Its children's steps may.
- A parent may work while its children are open. It waits for their locks as a sibling would.
- A parent whose required child has failed stays open and can go on working, but its commit fails.
- The steps of a transaction that has failed or never began are skipped, and printed as such.
- `add` fails its transaction if the value isn't a 64-bit whole number, or the sum wouldn't be.
- Only an optional child of the same parent can be replaced. Several siblings may replace the same one, and a replacement that's optional can be replaced in turn.
- A reader doesn't queue behind a writer who is waiting.
- A commit doesn't wait for an optional child, even one whose `commit` is earlier in the script. So an audit that holds up an optional parcel can cost it its duty, unless the consignment totals that duty first. In `begin a; total a d:; begin s; begin s/p optional; add s/p d:s:p 30; commit s/p; commit s; commit a`, s is saved without s/p.
- The roots that are left open at the end are aborted together, so no waiting step runs because of that.

### Deadlocks
- If no rival has a retry left, a deadlock's victim is the nearest optional transaction at or above a waiter or holder in the cycle, or else its root. It fails, and is only tried again if an ancestor is later set back.
- Of those, work that can't commit anyway loses first, or else optional work, or else a whole root. Within work that can't commit, an optional child goes before a root. Among equals, it's the one whose `begin` is latest in the script.
- Cycles are broken one at a time, so one wait can cost several victims, and an optional child can be lost for nothing. In `begin a; begin b; write a x 1; write b y 1; begin a/o optional; read a/o y; read a y; read b x`, a/o is aborted and then so is b, though losing b alone would have done.
- A failed check's lock goes with the parent that has it, if that parent loses a deadlock. In `begin a; begin b; begin a/o optional; begin a/o/c; check a/o/c x 1; write b y 1; read a/o y; write b x 1; commit a/o; commit b; commit a`, b changes x, and a is saved without a/o. Rule 7 allows that, since a/o was lost to the deadlock and not to the check.

### Retries
- N may have a sign or leading zeros, like an amount. If `--retries` is given twice, only the last is read.
- A rival can be set back even if it has no `commit`, or a required child of it has failed.
- The descendants of one that's set back keep their own counts of setbacks. Their failures no longer count toward who loses a later deadlock.
- A retry can lose a root that would have been saved without one, if its rival is a root that the script never ends. That's a wait for an unended root, and not a deadlock under rule 5. In `begin a; begin b; begin b/o optional; write a x 1; write b/o y 1; read a y; read b/o x; commit b/o; commit b`, b is saved without b/o if there are no retries, and isn't saved with `--retries 1`.

### Totals
- A total covers the keys under its prefix that were stored when the run began, even if they've been deleted since, or that the script has a `write` or an `add` for. It locks those that have no value last, once it has nothing to wait for, so a total that's still waiting holds up no new key.
- A total and a new key wait for each other even where the order would have turned out harmless, as rule 4 needs. In `begin a; begin b; total a n:; total b n:; write a n:1 1; write b n:2 1; commit a; commit b`, both would otherwise find 0 and be saved.
- A total that's waiting for a lock only goes on once that key is free, even if a descendant is set back meanwhile. It starts from the first key again, so it counts a key that's new since, and waits again for one that its own child has written since.
- A total's wait for its descendants' changes is never a link in a cycle, as their own waits already are. It prints no second line if the earliest change comes to be another child's.
- A total waits for an optional descendant's change even if a root that the script never ends is holding that up, and its own root is then lost too. In `begin t; write t d:1 1; begin s; begin s/o optional; read s/o d:1; write s/o e:1 1; commit s/o; total s e:; commit s`, s is still open when the script ends.
- A total that fails has taken all its locks, even those after the value that it failed at, and a child passes them all to its parent.

### The store
- Commits are saved in batches, each before its lines are printed. After a crash, a failed save or lost output, the store has the run's first few root commits: all that were printed, and perhaps more.
- Commands on one store take turns. A `run` waits for any other command, and a `show` waits for a `run`.
- If the store's folder is moved or replaced during a run, the run saves nothing to the folder that took its place, and fails at its next save or soon after.
- `show` sorts keys by their bytes, and fails if there's no store. The first save to a new store prints a notice on standard error.
- A store that has lost or damaged a batch that was printed is refused, even if its log was only cut short, and its files are left as they were. To tell, each save's number is noted in the file `last_save` before its lines are printed. Damage to a batch that was never noted can't be told from a write that was cut short, and that batch is dropped.
- If `last_save` can't be written, the save stands, with a warning on standard error. If it's missing, as in a store from an earlier version, a log that has lost its end is taken as it is. So removing it accepts such a loss.
