# Reviews

## 2027-01-07, at c34b327

I found one bug, of speed. No answer broke a rule of SPEC.md, README.md or NOTES.md, but the first question for the owner is about a total that could mislead the desk. In the scripts below, `;` stands for a line break.

### Bug: a few waiting totals can take minutes

**Input.** There are n stored duties, and n open roots have read `rate`. Root s adds a duty, and waits to change `rate`. The totals of k audits wait for s, and a correction to each duty waits for the first audit. There's no deadlock.

    awk -v n=28000 -v k=20 '
    function audit(j) { print "begin a" j "\ntotal a" j " duty:\ncommit a" j }
    BEGIN {
      print "begin z"; for (i = 0; i < n; i++) print "write z duty:" i " 1"; print "commit z"
      for (i = 0; i < n; i++) print "begin r" i "\nread r" i " rate"
      print "begin s\nadd s duty:z 1\nwrite s rate 2\ncommit s"
      audit(0)
      for (i = 0; i < n; i++) print "begin t" i "\nadd t" i " duty:" i " 1\ncommit t" i
      for (j = 1; j < k; j++) audit(j)
      for (i = 0; i < n; i++) print "commit r" i
    }' > tmp/steps
    tmp/main run tmp/db tmp/steps > tmp/out

**Right answer.** About a second. README.md gives a total about 0.1 µs for each key, and the same locks taken by a `read` of each key cost under a second. It does warn that a search for deadlocks goes through all of a key's readers, but only one step here waits for `rate`.

**What it did.** It took 143 s, with the right sums and saved values. The time grows with k times the square of n.

| n | k | As above | With each total written as its reads |
|-|-|-|-|
| 7,000 | 10 | 2 s | 0.07 s |
| 7,000 | 100 | 31 s | 0.5 s |
| 28,000 | 10 | 66 s | 0.4 s |
| 28,000 | 20 | 143 s | 0.9 s |

### For the owner to decide

README.md or NOTES.md allows each of these, but each could hurt a user. I ran them all.

1. **While an audit is open, a consignment's total leaves out its own required parcels.** In `begin a; total a d:; begin s; begin s/p; add s/p d:s:p 30; commit s/p; total s d:s:; commit s; commit a`, s's total prints `"0"`, and s is then saved with a duty of 30. Without the audit it prints `"30"`. The parcel's new key waits for the audit, and the parent's total runs ahead of it. On a day of 1,000 consignments of 7 parcels, an audit that was open for the first 2,000 of 24,000 lines turned 61 totals to `"0"`, and one that was open all day turned all 1,000. This follows from the first open question in NOTES.md. Should a total wait for a descendant that's waiting to write under its prefix?
2. **An open audit can also cost an optional parcel its duty.** In `begin a; total a d:; begin s; begin s/p optional; add s/p d:s:p 30; commit s/p; commit s; commit a`, s/p is still waiting when s commits, so s is saved without it. With just the ticket's locks it wouldn't have waited. Should a commit wait for an optional child whose `commit` comes before it in the script?
3. **Consignments that each total a shared prefix nearly all lose a deadlock.** On that same day, with 64 open at once, if each totals `duty:` before or after its parcels add their own keys, 1 of the 1,000 is saved. With `--retries 3`, all are. Should README.md warn of that?
4. **Totals pay for keys that have no value yet, in memory as well as time.** 7,059 open parcels that all total `duty:` on an empty store, and then each add a key, take 29 s and 4 GB. 28,000 roots in a row that each write a key, total its prefix and delete it take 59 s, though each total finds one value. README.md gives the time for each key, but not the memory. Do those sizes matter?
5. **A deadlock can lose work that needn't be lost.** The examples in NOTES.md do as it says: an optional child is lost for nothing, or for a cycle that a commit would have ended, and a failed check's lock goes with a parent that loses a deadlock. A retry can also lose a root, which the owner has already accepted.
6. **A run that fails may have saved.** With output sent to a full disk, it exits with 3 after saving an `add`, so running it again adds that duty twice. Should the message say that roots may have been saved?
7. **A store that has lost both `last_save` and its log's end looks sound.** After three saves of `add a n:1 1` and that damage, `show` prints `n:1 2` and exits with 0. Should it warn that the file is missing?

### What I tried

- About 110,000 random scripts with totals, on filled stores, with 0, 1, 2 and 1000 retries. They had 40,000 deadlocks. A checker of my own followed the printed lines, and checked each value, sum, wait and wake-up, that no cycle was missed or invented, that each saved root could have run alone, and what `show` listed. It didn't check who loses a deadlock.
- The edges of 64 bits, signs, zeros and near-numbers, keys that are prefixes of others or aren't ASCII, tabs, CRLF, NUL, a byte-order mark, and a `total` with too few or too many words.
- 40 runs at once on one store, 40 kills at random times, each store file removed, resized and emptied, a folder swapped for a backup during a run, links, a store or script inside a store, and the program piped into itself.
- Over 30 shapes of large script, of up to 280,000 lines, mostly with totals among crowds of waits.
