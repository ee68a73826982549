# Reviews

## 2027-01-07, at c34b327

I found one bug, of speed. No answer broke a rule of SPEC.md, README.md or NOTES.md, but the first question for the owner is about a total that could mislead the desk. In the scripts below, `;` stands for a line break.

### Bug: a few waiting totals can take minutes

**Input.** There are n stored duties, and n open roots have read `rate`. Root s adds a duty, and waits to change `rate`. The totals of k audits wait for s, and a correction to each duty waits for the first audit. There's no deadlock.

    awk -v n=28000 -v k=20 '
    function audit(j) { print "begin a" j "\ntotal a" j " duty:\ncommit a" j }
    BEGIN {
      print "begin z"; for (i = 0; i < n; i++) print "write z duty:" i " 1"; print "commit z"
      for (i = 0; i < n; i++) print "begin r" i "\nread r" i " rate"
      print "begin s\nadd s duty:z 1\nwrite s rate 2\ncommit s"
      audit(0)
      for (i = 0; i < n; i++) print "begin t" i "\nadd t" i " duty:" i " 1\ncommit t" i
      for (j = 1; j < k; j++) audit(j)
      for (i = 0; i < n; i++) print "commit r" i
    }' > tmp/steps
    tmp/main run tmp/db tmp/steps > tmp/out

**Right answer.** About a second. README.md gives a total about 0.1 µs for each key, and the same locks taken by a `read` of each key cost under a second. It does warn that a search for deadlocks goes through all of a key's readers, but only one step here waits for `rate`.

**What it did.** It took 143 s, with the right sums and saved values. The time grows with k times the square of n.

| n | k | As above | With each total written as its reads |
|-|-|-|-|
| 7,000 | 10 | 2 s | 0.07 s |
| 7,000 | 100 | 31 s | 0.5 s |
| 28,000 | 10 | 66 s | 0.4 s |
| 28,000 | 20 | 143 s | 0.9 s |

### For the owner to decide

README.md or NOTES.md allows each of these, but each could hurt a user. I ran them all.

1. **While an audit is open, a consignment's total leaves out its own required parcels.** In `begin a; total a d:; begin s; begin s/p; add s/p d:s:p 30; commit s/p; total s d:s:; commit s; commit a`, s's total prints `"0"`, and s is then saved with a duty of 30. Without the audit it prints `"30"`. The parcel's new key waits for the audit, and the parent's total runs ahead of it. On a day of 1,000 consignments of 7 parcels, an audit that was open for the first 2,000 of 24,000 lines turned 61 totals to `"0"`, and one that was open all day turned all 1,000. This follows from the first open question in NOTES.md. Should a total wait for a descendant that's waiting to write under its prefix?
2. **An open audit can also cost an optional parcel its duty.** In `begin a; total a d:; begin s; begin s/p optional; add s/p d:s:p 30; commit s/p; commit s; commit a`, s/p is still waiting when s commits, so s is saved without it. With just the ticket's locks it wouldn't have waited. Should a commit wait for an optional child whose `commit` comes before it in the script?
3. **Consignments that each total a shared prefix nearly all lose a deadlock.** On that same day, with 64 open at once, if each totals `duty:` before or after its parcels add their own keys, 1 of the 1,000 is saved. With `--retries 3`, all are. Should README.md warn of that?
4. **Totals pay for keys that have no value yet, in memory as well as time.** 7,059 open parcels that all total `duty:` on an empty store, and then each add a key, take 29 s and 4 GB. 28,000 roots in a row that each write a key, total its prefix and delete it take 59 s, though each total finds one value. README.md gives the time for each key, but not the memory. Do those sizes matter?
5. **A deadlock can lose work that needn't be lost.** The examples in NOTES.md do as it says: an optional child is lost for nothing, or for a cycle that a commit would have ended, and a failed check's lock goes with a parent that loses a deadlock. A retry can also lose a root, which the owner has already accepted.
6. **A run that fails may have saved.** With output sent to a full disk, it exits with 3 after saving an `add`, so running it again adds that duty twice. Should the message say that roots may have been saved?
7. **A store that has lost both `last_save` and its log's end looks sound.** After three saves of `add a n:1 1` and that damage, `show` prints `n:1 2` and exits with 0. Should it warn that the file is missing?

### What I tried

- About 110,000 random scripts with totals, on filled stores, with 0, 1, 2 and 1000 retries. They had 40,000 deadlocks. A checker of my own followed the printed lines, and checked each value, sum, wait and wake-up, that no cycle was missed or invented, that each saved root could have run alone, and what `show` listed. It didn't check who loses a deadlock.
- The edges of 64 bits, signs, zeros and near-numbers, keys that are prefixes of others or aren't ASCII, tabs, CRLF, NUL, a byte-order mark, and a `total` with too few or too many words.
- 40 runs at once on one store, 40 kills at random times, each store file removed, resized and emptied, a folder swapped for a backup during a run, links, a store or script inside a store, and the program piped into itself.
- Over 30 shapes of large script, of up to 280,000 lines, mostly with totals among crowds of waits.

## 2027-01-07, a second review, at 7be6354

I looked where the first review didn't: who loses a deadlock, large scripts with no totals, and checkpoints at their real size. I found two bugs of speed and a small one in `show`, but no wrong answer and no lost data. The first review's bug is still open, and neither of these slow scripts has a `total`.

### Bug 1: an ordinary day can take minutes with `--retries`

**Input.** There are n roots, and the script has at most 64 open at once. Each reads one of three keys, adds 1 to another, and commits.

    awk -v n=14000 'function draw(m) { x = (x * 16807) % 2147483647; return x % m }
    BEGIN {
      x = 1
      while (ended < n) {
        d = draw(64); s = name[d]; at = step[d]++
        if (at == 0 && begun == n) step[d] = 0
        else if (at == 0) print "begin", name[d] = "s" begun++
        else if (at == 1) print "read", s, "k" (key[d] = draw(3))
        else if (at == 2) print "add", s, "k" (key[d] + 1 + draw(2)) % 3, 1
        else { print "commit", s; step[d] = 0; ended++ }
      }
    }' > tmp/day
    tmp/main run --retries 3 tmp/day.db tmp/day > tmp/out

**Right answer.** A few seconds. README.md says that a retry costs about as much as the steps that it takes again. With 3 retries these 56,000 steps print two and a half times as many lines as with none, and with none they take 2 s. It does warn of a search that grows with the square of the script, but its example of 20,000 readers takes 3 s.

**What it did.** It took 222 s, which is 15 times as long as for half as many roots. In each run, the stored values added up to the number of roots that were reported as saved.

| n | No retries | 1 | 3 | 1000 |
|-|-|-|-|-|
| 7,000 | 0.3 s | 6 s | 15 s | 4 s |
| 14,000 | 2 s | 19 s | 222 s | 15 s |
| 28,000 | 3 s | 42 s | stopped at 480 s, with 154 roots saved | 470 s |

### Bug 2: with no deadlock, retry or total, the time can grow with the cube of the script

**Input.** n open roots have read `rate`. Another n read `duty` and wait to add to `rate`. Another n read `ledger` and wait to add to `duty`. One root, z, waits to write `ledger`. This may have the same cause as bug 1.

    awk -v n=4000 'BEGIN {
      for (i = 0; i < n; i++) print "begin a" i "\nread a" i " rate"
      for (i = 0; i < n; i++) print "begin b" i "\nread b" i " duty\nadd b" i " rate 1\ncommit b" i
      for (i = 0; i < n; i++) print "begin c" i "\nread c" i " ledger"
      print "begin z\nwrite z ledger closed\ncommit z"
      for (i = 0; i < n; i++) print "add c" i " duty 1\ncommit c" i
      for (i = 0; i < n; i++) print "commit a" i
    }' > tmp/tiers
    tmp/main run tmp/tiers.db tmp/tiers > tmp/out

**Right answer.** Seconds at most. The worst that README.md allows is the square of the script, and without z's three lines this takes 0.1 s.

**What it did.** It took 5 s for n = 1,000, 34 s for 2,000 and 305 s for 4,000, and saved every root with the right values. The program from before totals, b735c42, is as slow for 2,000. The script needn't be arranged: 14,000 roots that each read one of `k0` to `k3` and add to the next key, with all their steps interleaved at random, took 285 s with no deadlock.

### Bug 3, a small one: `show` refuses a store whose path ends in `/.`

**Input.** `run db/. SCRIPT` on a store that exists, and then `show db/.`.

**Right answer.** The store's keys and values. The `run` saves there, and `show db`, `show db/./` and `show .` from inside it all list them.

**What it did.** It exited with 1, which means that the store failed, and printed `clearance: can't read the store: "(an invalid path, such as one with a name that's empty, . or .., or contains a slash)": the path or the operation is invalid`.

### For the owner to decide

The written rules allow both of these. I saw them on the day in bug 1.

1. **A few retries can save fewer roots than none.** Of 14,000 roots, 6,862 are saved with no retries, 5,446 with one, 10,043 with three, and all with ten. Here every root has a `commit`, so this isn't the case of an unended rival that the owner has accepted. Should README.md advise a large N?
2. **A stream of readers can hold writers back for much of the day,** as a reader doesn't queue behind a waiting writer. With 7,000 roots and only 64 open at once in the script, 902 were waiting at the same time with no retries, and 2,968 with three. Should a new reader queue behind a writer?

### What I tried

- 26,000 random scripts of 30 to about 750 lines, up to seven levels deep, with replacements, aborts, unended transactions, totals and 0 to 1000 retries. They had 64,000 deadlocks. A model of my own, written to README.md and NOTES.md, predicted every line: the order of the steps, who loses or is set back, when it starts again, which optional work is given up, and the outcome tree. Where several holders or cycles would do, it checked the one that was printed. Nothing differed. It also agreed on small copies of the two slow scripts.
- The 13,000 of those that had no total, through b735c42 as well. The output was the same, and 100,000 roots in a row take the same time.
- 145 runs that were killed, 62 of them during a checkpoint of the real size. The 216 ways to mix a store's three files from six backups, each of which was refused or had every noted save. A store of 4.5 GB, in values of 4.5 MB, through its checkpoints.
- Limits on file size and open files, closed standard streams, a store's folder that already has files named like its own, and over 30 ways to spell a store's path.
- About 100 shapes of random day, varying the roots open at once, the parcels, the keys and the retries.
