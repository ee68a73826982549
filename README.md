# Clearance in Parallel Parts

A storage engine for nested transactions. A script opens trees of transactions and interleaves their steps. Children inherit their ancestors' locks, and pass their versions and locks to their parent when they commit. The engine breaks deadlocks, can try their losers again, prints the outcome tree, and saves only what roots commit.

## Running it

    stet build -o out/clearance
    out/clearance run data examples/consignment.txt
    out/clearance show data

`run [--retries N] STORE SCRIPT` runs a script, or standard input for `-`, and makes the folder STORE if it's missing. `show STORE` lists the committed keys and values. The run above prints each step with its line number, in the order that they happen:

    2: begin ship -> ok
    3: begin ship/books -> ok
    4: begin ship/toys -> ok
    5: begin audit -> ok
    6: add ship/books duty 30 -> "30"
    7: add ship/toys duty 12 -> waits for ship/books
    8: read audit duty -> waits for ship/books
    9: commit ship/books -> passed to ship
    7: add ship/toys duty 12 -> "42"
    12: begin ship/toys/xray optional -> ok
    13: write ship/toys/xray toys passed the X-ray -> ok
    14: check ship/toys/xray xray:toys clear -> failed: a check of xray:toys found no value
    15: commit ship/toys/xray -> skipped
    16: begin ship/toys/search replaces ship/toys/xray -> ok
    17: write ship/toys/search toys searched by hand -> ok
    18: commit ship -> waits for 1 required child
    19: commit ship/toys/search -> passed to ship/toys
    20: commit ship/toys -> passed to ship
    18: commit ship -> saved
    8: read audit duty -> "42"
    21: commit audit -> saved

    Outcome
      ship: committed
        books: committed
        toys: committed
          xray (optional): failed, as a check of xray:toys found no value
          search (replaces xray): committed
      audit: committed

The exit code is 0 if the script ran, whatever became of its transactions. It's 1 if the store failed, 2 for a mistake in the script or the command line, and 3 if output was lost. A script is checked whole, so one with a mistake changes nothing. **A run that exits with 3 may have saved roots,** so look at the store before you run it again, or their duties may be added twice.

## Scripts

A script has a step on each line, and a line that starts with `#` is a comment. A name is a path, so `ship/toys` is a child of the root `ship`. A key is one word, and a value is the rest of the line. Lines end in LF or CRLF, and a carriage return between a line's first and last non-blank characters is a mistake, even in a comment.

| Step | What it does |
|-|-|
| `begin NAME [optional] [replaces NAME]` | Opens a transaction. A child is required unless it's marked optional. A replacement waits for the optional sibling that it names, and begins only if that failed. |
| `read NAME KEY` | Prints the value, under a read lock. |
| `check NAME KEY VALUE` | Reads the key, and fails the transaction unless it has that value. |
| `write NAME KEY VALUE` | Sets the value, under a write lock. |
| `delete NAME KEY` | Removes the value, under a write lock. |
| `add NAME KEY AMOUNT` | Adds to a whole number, under a read lock and a write lock. No value counts as 0. |
| `total NAME PREFIX` | Prints the sum of the keys that start with PREFIX, under their read locks. |
| `commit NAME` | Waits for the required children, and fails if one of them did. It discards optional children that are still open. |
| `abort NAME` | Fails the transaction, and removes its work and all its descendants'. |

A step waits for a lock unless every conflicting holder is its own transaction or an ancestor. That transaction's later steps queue behind it, including the `begin` of a child, but not an `abort`. Of the steps that can run, the earliest in the script goes first, so a run can be repeated exactly.

When no step can run, the engine looks for open transactions that have no `commit` or `abort` in the script, and whose root has a `commit`. The nearest optional transaction at or above such a one can never commit. Of those, the one that begins earliest in the script fails, and passes on no lock. The run then goes on, so waiters wake and a replacement begins. Once there's none left, whatever is still open is aborted.

When a child fails at its own `check`, `add`, `total` or `commit`, its read locks pass to its parent, so that what it found stays true while the parent acts on it. They include the locks of the step that failed, and those that it had from its own children. Its writes and write locks go, as does all that its open descendants hold. A child that's aborted by the script, loses a deadlock or is discarded passes on nothing.

A deadlock needn't be between two waiters. If a parcel of `east` waits for a lock that `west` holds, and a parcel of `west` for one that `east` holds, neither root can finish. The engine prints the cycle as it forms. With no retry left, it gives up an optional child rather than a root where the cycle has one. It doesn't look ahead in the script, so a cycle counts even if a later `abort`, or a commit that discards an optional child, would have ended it.

## Totals

Parcels that add to one key queue behind each other. If each has a key of its own, they needn't, and `total` adds them up:

    4: add s/p duty:s:p 30 -> "30"
    5: add s/q duty:s:q 12 -> "12"
    6: total s duty:s: -> waits for s/p
    7: commit s/p -> passed to s
    6: total s duty:s: -> waits for s/q
    8: commit s/q -> passed to s
    6: total s duty:s: -> "42"

PREFIX is one word. A total counts the keys that start with it and have a value, as its transaction sees them. That includes a key equal to PREFIX, and stored keys that the script never names. With none, the sum is 0.

First it waits for its own parcels: that is, while a descendant of its transaction has a `write`, `add` or `delete` under PREFIX that's earlier in the script and has yet to be taken or skipped. That includes optional descendants, those that haven't begun, and steps that are to be taken again after a setback. It prints one line as that wait starts, which names its own child whose family has the earliest such step. It looks again whenever it goes on after waiting for a lock, and while it waits it keeps its locks and takes no more. A `read`, a `check` and a `commit` don't wait this way.

    5: add s/p d:s:p 30 -> waits for audit
    7: total s d:s: -> waits for s/p
    9: commit audit -> saved
    5: add s/p d:s:p 30 -> "30"
    6: commit s/p -> passed to s
    7: total s d:s: -> "30"

Then it takes the keys' read locks in the order of their bytes. Where a `read` would wait, it waits, keeping the locks that it has, and prints a line for each wait. It then adds the values in that order. Like an `add`, it fails its transaction at the first value that isn't a 64-bit whole number, or as soon as the running sum isn't one.

A total also waits for a new key that isn't yet committed. Once it has added, it holds the read lock of every key under its prefix that the script has a `write` or an `add` for, even one with no value. So a parcel that brings a new key waits for an open audit that has totaled its prefix, and the audit's sum is still true when it commits. NOTES.md has the details.

Two things to beware of:
- **Consignments that all total a shared prefix and add to it nearly all lose a deadlock without retries.** Have each total a prefix of its own, or use `--retries`.
- **A stream of new keys can hold an audit off for most of a day, and its locks cost memory.** It has one for each key under its prefix, and 400 audits among 20,000 roots took 3.2 GB.

## Retries

With `--retries N`, a deadlock's loser is tried again. N is from 0 to 1000, and is 0 if it's left out. **A small N can save fewer roots than none, so a large one is safer.** On one day of 14,000 roots, 6,862 were saved with no retries, 5,446 with one, and all with ten.

A cycle's *rivals* are the roots that it runs through, or if it lies within one root, the siblings whose families it runs through. Of those that have been set back fewer than N times, the one that begins latest in the script is set back, and nobody fails. If there's none, someone fails as above. Nothing but a deadlock brings a retry.

    7: add s/p duty 30 -> waits for s/q
    8: add s/q duty 12 -> waits for s/p
    deadlock: s/q wants duty from s/p; s/p wants duty from s/q
    s/q is set back
    7: add s/p duty 30 -> "30"
    10: commit s -> waits for 2 required children
    11: commit s/p -> passed to s
    s/q starts again
    6: read s/q duty -> "30"
    8: add s/q duty 12 -> "42"
    9: commit s/q -> passed to s
    10: commit s -> saved

One that's set back loses all its own and its descendants' work and locks, and its descendants are as if they had never begun. It's still open, so its parent's commit waits for it if it's required, and discards it if it's optional. Its own `abort` still runs. If it fails before it starts again, its family's steps are skipped, even those that had run.

It starts again once the cycle's other rivals have committed or failed, and takes its turn for that on the line of its own `commit`. So it never does if it has no `commit`, or if a rival is a root that the script never ends. Its steps and its descendants' then run afresh. The outcome tree gives the fate of each transaction's last try, with a note such as `set back 2 times`.

## How sure it is

**Proved,** for every call that returns:
- No committed parent has a required child that's open or failed.
- A read only returns a version that's committed, its own or an ancestor's, and takes the read lock. A write only happens when every other holder of the key is an ancestor, and becomes the key's newest version. It changes nobody else's version or read lock.
- A commit gives the parent all of the transaction's versions and read locks, and none of an open child's. The parent's own version of a key only goes if the child's takes its place, and everyone else's are left as they were.
- A plain abort removes every version and read lock of the transaction and its descendants, and leaves all others as they were.
- The abort that follows a child's failed step gives the parent that child's read locks. It removes every version and every other lock of the child and its descendants, and leaves all others as they were.
- If one of a cycle's rivals has a retry left, breaking that deadlock sets such a rival back, and fails nobody. That removes every version and read lock of the rival and its descendants, and leaves all others as they were. Finding the rivals and counting their setbacks is only tested.
- Taking a total's locks and adding it up change nobody's value of any key.
- A total's answer is the exact sum of the keys that it found, and it has their read locks. Adding them fails just when a value or a running sum isn't a 64-bit whole number. Finding all the keys under its prefix, each once and in order, is only tested.
- A transaction that has committed or failed holds no lock.
- Committed values only change when a root commits, and then by just that root's writes.
- A run is saved and printed in batches of lines. A root's writes go in the batch that reports its commit, and a batch's writes account for every change that its steps made to the committed values.
- A batch that has writes is only printed after just those writes have been added to the store's log, as one record. That every batch is saved and printed, and that a failed save stops the run, is only tested.

The proofs end where a record is handed to the log. The code around them is only tested:
- Building the tree and numbering the keys from the script's names, and starting a run from the stored values.
- That each step does what it says, for the right transaction, key and value, and prints the engine's answer in the right words, including "saved".
- That an `abort`, a failed step or a lost deadlock really brings an abort, and of the right kind.

**Only tested:**
- Scheduling, waking, sums, replacements, and that no child waits for an ancestor's lock. Random scripts on random stores are compared step by step with a plain model. Others are run one after another through the command, on one store.
- Which keys a total counts and locks, when it waits, and which key it blames. Random scripts with totals are compared with the model, whose replay of rule 4 includes the keys that a total found no value for. Apart from the model, random consignments move duties to old and new keys, with and without retries, and each total has to find just what's there.
- That a total waits for its descendants' earlier changes and for no others, and that the wait hides no deadlock and invents none. Random scripts are compared with the model. Apart from the model, in random consignments among audits, waits and setbacks, each total has to be the sum of the duties that its family's lines add.
- The one-at-a-time order of rule 4 in NOTES.md. After each step of a random script, all that its transaction has seen is replayed in that order. So is what a child had read when it failed at a step, which has to be true still when its root is saved (rule 7).
- That the right optional transaction is given up when no step can run, and that no root is left open if only optional work is never ended.
- That every deadlock is found, none is invented, and the right transaction loses. The model checks each cycle and works out its victim, but accepts any cycle where there are several. It also checks that a root which could still commit only loses one that no commits could have ended, and that a script which ends all that it begins leaves nobody waiting.
- That the right rival is set back, when it starts again, which steps are then taken or skipped, and that waiting to start again makes no deadlock. Random scripts are compared with the model, with and without retries. Apart from the model, random sound consignments have to add each duty just once if they're saved, and all be saved with 1000 retries.
- Replaying the log, checkpoints, that a root reported as saved survives, and that none is saved in part. A simulation tries kills, power cuts and disk failures, during saves, checkpoints and recovery, two commands at once, and a folder that's swapped for a backup during a run. Its checkpoints are made small.
- That a damaged store is refused, and left as it was. Each file of a small store is removed, and cut and changed at every byte that's in use. NOTES.md has the exceptions.

**Checked on every call,** so that the run stops if one is broken:
- A total adds only values that are committed, its own or an ancestor's.
- Only an open transaction takes a step, and it only passes locks to an open parent.
- A committing transaction's open children lie within it, and descendants give up their versions before their ancestors do.

## Size

The data and the script are held in memory. On a four-core machine, 200,000 roots (1.2 million steps) take about a second, and so do 200,000 transactions who wait for one key, or in one chain, or as the parcels of a few consignments. Each batch, of about 256 KB of output, costs three syncs: one for the log, and two to note its number.

A retry costs about as much as the steps that it takes again, and prints them again. 100,000 roots that are each set back once, and their 100,000 rivals, take under a second. A root with 10,000 parcels that's set back 1000 times takes 5 s, and prints 1 GB.

A total takes about 0.1 µs for each key under its prefix that's stored or that the script writes, whether or not it has a value just then. One that waits for 200,000 parcels in turn takes under a second. One that waits for 200,000 of its own parcels, which an audit is holding up, takes under 2 s. Sums aren't kept between totals, so 10,000 totals of the same 10,000 keys take about 6 s.

A very large root takes about eight times the size of its values in memory: 8 GB for 1 GB of values, and 18 GB for 2.3 GB. One with 3 million short writes takes 4 s and 1.7 GB.

The search for deadlocks can still grow with the square of the script, counting the steps that are taken again and each of a total's waits and locks. One search takes a time in step with the waits and locks that it reaches, and a total's locks share one. So a day of 14,000 roots that each read one of three keys and add to another takes 2 s with `--retries 3`, as thousands come to wait at once, and one of 56,000 takes 17 s. Three tiers of 4,000 roots, each waiting to add to a key that the tier before has read, take half a second, and tiers of 28,000 take 27 s.

A search goes through all of a key's readers, so 20,000 open parcels that all read one key and then all write it take 3 s, and 50,000 take 22 s. A failed child's `check` counts as a read by its parent. An `add` with no earlier `read` avoids both that and their deadlocks. A transaction that has been waited for also searches the whole chain of waits ahead of it, so a chain of 10,000 takes 4 s if each already has a waiter when it joins.
