# Clearance in Parallel Parts

Clearance is a storage engine for nested transactions, with a command that drives it.

It's made for an import desk. The desk clears a *consignment* of goods by checking its *parcels* side by side, and charges a *duty* on each. An inspection may fail and be replaced by another, without sinking the whole consignment. Meanwhile an *audit* may be reading the duties, and it mustn't see work that's half done.

You write the desk's work as a script of transactions. A transaction with no parent is a *root*, and each consignment or audit is one. A parcel is a child of its consignment, and can have children of its own for further checks. A child's work reaches its siblings when it commits to their parent. It only reaches everyone else, and is only saved to disk, when the root commits.

## Running it

Build the program, and run the example:

    stet build -o out/clearance
    out/clearance run data examples/consignment.txt

In that script, the consignment `ship` has the parcels `ship/books` and `ship/toys`, and an audit reads their duty. The run prints each step with its line number, in the order that they happen, and then the outcome of each transaction:

    2: begin ship -> ok
    3: begin ship/books -> ok
    4: begin ship/toys -> ok
    5: begin audit -> ok
    6: add ship/books duty 30 -> "30"
    7: add ship/toys duty 12 -> waits for ship/books
    8: read audit duty -> waits for ship/books
    9: commit ship/books -> passed to ship
    7: add ship/toys duty 12 -> "42"
    12: begin ship/toys/xray optional -> ok
    13: write ship/toys/xray toys passed the X-ray -> ok
    14: check ship/toys/xray xray:toys clear -> failed: a check of xray:toys found no value
    15: commit ship/toys/xray -> skipped
    16: begin ship/toys/search replaces ship/toys/xray -> ok
    17: write ship/toys/search toys searched by hand -> ok
    18: commit ship -> waits for 1 required child
    19: commit ship/toys/search -> passed to ship/toys
    20: commit ship/toys -> passed to ship
    18: commit ship -> saved
    8: read audit duty -> "42"
    21: commit audit -> saved

    Outcome
      ship: committed
        books: committed
        toys: committed
          xray (optional): failed, as a check of xray:toys found no value
          search (replaces xray): committed
      audit: committed

The run made the folder `data` to hold the store. The first save to a new store also prints a notice on standard error, which says that there was no log and that a new empty one was created. That isn't a failure. To see what was saved, run:

    out/clearance show data

It prints:

    duty 42
    toys searched by hand

Those are the two commands:
- `run [--retries N] STORE SCRIPT` runs a script, or standard input for `-`, and makes the folder STORE if it's missing.
- `show STORE` lists the committed keys and values.

The exit code is 0 if the script ran, whatever became of its transactions. It's 1 if the store failed, 2 for a mistake in the script or the command line, and 3 if output was lost. A script is checked whole, so one with a mistake changes nothing. **A run that exits with 3 may have saved roots,** so look at the store before you run it again, or their duties may be added twice.

## Scripts

A script has a step on each line, and a line that starts with `#` is a comment. A name is a path, so `ship/toys` is a child of the root `ship`. A key is one word, and a value is the rest of the line. Lines end in LF or CRLF, and a carriage return between a line's first and last non-blank characters is a mistake, even in a comment.

| Step | What it does |
|-|-|
| `begin NAME [optional] [replaces NAME]` | Opens a transaction. A child is required unless it's marked optional. A replacement waits for the optional sibling that it names, and begins only if that failed. |
| `read NAME KEY` | Prints the value, under a read lock. |
| `check NAME KEY VALUE` | Reads the key, and fails the transaction unless it has that value. |
| `write NAME KEY VALUE` | Sets the value, under a write lock. |
| `delete NAME KEY` | Removes the value, under a write lock. |
| `add NAME KEY AMOUNT` | Adds to a whole number, under a read lock and a write lock. No value counts as 0. |
| `total NAME PREFIX` | Prints the sum of the keys that start with PREFIX, under their read locks. |
| `commit NAME` | Waits for the required children, and fails if one of them did. It discards optional children that are still open. |
| `abort NAME` | Fails the transaction, and removes its work and all its descendants'. |

## Waits and deadlocks

A transaction keeps its locks until it ends, and a child that commits passes them to its parent. Readers can share a key, but a write lock conflicts with any other lock.

A step waits for a lock unless every conflicting holder is its own transaction or an ancestor. That transaction's later steps queue behind it, including the `begin` of a child, but not an `abort`. Of the steps that can run, the earliest in the script goes first, so a run can be repeated exactly.

A deadlock is a cycle of waits, and it can run through a *family*, which is a transaction and its descendants. If a parcel of `east` waits for a lock that `west` holds, and a parcel of `west` for one that `east` holds, neither root can finish. The engine prints the cycle as it forms. Unless you've asked for retries, someone then fails, and the engine prefers to give up an optional child rather than a root.

## Retries

With `--retries N`, a deadlock's loser is tried again. N is from 0 to 1000, and is 0 if it's left out. **A small N can save fewer roots than none, so a large one is safer.** On one day of 14,000 roots, 6,862 were saved with no retries, 5,446 with one, and all with ten.

A cycle's *rivals* are the roots that it runs through, or if it lies within one root, the siblings whose families it runs through. One of them is *set back* to take its steps again, and nobody fails. It's the one that begins latest in the script, among those that have been set back fewer than N times in this run. If there's none, someone fails as above. Nothing but a deadlock brings a retry. Here two parcels have both read `duty`, and both want to add to it:

    7: add s/p duty 30 -> waits for s/q
    8: add s/q duty 12 -> waits for s/p
    deadlock: s/q wants duty from s/p; s/p wants duty from s/q
    s/q is set back
    7: add s/p duty 30 -> "30"
    10: commit s -> waits for 2 required children
    11: commit s/p -> passed to s
    s/q starts again
    6: read s/q duty -> "30"
    8: add s/q duty 12 -> "42"
    9: commit s/q -> passed to s
    10: commit s -> saved

One that's set back loses all its own and its descendants' work and locks, and its descendants are as if they had never begun. It starts again once the cycle's other rivals have committed or failed, and takes its turn for that on the line of its own `commit`. Its steps and its descendants' then run afresh. The outcome tree gives the fate of each transaction's last try, with a note such as `set back 2 times`.

## Totals

Parcels that add to one key queue behind each other. If each has a key of its own, they needn't, and `total` adds them up:

    4: add s/p duty:s:p 30 -> "30"
    5: add s/q duty:s:q 12 -> "12"
    6: total s duty:s: -> waits for s/p
    7: commit s/p -> passed to s
    6: total s duty:s: -> waits for s/q
    8: commit s/q -> passed to s
    6: total s duty:s: -> "42"

PREFIX is one word. A total counts the keys that start with it and have a value, as its transaction sees them. That includes a key equal to PREFIX, and stored keys that the script never names. With none, the sum is 0.

First it waits for its own parcels. That is, it waits while a descendant of its transaction has a `write`, `add` or `delete` under PREFIX that's earlier in the script and has yet to be taken or skipped. A `read`, a `check` and a `commit` don't wait this way. Here an audit is holding up a parcel's duty:

    5: add s/p d:s:p 30 -> waits for audit
    7: total s d:s: -> waits for s/p
    9: commit audit -> saved
    5: add s/p d:s:p 30 -> "30"
    6: commit s/p -> passed to s
    7: total s d:s: -> "30"

Then it takes the keys' read locks in the order of their bytes. Where a `read` would wait, it waits, keeping the locks that it has, and prints a line for each wait. It then adds the values in that order. Like an `add`, it fails its transaction at the first value that isn't a 64-bit whole number, or as soon as the running sum isn't one.

A total also waits for a new key that isn't yet committed. Once it has added, it holds the read lock of every key under its prefix that the script has a `write` or an `add` for, even one with no value. So a parcel that brings a new key waits for an open audit that has totaled its prefix, and the audit's sum is still true when it commits. NOTES.md has the details.

There are two things to beware of:
- **Consignments that all total a shared prefix and add to it nearly all lose a deadlock without retries.** Have each total a prefix of its own, or use `--retries`.
- **A stream of new keys can hold an audit off for most of a day, and its locks cost memory.** It has one for each key under its prefix, and 400 audits among 20,000 roots took 3.2 GB.

## Rarer cases

**A child that fails at its own step.** When a child fails at its own `check`, `add`, `total` or `commit`, its read locks pass to its parent, so that what it found stays true while the parent acts on it. They include the locks of the step that failed, and those that it had from its own children. Its writes and write locks go, as does all that its open descendants hold. A child that's aborted by the script, loses a deadlock or is discarded passes on nothing.

**Transactions that the script never ends.** When no step can run, the engine looks for open transactions that have no `commit` or `abort` in the script, and whose root has a `commit`. The nearest optional transaction at or above such a one can never commit. Of those, the one that begins earliest in the script fails, and passes on no lock. The run then goes on, so waiters wake and a replacement begins. Once there's none left, whatever is still open is aborted.

**A cycle that would have ended anyway.** The engine doesn't look ahead in the script, so a cycle is a deadlock even if a later `abort`, or a commit that discards an optional child, would have ended it.

**Between a setback and starting again.** The transaction is still open, so its parent's commit waits for it if it's required, and discards it if it's optional. Of its own steps, only an `abort` runs. If it fails before it starts again, its family's steps are skipped, even those that had run. It never starts again if it has no `commit`, or if a rival is a root that the script never ends.

**The changes that a total waits for.** They include those of optional descendants and of descendants that haven't begun, and steps that are to be taken again after a setback. The total prints one line as that wait starts, which names its own child whose family has the earliest such step. While it waits, it keeps its locks and takes no more. It looks again whenever it goes on after waiting for a lock.

NOTES.md has the remaining rules, such as just who loses a deadlock and what happens to a damaged store.

## What's proved and what's tested

What a read, a write, a commit and an abort do to values and locks is proved, and so is the rule that only a root's commit changes the committed values. The order of the steps, the search for deadlocks and survival of a crash are only tested. `stet prove --thorough` checks the proofs, and `stet test --thorough --scripts` runs the tests.

Below, a *version* is the value that one transaction has written for a key, and the *model* is a slow, plain copy of the rules that the tests compare the engine with.

**These are proved,** for every call that returns:
- No committed parent has a required child that's open or failed.
- A read only returns a version that's committed, its own or an ancestor's, and takes the read lock. A write only happens when every other holder of the key is an ancestor, and becomes the key's newest version. It changes nobody else's version or read lock.
- A commit gives the parent all of the transaction's versions and read locks, and none of an open child's. The parent's own version of a key only goes if the child's takes its place, and everyone else's are left as they were.
- A plain abort removes every version and read lock of the transaction and its descendants, and leaves all others as they were.
- The abort that follows a child's failed step gives the parent that child's read locks. It removes every version and every other lock of the child and its descendants, and leaves all others as they were.
- If one of a cycle's rivals has a retry left, breaking that deadlock sets such a rival back, and fails nobody. That removes every version and read lock of the rival and its descendants, and leaves all others as they were. Finding the rivals and counting their setbacks is only tested.
- Taking a total's locks and adding it up change nobody's value of any key.
- A total's answer is the exact sum of the keys that it found, and it has their read locks. Adding them fails just when a value or a running sum isn't a 64-bit whole number. Finding all the keys under its prefix, each once and in order, is only tested.
- A transaction that has committed or failed holds no lock.
- Committed values only change when a root commits, and then by just that root's writes.
- A run is saved and printed in batches of lines. A root's writes go in the batch that reports its commit, and a batch's writes account for every change that its steps made to the committed values.
- A batch that has writes is only printed after just those writes have been added to the store's log, as one record. That every batch is saved and printed, and that a failed save stops the run, is only tested.

The proofs end where a record is handed to the log. The code around them is only tested:
- Building the tree and numbering the keys from the script's names, and starting a run from the stored values.
- That each step does what it says, for the right transaction, key and value, and prints the engine's answer in the right words, including "saved".
- That an `abort`, a failed step or a lost deadlock really brings an abort, and of the right kind.

**These are only tested too:**
- Scheduling, waking, sums, replacements, and that no child waits for an ancestor's lock. Random scripts on random stores are compared step by step with a plain model. Others are run one after another through the command, on one store.
- Which keys a total counts and locks, when it waits, and which key it blames. Random scripts with totals are compared with the model, whose replay of rule 4 in NOTES.md includes the keys that a total found no value for. Apart from the model, random consignments move duties to old and new keys, with and without retries, and each total has to find just what's there.
- That a total waits for its descendants' earlier changes and for no others, and that the wait hides no deadlock and invents none. Random scripts are compared with the model. Apart from the model, in random consignments among audits, waits and setbacks, each total has to be the sum of the duties that its family's lines add.
- The one-at-a-time order of rule 4 in NOTES.md. After each step of a random script, all that its transaction has seen is replayed in that order. So is what a child had read when it failed at a step, which has to be true still when its root is saved (rule 7).
- That the right optional transaction is given up when no step can run, and that no root is left open if only optional work is never ended.
- That every deadlock is found, none is invented, and the right transaction loses. The model checks each cycle and works out its victim, but accepts any cycle where there are several. It also checks that a root which could still commit only loses one that no commits could have ended, and that a script which ends all that it begins leaves nobody waiting.
- That the right rival is set back, when it starts again, which steps are then taken or skipped, and that waiting to start again makes no deadlock. Random scripts are compared with the model, with and without retries. Apart from the model, random sound consignments have to add each duty just once if they're saved, and all be saved with 1000 retries.
- Replaying the log, checkpoints, that a root reported as saved survives, and that none is saved in part. A simulation tries kills, power cuts and disk failures, during saves, checkpoints and recovery, two commands at once, and a folder that's swapped for a backup during a run. Its checkpoints are made small.
- That a damaged store is refused, and left as it was. Each file of a small store is removed, and cut and changed at every byte that's in use. NOTES.md has the exceptions.

**These are checked on every call,** so that the run stops if one is broken:
- A total only locks and adds values that are committed, its own or an ancestor's.
- Only an open transaction takes a step, and it only passes locks to an open parent.
- A committing transaction's open children lie within it, and descendants give up their versions before their ancestors do.

## Size

The data and the script are held in memory. On a four-core machine, a day of 200,000 roots, or 1.2 million steps, takes about a second and 400 MB. A very large root takes about eight times the size of its values in memory.

A retry costs about as much as the steps that it takes again, and prints them again. A total takes about 0.1 µs for each key under its prefix that's stored or that the script writes. Sums aren't kept between totals, so 10,000 totals of the same 10,000 keys take about 4 s.

The search for deadlocks can grow with the square of the script, counting the steps that are taken again and each of a total's waits and locks. These shapes are known to be slow:
- **Many roots each read one of a few keys, and add to another.** With three keys and `--retries 3`, 14,000 roots take 2 s, and 56,000 take 17 s.
- **Crowds wait in tiers,** each to add to a key that the tier before has read. Three tiers of 4,000 roots take half a second, and tiers of 28,000 take 27 s.
- **Open parcels all read one key, and then all write it.** 20,000 take 3 s, and 50,000 take 22 s. A failed child's `check` counts as a read by its parent. An `add` with no earlier `read` avoids both the time and the deadlocks.
- **A long chain of waits grows, and each member already has a waiter as it joins.** A chain of 10,000 takes 4 s.
