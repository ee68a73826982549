# Clearance in Parallel Parts

A storage engine for nested transactions. A script opens trees of transactions and interleaves their steps. Children inherit their ancestors' locks, and pass their versions and locks to their parent when they commit. The engine breaks deadlocks, prints the outcome tree, and saves only what roots commit.

## Running it

    stet build -o out/clearance
    out/clearance run data examples/consignment.txt
    out/clearance show data

`run STORE SCRIPT` runs a script, or standard input for `-`, and makes the folder STORE if it's missing. `show STORE` lists the committed keys and values. The run above prints each step with its line number, in the order that they happen:

    2: begin ship -> ok
    3: begin ship/books -> ok
    4: begin ship/toys -> ok
    5: begin audit -> ok
    6: add ship/books duty 30 -> "30"
    7: add ship/toys duty 12 -> waits for ship/books
    8: read audit duty -> waits for ship/books
    9: commit ship/books -> passed to ship
    7: add ship/toys duty 12 -> "42"
    12: begin ship/toys/xray optional -> ok
    13: write ship/toys/xray toys passed the X-ray -> ok
    14: check ship/toys/xray xray:toys clear -> failed: a check of xray:toys found no value
    15: commit ship/toys/xray -> skipped
    16: begin ship/toys/search replaces ship/toys/xray -> ok
    17: write ship/toys/search toys searched by hand -> ok
    18: commit ship -> waits for 1 required child
    19: commit ship/toys/search -> passed to ship/toys
    20: commit ship/toys -> passed to ship
    18: commit ship -> saved
    8: read audit duty -> "42"
    21: commit audit -> saved

    Outcome
      ship: committed
        books: committed
        toys: committed
          xray (optional): failed, as a check of xray:toys found no value
          search (replaces xray): committed
      audit: committed

The exit code is 0 if the script ran, whatever became of its transactions. It's 1 if the store failed, 2 for a mistake in the script or the command line, and 3 if output was lost. A script is checked whole, so one with a mistake changes nothing.

## Scripts

A script has a step on each line, and a line that starts with `#` is a comment. A name is a path, so `ship/toys` is a child of the root `ship`. A key is one word, and a value is the rest of the line.

| Step | What it does |
|-|-|
| `begin NAME [optional] [replaces NAME]` | Opens a transaction. A child is required unless it's marked optional. A replacement waits for the optional sibling that it names, and begins only if that failed. |
| `read NAME KEY` | Prints the value, under a read lock. |
| `check NAME KEY VALUE` | Reads the key, and fails the transaction unless it has that value. |
| `write NAME KEY VALUE` | Sets the value, under a write lock. |
| `delete NAME KEY` | Removes the value, under a write lock. |
| `add NAME KEY AMOUNT` | Adds to a whole number, under a write lock. No value counts as 0. |
| `commit NAME` | Waits for the required children, and fails if one of them did. It discards optional children that are still open. |
| `abort NAME` | Fails the transaction, and removes its work and all its descendants'. |

A step waits for a lock unless every conflicting holder is its own transaction or an ancestor. That transaction's later steps queue behind it, including the `begin` of a child, but not an `abort`. Of the steps that can run, the earliest in the script goes first, so a run can be repeated exactly. Whatever is still open at the end is aborted.

A deadlock needn't be between two waiters. If a parcel of `east` waits for a lock that `west` holds, and a parcel of `west` for one that `east` holds, neither root can finish. The engine prints the cycle as it forms, and gives up an optional child rather than a root where the cycle has one.

## How sure it is

**Proved,** for every call that returns:
- No committed parent has a required child that's open or failed.
- A read only returns a version that's committed, its own or an ancestor's. A write only happens when every other holder of the key is an ancestor.
- An abort removes every version that the transaction or a descendant owns, and leaves all others as they were.
- No write, abort or child's commit changes a committed value. A root's commit lists each key that it changes for saving.
- A batch of output that comes with changes is only printed after a save to the log has succeeded.

These proofs take the tree as they're given it. Building it from the script's names, putting the right changes in that save, and wording the output are only tested.

**Only tested:**
- Scheduling, waking, what a commit passes up, the release of read locks, replacements, and finding every deadlock and no false one. Random scripts are compared step by step with a plain model, and their committed work is replayed one transaction at a time. The choice of victim has examples.
- That a root reported as saved survives, and that none is saved in part. A simulation tries kills, power cuts and disk failures, and two commands at once.

**Checked at run time:** that only an open transaction takes a step, and that descendants give up their versions before their ancestors do.

## Size

The data and the script are held in memory. On a four-core machine, 200,000 roots (1.2 million steps) take about a second, and so do 200,000 children who all wait for one key. A root with 3 million writes takes 6 s and 2.5 GB. Each new wait searches the chain of waits ahead of it, so one chain of 5,000 transactions takes a second, and one of 30,000 takes 37 s.
