// Deadlocks with no retries. src/deadlock.tests has more cases of who loses.
import server/scenarios
import ../main { expect_transcript }

test "a deadlock through family ties costs only an optional parcel" with scenarios {
  expect_transcript(printed: """
    1: begin east -> ok
    2: begin west -> ok
    3: write east dock east -> ok
    4: write west crane west -> ok
    5: begin east/toys optional -> ok
    6: begin east/toys/scan -> ok
    7: begin west/books -> ok
    8: read east/toys/scan crane -> waits for west
    9: read west/books dock -> waits for east
    deadlock: west/books wants dock from east; east/toys/scan wants crane from west
    east/toys failed: it lost a deadlock
    8: read east/toys/scan crane -> skipped
    10: commit east -> saved
    9: read west/books dock -> "east"
    11: commit west/books -> passed to west
    12: commit west -> saved

    Outcome
      east: committed
        toys (optional): failed, as it lost a deadlock
          scan: discarded with its parent
      west: committed
        books: committed
    """)
}

test "a root that can't commit loses a deadlock before an optional child does" with scenarios {
  expect_transcript(printed: """
    1: begin a -> ok
    2: begin b -> ok
    3: write a x 1 -> ok
    4: write b y 1 -> ok
    5: begin a/p -> ok
    6: abort a/p -> ok
    7: begin b/o optional -> ok
    8: read a y -> waits for b
    9: read b/o x -> waits for a
    deadlock: b/o wants x from a; a wants y from b
    a failed: it lost a deadlock
    8: read a y -> skipped
    9: read b/o x -> no value
    10: commit b/o -> passed to b
    11: commit b -> saved
    12: commit a -> skipped

    Outcome
      a: failed, as it lost a deadlock
        p: failed, as the script aborted it
      b: committed
        o (optional): committed
    """)
}

test "waits in tiers aren't a deadlock" with scenarios {
  expect_transcript(printed: """
    1: begin a0 -> ok
    2: read a0 rate -> no value
    3: begin b0 -> ok
    4: read b0 duty -> no value
    5: add b0 rate 1 -> waits for a0
    7: begin c0 -> ok
    8: read c0 ledger -> no value
    9: begin z -> ok
    10: write z ledger closed -> waits for c0
    12: add c0 duty 1 -> waits for b0
    14: commit a0 -> saved
    5: add b0 rate 1 -> "1"
    6: commit b0 -> saved
    12: add c0 duty 1 -> "1"
    13: commit c0 -> saved
    10: write z ledger closed -> ok
    11: commit z -> saved

    Outcome
      a0: committed
      b0: committed
      c0: committed
      z: committed
    """)
}
