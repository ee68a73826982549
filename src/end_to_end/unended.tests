// Optional work that the script never ends is given up before any root is.
import server/scenarios
import ../main { expect_transcript }

test "an optional child that's never ended doesn't sink its root" with scenarios {
  expect_transcript(printed: """
    1: begin a -> ok
    2: begin a/o optional -> ok
    3: begin a/r -> ok
    4: write a/o x 1 -> ok
    5: write a/r x 2 -> waits for a/o
    7: commit a -> waits for 1 required child
    8: begin b -> ok
    9: read b x -> waits for a/o
    a/o failed: it was still open when the script ended
    5: write a/r x 2 -> ok
    6: commit a/r -> passed to a
    7: commit a -> saved
    9: read b x -> "2"
    10: commit b -> saved

    Outcome
      a: committed
        o (optional): failed, as it was still open when the script ended
        r: committed
      b: committed
    """)
}

test "an optional child that's never ended is given up for its replacement" with scenarios {
  expect_transcript(printed: """
    1: begin a -> ok
    2: begin a/xray optional -> ok
    3: begin a/xray/scan -> ok
    4: add a/xray fee 5 -> "5"
    5: commit a/xray -> waits for 1 required child
    6: begin a/dog optional replaces a/xray -> waits for a/xray
    a/xray failed: it was still open when the script ended
    5: commit a/xray -> skipped
    6: begin a/dog optional replaces a/xray -> ok
    7: add a/dog fee 7 -> "7"
    8: begin a/hand replaces a/dog -> waits for a/dog
    a/dog failed: it was still open when the script ended
    8: begin a/hand replaces a/dog -> ok
    9: add a/hand fee 20 -> "20"
    10: commit a/hand -> passed to a
    11: commit a -> saved

    Outcome
      a: committed
        xray (optional): failed, as it was still open when the script ended
          scan: discarded with its parent
        dog (optional, replaces xray): failed, as it was still open when the script ended
        hand (replaces dog): committed
    """)
}

test "optional children are given up one at a time, and only if their root has a commit"
    with scenarios {
  expect_transcript(printed: """
    1: begin a -> ok
    2: begin a/o optional -> ok
    3: write a/o x 1 -> ok
    4: begin b -> ok
    5: read b x -> waits for a/o
    7: begin c -> ok
    8: begin c/late optional -> ok
    9: begin c/first optional -> ok
    10: begin c/second optional -> ok
    11: begin c/r -> ok
    12: add c/late y 1 -> "1"
    13: write c/first z 1 -> ok
    14: add c/r y 2 -> waits for c/late
    17: commit c -> waits for 1 required child
    18: commit c/late -> passed to c
    14: add c/r y 2 -> "3"
    15: read c/r z -> waits for c/first
    c/first failed: it was still open when the script ended
    15: read c/r z -> no value
    16: commit c/r -> passed to c
    17: commit c -> saved
    c/second failed: it was still open when its parent committed
    a failed: it was still open when the script ended
    b failed: it was still open when the script ended
    5: read b x -> skipped
    6: commit b -> skipped

    Outcome
      a: failed, as it was still open when the script ended
        o (optional): discarded with its parent
      b: failed, as it was still open when the script ended
      c: committed
        late (optional): committed
        first (optional): failed, as it was still open when the script ended
        second (optional): failed, as it was still open when its parent committed
        r: committed
    """)
}
