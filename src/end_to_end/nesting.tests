// What a child's commit or failure means for its parent, and how it's replaced.
import server/scenarios
import ../main { expect_transcript, run_lines, with_tool }

test "a write reaches siblings at the child's commit, and outsiders at the root's" with scenarios {
  expect_transcript(printed: """
    1: begin ship -> ok
    2: begin ship/books -> ok
    3: begin ship/toys -> ok
    4: begin audit -> ok
    5: write ship/books duty 30 -> ok
    6: read audit duty -> waits for ship/books
    7: add ship/toys duty 12 -> waits for ship/books
    8: commit ship -> waits for 2 required children
    9: commit ship/books -> passed to ship
    7: add ship/toys duty 12 -> "42"
    10: commit ship/toys -> passed to ship
    8: commit ship -> saved
    6: read audit duty -> "42"
    audit failed: it was still open when the script ended

    Outcome
      ship: committed
        books: committed
        toys: committed
      audit: failed, as it was still open when the script ended
    """)
}

test "a failed required child sinks its parent, and a failed optional one doesn't" with scenarios {
  expect_transcript(printed: """
    1: begin ship -> ok
    2: write ship status new -> ok
    3: begin ship/toys optional -> ok
    4: begin ship/toys/scan -> ok
    5: begin ship/toys/licence -> ok
    6: write ship/toys/scan status scanned -> ok
    7: commit ship/toys/scan -> passed to ship/toys
    8: check ship/toys/licence licence valid -> failed: a check of licence found no value
    9: begin ship/toys/licence/appeal -> skipped
    10: commit ship/toys/licence/appeal -> skipped
    11: read ship/toys status -> "scanned"
    12: commit ship/toys -> failed: its required child ship/toys/licence failed
    13: check ship status new -> ok
    14: commit ship -> saved

    Outcome
      ship: committed
        toys (optional): failed, as its required child ship/toys/licence failed
          scan: discarded with its parent
          licence: failed, as a check of licence found no value
            appeal: never began
    """)
}

test "a parent commits without an optional child that's open" with scenarios {
  expect_transcript(printed: """
    1: begin ship -> ok
    2: begin ship/extra optional -> ok
    3: write ship/extra note half done -> ok
    4: commit ship -> saved
    ship/extra failed: it was still open when its parent committed
    5: commit ship/extra -> skipped
    6: begin audit -> ok
    7: read audit note -> no value
    8: abort audit -> ok

    Outcome
      ship: committed
        extra (optional): failed, as it was still open when its parent committed
      audit: failed, as the script aborted it
    """)
}

test "a replacement waits for its original, and begins only if that fails" with scenarios {
  expect_transcript(printed: """
    1: begin ship -> ok
    2: begin ship/xray optional -> ok
    3: write ship/xray result blurred -> ok
    4: begin ship/dog optional replaces ship/xray -> waits for ship/xray
    9: abort ship/xray -> ok
    4: begin ship/dog optional replaces ship/xray -> ok
    5: read ship/dog result -> no value
    6: begin ship/hand replaces ship/dog -> waits for ship/dog
    10: commit ship/dog -> passed to ship
    6: begin ship/hand replaces ship/dog -> not needed
    7: abort ship/hand -> skipped
    8: commit ship -> saved

    Outcome
      ship: committed
        xray (optional): failed, as the script aborted it
        dog (optional, replaces xray): committed
        hand (replaces dog): never began
    """)
}

test "a replacement is required unless it says otherwise" with scenarios {
  with_tool(() => {
    printed = run_lines([
      "begin a",
      "begin a/b optional",
      "abort a/b",
      "begin a/c replaces a/b",
      "commit a",
      "abort a/c",
    ])
    expect printed.contains("5: commit a -> failed: its required child a/c failed")
  })
}
