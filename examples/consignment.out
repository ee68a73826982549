2: begin ship -> ok
3: begin ship/books -> ok
4: begin ship/toys -> ok
5: begin audit -> ok
6: add ship/books duty 30 -> "30"
7: add ship/toys duty 12 -> waits for ship/books
8: read audit duty -> waits for ship/books
9: commit ship/books -> passed to ship
7: add ship/toys duty 12 -> "42"
12: begin ship/toys/xray optional -> ok
13: write ship/toys/xray toys passed the X-ray -> ok
14: check ship/toys/xray xray:toys clear -> failed: a check of xray:toys found no value
15: commit ship/toys/xray -> skipped
16: begin ship/toys/search replaces ship/toys/xray -> ok
17: write ship/toys/search toys searched by hand -> ok
18: commit ship -> waits for 1 required child
19: commit ship/toys/search -> passed to ship/toys
20: commit ship/toys -> passed to ship
18: commit ship -> saved
8: read audit duty -> "42"
21: commit audit -> saved

Outcome
  ship: committed
    books: committed
    toys: committed
      xray (optional): failed, as a check of xray:toys found no value
      search (replaces xray): committed
  audit: committed
