#!/bin/sh
# Runs large scripts through the built program, $PROGRAM, in an empty folder.
set -eu

# 200,000 roots in a row, which is enough for the log to make a checkpoint. Two runs go at once.
awk 'BEGIN {
  for (i = 0; i < 200000; i++) {
    printf "begin s%d\nbegin s%d/p\nwrite s%d/p parcel%d cleared at the desk\n", i, i, i, i
    printf "add s%d/p duty 1\ncommit s%d/p\ncommit s%d\n", i, i, i
  }
}' > roots
"$PROGRAM" run roots.db roots > first &
other_run=$!
"$PROGRAM" run roots.db roots > second
wait "$other_run"
"$PROGRAM" show roots.db > shown
test "$(wc -l < shown)" -eq 200001
grep -qx 'duty 400000' shown

# Two roots with 100,000 open children each, who all want one key.
awk 'BEGIN {
  for (r = 0; r < 2; r++) {
    printf "begin r%d\n", r
    for (i = 0; i < 100000; i++) printf "begin r%d/p%d\nadd r%d/p%d duty 1\n", r, i, r, i
    printf "commit r%d\n", r
  }
  for (r = 1; r >= 0; r--) for (i = 0; i < 100000; i++) printf "commit r%d/p%d\n", r, i
}' | "$PROGRAM" run wide.db - > out
test "$("$PROGRAM" show wide.db)" = 'duty 200000'

# A tree that's 2,000 deep.
awk 'BEGIN {
  name = "a"
  for (i = 0; i < 2000; i++) {
    names[i] = name
    printf "begin %s\nadd %s depth 1\n", name, name
    name = name "/a"
  }
  for (i = 0; i < 2000; i++) printf "commit %s\n", names[i]
}' | "$PROGRAM" run deep.db - > out
test "$("$PROGRAM" show deep.db)" = 'depth 2000'

# One deadlock among 3,000 roots, which costs just one of them.
awk 'BEGIN {
  for (i = 0; i < 3000; i++) printf "begin t%d\nwrite t%d k%d mine\n", i, i, i
  for (i = 1; i <= 3000; i++) printf "read t%d k%d\ncommit t%d\n", i % 3000, i - 1, i % 3000
}' | "$PROGRAM" run ring.db - > out
test "$(grep -c '^deadlock: ' out)" -eq 1
test "$("$PROGRAM" show ring.db | wc -l)" -eq 2999

# Three consignments of 60,000 parcels, each of which waits for its like in the one before.
awk 'BEGIN {
  for (r = 0; r < 3; r++) {
    printf "begin r%d\n", r
    for (i = 0; i < 60000; i++) {
      printf "begin r%d/p%d\nwrite r%d/p%d k%d.%d 1\n", r, i, r, i, r, i
      printf "read r%d/p%d k%d.%d\ncommit r%d/p%d\n", r, i, r - 1, i, r, i
    }
  }
  for (r = 0; r < 3; r++) printf "commit r%d\n", r
}' > line
(ulimit -t 15; "$PROGRAM" run line.db line > out)
test "$("$PROGRAM" show line.db | wc -l)" -eq 180000

# 100,000 inspections that fail a check, and 100,000 that never end. One parcel waits for them all.
awk 'BEGIN {
  print "begin a"
  for (i = 0; i < 100000; i++) {
    printf "begin a/f%d optional\ncheck a/f%d hold yes\n", i, i
    printf "begin a/u%d optional\nadd a/u%d fee 5\n", i, i
  }
  print "begin b\nwrite b hold yes\ncommit b"
  print "begin a/r\nadd a/r fee 20\nread a/r hold\ncommit a/r\ncommit a"
}' > inspections
(ulimit -t 15; "$PROGRAM" run inspections.db inspections > out)
test "$(grep -c '^a/u.* failed: it was still open when the script ended$' out)" -eq 100000
grep -q 'read a/r hold -> no value$' out
test "$("$PROGRAM" show inspections.db)" = "$(printf 'fee 20\nhold yes')"

# Three tiers of 4,000 roots, each of which reads a key that the next waits to add to.
awk 'BEGIN {
  for (i = 0; i < 4000; i++) printf "begin a%d\nread a%d rate\n", i, i
  for (i = 0; i < 4000; i++) printf "begin b%d\nread b%d duty\nadd b%d rate 1\ncommit b%d\n", i, i, i, i
  for (i = 0; i < 4000; i++) printf "begin c%d\nread c%d ledger\n", i, i
  print "begin z\nwrite z ledger closed\ncommit z"
  for (i = 0; i < 4000; i++) printf "add c%d duty 1\ncommit c%d\n", i, i
  for (i = 0; i < 4000; i++) printf "commit a%d\n", i
}' > tiers
(ulimit -t 10; "$PROGRAM" run tiers.db tiers > out)
test "$("$PROGRAM" show tiers.db)" = "$(printf 'duty 4000\nledger closed\nrate 4000')"
