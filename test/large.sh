#!/bin/sh
# Runs large scripts through the built program, $PROGRAM, in an empty folder.
. "$(dirname "$0")/helpers.sh"

# 200,000 roots in a row, which is enough for the log to make a checkpoint. Two runs go at once.
shape 'roots in a row'
awk 'BEGIN {
  for (i = 0; i < 200000; i++) {
    printf "begin s%d\nbegin s%d/p\nwrite s%d/p parcel%d cleared at the desk\n", i, i, i, i
    printf "add s%d/p duty 1\ncommit s%d/p\ncommit s%d\n", i, i, i
  }
}' > steps
"$PROGRAM" run db steps > first &
other_run=$!
"$PROGRAM" run db steps > second
wait "$other_run"
expect_key_count 200001
expect 'the duty' 'duty 400000' "$(show | grep '^duty ')"

# Two roots with 100,000 open children each, who all want one key.
shape 'wide roots'
awk 'BEGIN {
  for (r = 0; r < 2; r++) {
    printf "begin r%d\n", r
    for (i = 0; i < 100000; i++) printf "begin r%d/p%d\nadd r%d/p%d duty 1\n", r, i, r, i
    printf "commit r%d\n", r
  }
  for (r = 1; r >= 0; r--) for (i = 0; i < 100000; i++) printf "commit r%d/p%d\n", r, i
}' | "$PROGRAM" run db - > out
expect_stored 'duty 200000'

# A tree that's 2,000 deep.
shape 'a deep tree'
awk 'BEGIN {
  name = "a"
  for (i = 0; i < 2000; i++) {
    names[i] = name
    printf "begin %s\nadd %s depth 1\n", name, name
    name = name "/a"
  }
  for (i = 0; i < 2000; i++) printf "commit %s\n", names[i]
}' | "$PROGRAM" run db - > out
expect_stored 'depth 2000'

# One deadlock among 3,000 roots, which costs just one of them.
shape 'a ring'
awk 'BEGIN {
  for (i = 0; i < 3000; i++) printf "begin t%d\nwrite t%d k%d mine\n", i, i, i
  for (i = 1; i <= 3000; i++) printf "read t%d k%d\ncommit t%d\n", i % 3000, i - 1, i % 3000
}' | "$PROGRAM" run db - > out
expect_lines 1 '^deadlock: '
expect_key_count 2999

# Three consignments of 60,000 parcels, each of which waits for its like in the one before.
shape 'consignments in a line'
awk 'BEGIN {
  for (r = 0; r < 3; r++) {
    printf "begin r%d\n", r
    for (i = 0; i < 60000; i++) {
      printf "begin r%d/p%d\nwrite r%d/p%d k%d.%d 1\n", r, i, r, i, r, i
      printf "read r%d/p%d k%d.%d\ncommit r%d/p%d\n", r, i, r - 1, i, r, i
    }
  }
  for (r = 0; r < 3; r++) printf "commit r%d\n", r
}' > steps
try 15
expect_key_count 180000

# 100,000 inspections that fail a check, and 100,000 that never end. One parcel waits for them all.
shape 'inspections'
awk 'BEGIN {
  print "begin a"
  for (i = 0; i < 100000; i++) {
    printf "begin a/f%d optional\ncheck a/f%d hold yes\n", i, i
    printf "begin a/u%d optional\nadd a/u%d fee 5\n", i, i
  }
  print "begin b\nwrite b hold yes\ncommit b"
  print "begin a/r\nadd a/r fee 20\nread a/r hold\ncommit a/r\ncommit a"
}' > steps
try 15
expect_lines 100000 '^a/u.* failed: it was still open when the script ended$'
expect_a_line 'read a/r hold -> no value$'
expect_stored 'fee 20' 'hold yes'
