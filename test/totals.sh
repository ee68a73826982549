#!/bin/sh
# Runs large scripts with totals through the built program, $PROGRAM, in an empty folder.
. "$(dirname "$0")/helpers.sh"

cpu_seconds=10

# 50,000 consignments, all open at once. Each one's total waits for its own three parcels.
shape 'consignments that total their parcels'
awk 'BEGIN {
  for (s = 0; s < 50000; s++) {
    print "begin s" s
    for (p = 0; p < 3; p++) printf "begin s%d/p%d\nadd s%d/p%d duty:%d:%d 14\n", s, p, s, p, s, p
    printf "total s%d duty:%d:\ncommit s%d\n", s, s, s
  }
  for (p = 0; p < 3; p++) for (s = 0; s < 50000; s++) printf "commit s%d/p%d\n", s, p
}' > steps
try "$cpu_seconds" --retries 1
expect_lines 50000 ': total .* -> "42"$'

# The next run names none of their keys.
shape_on_same_store 'an audit of stored keys'
printf 'begin audit\ntotal audit duty:\ncommit audit\n' > steps
try "$cpu_seconds" --retries 1
expect_lines 1 ': total .* -> "2100000"$'

# One total waits 200,000 times. Each time there's a new key, which may sort anywhere among the rest.
shape_on_same_store 'a stream of new keys'
awk 'BEGIN {
  for (i = 0; i < 200000; i++) {
    printf "begin t%d\nadd t%d fee:%d 1\n", i, i, i * 7919 % 200000
    print i == 0 ? "begin audit\ntotal audit fee:\ncommit audit" : "commit t" i - 1
  }
  print "commit t199999"
}' > steps
try "$cpu_seconds" --retries 1
expect_lines 1 ': total .* -> "200000"$'
expect_lines 200000 '-> waits for'

# A total has 150,000 locks when it's set back, and a parcel is waiting for each.
shape_on_same_store 'a total that is set back'
awk 'BEGIN {
  print "begin ship\nadd ship duty:last 1\nbegin audit\ntotal audit duty:\ncommit audit"
  for (i = 0; i < 150000; i++) {
    printf "begin t%d\nadd t%d duty:%d:%d 1\ncommit t%d\n", i, i, i / 3, i % 3, i
  }
  print "add ship duty:0:0 1\ncommit ship"
}' > steps
try "$cpu_seconds" --retries 1
expect_lines 1 ': total .* -> "2250002"$'
grep -qx 'audit is set back' out

# An audit holds up 200,000 parcels, so their consignment's total has to wait for them all.
shape_on_same_store 'parcels behind an audit'
awk 'BEGIN {
  print "begin audit\ntotal audit toll:\nbegin s"
  for (i = 0; i < 200000; i++) {
    printf "begin s/p%d\nadd s/p%d toll:%d 1\ncommit s/p%d\n", i, i, i * 7919 % 200000, i
  }
  print "total s toll:\ncommit s\ncommit audit"
}' > steps
try "$cpu_seconds" --retries 1
expect_lines 1 ': total .* -> "200000"$'

# A consignment takes a total after each of 200,000 parcels, while one with another prefix is held up.
shape_on_same_store 'a total after each parcel'
awk 'BEGIN {
  print "begin t\nwrite t rate 1\nbegin s\nbegin s/late\nread s/late rate\nwrite s/late note 7"
  for (i = 0; i < 200000; i++) {
    printf "begin s/p%d\nwrite s/p%d last 5\ncommit s/p%d\ntotal s last\n", i, i, i
  }
  print "total s note\ncommit s\ncommit t\ncommit s/late"
}' > steps
try "$cpu_seconds" --retries 1
expect_lines 200000 ': total .* -> "5"$'
expect_a_line ': total s note -> "7"$'
