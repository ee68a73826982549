#!/bin/sh
# Runs large scripts with retries through the built program, $PROGRAM, in an empty folder. Every
# consignment is sound, so with enough retries each has to be saved, and to add its duties just once.
. "$(dirname "$0")/helpers.sh"

# A day of 32,000 consignments, 64 at a time. Each parcel reads a duty and then adds to it.
shape 'a day of consignments'
awk 'function parcels(verb,    s, p, key) {
  for (p = 0; p < 3; p++) for (s = first; s < first + 64; s++) {
    key = verb == "read" || verb == "add" ? " duty" (s * s + p * s) % 41 : ""
    print verb, "s" s "/p" p key (verb == "add" ? " 1" : "")
  }
}
BEGIN {
  for (first = 0; first < 32000; first += 64) {
    for (s = first; s < first + 64; s++) print "begin s" s
    parcels("begin"); parcels("read"); parcels("add"); parcels("commit")
    for (s = first; s < first + 64; s++) print "commit s" s
  }
}' > steps
try 15 --retries 1000
expect_lines 32000 '-> saved$'
expect_stored_sum 96000
expect_a_line '^s[0-9]* is set back$'
expect_a_line '^s[0-9]*/p[0-9] is set back$'

# 100,000 roots are set back, and all wait at once to start again.
shape 'pairs of rivals'
awk 'BEGIN {
  for (i = 0; i < 100000; i++) {
    printf "begin a%d\nbegin b%d\nadd a%d x%d 1\nadd b%d y%d 1\n", i, i, i, i, i, i
    printf "add a%d y%d 1\nadd b%d x%d 1\n", i, i, i, i
  }
  for (i = 0; i < 100000; i++) printf "commit b%d\ncommit a%d\n", i, i
}' > steps
try 15 --retries 1000
expect_lines 200000 '-> saved$'
expect_stored_sum 400000

# One deadlock among 100,000 roots, so that one waits for all the others.
shape 'a ring'
awk 'BEGIN {
  for (i = 0; i < 100000; i++) printf "begin t%d\nadd t%d k%d 1\n", i, i, i
  for (i = 1; i <= 100000; i++) printf "add t%d k%d 1\n", i % 100000, i - 1
  for (i = 0; i < 100000; i++) printf "commit t%d\n", i
}' > steps
try 15 --retries 1000
expect_lines 100000 '-> saved$'
expect_stored_sum 200000
expect_lines 1 ' is set back$'
