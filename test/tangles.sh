#!/bin/sh
# Runs scripts through the built program, $PROGRAM, in an empty folder, in which crowds of a key's
# readers wait for other keys. A search for deadlocks that went through a crowd once for each member
# of another would take minutes on them.
. "$(dirname "$0")/helpers.sh"

cpu_seconds=10  # Each takes two at most.

# Each add is of 1, and each consignment that has any has this many. So the store has to have just
# those of the ones that committed.
expect_adds_of_committed() {
  committed='^ +s[0-9]+( \(.*\))?: committed$'
  expect_a_line "$committed"
  expect_stored_sum $(($(count_lines "$committed") * $1))
}

# Three tiers of consignments each read keys that the next tier waits to add to. The third tier reads
# its keys twice, which is enough to put the hints out of date each time.
# - first: the first tier's readers are `roots`, or `parcels` of one root.
# - width: how many parcels of each later consignment wait, each for a key of its own.
# - top: `/` for nothing, or the root that the whole script is inside.
tiers() {
  shape "tiers $*"
  awk -v first="$1" -v width="$2" -v top="${3#/}" -v n=2000 '
    function reads(name, tier,    p) { for (p = 0; p < width; p++) print "read", name, "k" tier "." p }
    function open(name, tier) { print "begin", name; reads(name, tier) }
    function adds(name, tier,    p) {
      for (p = 0; p < width; p++) {
        printf "begin %s/p%d\nadd %s/p%d k%d.%d 1\ncommit %s/p%d\n", name, p, name, p, tier, p, name, p
      }
      print "commit", name
    }
    BEGIN {
      if (top != "") { print "begin", top; above = top "/" }
      reader = above (first == "parcels" ? "a/r" : "r")
      if (first == "parcels") print "begin", above "a"
      for (i = 0; i < n; i++) open(reader i, 0)
      for (i = 0; i < n; i++) { open(above "s" i, 1); adds(above "s" i, 0) }
      open(above "last", 2)
      open(above "s" 2 * n, 3); adds(above "s" 2 * n, 2)
      for (i = n; i < 2 * n; i++) { open(above "s" i, 2); reads(above "s" i, 2); adds(above "s" i, 1) }
      for (i = 0; i < n; i++) print "commit", reader i
      if (first == "parcels") print "commit", above "a"
      print "commit", above "last"
      if (top != "") print "commit", top
    }' > steps
  try "$cpu_seconds" --retries 0
  expect_adds_of_committed "$2"
  expect_lines 0 'deadlock|failed'
}

for first in roots parcels; do
  tiers "$first" 1 /
  tiers "$first" 2 /
  tiers "$first" 3 desk
done

# Three tiers of 4,000 roots, each of which reads a key that the next waits to add to.
shape 'tiers of roots'
awk 'BEGIN {
  for (i = 0; i < 4000; i++) printf "begin a%d\nread a%d rate\n", i, i
  for (i = 0; i < 4000; i++) printf "begin b%d\nread b%d duty\nadd b%d rate 1\ncommit b%d\n", i, i, i, i
  for (i = 0; i < 4000; i++) printf "begin c%d\nread c%d ledger\n", i, i
  print "begin z\nwrite z ledger closed\ncommit z"
  for (i = 0; i < 4000; i++) printf "add c%d duty 1\ncommit c%d\n", i, i
  for (i = 0; i < 4000; i++) printf "commit a%d\n", i
}' > steps
try "$cpu_seconds"
expect_stored 'duty 4000' 'ledger closed' 'rate 4000'

# A random day of consignments, each of which reads a key and then adds to others.
# - open: how many the script has open at once.
# - keys: how many there are to read.
# - adds: to `any` other keys, or to the `next` ones.
# - width: how many parcels add, each to one key. With 0, the root itself adds to one.
# The last three are how many consignments there are, how many retries, and the random seed.
day() {
  shape "day $*"
  awk -v open="$1" -v keys="$2" -v adds="$3" -v width="$4" -v n="$5" -v x="$7" '
    function draw(m) { x = (x * 16807) % 2147483647; return x % m }
    BEGIN {
      while (ended < n) {
        d = draw(open); s = name[d]; at = step[d]++; p = s "/p" at
        if (at == 0 && begun == n) step[d] = 0
        else if (at == 0) print "begin", name[d] = "s" begun++
        else if (at == 1) print "read", s, "k" (key[d] = draw(keys))
        else if (at == 2 || at < 2 + width) {
          k = adds == "next" ? key[d] + at - 1 : (key[d] + 1 + draw(keys - 1)) % keys
          if (width == 0) print "add", s, "k" k, 1
          else printf "begin %s\nadd %s k%d 1\ncommit %s\n", p, p, k, p
        } else { print "commit", s; step[d] = 0; ended++ }
      }
    }' > steps
  try "$cpu_seconds" --retries "$6"
  expect_adds_of_committed $(($4 == 0 ? 1 : $4))
}

for width in 1 2; do
  day 8000 4 next "$width" 8000 0 8004
  day 8000 3 any "$width" 8000 1 8003
  day 64 3 any "$width" 8000 3 67
  day 500 5 any "$width" 8000 2 505
done

# Three retries aren't enough for all of these roots, and thousands come to wait at once.
day 64 3 any 0 14000 3 1
expect_stored_sum "$(count_lines '-> saved$')"
