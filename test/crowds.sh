#!/bin/sh
# Runs crowds of waiting parcels through the built program, $PROGRAM, in an empty folder. None has a
# deadlock, so every root has to be saved, and in a time that's in step with the script's length.
. "$(dirname "$0")/helpers.sh"

parcels=160000
cpu_seconds=6  # Each takes one at most.

# Each of `ships` roots has its share of the parcels, and each parcel takes one step on a key:
# - keys: `one` for all, the `same` list for each ship, or those that the ship before it wrote.
# - early, late: the step, in the first half of the ships and in the second.
# - order: a ship at a time, `forward` or `backward`, or `mixed`.
# - extra: `none`, an `audit` that waits for each ship, or that and a `parent` who waits for its
#   own parcels.
crowd() {
  shape "crowd $*"
  awk -v total="$parcels" -v ships="$1" -v keys="$2" -v early="$3" -v late="$4" -v order="$5" \
      -v extra="$6" '
    function key(s, p) { return keys == "one" ? "duty" : keys == "same" ? "k" p : "k" s - 1 "." p }
    function step(s, p) {
      verb = s < ships / 2 ? early : late
      print verb, "s" s "/p" p, key(s, p) (verb == "add" ? " 1" : "")
    }
    BEGIN {
      width = total / ships
      for (s = 0; s < ships; s++) {
        print "begin s" s
        if (extra != "none") printf "write s%d list%d 1\nbegin a%d\nread a%d list%d\n", s, s, s, s, s
        for (p = 0; p < width; p++) {
          print "begin s" s "/p" p
          if (keys == "line") print "write s" s "/p" p, "k" s "." p, 1
        }
      }
      for (n = 0; n < total; n++) {
        if (order == "forward") step(int(n / width), n % width)
        if (order == "backward") step(ships - 1 - int(n / width), n % width)
        if (order == "mixed") step(n % ships, int(n / ships))
      }
      if (extra == "parent") print "add s0", key(0, 0), 1
      for (s = 0; s < ships; s++) {
        for (p = 0; p < width; p++) print "commit s" s "/p" p
        print "commit s" s
        if (extra != "none") print "commit a" s
      }
    }' > steps
  try "$cpu_seconds"
  expect_lines 0 failed
}

for keys in one same line; do
  for order in forward backward mixed; do
    crowd 4 "$keys" add add "$order" parent
    crowd 4 "$keys" read add "$order" audit
    crowd "$parcels" "$keys" read add "$order" none
  done
  crowd 4 "$keys" add read mixed none
done

crowd 1 one read read forward parent
