#!/bin/sh
# Runs scripts through the built program, $PROGRAM, in an empty folder, in which a total takes many
# locks that others are waiting for. However it ends, that mustn't cost a search for each of them.
. "$(dirname "$0")/helpers.sh"

cpu_seconds=10  # Each takes one at most.

# A correction to each of 28,000 duties waits for a first audit. Ten more audits then total them,
# while a parcel of each one's root waits for 28,000 readers.
# - end: the total `adds` up, `fails` at its last key, or `waits` for that.
# - depth: how far it is below its root.
script() {
  awk -v n=28000 -v end="$1" -v depth="$2" 'BEGIN {
    print "begin z"; for (i = 0; i < n; i++) print "write z duty:" i " 1"
    print "write z duty:z", (end == "fails" ? "waived" : 0) "\ncommit z"
    for (i = 0; i < n; i++) printf "begin r%d\nread r%d rate\n", i, i
    if (end == "waits") print "begin s\nadd s duty:z 0"
    print "begin first"; for (i = 0; i < n; i++) print "read first duty:" i
    for (i = 0; i < n; i++) printf "begin t%d\nadd t%d duty:%d 1\ncommit t%d\n", i, i, i, i
    for (j = 0; j < 10; j++) {
      name = "a" j
      printf "begin %s\nbegin %s/w optional\nwrite %s/w rate 2\n", name, name, name
      for (d = 0; d < depth; d++) print "begin", name = name "/c", "optional"
      print "total", name, "duty:"
    }
    if (end == "waits") print "commit s"
    for (j = 0; j < 10; j++) print "commit a" j
    print "commit first"
    for (i = 0; i < n; i++) print "commit r" i
  }'
}

for end in adds fails waits; do
  answer='"28000"'
  if [ "$end" = fails ]; then answer="failed: duty:z isn't a 64-bit whole number"; fi
  for depth in 0 1 3; do
    shape "a total that $end at depth $depth"
    script "$end" "$depth" > steps
    try "$cpu_seconds"
    expect_lines 10 ": total .* -> $answer\$"
    expect 'the number of corrected duties' 28000 "$(show | grep -c ' 2$')"
  done
done

# 20 audits of 28,000 duties wait for a root that waits for 28,000 readers, while a correction to each
# duty waits for the first audit.
shape 'audits that wait for one root'
awk 'function audit(j) { printf "begin a%d\ntotal a%d duty:\ncommit a%d\n", j, j, j }
BEGIN {
  print "begin z"; for (i = 0; i < 28000; i++) print "write z duty:" i " 1"; print "commit z"
  for (i = 0; i < 28000; i++) printf "begin r%d\nread r%d rate\n", i, i
  print "begin s\nadd s duty:z 1\nwrite s rate 2\ncommit s"
  audit(0)
  for (i = 0; i < 28000; i++) printf "begin t%d\nadd t%d duty:%d 1\ncommit t%d\n", i, i, i, i
  for (j = 1; j < 20; j++) audit(j)
  for (i = 0; i < 28000; i++) print "commit r" i
}' > steps
try "$cpu_seconds" --retries 1
expect_lines 20 ': total .* -> "28001"$'
