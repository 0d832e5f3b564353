#!/bin/sh
# Walks a large cage one end at a time, the A panels and then the B panels. Of its connections, a
# quarter each are as ordered, unlabeled and traced, moved and left untraced, and seen at one end.
# The count is the first argument, and a multiple of 4 that's at least 48.
set -eu
count=${1:-2000}

awk -v n="$count" 'BEGIN {
  print "panel,port" > "panels.csv"
  print "order,label,a_panel,a_port,b_panel,b_port" > "inventory.csv"
  for (i = 0; i < n; i++) {
    rack = int(i / 48); port = i % 48 + 1
    print "A" rack "," port "\nB" rack "," port "\nC" rack "," port > "panels.csv"
    print "WO-" i ",XC-" i ",A" rack "," port ",B" rack "," port > "inventory.csv"
    print (i % 4 == 1 ? "-" : "XC-" i) " A" rack ":" port " ?"
  }
  for (i = 0; i < n; i++) {
    rack = int(i / 48); port = i % 48 + 1
    if (i % 4 == 0) print "XC-" i " B" rack ":" port " ?"
    if (i % 4 == 1) print "- B" rack ":" port " ?\n- A" rack ":" port " B" rack ":" port
    if (i % 4 == 2) print "XC-" i " C" rack ":" port " ?"
  }
  print "check B0\ndone"
}' > typed

"$PROGRAM" panels.csv inventory.csv walk < typed > out
each=$((count / 4))
grep -qxF "$each matched, $each mislabeled, 0 moved, 0 unordered, $((3 * each)) untraced; 0 missing; 0 ports in conflict." out
grep -qxF "24 not seen on B0." out
test "$(grep -c 'was its other end' out)" -eq "$each"
test "$(grep -c 'its label is also at' walk/findings.csv)" -eq $((2 * each))

# Resuming the walk gives the same findings.
mv walk/findings.csv first.csv
echo done | "$PROGRAM" panels.csv inventory.csv walk > out
cmp first.csv walk/findings.csv
