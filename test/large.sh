#!/bin/sh
# Walks a cage with many ordered connections, of which a quarter each are found as ordered,
# mislabeled, moved and not at all. The count is the first argument, and a multiple of 4.
set -eu
count=${1:-2000}

awk -v n="$count" 'BEGIN {
  print "panel,port" > "panels.csv"
  print "order,label,a_panel,a_port,b_panel,b_port" > "inventory.csv"
  for (i = 0; i < n; i++) {
    rack = int(i / 48); port = i % 48 + 1
    print "A" rack "," port "\nB" rack "," port "\nC" rack "," port > "panels.csv"
    print "WO-" i ",XC-" i ",A" rack "," port ",B" rack "," port > "inventory.csv"
    if (i % 4 == 0) print "XC-" i " A" rack ":" port " B" rack ":" port
    if (i % 4 == 1) print "OLD-" i " A" rack ":" port " B" rack ":" port
    if (i % 4 == 2) print "XC-" i " A" rack ":" port " C" rack ":" port
  }
  print "- A0:1 C0:1\ndone"
}' > typed

"$PROGRAM" panels.csv inventory.csv walk < typed > out
each=$((count / 4))
grep -qxF "$each matched, $each mislabeled, $each moved, 1 unordered; $each missing; 1 port in conflict." out
test "$(wc -l < walk/findings.csv)" -eq $((count + 3))

# Resuming the walk gives the same findings.
mv walk/findings.csv first.csv
echo done | "$PROGRAM" panels.csv inventory.csv walk > out
cmp first.csv walk/findings.csv
