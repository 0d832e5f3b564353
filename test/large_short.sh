#!/bin/sh
# Walks a large cage a panel at a time, first with at and short ports and then with full names. Both
# walks must save the same steps and findings. The count is the first argument.
set -eu
count=${1:-2000}

awk -v n="$count" 'BEGIN {
  print "panel,port" > "panels.csv"
  print "order,label,a_panel,a_port,b_panel,b_port" > "inventory.csv"
  for (i = 0; i < n; i++) {
    rack = int(i / 48); port = i % 48 + 1
    print "A" rack "," port "\nB" rack "," port > "panels.csv"
    print "WO-" i ",XC-" i ",A" rack "," port ",B" rack "," port > "inventory.csv"
    far = i % 2 == 0 ? "B" rack ":" port : "?"
    if (port == 1) print "at A" rack > "short.txt"
    print "XC-" i " :" port " " far > "short.txt"
    print "XC-" i " A" rack ":" port " " far > "full.txt"
  }
  print "done" > "short.txt"
  print "done" > "full.txt"
}'

"$PROGRAM" panels.csv inventory.csv short < short.txt > out
"$PROGRAM" panels.csv inventory.csv full < full.txt > out
test "$(wc -l < short/steps.txt)" -eq "$count"
cmp short/steps.txt full/steps.txt
cmp short/findings.csv full/findings.csv
