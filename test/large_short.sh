#!/bin/sh
# Walks a large cage a panel at a time, first with at and short ports and then with full names. Both
# walks must save the same steps and findings.
set -eu
. "$(dirname "$0")/cage.sh"

write_cage
each_connection '
  if (port == 1) print "at A" rack
  print label, ":" port, (i % 2 == 0 ? b : "?")
' > short.txt
each_connection 'print label, a, (i % 2 == 0 ? b : "?")' > full.txt
echo done >> short.txt
echo done >> full.txt

type_into short < short.txt
type_into full < full.txt
test "$(wc -l < short/steps.txt)" -eq "$count"
cmp short/steps.txt full/steps.txt
cmp short/findings.csv full/findings.csv
