#!/bin/sh
# Walks a large cage one end at a time, the A panels and then the B panels. Of its connections, a
# quarter each are as ordered, unlabeled and traced, moved and left untraced, and seen at one end.
set -eu
. "$(dirname "$0")/cage.sh"

write_cage
each_connection 'print (i % 4 == 1 ? "-" : label), a, "?"' > typed
each_connection '
  if (i % 4 == 0) print label, b, "?"
  if (i % 4 == 1) { print "-", b, "?"; print "-", a, b }
  if (i % 4 == 2) print label, c, "?"
' >> typed
printf '%s\n' 'check B0' done >> typed

type_into walk < typed
grep -qxF "$quarter matched, $quarter mislabeled, 0 moved, 0 unordered, $((3 * quarter)) untraced; 0 missing; 0 ports in conflict." out
grep -qxF "24 not seen on B0." out
test "$(grep -c 'was its other end' out)" -eq "$quarter"
test "$(grep -c 'its label is also at' walk/findings.csv)" -eq $((2 * quarter))
check_resuming walk
