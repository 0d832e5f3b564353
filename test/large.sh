#!/bin/sh
# Walks a cage with many ordered connections, of which a quarter each are found as ordered,
# mislabeled, moved and not at all.
set -eu
. "$(dirname "$0")/cage.sh"

write_cage
each_connection '
  if (i % 4 == 0) print label, a, b
  if (i % 4 == 1) print "OLD-" i, a, b
  if (i % 4 == 2) print label, a, c
' > typed
printf '%s\n' '- A0:1 C0:1' done >> typed

type_into walk < typed
grep -qxF "$quarter matched, $quarter mislabeled, $quarter moved, 1 unordered; $quarter missing; 1 port in conflict." out
test "$(wc -l < walk/findings.csv)" -eq $((count + 3))
check_resuming walk
