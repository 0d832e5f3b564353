#!/bin/sh
# Runs the built program, $PROGRAM, in an empty folder.
set -eu

printf 'panel,port\nA,1\nA,2\n' > panels.csv
printf 'order,label,a_panel,a_port,b_panel,b_port\nWO-1,X1,A,1,A,2\n' > inventory.csv
printf 'X1 A:2 A:1\ndone\n' | "$PROGRAM" panels.csv inventory.csv walk > out
grep -qxF '#1 matched: X1 A:1 A:2 (order WO-1)' out
grep -qF 'matched,1,X1,A:1,A:2,WO-1' walk/findings.csv
