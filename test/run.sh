#!/bin/sh
# Runs the built program, $PROGRAM, in an empty folder.
set -eu

printf 'panel,port\nA,1\nA,2\n' > panels.csv
test "$("$PROGRAM" panels.csv)" = "2 ports."
