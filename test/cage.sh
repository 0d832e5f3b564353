# What the large scripts share. They read this file with `.`, so it isn't run by itself.

# The number of ordered connections is a script's first argument, and a multiple of 4 that's at
# least 48.
count=${1:-2000}
quarter=$((count / 4))

# Runs this awk code for each connection, whose number is i. It was ordered with the label `label`,
# from the port `a` to the port `b`, and `c` is a port that no order has. All three are the port
# `port` of a panel in the rack `rack`, which has 48 connections.
each_connection() {
  awk -v count="$count" 'BEGIN {
    for (i = 0; i < count; i++) {
      rack = int(i / 48); port = i % 48 + 1; label = "XC-" i
      a = "A" rack ":" port; b = "B" rack ":" port; c = "C" rack ":" port
      '"$1"'
    }
  }'
}

write_cage() {
  {
    echo panel,port
    each_connection 'print a "\n" b "\n" c' | tr : ,
  } > panels.csv
  {
    echo order,label,a_panel,a_port,b_panel,b_port
    each_connection 'print "WO-" i "," label "," a "," b' | tr : ,
  } > inventory.csv
}

# Types standard input into the walk in this folder, and keeps what's printed in `out`.
type_into() {
  "$PROGRAM" panels.csv inventory.csv "$1" > out
}

# Resuming the walk in this folder gives the same findings.
check_resuming() {
  mv "$1/findings.csv" first.csv
  echo done | type_into "$1"
  cmp first.csv "$1/findings.csv"
}
