# Notes

## Open questions about the spec
- **A jumper that has one record's ends and another's label** fits both "mislabeled" and "moved".
  We call it mislabeled and mark it as disputed, and the technician can reclassify it as moved.
- **Two jumpers that fit one record.** An exact match gets it first, then a jumper that was
  reclassified as moved, then one at its ends, and then one with its label. A tie goes to the one
  typed first. The other is unordered, unless it fits another record.
- **Is a conflict a fifth class?** We say no. Both jumpers keep their class, and the port is
  reported as well.
- **When does a walk end?** Only at `done`. If the input just stops, the walk is paused, since
  a list of missing connections from half a walk would be wrong.

## Rules that must always hold
1. Each found jumper gets exactly one class, and that class is true of it.
2. Each inventory record is matched to at most one found jumper.
3. A record is reported missing if, and only if, no found jumper was matched to it.
4. A port that two found jumpers both claim is always reported as a conflict.
5. A connection that was found just as it was ordered is reported as a match, whatever else was
   typed before or after it.
6. Nobody is sent after a missing connection whose label or ends are on a jumper called unordered.
7. A jumper that the tool has answered for is never lost, even if the power fails.
