# Notes

## Open questions about the spec
None.

## Rules that must always hold
1. Each found jumper gets exactly one class, and that class is true of it.
2. Each inventory record is matched to at most one found jumper.
3. A record is reported missing if, and only if, no found jumper was matched to it.
4. A port that two found jumpers both claim is always reported as a conflict.
5. A connection that was found just as it was ordered is reported as a match, whatever else was
   typed before or after it.
6. Nobody is sent after a missing connection whose label or ends are on a jumper called unordered.
7. A jumper that the tool has answered for is never lost, even if the power fails. Nor is an end,
   unless its jumper is removed. Two untraced jumpers that are traced as one keep both their ends.
8. A typed label with a port after its first word is never accepted, unless the inventory has that
   label. That goes for a port of the current panel that's typed short, too.
9. Writing a hyphen as a dash never changes a jumper's class, or what's missing or in conflict.
10. Two ends are never joined into one jumper unless they were typed on one line, or ordered under
    their label.
11. An untraced jumper never changes a whole jumper's class or record.
12. A port that's typed short is recorded on the panel that was current for that line, and never on
    another.
13. `at` never changes a jumper that's already recorded.
14. After a refused line that begins with the word `at` or ends in a panel's name, no short port is
    recorded until an `at` succeeds.
15. When the tool says that a walk is paused or its findings are saved, a deleted steps.txt has cost
    it no step.

## Other rules
- A jumper that has one record's ends and another's label is mislabeled and disputed, and the
  technician can reclassify it as moved.
- If two whole jumpers fit one record, an exact match gets it first, then a jumper that was
  reclassified as moved, then one at its ends, and then one with its label. A tie goes to the lower
  number, even if that jumper was completed later. The other is unordered, unless it fits another
  record.
- Untraced jumpers get the records that are left: by label and port together, then by label, then by
  port. At each stage the lowest number chooses first, and takes the inventory's first free record
  that fits.
- An untraced jumper gets a `now` line if a step changes its record, but not if only its remark
  changes. The question before a ruling leaves it out, since its class stays the same.
- The remark on an untraced jumper gives the port of the lowest-numbered other untraced jumper with
  its label. `Already recorded` gives the lowest number, and comes after the refusals.
- A line with both ends completes at most one untraced jumper in each port, the lowest-numbered.
- An end that completes a jumper is saved in steps.txt as a line with both ends. A saved line that
  ends in `?` always adds a jumper, and an end that was already recorded isn't saved.
- `check` and `at` show a panel as its first row spells it, and an unknown one as typed, less Tab's
  colon. If one panel's name is another's with a colon after it, that name means the longer one.
  After either command, Tab stops at the panel's colon.
- `at Rack 4`, with a space for the `_`, is refused as `check Rack 4` is. A refused line still
  counts as ending in that panel's name, so `atRack 4` leaves no current panel.
- An end that begins with a colon is short unless it's a port's full name. So if the room has
  `:Z:1`, the current panel's port `Z:1` has to be typed in full.
- A short port can't reach a panel with a longer name. At `PP`, `:2:1` is refused with `the room has
  no port PP:2:1`, even if the panel `PP:2` has a port `1`.
- steps.txt has every port in full, and no `at`. Short ports aren't read from it.
- A terminal that can't show the line editor has no prompt, even at a panel.
- A conflict isn't a class. Both jumpers keep theirs, and the port is reported as well.
- A walk ends only at `done`. If the input just stops, the walk is paused.
- A whole jumper is disputed if it has a record's label but wasn't matched to that record, and
  nobody found that record exactly as ordered. Reclassifying it replaces any earlier ruling on that
  label. An untraced jumper is never disputed, and a saved ruling on one does nothing.
- `reclassify` is refused unless the jumper is disputed or has a ruling to undo. A ruling stays
  until it's undone or replaced, even if its rival is removed or its record is found as ordered.
- A later step can change an earlier jumper's class, and the answer to that step says so.
- A whole jumper that's typed twice counts as two, so both of its ports are in conflict until one is
  removed. So does an end with no label. A removed jumper's number isn't used again.
- Labels and port names are compared without regard to case. A label may have spaces, and a run of
  them counts as one. A space in a panel's or a port's name is typed as `_`. Invisible characters,
  such as zero-width spaces and soft hyphens, are dropped from the files and the typed lines.
- The dashes U+2010 to U+2015 and U+2212 compare as `-` in labels and in panels' and ports' names,
  for Tab too. So two records' labels, or two ports, that differ only in case or dashes are refused
  as repeats. A label is shown as it was written, and a port as the panels spell it. One dash alone
  means no label, and is shown as `-`.
- A jumper or a record is refused if it names a port that the room doesn't have, or the same port
  at both ends. To record an unlisted port, pause the walk and add it to the panels.
- A line with several faults is refused for its ends first, then for a port in its label, then for a
  label that begins with `at`, and last for one that ends in a panel. That refusal shows the panel
  as `check` does, and the short port as it was typed.
- The inventory is refused if a cell is blank, or two records have the same label or the same two
  ends. Records may share an order, or one port. In both files, other columns are ignored, even if
  two of them have the same name.
- A piped line may end in LF, CR LF or CR.
- A resumed walk is compared with the files as they are then. It's refused if one of its jumpers is
  in a port that the panels no longer have. The refusal is about the lowest-numbered such jumper. It
  gives the last line that set its ends, and says to put the port back or add `remove N` for it. A
  saved line that's wrong in another way, such as one port at both ends, gets no such advice.
- An ended walk can be reopened. Its findings.csv stays as it was until the next `done`.
- Only one run at a time can have a walk open.
- If steps.txt is edited or replaced during a run, the run stops at its next step or `done`, and
  saves nothing more. It can still be paused, which leaves the file as it is.
- A signal at the line editor's prompt puts back a deleted steps.txt, as a pause does. With
  piped input or a plain terminal, it just kills the run.
- A walk's folder that's deleted during a run isn't made again, so the next save fails.
- If a symbolic link makes findings.csv and steps.txt one file, even one that isn't there yet,
  `done` saves no findings and stops with exit code 2. Steps can still be taken. A hard link is
  allowed, since a save replaces it and leaves the steps alone.
- If a step can't be saved, the program stops, and the steps before it are kept.
- findings.csv is written for a spreadsheet, so a cell that one would run as a formula, or change
  as a number, gets a `'` in front. Labels and orders that look like dates, such as MAR12 or DEC-1,
  are saved as they are.
