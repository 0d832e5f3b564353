# Notes

## Open questions about the spec
None.

## Rules that must always hold
1. Each found jumper gets exactly one class, and that class is true of it.
2. Each inventory record is matched to at most one found jumper, and is reported missing if, and
   only if, it's matched to none.
3. A port that two found jumpers both claim is always reported as a conflict.
4. A connection that was found just as it was ordered is reported as a match, whatever else was
   typed before or after it.
5. Nobody is sent after a missing connection whose label or ends are on a jumper called unordered.
6. A jumper that the tool has answered for is never lost, even if the power fails. Nor is an end,
   unless its jumper is removed, so two untraced jumpers that are traced as one keep both ends. When
   the tool says that a walk is paused or its findings are saved, a deleted steps.txt has cost it no
   step.
7. A typed label with a port after its first word, in full or short, is never accepted, unless the
   inventory has that label.
8. Writing a hyphen as a dash never changes a jumper's class, or what's missing or in conflict.
9. Two ends are never joined into one jumper unless they were typed on one line, or ordered under
   their label.
10. An untraced jumper never changes a whole jumper's class or record.
11. A port that's typed short is recorded on the panel that was current for that line, and never on
    another. `at` never changes a jumper that's already recorded.
12. After a refused line that begins with the word `at` or ends in a panel's name, no short port is
    recorded until an `at` succeeds.

## Other rules
**Matching and rulings**
- If two whole jumpers fit one record, an exact match gets it first, then a jumper that was
  reclassified as moved, then one at its ends, and then one with its label. A tie goes to the lower
  number, even if that jumper was completed later. The other is unordered, unless it fits another
  record.
- Untraced jumpers get the records that are left: by label and port together, then by label, then by
  port. At each stage the lowest number chooses first, and takes the inventory's first free record
  that fits.
- If several jumpers fit, the lowest-numbered is the one that `Already recorded` names, that an
  untraced jumper's remark points to, or that a line with both ends completes in each port.
- If a step changes an earlier jumper's class or record, its answer has a `now` line for that
  jumper. A change to a remark alone gets none.
- A whole jumper that's typed twice counts as two, so both of its ports are in conflict until one is
  removed. So does an end with no label. A removed jumper's number isn't used again.
- `reclassify` is refused unless the jumper is disputed or has a ruling to undo. A ruling stays
  until it's undone or another on that label replaces it, even if its rival is removed or its record
  is found as ordered. The question before a ruling leaves out untraced jumpers, and a saved ruling
  on one does nothing.

**Names**
- A run of spaces in a label counts as one, and a space in a panel's or a port's name is typed as
  `_`. Invisible characters, such as zero-width spaces and soft hyphens, are dropped from the files
  and the typed lines.
- The dashes that compare as `-` are U+2010 to U+2015 and U+2212, for Tab too. One dash alone means
  no label, and is shown as `-`.
- A label is shown as it was written, a port as the panels spell it, and a panel as its first row
  does. An unknown panel is shown as it was typed, less Tab's colon.
- If one panel's name is another's with a colon after it, that name means the longer one. After
  `check` or `at`, Tab stops at the panel's colon.
- `at Rack 4` and `check Rack 4`, with a space for the `_`, are refused. A refused line still counts
  as ending in that panel's name, so `atRack 4` leaves no current panel.
- A port's full name is never read as short, so if the room has `:Z:1`, the current panel's port
  `Z:1` has to be typed in full. Nor can a short port reach a panel with a longer name. At `PP`,
  `:2:1` is refused with `the room has no port PP:2:1`, even if the panel `PP:2` has a port `1`.

**Input and refusals**
- A jumper or a record is refused if it names a port that the room doesn't have, or the same port
  at both ends. To record an unlisted port, pause the walk and add it to the panels.
- A line with several faults is refused for its ends first, then for a port in its label, then for a
  label that begins with `at`, and last for one that ends in a panel, which quotes the short port as
  it was typed. `Already recorded` comes after all of these.
- The inventory is refused if a cell is blank, or two records have the same label or the same two
  ends. Records may share an order, or one port. Two labels of records, or two of the room's ports,
  that differ only in case or dashes are refused as repeats. In both files, other columns are
  ignored, even if two of them have the same name.
- A piped line may end in LF, CR LF or CR.
- A terminal that can't show the line editor has no prompt, even at a panel.

**The walk's folder**
- steps.txt has every port in full, and no `at`, and short ports aren't read from it. An end that
  completes a jumper is saved as a line with both ends. A saved line that ends in `?` always adds a
  jumper, and an end that was already recorded isn't saved.
- A resumed walk is compared with the files as they are then. It's refused if one of its jumpers is
  in a port that the panels no longer have. The refusal is about the lowest-numbered such jumper. It
  gives the last line that set its ends, and says to put the port back or add `remove N` for it. A
  saved line that's wrong in another way, such as one port at both ends, gets no such advice.
- Only one run at a time can have a walk open.
- If a step can't be saved, the program stops, and the steps before it are kept. That includes a
  walk whose folder was deleted during the run, since the folder isn't made again.
- If steps.txt is edited or replaced during a run, the run stops at its next step or `done`, and
  saves nothing more. It can still be paused, which leaves the file as it is.
- A signal at the line editor's prompt puts back a deleted steps.txt, as a pause does. With
  piped input or a plain terminal, it just kills the run.
- If a symbolic link makes findings.csv and steps.txt one file, even one that isn't there yet,
  `done` saves no findings and stops with exit code 2. Steps can still be taken. A hard link is
  allowed, since a save replaces it and leaves the steps alone.
- findings.csv is written for a spreadsheet, so a cell that one would run as a formula, or change
  as a number, gets a `'` in front. One that looks like a date, such as MAR12 or DEC-1, doesn't.
