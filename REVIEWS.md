# Reviews

## 2027-01-07, of 6fc81ce (after `at` and short ports)
No bug found.

**Tried, on the built program**
- 3,000 random walks with `at`, short ports, single ends, `remove`, `reclassify` and pauses. The
  classes, ends, orders, missing records and conflicts in findings.csv all agreed with a model that
  was written for this review.
- Names with colons, spaces, dashes, Greek letters and escapes, labels that look like commands or
  numbers, and bad ends in either order.
- A real terminal: Tab, the prompt, Ctrl-C, Ctrl-D, `TERM=dumb`, and pastes of 600 ends.
- Files cut short or linked, steps.txt edited during a run, two runs on one walk, and the program's
  own output, steps and findings piped back in.
- 10,000 records: 9 s piped as whole jumpers, 22 s as 20,000 single ends, and under 0.1 s to resume.

**For the owner to decide**

Each of these follows README.md or NOTES.md, but can put an end on the wrong panel or lose one. The
worst is first. They use the sample files, and ` / ` separates lines.

1. **A paste straight after `at`, with no Enter, leaves the previous panel current.**
   `at PP-A / at PP-BXC-1 :1 ? / XC-2 :2 ? / done` records a jumper labeled `at PP-BXC-1` in PP-A:1,
   and XC-2 in PP-A:2. Both were meant for PP-B. Nothing is refused, and the exit code is 0.
   README.md names this gap, but it now misplaces every short port until the next `at`. Should such
   a line be refused, unless the inventory has that label?
2. **Some mistyped `at` lines are refused, but keep the previous panel.** The ticket drops the panel
   after an unknown name "so that the next lines don't land on the previous one". After `at PP-A`,
   each of these is refused, and a following `XC-2 :2 ?` is then recorded in PP-A:2:
   - `atPP-B`. That's easy to type, since Tab completes `at` with no space after it.
   - `at` alone, or `at PP-B: 1`.
   - `at R:1 Top`, in a room that has the panel `R:1 Top`. Yet `at Rack 4` does drop the panel.

   If XC-2 was already seen on PP-A, the answer is `Already recorded`, and its PP-B end isn't saved.
   Should these drop the panel too?
3. **A space before a port's colon moves the end to the current panel.** `at PP-A / XC-4 PP-B :4 ?`
   records the label `XC-4 PP-B` in PP-A:4, with no warning. With no current panel it's refused.
   Should a label that ends in a panel's name be refused before a short port?
4. **Two pastes that run together are accepted if the first one's short port can't be read.** With
   no current panel, as after resuming, `XC-1 :1 ?XC-2 PP-B:2 ? / done` records one jumper labeled
   `XC-1 :1 ?XC-2`, calls XC-1 missing, and exits with 0. On its own line, `XC-1 :1 ?` is refused.
