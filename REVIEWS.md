# Reviews

## 2027-01-07, of 6fc81ce (after `at` and short ports)
No bug found.

**Tried, on the built program**
- 3,000 random walks with `at`, short ports, single ends, `remove`, `reclassify` and pauses. The
  classes, ends, orders, missing records and conflicts in findings.csv all agreed with a model that
  was written for this review.
- Names with colons, spaces, dashes, Greek letters and escapes, labels that look like commands or
  numbers, and bad ends in either order.
- A real terminal: Tab, the prompt, Ctrl-C, Ctrl-D, `TERM=dumb`, and pastes of 600 ends.
- Files cut short or linked, steps.txt edited during a run, two runs on one walk, and the program's
  own output, steps and findings piped back in.
- 10,000 records: 9 s piped as whole jumpers, 22 s as 20,000 single ends, and under 0.1 s to resume.

**For the owner to decide**

Each of these follows README.md or NOTES.md, but can put an end on the wrong panel or lose one. The
worst is first. They use the sample files, and ` / ` separates lines.

1. **A paste straight after `at`, with no Enter, leaves the previous panel current.**
   `at PP-A / at PP-BXC-1 :1 ? / XC-2 :2 ? / done` records a jumper labeled `at PP-BXC-1` in PP-A:1,
   and XC-2 in PP-A:2. Both were meant for PP-B. Nothing is refused, and the exit code is 0.
   README.md names this gap, but it now misplaces every short port until the next `at`. Should such
   a line be refused, unless the inventory has that label?
2. **Some mistyped `at` lines are refused, but keep the previous panel.** The ticket drops the panel
   after an unknown name "so that the next lines don't land on the previous one". After `at PP-A`,
   each of these is refused, and a following `XC-2 :2 ?` is then recorded in PP-A:2:
   - `atPP-B`. That's easy to type, since Tab completes `at` with no space after it.
   - `at` alone, or `at PP-B: 1`.
   - `at R:1 Top`, in a room that has the panel `R:1 Top`. Yet `at Rack 4` does drop the panel.

   If XC-2 was already seen on PP-A, the answer is `Already recorded`, and its PP-B end isn't saved.
   Should these drop the panel too?
3. **A space before a port's colon moves the end to the current panel.** `at PP-A / XC-4 PP-B :4 ?`
   records the label `XC-4 PP-B` in PP-A:4, with no warning. With no current panel it's refused.
   Should a label that ends in a panel's name be refused before a short port?
4. **Two pastes that run together are accepted if the first one's short port can't be read.** With
   no current panel, as after resuming, `XC-1 :1 ?XC-2 PP-B:2 ? / done` records one jumper labeled
   `XC-1 :1 ?XC-2`, calls XC-1 missing, and exits with 0. On its own line, `XC-1 :1 ?` is refused.

## 2027-01-07, of 7eb5447 (the same code, where the review above didn't look)
No bug found.

**Tried, on the built program**
- 1,500 random walks, each resumed with other inventories, and then in a room whose ports were
  respelled, reordered or lost. No jumper's number, label or ends changed, the printed classes
  agreed with findings.csv, and a walk was refused just when a jumper was in a lost port.
- Input files as spreadsheets export them: UTF-16, Windows-1252, semicolons, CR alone, stray quotes
  and cells of several lines. Each was read rightly or refused. Also numbers and formulas as labels,
  orders and ports in findings.csv, read as text and not in a spreadsheet.
- A terminal: each way of leaving the reclassify question, history, tiny windows, redirected output,
  signals, and pastes of 2,000 jumpers with and without bracketed paste.
- 100 kills at random moments, a save that fails for lack of room, and odd paths for the walk.
- 5,000 records, all unlabeled, shifted by one, typed twice, removed or reclassified: at most 8 ms
  a line. `at` and `check` in a room of 192,000 ports.

**For the owner to decide**

None of these goes against README.md or NOTES.md, but each can lose a jumper or mislead the
work-order team. The worst is first. They use the sample files, and ` / ` separates lines.

1. **The refusal for a lost port gives a line's number, but the cure needs a jumper's.** Type
   `XC-1 PP-A:1 ? / XC-1 PP-B:1 ? / NEW PP-A:6 PP-B:6 / XC-2 PP-A:2 PP-B:2`, and take PP-A:6 out of
   the panels. Resuming says `steps.txt, line 3: the room has no port PP-A:6`, and NOTES.md says to
   add `remove N`. That jumper is #2, but the walk can't be opened to list it. Add `remove 3`, and
   the refusal is the same. Add `remove 2` below it, and the walk opens without XC-2, which `done`
   calls missing. Each joined end puts the numbers one further apart. Should it name the jumper?
2. **Lines after a piped `done` are dropped with no warning.** Two technicians' files piped as one,
   `XC-1 PP-A:1 PP-B:1 / done / XC-2 PP-A:2 PP-B:2 / done`, report XC-2 as missing, and exit with 0.
   Should unread lines be warned of, as refused ones are?
3. **The reclassify question can swallow pasted jumpers.** With `TERM=dumb`, paste
   `XC-1 PP-A:2 PP-B:2 / reclassify 1 / XC-3 PP-A:3 PP-B:3`, and type `y / done`. The XC-3 line gets
   only `Type y or n.`, so XC-3 is missing, and the exit code is 0. The line editor does the same at
   a terminal without bracketed paste. Should the reply say that the line wasn't recorded?
4. **`quit` and `done` don't put back a deleted steps.txt, as a step does.** Type a jumper, delete
   the file, and `quit`. It says `Run the same command to go on`, but that starts an empty walk.
   After `done` the findings are right, but the next run's `done` replaces them with every record
   missing. Should both save the steps again?
5. **findings.csv doesn't show that it's out of date or incomplete.** After `done`, reopen the walk,
   type `XC-1 PP-A:1 PP-B:1` and pause. The file still calls XC-1 missing, and the pause doesn't say
   so. Nor does the file show that a piped line was refused, which also shifts the later numbers:
   `XC-1 PP-A:1 PP-B:9 / XC-2 PP-A:5 PP-B:2 / XC-3 PP-A:3 PP-B:3 / remove 2 / done` removes XC-3,
   and not XC-2. Only standard error and exit code 1 warn of it. Should the findings say so?
6. **A label or an order such as `DEC-1` is saved with no `'`,** so a spreadsheet may show it as a
   date. Should those be marked too?
