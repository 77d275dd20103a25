# Reviews

## 2027-01-08, at bd5624b

Two small bugs, both with long names. No wrong cycle time, verdict, order or export was found.

### Bugs

1. **With long chamber names, a travel time is typed blind, or shows as another number.**
   - Input: open the example at 80 by 24. Rename Etch to `PM1 dielectric etch, north side` and Rinse to
     `PM2 megasonic rinse, north side`. In Travel, select the trip from the first to the second, and type
     `15000`.
   - Right: what's typed shows. The names were accepted, README.md says that 80 columns are enough, and a
     mistyped travel time can still get a ✓.
   - Seen: the foot reads `Travel from PM1 dielectric etch, north side to PM2 megasonic rinse, north si…`,
     and no digit shows anywhere. Enter and `y` store 15,000 all the same. With the second name cut to
     `PM2 megasonic rinse, north`, typing `12500` shows as `north: 00`, with no sign that digits are hidden.
2. **A table whose name is 208 to 220 bytes long, without `.json`, loses its unsaved changes.** Few people
   will have such a name, which is why this comes second. It takes 70 characters in Japanese.
   - Input: in a writable folder, open a table named by 220 `x`s and `.json`. Press `x`, `s`, Tab and Space,
     and close the terminal.
   - Right: NAME.cycle.csv and NAME.unsaved-1.json are written, as NOTES.md says. Both names are legal, and
     both are written at every other length from 1 to 240.
   - Seen: the save works, but `x` gives "access is denied", and no copy of the changes is left. After
     SIGTERM they're printed, with the same reason. The export fails from 213 bytes to 220. At 220 it also
     fails when `--export` names that file.

### For the owner to decide

Each of these was tried, and is within the rules as they're written, but could hurt a user.

- **An old export outlives its table.** Export the example, take Etch out of service and save. `x` is now
  refused, but the earlier CSV stays and still sends wafers into Etch. Nothing says that it's out of date.
- **`o` both finds orders and overwrites.** If something else has changed the file, typing `s` and `o` to
  save and search answers the question instead, and the other version is lost.
- **An export replaces whatever begins like one, without asking.** b/line.json's replaced a/line.json's, and
  a line of notes that had been added to an export was lost too.
- **Unsaved changes have only the working folder to go to.** With that removed, closing the terminal lost
  them, though the table's own folder could be written. This and the shared export were accepted in an
  earlier ticket.
- **Names are cut to 28 columns on every sheet.** Two chambers whose names differ only after that look the
  same in From and To.
- **`a` suggests a chamber that's down,** even if a parallel one is in service. The move is marked as at fault.
- **A last step whose chambers are all down can't be skipped.** That's the open question in NOTES.md. It
  agrees with SPEC.md's rule that no wafer skips a step.

### Tried, with nothing else wrong

All of this was done to the built program, on a terminal.

- 1,200 random tools against a separate model, with parallel chambers, chambers down, ties and blank trips:
  the verdict, the cycle, each line of `o`, the remark on blanks, and the export of an order that was taken.
- 12,700 random irregular cycles, for "paced by" and for waits that are put down to rounding, of which the
  longest was 3 ms. In a tie "paced by" named one chamber, as README.md says.
- The largest searches, with all ties, all zeros, no limits and the longest times: under 3 s each. A table
  of 2,000 moves opened, and took Space twice and a save, in under a second.
- 36,000 random keys at heights from 10 to 50 rows. Nothing panicked, and every file that was saved reopened.
- Files that were cut short, empty, doubled or had a field twice, links, two copies saving one table, an
  export aimed at the table, odd file names, and running without a terminal.
- Odd times, a paste, deleting every chamber and undoing that, Ctrl-C while typing, in the help and after
  `o`, and SIGHUP, SIGINT, SIGQUIT and SIGTERM.

## 2027-01-08, at 9c0e00d

A second review of the same code, which looked where the first didn't. It found one more bug, which is rare.
The two above are still open.

### Bugs

1. **A signal loses unsaved changes if the terminal has stopped taking output,** as a frozen one has.
   - Input: open the example on an 80 by 24 pseudo-terminal, and press `s`, Tab and Space. Suspend the
     terminal's output with `tcflow(fd, TCOOFF)`, and send SIGTERM. Or else stop reading from the terminal,
     press Tab 60 times, and send SIGTERM, SIGHUP, SIGINT or SIGQUIT.
   - Right: NAME.unsaved-1.json is written. NOTES.md says that after a signal the changes go there, or are
     printed, and its rule 7 says that the table is never lost. The working folder could be written.
   - Seen: it ends after 6 s with "stopped: the grace period after a signal ran out". The changes are in no
     file, and aren't printed. They're kept if output resumes after 2 s, or if the stalled terminal is
     closed instead. Ctrl-S doesn't bring this on.

### For the owner to decide

- **`.5s` typed straight onto a cell is stored as 5,000 ms.** Only Enter or a digit begins typing, so the
  point is dropped and the prompt shows `5s`. After Enter, the same text is refused. In the example, with
  Rinse's process at `8s`, a max wait of `0.5s` gets a ✗, but `.5s` gets a ✓ and exports a wait of 5,000 ms.
- **`none` and Enter, typed straight onto a Max wait, replace all the moves.** The `o` opens the best orders,
  and Enter takes the first. The limit stays as it was. `u` brings the moves back.
- **`q` doesn't ask when the screen has the only copy.** Save, have something else delete or replace the
  file, and press `q`. It quits at once, since nothing was edited.
- **The copy of unsaved changes isn't as private as the table.** A table with mode 600 left one with 644.

### Tried, with nothing else wrong

All of this was done to the built program, on a terminal.

- 200 sessions of 96 random editing steps, typed ahead, against a separate model of the keys, undo and redo.
  The saved file was compared every 12 steps. Names had accents, Japanese, commas and quotes.
- 300 random irregular cycles, 154 of them late, replayed from the screen: the waits, the `!` beside them,
  the verdict, Waited, the timelines and the times in the line below each move.
- Late irregular tables: an edit took under 0.4 s at about 2,000 moves, and 1.3 s at 6,565. 3,000 edits of
  a table of some 260 moves took 68 MB.
- Resizing on each sheet, and in the prompt, the help, the orders and two of the questions, from 0 by 0 to
  1,000 by 200. Cursor keys, Tab and pastes in the prompt.
- Under a real shell: closing the window, and Ctrl-Z followed by `fg`, `bg`, `kill`, `exit` or closing it.
- Writes that fail partway, a missing or renamed folder, a folder, pipe or link at the unsaved copy's name,
  exports to devices, and hidden or non-UTF-8 file names. JSON with a BOM, CRLF, fractions, huge numbers
  and escape codes.

Files that the user may not write weren't tried, since this review ran as root.
