# Notes

## Rules that must always hold

1. A chamber never holds two wafers, and the arm never picks from an empty one.
2. No wafer skips a step or goes back.
3. A cycle is valid only if it leaves every chamber as it found it.
4. No wafer leaves before its processing ends, even if that began in the cycle before.
5. The cycle time is the shortest whole number of milliseconds in which the arm can really repeat
   these moves.
6. A wafer that waits longer than its limit is always reported, to the millisecond and across the cycle
   boundary. It's shown as late only if saving it would make another wafer late, or lengthen the cycle or a
   chamber's longest overstay.
7. No sequence that's exported, and no order that I'm offered, has a late wafer, or moves one into or out
   of a chamber that's out of service.
8. None of the five best safe orders is ever missed, and each that I'm offered gets a ✓ when I take it, with
   just the cycle time and output that the list showed.
9. My table is never lost or overwritten, and no travel time that's been entered is changed, without my say.
10. Looking at orders never changes my table, and taking one changes only its moves.
11. Taking a chamber out of service and putting it back leaves my table just as it was.
12. I can always see the time that I'm typing, and no digit, point or sign that I type for a time or a step
    is ever dropped.

## Other rules

**The moves**
- The table covers only the repeating cycle, and not filling or emptying the tool. A chamber starts full if
  the first move that uses it picks from it.
- In always has a wafer, and Out always has room. Out follows the highest step of any chamber, even one that
  no move uses. To drop a step from the recipe, delete its chambers.
- The wafers at the start are numbered from the last step back, and those in parallel chambers in the
  order that the chambers are listed, whichever was loaded first. Each new wafer gets the next number.

**The timetable**
- The arm carries one wafer, and never waits with it in hand. Since it may hold back before a pick, a
  controller has to follow the exported times, and not just run each move as soon as it can.
- A pace that falls between two milliseconds is rounded up. A chain of waits that spans several cycles
  gathers their rounding in one wait, which may pass 1 ms.

**Editing**
- A time is from 0 to 999,999,999 ms. One that isn't whole milliseconds is refused, and not rounded. Commas
  may separate the thousands in milliseconds, but a time in seconds is refused if it has one.
- Typing a travel time fills the way back if that's blank.
- Names are distinct whatever their case, aren't In or Out, and don't begin with `=`, `+`, `-` or `@`.
  Enough of a name's beginning chooses a station.
- A chamber that's out of service can still be chosen for a move, by typing, by Space or by `a`.

**The best orders**
- Of two orders with the same cycle and travel, look at the first move where they differ. The one whose
  From, or else whose To, is higher on the Travel sheet is listed first.
- The remark on blank travel times is made even if the order that needs one couldn't be safe.
- "None of these beats yours." needs a ✓, and compares the outputs exactly, not as rounded.
- With nothing to list, `o` names the lowest step that no chamber in service does, or else says that the
  tool is too large, or else that no order was found.
- Taking an order is one step of undo, which goes back to Moves, or none if those are the moves already.
- Keys that are pressed during a search take effect when it ends.

**The screen**
- A message at the foot of the screen is cut short if it would hide the selected row.
- In the prompt for a travel time, two names that are both too long share the room equally. Below 80
  columns, a prompt's names are cut as they are at 80.

**Files and signals**
- A table with problems can be saved. A file that isn't a table, or has an unknown field, is refused
  and left alone.
- A save doesn't ask if the file has been deleted, or already holds just what would be saved.
- An export doesn't take the name of the table's file even before that has been saved.
- A link is followed to the table, or to the file that `--export` names. One at NAME.cycle.csv is refused.
- An unanswered Ctrl-C keeps unsaved changes as a signal does. An edit that's finished just as a signal comes
  may go to a second copy.
- SIGINT and SIGQUIT end the program even if it was started with them ignored.
