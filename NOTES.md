# Notes

## Open questions about the spec

None.

## Rules that must always hold

1. A chamber never holds two wafers, and the arm never picks from an empty one.
2. No wafer skips a step or goes back.
3. A cycle is valid only if it leaves every chamber as it found it.
4. No wafer leaves before its processing ends, even if that began in the cycle before.
5. A wafer that waits longer than its limit is always reported, to the millisecond and across the
   cycle boundary, and such a sequence is never exported.
6. The cycle time is the shortest whole number of milliseconds in which the arm can really repeat
   these moves.
7. My table is never lost or overwritten without my say.
8. A travel time that's been entered is changed only when I say so.
9. A wafer is shown as late only if saving it would make another wafer late, or lengthen the cycle or a
   chamber's longest overstay.
10. Every order that I'm offered gets a ✓ when I take it, with just the cycle time and output that the list
    showed.
11. None of the five best safe orders is ever missed.
12. Looking at orders never changes my table, and taking one changes only its moves.
13. No order that I'm offered, and no sequence that's exported, moves a wafer into or out of a chamber
    that's out of service.
14. Taking a chamber out of service and putting it back leaves my table just as it was.
15. No digit, point or sign that I type for a time or a step is ever dropped.
16. I can always see the time that I'm typing.

## Other rules

- The arm carries one wafer, and never waits with it in hand.
- The arm holds back if that keeps a finished wafer within its limit. So a controller has to follow the
  exported times, and not just run each move as soon as it can.
- The moves decide what the chambers hold at the start. A chamber starts full if the first move that uses
  it picks from it.
- No wafer visits a chamber twice. Each chamber does one step of the recipe, and chambers with the same
  step number work in parallel.
- The table covers only the repeating cycle, and not filling or emptying the tool.
- In always has a wafer, and Out always has room. Out follows the highest step of any chamber, even
  one that no move uses or that's out of service. To drop a step from the recipe, delete its chambers.
- A chamber that's out of service can still be chosen for a move, by typing, by Space or by `a`.
- The wafers at the start are numbered from the last step back, and those in parallel chambers in the
  order that the chambers are listed, whichever was loaded first. Each new wafer gets the next number.
- A wait that equals its limit is allowed.
- When the limits can't all be kept, the chambers listed first keep theirs where they can. Each of the
  others, in the listed order, overstays by as little as it then can, and the cycle time shown is the
  shortest for that. Within that cycle and those longest overstays, the moves are treated in the same
  way, from move 1 down.
- Every cycle has the same timing, so a pace that falls between two milliseconds is rounded up. A
  chain of waits that spans several cycles gathers their rounding in one wait, which may pass 1 ms.
- The hourly output is rounded down to a hundredth.
- A cycle in which every time is 0 has no timetable.
- A time is from 0 to 999,999,999 ms. One that isn't whole milliseconds is refused, and not rounded.
- A time in seconds is refused if it has a comma. In milliseconds, commas may separate the thousands.
- A travel time may differ by direction. Typing one fills the way back if that's blank. A blank one is
  a problem only if the arm makes that trip.
- Names are distinct whatever their case, aren't In or Out, and don't begin with `=`, `+`, `-` or `@`.
  Enough of a name's beginning chooses a station.
- Deleting a chamber deletes its moves and travel times, and changes no others.
- Of two orders with the same cycle and travel, look at the first move where they differ. The one whose
  From, or else whose To, is higher on the Travel sheet is listed first.
- The remark on blank travel times is made if any order needs one, even an order that couldn't be safe.
- "None of these beats yours." needs a ✓, and compares the outputs exactly, not as rounded.
- With nothing to list, `o` names the lowest step that no chamber in service does, or else says that the
  tool is too large, or else that no order was found.
- Taking an order is one step of undo, which goes back to Moves, or none if those are the moves already.
- Keys that are pressed during a search take effect when it ends.
- A message at the foot of the screen is cut short if it would hide the selected row.
- In the prompt for a travel time, two names that are both too long share the room equally. Below 80
  columns, a prompt's names are cut as they are at 80.
- A table with problems can be saved. A file that isn't a table, or has an unknown field, is refused
  and left alone.
- Saving asks first if something else has changed the file, and quitting asks if there are changes.
- After a signal or an unanswered Ctrl-C, changes go to NAME.unsaved-N.json in the working folder. If
  that fails, they're printed. An edit that's finished just as the signal comes may go to a second copy.
- SIGINT and SIGQUIT end the program even if it was started with them ignored.
- Without `--export`, the sequence goes to NAME.cycle.csv in the working folder. An export replaces
  an earlier one or an empty file, and no other. It never takes the name of the table's own file, even
  before that has been saved.
- A link is followed to the table, or to the file that `--export` names. One at NAME.cycle.csv is refused.
