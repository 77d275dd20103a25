# Notes

## Open questions about the spec

- **May the arm hold back to save a wafer?** Taken as yes. If starting a move later keeps a finished
  wafer within its limit, the table delays that move and names the limit as the cause. A wafer is
  reported as left too long only when no timing of these moves keeps every limit. So a controller
  has to follow the exported times, and not just run each move as soon as it can.
- **Who says what the chambers hold at the start?** The moves do. A chamber starts full if the first
  move that uses it picks from it, since no other start could work.
- **Does a wafer visit a chamber twice?** Taken as no. Each chamber does one step of the recipe, and
  chambers with the same step number work in parallel.
- **Is filling or emptying the tool part of the table?** Taken as no. It covers the repeating cycle.

## Rules that must always hold

1. A chamber never holds two wafers, and the arm never picks from an empty one.
2. No wafer skips a step or goes back.
3. A cycle is valid only if it leaves every chamber as it found it.
4. No wafer leaves before its processing ends, even if that began in the cycle before.
5. A wafer that waits longer than its limit is always reported, to the millisecond and across the
   cycle boundary, and such a sequence is never exported.
6. The cycle time is the shortest whole number of milliseconds in which the arm can really repeat
   these moves.
7. My table is never lost or overwritten without my say.
