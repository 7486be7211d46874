# Notes

## Rules that must always hold
1. The total that the channels have reserved is never over the supply's limit, or below zero.
2. Each reservation is spent by exactly one pulse or released, even if its channel fails partway.
3. A pulse never draws more than it reserved, and a cell draws nothing without a reservation.
4. A request succeeds exactly when the reserved total plus the request fits within the limit. So no
   channel is kept waiting for current that the supply can spare.
5. A step is skipped only once patience has run out for it or its group's first step, and every wait
   and skip is logged.
6. A group runs whole or is skipped whole, unless its channel ends early. Once it has begun, none of
   its steps waits, and other channels are given only the current that the rest of it doesn't need.
7. Each line after a program's header is blank or gives exactly one step, or the program is refused.
8. A rehearsal keeps every rule of a real run about reservations, waits, skips, groups and the
   cutoff.
9. Rehearsing the same programs with the same options always gives the same report and files, byte
   for byte.
10. Rehearsed at the `no waits from` limit, no step waits. At 1 µA less, some step does, unless the
    figure is 0 and there's no such limit.

## Other rules

### Reading programs
- Every program is read before anything runs or is written, so a mistake in one stops the whole run.
- A program can't have any of its three columns twice. A duration is at least 1 ms.
- White space in a heading is what Unicode calls that. So a heading with a zero-width space (U+200B)
  is another heading, and is ignored.
- A line is blank if it has nothing but spaces, tabs and commas. After the header, so is a row whose
  cells are all empty but quoted.
- A CR on its own counts as a line break in a cell.
- A `joined` cell has to be in lower case, and any spaces around it are ignored. A wrong one is a
  mistake even on a first step.

### Waits and skips
- The supply counts a current by its size, so opposite pulses don't cancel.
- Released current goes to the oldest waiting requests that fit, before any channel can ask again.
  So small pulses may pass a large one that's waiting, even until it's skipped.
- All channels have the same patience, and it starts again for each step that asks.
- A pulse or a group that needs more than the whole supply waits and is skipped like any other.
- A skipped pulse's duration isn't waited out: the next step begins at once. Its trace row starts
  and ends at the time when the channel gave up.

### Cells, and channels that end early
- Each cell is 10 Ω in series with 100 Ω and 1 mF in parallel, and starts at 0 mV.
- With `--cutoff`, a pulse ends when its cell's potential reaches the cutoff, or doesn't begin if it
  would start past it. That channel ends there, and the others go on.
- A failed write ends only the channel that made it. Rows are written as they happen, so a run
  that's killed leaves what it had done. The printed counts are of the rows in the trace, so they
  leave out a step whose row couldn't be written, even if its pulse ran.
- Ctrl-C, TERM or HUP switches every cell off, records each unfinished channel's step as `stopped`,
  and ends the program by that signal.
- After a cutoff, a stop or a failed write, the rest of a group gets no rows.

### Timing in a real run
- A pulse stays on for as long as the program is held up, as by Ctrl-Z or a slow disk, so its cell
  may pass the cutoff by a long way. A pulse that passes the cutoff only because it ran late is
  recorded as cut off too.
- A grant that comes just after patience runs out, but before the channel has given up, is used.
- A pulse's row is written before its joined step begins, so the cell is off for as long as that
  takes, and the group frees nothing until then.
- The other channels go on while a long group's skips are written, so their rows may come between
  those in the log.

### Rehearsals
- A pulse that's cut off lasts the most whole microseconds that keep its cell within the cutoff. If
  that's none, it's given its current and ends at that instant, having drawn nothing. What it
  reserves still counts towards `peak` and `no waits from`.
- Things at one instant happen one at a time. The next is of the first of these kinds that's due, on
  the lowest channel: a pulse ends and its current goes to its joined step and then to the oldest
  waiting requests that fit, a wait runs out of patience and its whole group is skipped, a channel
  asks for its next step.
- The log is in that order. The grants that a pulse's end allows come straight after it, oldest
  first, and each of their rows has the total with all of them reserved.
- A failed write changes when the other channels run. If that takes them past the clock's limit,
  they're recorded as stopped.
- The figures are worked out before the files are written, so a signal that comes early leaves every
  channel stopped at its first step.
