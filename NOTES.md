# Notes

## Open questions about the spec
- **Should a run take real time?** The spec doesn't say. It does here, as it would on real cells, so
  a program of an hour takes an hour, and the recorded times differ a little from run to run.
  A pulse also stays on for as long as the program is held up, as by Ctrl-Z or a slow disk. It still
  counts as run, unless its cell has passed the cutoff, which it may do by a long way. Simulated
  time would make every pulse exact.
- **Should a large request be able to hold back small ones?** The spec says that a request succeeds
  exactly when it fits, so it can't. A large pulse may be skipped while small ones keep passing it.
- **Has each channel a patience of its own?** Here all have the same one, and it starts again for
  each pulse.
- **Should the summary count a pulse that ran but couldn't be recorded?** It doesn't here, so that
  it agrees with the trace. After a failed write, a cell may have had one more pulse than either
  shows.
- **Should a program that isn't UTF-8 be read?** It's refused here, even if the only odd byte is a µ
  in a column of notes, as Excel's plain CSV format may save it.

## Rules that must always hold
1. The channels never have more current reserved than the supply's limit.
2. Each reservation is spent by exactly one pulse or released, even if its channel fails partway.
3. A pulse never draws more than it reserved, and a cell draws nothing without a reservation.
4. A request succeeds exactly when the reserved total plus the request fits within the limit. So no
   channel is kept waiting for current that the supply can spare.
5. A release never takes the total below zero.
6. A pulse is skipped only once its channel's patience has run out, and every wait and skip is
   logged.

## Other rules
- A pulse reserves the size of its current, whatever its sign. Opposite pulses don't cancel.
- Released current goes to the oldest waiting requests that fit, before any channel can ask again.
- A pulse that's larger than the whole supply waits and is skipped like any other.
- A skipped pulse's duration isn't waited out: the next step begins at once. Its trace row starts
  and ends at the time when the channel gave up.
- A grant that comes just after patience runs out, but before the channel has given up, is used.
- A pulse lasts at least its duration. The traces give measured times, which run a little late, and
  the lateness adds up over a program.
- Each cell is 10 Ω in series with 100 Ω and 1 mF in parallel, and starts at 0 mV.
- With `--cutoff`, a pulse ends when its cell's potential reaches the cutoff, or doesn't begin if it
  would start past it. That channel ends there, and the others go on. A pulse that passes the cutoff
  only because it ran late is recorded as cut off too.
- A failed write ends only the channel that made it. Rows are written as they happen, so a run
  that's killed leaves what it had done. The printed counts are of the rows in the trace, so they
  leave out a step whose row couldn't be written, even if its pulse ran.
- Ctrl-C, TERM or HUP switches every cell off, records each unfinished channel's step as `stopped`,
  and ends the program by that signal.
- Every program is read before anything runs or is written, so a mistake in one stops the whole run.
- A program's columns are found by name, and it can't have either one twice. Other columns are
  ignored, and so is a row of nothing but spaces, tabs and commas. A duration is at least 1 ms.
