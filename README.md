# Multichannel Current Budget

Runs up to eight pulse programs at once, in real time, on simulated cells that share one supply.
Before each pulse a channel reserves its current. If the supply can't spare it, the channel waits,
and when its patience runs out it skips that pulse and goes on to the next. A run can also be
rehearsed on an exact clock, without waiting.

## Running it

    stet release
    out/main --limit 1000 --patience 500ms --out results examples/*.csv

This takes two seconds. Several channels wait their turn, and channel 7 skips its 900 µA pulse.
`--limit` is in microamps, and `--help` lists the other options.

The first file is channel 1's program, and so on. A program is a CSV file of whole numbers, in which
a negative current is cathodic and 0 is a rest:

    current_ua,duration_ms
    200,200
    -200,200

A program that isn't UTF-8 is refused, even if its only odd byte is a µ in a column of notes. In
Excel, save it as "CSV UTF-8".

The `--out` folder has to be new or empty. It gets:
- `channel-N.csv`, a trace with a row for each step: its outcome, the current requested and drawn,
  the wait, and the time and the cell's potential at the pulse's start and end.
- `log.csv`, with a row whenever a channel begins to wait, is granted current after waiting, skips
  a pulse, is cut off or is stopped.

The exit code is 0 if every program reached its end, even with skips. It's 1 if a cell reached
`--cutoff`, 2 for a mistake in the command or a program, and 3 if a file or the printed summary
couldn't be written, even if a cell also reached the cutoff.

## Joining steps

Between two steps, another channel can take the current. To keep a balanced pair together, add a
`joined` column, whose cells are `yes`, `no` or empty:

    current_ua,duration_ms,joined
    600,20,
    -600,20,yes

When a pulse or a rest runs to its end, a joined step after it begins straight away, ahead of any
other channel. Whatever current it doesn't need goes to the oldest waiting requests that fit. Any
number of steps can be joined in a row. The mark means nothing on a first step or after a skip, and
a cutoff, a stop or a failed write still ends the channel.

**A joined step that's larger than the one before it may not fit,** since the limit always holds.
Then it waits like any other step, and can be skipped. A rehearsal shows whether that's likely.

## Rehearsing a run

    out/main --rehearse --limit 1000 --patience 500ms examples/*.csv

A rehearsal runs on a clock that starts at 0, on which only pulses and waits take time. It gives the
same report and files every time. NOTES.md has the order of things that happen at one instant.
With `--out` it writes the usual traces and log, and without it nothing. Eight programs of 100,000
steps take about a second, or several with `--out`.

After the usual summary it prints a line for each channel, and one for the supply:

    channel 7: ended 1000.000 ms, waited 700.000 ms, charge 20000 nC, planned 200000 nC
    supply: peak 970 uA, no waits from 2120 uA

- `ended` is when the channel's last recorded step ended.
- `waited` is all its waits together, including those that ended in a skip.
- `charge` is the net charge that its cell got, rounded toward zero, and `planned` is that of its
  whole program. 1 µA for 1 ms is 1 nC.
- `peak` is the most that was reserved at once, even for an instant.
- `no waits from` is the smallest `--limit` at which no step would wait, even for no time.

These lines are left out after a failed write or a signal. The exit codes are as in a real run.

**Limits.** A rehearsal exits with 2 and a message, before it writes anything, unless:
- It lasts less than 2^60 µs, which is about 36,000 years. So must the same rehearsal with no waits,
  in which skipped pulses would run.
- `no waits from` is less than 2^63 µA, which is about 9 × 10^18.
- Each program's planned charge, added up step by step, stays within ±2^127 nC, or about 10^38.

As in a real run, a cell's potential is worked out to about 15 digits, and that's what is compared
with the cutoff.

## What's proved, and what isn't

**Proved of a real run.** A rehearsal keeps the same books and uses the same cells, so the lines
about the total, requests, releases, exchanges and switching a cell hold for it too.
- There's one set of books, and its limit is the `--limit` that was parsed. The channels are given
  the parsed `--patience` and `--cutoff`.
- The reserved total is the sum of what the channels hold. It's never over the limit or below zero.
- A request succeeds exactly when it fits, and no request that fits is left in the waiting line.
- A release takes only its own reservation off the books, and the current goes to the oldest waiting
  requests that fit.
- A joined step exchanges the last pulse's reservation for its own. That succeeds exactly when it
  fits, whoever is waiting, and so always if it's no larger. What's left goes to the oldest waiting
  requests that fit.
- The books cover every reservation that's released, exchanged or collected after a wait, in any
  order of calls.
- A channel takes its program's steps in order, and each step asks for its own current on its own
  channel. It has at most one pulse, at that current, and counts as run only if its whole duration
  passed. A skipped step doesn't switch the cell on.
- A step asks by exchange exactly when it's joined and the step before it ran, unless the channel
  ends first. None of the earlier pulse's current is freed before that.
- Unless the run is being stopped, a step is skipped only after it has waited in line, and never if
  it's given current, however late the grant comes.
- A step never counts as run if its cell ends past `--cutoff`. Without that option, none is cut off.
- A channel ends at its first cutoff, stop or failed write, and not before its last step otherwise.
  Its summary says which, and counts the steps that were recorded as run and as skipped.
- A pulse switches its cell on once, at the reserved current, and switches it off before the
  reservation is released or exchanged. Nothing else switches a cell on.
- Switching a cell on or off keeps its charge and leaves the other cells alone, and a step's
  readings come from its own cell.
- Unless a write fails, each step records one trace row, and before that logs its wait and its skip,
  cutoff or stop. A pulse that waited and then ran logs its grant. The log and the trace agree on
  how long it waited.
- The channels' exit code is 3 if any failed to write or the summary couldn't be printed, or else 1
  if any was cut off, or else 0.
- A reservation can't be copied or forgotten, on any path. The compiler enforces this one.

**Proved of a rehearsal**
- The run that's reported and the run that's written have the parsed `--limit`, `--patience` and
  `--cutoff`. Neither `peak` nor a total in the log is ever over the limit.
- The channels' turns read no real clock and no random numbers.
- Unless a channel has just been granted current, the next turn is the earliest, with ties in the
  order that NOTES.md gives. The log is in time order.
- When a pulse has run and its row is written, a joined step after it asks by exchange, for its own
  current. That's in the same turn, before any current is freed or given.
- A step that's recorded as run lasted exactly its duration, and one that's skipped waited exactly
  the patience.
- The search for a cut-off pulse's length gives a time at which the cell is within the cutoff, and
  a microsecond later isn't. If it's past the cutoff from the start, that time is 0.
- A program's planned charge is added up exactly.
- No files are made without `--out`, or before the figures have been worked out. No figures are
  printed once a channel has failed to write, a sync has failed or a signal has been noticed.

**Where the proofs stop**
- A proof can't follow the books from one task to another. So that they cover every reservation is
  proved in src/holders.stet, of the real books together with all that they've given out. That
  carries over to a run if a channel has one task, and no release comes between a refusal and
  joining the line. Those two are only tested.
- The proofs about a step's pulse and cell assume that each reservation is for the channel and the
  current that were asked for. That's proved separately, of the books.
- They end where a row or the summary is handed over to be written, and begin once the options
  and programs have been parsed.

**Also checked at run time**, on every call: the books cover each reservation that's released,
exchanged or collected after a wait, an exchange stays on its own channel, and a channel joins the
line only once, with a request that doesn't fit.

**Only tested**
- With all the channels running, what the cells draw stays within what's reserved, and nothing is
  left reserved at the end. Simulations check this through races, failed writes, cutoffs and stops.
- That in a real run, no other channel gets to ask between a pulse's end and its joined step's
  exchange. Simulations check this in many orders of tasks.
- That a real wait lasts until patience runs out, that a channel wakes when it's granted current,
  and that the recorded times and currents are the real ones. The tests go up to a patience of 90
  minutes and a cutoff of 48 V.
- The cell's potentials, and that a pulse is cut off as it reaches the cutoff and no sooner. Both
  are compared with a plain model over whole runs.
- The rest of a rehearsal: which steps run, wait or are cut off, the other figures, the limits
  above, and how a failed write or a stop ends a channel. Whole rehearsals are compared with a plain
  model.
- That a rehearsal repeats byte for byte, and that no step waits at `no waits from` while some step
  does at 1 µA less.
- Parsing the options and the programs, which file goes to which channel, writing the files and
  the summary, stopping at a signal, and the exit code that the program ends with.
