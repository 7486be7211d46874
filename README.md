# Multichannel Current Budget

Runs up to eight pulse programs at once, in real time, on simulated cells that share one supply.
Before each pulse a channel reserves its current. If the supply can't spare it, the channel waits,
and when its patience runs out it skips that pulse and goes on to the next.

## Running it

    stet release
    out/main --limit 1000 --patience 500ms --out results examples/*.csv

This takes two seconds. Several channels wait their turn, and channel 7 skips its 900 µA pulse.
`--limit` is in microamps, and `--help` lists the other options.

The first file is channel 1's program, and so on. A program is a CSV file of whole numbers, in which
a negative current is cathodic and 0 is a rest:

    current_ua,duration_ms
    200,200
    -200,200

The `--out` folder has to be new or empty. It gets:
- `channel-N.csv`, a trace with a row for each step: its outcome, the current requested and drawn,
  the wait, and the time and the cell's potential at the pulse's start and end.
- `log.csv`, with a row whenever a channel begins to wait, is granted current after waiting, skips
  a pulse, is cut off or is stopped.

The exit code is 0 if every program reached its end, even with skips. It's 1 if a cell reached
`--cutoff`, 2 for a mistake in the command or a program, and 3 if some output couldn't be written.

## What's proved, and what isn't

**Proved**
- The reserved total is the sum of what the channels hold. It's never over the limit or below zero.
- A request succeeds exactly when it fits, and no request that fits is left in the waiting line.
- A release takes only its own reservation off the books.
- A pulse switches its cell on once, at the reserved current, and switches it off before releasing
  the reservation. Nothing else switches a cell on.
- A reservation can't be copied or forgotten, on any path. The compiler enforces this one.

**Checked at run time**, on every call: the books cover each reservation that's released or
collected after a wait, and a channel joins the line only once, with a request that doesn't fit.

**Only tested**
- With all the channels running, what the cells draw stays within what's reserved, and nothing is
  left reserved at the end. Simulations check this through races, failed writes, cutoffs and stops.
- Patience, the order of the waiting line, waking a channel that was granted current, and that
  every wait and skip is logged.
- The cell model, the cutoff, the options, and reading and writing the files.
