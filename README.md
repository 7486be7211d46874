# Multichannel Current Budget

Runs up to eight pulse programs at once, in real time, on simulated cells that share one supply.
Before each pulse a channel reserves its current. If the supply can't spare it, the channel waits,
and when its patience runs out it skips that pulse and goes on to the next. A run can also be
rehearsed on an exact clock, without waiting.

## Running it

    stet release
    out/main --limit 1000 --patience 500ms --out results examples/*.csv

This takes two seconds. Several channels wait their turn, and channel 7 skips its 900 µA pulse.
`--limit` is in microamps, and `--help` lists the other options.

The first file is channel 1's program, and so on. A program is a CSV file of whole numbers, in which
a negative current is cathodic and 0 is a rest:

    current_ua,duration_ms
    200,200
    -200,200

Columns are found by their headings, `current_ua`, `duration_ms` and `joined`, which may have
ordinary spaces or tabs around them. A heading that differs from one of those only in capitals or in
other white space around it, such as `Joined` or a no-break space, is a mistake. **Any other heading
is ignored, even `join`.**

A row is one line. Cells may be quoted, but one with a line break in it is a mistake, even in a
heading or a column of notes. So is a ditto mark (`"`), which opens a quoted cell.

A program that isn't UTF-8 is refused, even if its only odd byte is a µ in a column of notes. In
Excel, save it as "CSV UTF-8".

The `--out` folder has to be new or empty. It gets:
- `channel-N.csv`, a trace with a row for each step: its outcome, the current requested and drawn,
  the wait, and the time and the cell's potential at the pulse's start and end.
- `log.csv`, with a row whenever a channel begins to wait, is granted current after waiting, skips
  a pulse, is cut off or is stopped. Its total is what's reserved, and `requested_ua` is the step's
  own current, as in a trace.

The exit code is 0 if every program reached its end, even with skips. It's 1 if a cell reached
`--cutoff`, 2 for a mistake in the command or a program, and 3 if a file or the printed summary
couldn't be written, even if a cell also reached the cutoff.

## Joining steps

Between two steps, another channel can take the current. To keep a balanced pair together, add a
`joined` column, whose cells are `yes`, `no` or empty:

    current_ua,duration_ms,joined
    600,20,
    -600,20,yes

A step and all the joined steps straight after it are a *group*, of any length. The mark means
nothing on a program's first step.

Each step reserves the largest current, by size, of itself and the rest of its group, and draws only
its own. So the first step asks and waits for all that the group needs, and a joined step never
waits. When a pulse ends, whatever the group no longer needs goes to the oldest waiting requests
that fit. A cutoff, a stop or a failed write still ends the channel, and frees all that it held.

When a group's first step is skipped, the rest are skipped at once, without asking for current. Each
counts as skipped, and has its own trace row and one `skipped` row in the log, with a wait of 0. So
a group runs whole or is skipped whole, unless its channel ends early.

**The price is that a group needs its largest current from its start.** So it may wait or be skipped
more often, and keep other channels waiting longer, even until they skip.

## The charge in a real run

**A pair with unequal halves doesn't balance in a real run,** even if it's joined and rehearses to
0 nC. Each real pulse lasts a little longer than its duration, and that time counts for more at the
larger current. 400 pairs of `400,1,` and `-100,4,yes` have left about 10000 nC.

A trace has the measured times. To get the charge that a cell really got, in nC, add up
`drawn_ua` × (`end_ms` − `start_ms`) over its rows:

    awk -F, 'NR > 1 { nc += $4 * ($7 - $6) } END { printf "%.0f nC\n", nc }' results/channel-1.csv

## Rehearsing a run

    out/main --rehearse --limit 1000 --patience 500ms examples/*.csv

A rehearsal runs on a clock that starts at 0, on which only pulses and waits take time. It gives the
same report and files every time. NOTES.md has the order of things that happen at one instant.
With `--out` it writes the usual traces and log, and without it nothing. Eight programs of 100,000
steps take about a second, or several with `--out`.

After the usual summary it prints a line for each channel, and one for the supply:

    channel 7: ended 1000.000 ms, waited 700.000 ms, charge 20000 nC, planned 200000 nC
    supply: peak 970 uA, no waits from 2120 uA

- `ended` is when the channel's last recorded step ended.
- `waited` is all its waits together, including those that ended in a skip.
- `charge` is the net charge that its cell got, rounded toward zero, and `planned` is that of its
  whole program. 1 µA for 1 ms is 1 nC.
- `peak` is the most that was reserved at once, even for an instant.
- `no waits from` is the smallest `--limit` at which no step would wait, even for no time.

These lines are left out after a failed write or a signal. The exit codes are as in a real run.

**Limits.** A rehearsal exits with 2 and a message, before it writes anything, unless:
- It lasts less than 2^60 µs, which is about 36,000 years. So must the same rehearsal with no waits,
  in which skipped pulses would run.
- `no waits from` is less than 2^63 µA, which is about 9 × 10^18.
- Each program's planned charge, added up step by step, stays within ±2^127 nC, or about 10^38.

As in a real run, a cell's potential is worked out to about 15 digits, and that's what is compared
with the cutoff.

## What's proved, and what isn't

**Proved of the supply and the cells,** in both real runs and rehearsals
- The reserved total is the sum of what the channels hold. It's never over the limit or below zero.
- A request succeeds exactly when it fits, and no request that fits is left waiting.
- A release frees only its own reservation. The current goes to the oldest waiting requests that
  fit.
- The amount that's worked out for a step to reserve is the largest current of itself and the rest
  of its group. A joined step's is never more than that of the step before it.
- A joined step *exchanges* the last pulse's reservation for its own, which can't be refused. The
  difference goes to the oldest waiting requests that fit.
- A reservation can't be copied or forgotten, on any path. The compiler enforces this one.
- A cell can only be switched on with a reservation, and at that reservation's current.
- Switching a cell on or off keeps its charge and leaves the other cells alone.

**Proved of a real run**
- There's one supply, whose limit is `--limit`. The channels are given `--patience` and `--cutoff`.
- A channel takes its program's steps in order. A step asks for the largest current of itself and
  the rest of its group, and has at most one pulse, at its own current. Its readings come from its
  own cell.
- A step counts as run only if its whole duration passed. A skipped step doesn't switch the cell on.
- Only a pulse switches a cell on, and it switches it off before its reservation is released or
  exchanged.
- A step asks for an exchange exactly when it's joined and the step before it ran, unless the
  channel ends first. None of the earlier pulse's current is freed before that.
- A joined step never waits. Unless its channel ends or the run is being stopped, it runs if the
  step before it ran, and is skipped without asking for current if that was skipped.
- Unless the run is being stopped, a group's first step is skipped only after it has waited, and
  never if it's given current, however late that comes.
- A step never counts as run if the `end_mv` in its trace is past `--cutoff`. Without that option,
  no step is cut off.
- A channel ends at its first cutoff, stop or failed write, or else after its last step. Its summary
  says which, and counts the steps that were recorded as run and as skipped.
- Unless a write fails, each step gets one trace row, and any wait, skip, cutoff or stop is logged
  first. So is the grant, if the step waited and then ran. The log and the trace agree on how long
  it waited.
- The exit code that's worked out for the channels is 3 if any failed to write or the summary
  couldn't be printed, or else 1 if any was cut off, or else 0.

**Proved of a rehearsal.** It has its own code for taking steps, so the list for a real run doesn't
carry over.
- It's given `--limit`, `--patience` and `--cutoff`, both for its report and for its files.
- Neither `peak` nor a total in the log is ever over the limit.
- The channels read no real clock and no random numbers.
- A channel that has just been granted current goes next. Otherwise the one that's due first does,
  with ties in the order that NOTES.md gives. The log is in time order.
- Once a pulse has run and its row is written, a joined step after it asks for an exchange, for its
  own current, before any current is freed or given. No joined step is ever logged as waiting.
- A step that's recorded as run lasted exactly its duration. One that's skipped waited exactly the
  patience if it's the first of its group, and otherwise not at all.
- A program's planned charge is added up exactly.
- No files are made without `--out`, or before the figures have been worked out. No figures are
  printed once a file has failed to be written or saved to disk, or a signal has been noticed.

**Proved only in part**
- The supply never has to take back more than a channel holds. That's proved for any order of
  requests, releases and exchanges, in src/holders.stet. It assumes that a channel does one thing at
  a time, and that no release comes between a request's refusal and the start of its wait. Those two
  are only tested. It also assumes that no exchange asks for more, which is checked at run time.
- The proofs about a step's pulse and cell assume that each reservation is for the channel, the
  current and the amount that were asked for. That's proved separately, of the supply.
- A rehearsal cuts a pulse off at its last microsecond within the cutoff. The search for that time
  is proved: the cell is within the cutoff then, and a microsecond later isn't, or else the time is
  0 for a cell that starts past it. That the search gets the right cutoff, and that its answer is
  used, are only tested.

**Also checked at run time**, on every call: a channel holds all the current that it releases,
exchanges or collects after a wait. A step's current is no larger than what it reserves. An exchange
stays on its own channel, and never asks for more than it gives up. A channel waits with only one
request at a time, and only if that doesn't fit.

**Only tested**
- Everything on the way in: parsing the options and the programs, including that no line or heading
  is lost, which file goes to which channel, and turning `duration_ms` into the duration that the
  proofs speak of.
- Everything on the way out: writing the files and the summary, stopping at a signal, and the exit
  code that the program ends with.
- With all the channels running, what the cells draw stays within what's reserved, and nothing is
  left reserved at the end. Simulations check this through races, failed writes, cutoffs and stops.
- That in a real run, a joined step begins, and frees what it doesn't need, as soon as the pulse
  before it ends.
- That a real wait lasts until patience runs out, that a channel wakes when it's granted current,
  and that the recorded times, currents and potentials are the real ones. The tests go up to a
  patience of 90 minutes and a cutoff of 48 V.
- How a cell's potential is worked out, and that a pulse is cut off as it reaches the cutoff and no
  sooner. Both are compared with a plain model over whole runs.
- The rest of a rehearsal, which is also compared with a plain model:
  - that each step draws its own current and reserves the amount that was worked out for it, and
    that its cell is switched off after its pulse
  - that a joined step begins at once, and that a group runs whole or is skipped whole
  - which steps run, wait or are cut off
  - that `peak` is the true peak, and the figures for `ended`, `waited` and `charge`
- A rehearsal's limits on size, and how a failed write or a stop ends one of its channels.
- That a rehearsal repeats byte for byte, and that no step waits at `no waits from` while some step
  does at 1 µA less.
