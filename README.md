# Multichannel Current Budget

This program is for an electrochemistry lab that runs up to eight cells from one bench supply. Each
cell has its own channel and its own *program*, which is a list of current pulses. The command runs
all the programs at once, on simulated cells, and never lets them reserve more current than the
supply can give.

A channel reserves its current before each pulse. If the supply can't spare it, the channel waits,
and when its patience runs out it skips that pulse and goes on to the next. So you can see which
pulses would wait or be skipped, and how large a supply your programs need. A *real run* takes as
long as its programs do, and a *rehearsal* works out the same run on an exact clock, without
waiting.

## Running it

From this folder, build the command and run the eight example programs on a supply of 1000 µA:

    stet release
    out/main --limit 1000 --patience 500ms --out results examples/*.csv

The run takes two seconds, and prints:

    channel 1: 1 ran, 0 skipped, finished
    channel 2: 6 ran, 0 skipped, finished
    channel 3: 4 ran, 0 skipped, finished
    channel 4: 5 ran, 0 skipped, finished
    channel 5: 4 ran, 0 skipped, finished
    channel 6: 1 ran, 0 skipped, finished
    channel 7: 2 ran, 1 skipped, finished
    channel 8: 2 ran, 0 skipped, finished

Several channels waited their turn, and channel 7 skipped a 900 µA pulse after waiting 500 ms for
it. To end any channel whose cell passes some potential, add `--cutoff` with a number of millivolts.
`--help` lists all the options.

The `--out` folder has to be new or empty, so remove `results` before you run this again. It gets:
- `channel-N.csv`, a trace with a row for each step: its outcome, the current requested and drawn,
  the wait, and the time and the cell's potential at the pulse's start and end.
- `log.csv`, with a row whenever a channel begins to wait, is granted current after waiting, skips
  a pulse, is cut off or is stopped. Its total is what's reserved, and `requested_ua` is the step's
  own current, as in a trace.

The exit code is 0 if every program reached its end, even with skips. It's 1 if a cell reached
`--cutoff`, 2 for a mistake in the command or a program, and 3 if a file or the printed summary
couldn't be written, even if a cell also reached the cutoff.

## Writing a program

The first file is channel 1's program, and so on. A program is a CSV file of whole numbers, with a
row for each *step*. A negative current is cathodic, and 0 is a rest:

    current_ua,duration_ms
    200,200
    -200,200

Columns are found by their headings, `current_ua`, `duration_ms` and `joined`, which may have
ordinary spaces or tabs around them. A heading that differs from one of those only in capitals or in
other white space around it, such as `Joined` or a no-break space, is a mistake. **Any other heading
is ignored, even `join`.**

A row is one line. Cells may be quoted, but one with a line break in it is a mistake, even in a
heading or a column of notes. So is a ditto mark (`"`), which opens a quoted cell.

A program that isn't UTF-8 is refused, even if its only odd byte is a µ in a column of notes. In
Excel, save it as "CSV UTF-8".

## Joining steps

Between two steps, another channel can take the current. To keep a balanced pair together, add a
`joined` column, whose cells are `yes`, `no` or empty:

    current_ua,duration_ms,joined
    600,20,
    -600,20,yes

A step and all the joined steps straight after it are a *group*, of any length. The mark means
nothing on a program's first step.

Each step reserves the largest current, by size, of itself and the rest of its group, and draws only
its own. So the first step asks and waits for all that the group needs, and a joined step never
waits. When a pulse ends, whatever the group no longer needs goes to the oldest waiting requests
that fit. A cutoff, a stop or a failed write still ends the channel, and frees all that it held.

When a group's first step is skipped, the rest are skipped at once, without asking for current. Each
counts as skipped, and has its own trace row and one `skipped` row in the log, with a wait of 0. So
a group runs whole or is skipped whole, unless its channel ends early.

**The price is that a group needs its largest current from its start.** So it may wait or be skipped
more often, and keep other channels waiting longer, even until they skip.

## The charge in a real run

**A pair with unequal halves doesn't balance in a real run,** even if it's joined and rehearses to
0 nC. Each real pulse lasts a little longer than its duration, and that time counts for more at the
larger current. 400 pairs of `400,1,` and `-100,4,yes` have left about 10000 nC.

A trace has the measured times. To get the charge that a cell really got, in nC, add up
`drawn_ua` × (`end_ms` − `start_ms`) over its rows:

    awk -F, 'NR > 1 { nc += $4 * ($7 - $6) } END { printf "%.0f nC\n", nc }' results/channel-1.csv

## Rehearsing a run

Add `--rehearse` to see how a run would go, without waiting for it:

    out/main --rehearse --limit 1000 --patience 500ms examples/*.csv

A rehearsal runs on a clock that starts at 0, on which only pulses and waits take time. It gives the
same report and files every time. NOTES.md has the order of things that happen at one instant.
With `--out` it writes the usual traces and log, and without it nothing. Eight programs of 100,000
steps take about a second, or several with `--out`.

After the usual summary it prints a line for each channel, and one for the supply. Here are two of
the example's:

    channel 7: ended 1000.000 ms, waited 700.000 ms, charge 20000 nC, planned 200000 nC
    supply: peak 970 uA, no waits from 2120 uA

- `ended` is when the channel's last recorded step ended.
- `waited` is all its waits together, including those that ended in a skip.
- `charge` is the net charge that its cell got, rounded toward zero, and `planned` is that of its
  whole program. 1 µA for 1 ms is 1 nC.
- `peak` is the most that was reserved at once, even for an instant.
- `no waits from` is the smallest `--limit` at which no step would wait, even for no time.

These lines are left out after a failed write or a signal. The exit codes are as in a real run.

**Leave a margin after a rehearsal.** Real steps run about 0.1 ms late each, which adds up and moves
waits and skips. It can also take a cell past the cutoff: the step `50000,134` with
`--limit 50000 --cutoff 4191` rehearses whole, but was cut off in each real run that we tried.

**A real run rounds the patience up to a whole millisecond,** and a rehearsal doesn't.

**A rehearsal has limits on its size.** It exits with 2 and a message, before it writes anything,
unless:
- It lasts less than 2^60 µs, which is about 36,000 years. So must the same rehearsal with no waits,
  in which skipped pulses would run.
- `no waits from` is less than 2^63 µA, which is about 9 × 10^18.
- Each program's planned charge, added up step by step, stays within ±2^127 nC, or about 10^38.

As in a real run, a cell's potential is worked out to about 15 digits, and that's what is compared
with the cutoff.

## What's proved, and what's only tested

`stet prove --thorough` checks the proofs, and `stet test --thorough --scripts` runs the tests.
`stet prove --list-claims` gives the exact words of every proof, of which these are the main ones.

**These are proved of every run,** whether it's real or rehearsed:
- The reserved current is never over `--limit`, or below zero.
- A request succeeds exactly when it fits. Freed current goes to the oldest waiting requests that
  fit.
- No reservation is copied or forgotten. A cell is switched on only with a reservation, and at that
  reservation's current.
- Only a group's first step ever waits.

**These are proved of a real run:**
- A channel takes its steps in order, until they end or it's cut off, stopped or fails to write.
- A step asks for the largest current of itself and the rest of its group. It has at most one pulse,
  at its own current, and its cell is switched off before that current is freed.
- A step counts as run only if its whole duration passed and its recorded end is within the cutoff.
- Unless the run is being stopped, a group's first step is skipped only after it has waited in vain,
  and a group runs whole or is skipped whole, if its channel doesn't end early.
- Unless a write fails, each step that's taken gets one trace row, and every wait and skip is
  logged. The summary counts those rows.

**These are proved of a rehearsal,** which has its own code for taking steps:
- A pulse that's recorded as run lasted exactly its duration. A group's first step that's skipped
  waited exactly the patience.
- The log is in time order, and `peak` is never over the limit.
- No files are made without `--out`, and no figures are printed once a write has failed.

**These are checked each time, as the program runs:** a pulse draws no more than it reserved, a
channel gives back no more than it holds, and a joined step takes over its own channel's current and
needs no more than that.

**These are only tested:**
- The options and the programs are read correctly, and no line or heading is lost.
- The files and the summary are written correctly, a signal stops the run, and the command ends with
  the right exit code.
- With all the channels running at once, the cells draw no more than is reserved, and nothing is
  left reserved at the end. Simulations try this with races, failed writes, cutoffs and stops.
- In a real run, a wait lasts until the current is granted or patience runs out, a joined step
  begins at once, and the recorded times, currents and potentials are the true ones.
- A cell's potential is right, and a pulse is cut off as it reaches the cutoff and no sooner.
- In a rehearsal, the right steps run, wait or are cut off, each reserves and draws the right
  current, groups stay whole, and the figures are right. These are compared with a plain model.
- A rehearsal repeats byte for byte and keeps to its limits on size, and `no waits from` is the
  smallest limit at which no step waits.
