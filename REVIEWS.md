# Reviews

## 2027-01-07, after joined steps (c7ff236)
**No bug found.**

### What I tried
- 4,000 random rehearsals with joins, ties and cutoffs, against a model of my own. The reports,
  logs, traces and exit codes agreed. No step waited at `no waits from`, and one did at 1 µA less.
- 500 random real runs, checked by their traces. None passed the limit, skipped early, made a joined
  step wait that was no larger, or began another channel's pulse between two steps that were joined.
- Odd programs and options: byte-order marks, line endings, quotes, notes of several lines, short
  rows, odd marks and numbers, times at the clock's limit, pipes, and a trace given as a program.
- INT, TERM and HUP in a joined step, `nohup`, a suspended run, a file size limit, a full or closed
  output, three runs into one folder, a linked folder, and results removed or replaced in mid-run.
  Whenever output was lost, the exit code was 3.
- Eight programs of 100,000 steps rehearse in 0.7 s, or 5 s with `--out`. A million each take 7 s.

### For the owner to decide
These follow the rules as they're written, but each leaves a cell with a charge that wasn't planned.
Each exits with 0, and shows as a skip in the summary. All use `--limit 1000 --patience 50ms`, and a
row is `current_ua,duration_ms,joined`.

1. **A joined rest gives the pair's current away.** Take `600,20,` `0,5,yes` `-600,20,yes` on
   channel 1, and `700,100,` on channel 2. Channel 2 gets in during the rest, the second half is
   skipped, and the cell keeps 12000 nC, just as in the ticket. This is NOTES.md's first question:
   any pulse after a rest is larger than the one before it. Should joined steps hold their largest
   current until the last of them ends?
2. **A column headed `Joined` is ignored without a word.** With that heading, the ticket's own pair
   is split and leaves 12000 nC. So it is with `JOINED`, `join`, or `joined` and a no-break space.
   A misspelt heading for either other column is refused. Should a near miss be refused here too?
3. **A pair's second half runs alone if its first half is skipped.** Take `700,60,` on channel 1,
   and `600,20,` `-600,20,yes` on channel 2, which is left with -12000 nC. The ticket asks for this.
   Should a skip take its joined steps with it?
4. **A rehearsal can show no wait where the real run splits a pair.** Take `300,1050,`
   `-900,350,yes` on channel 1, and 1,000 rows of `700,1,yes` on channel 2. Rehearsed, nothing
   waits. In the real run each step was about 0.12 ms late, so channel 2 ended at 1124 ms and not
   1000, and the second half was skipped. NOTES.md says that lateness adds up, but README.md offers
   a rehearsal as the check for a split. Should it say to leave a margin?
5. **The order of the files can decide whether a pair is split.** Take `300,30,` `-900,10,yes` as
   a.csv, `700,30,` as b.csv and `800,100,` as c.csv. As `a b c`, the joined step asks just before
   b's pulse ends at the same instant, waits behind c, and is skipped, leaving 9000 nC. As `b a c`,
   it runs. This is NOTES.md's second question: at the front of the line, it would run either way.

One more gap that NOTES.md names is as large as it says. With `--limit 1000 --cutoff 100`, a pulse
of `1000,1000,` that was suspended for a second stayed on until its cell had settled at 110 mV. It
was recorded as cut off.

### What the proofs leave out
In a copy, I made these seven slips together, and `stet prove` still proved all 133 claims:
- A rehearsal leaves a cell on after its pulse.
- A rehearsal uses a higher cutoff than it was given.
- A rehearsal asks for half of a step's current, unless the step is joined.
- A rehearsal releases the current that a joined step has just been given, and asks again.
- A rehearsal's `peak` is always 0.
- A real pulse's `end_mv` is read for the time of its start, and that's compared with the cutoff.
- No step lasts over 5 ms, since the claims share `Step.duration` with the code.

## 2027-01-07, a second look at the same code (2856621)
**No bug found.** This looks where the review above didn't, and its five cases still stand.

### What I tried
- 5,000 rehearsals with extreme values, against a model in exact integers and 60-digit decimals:
  currents and durations up to 2^63 - 1, ten-year pulses, a patience of microseconds or millennia,
  and cutoffs at or just beside a cell's first or settled potential. Every report and exit code
  agreed, including 1,054 refusals at README.md's limits.
- The release build: README.md's examples, and 1,200 real runs and rehearsals with a signal, a KILL,
  a file size limit or too few open files, at random and together. Whenever a summary was printed,
  it matched the traces, the rows were whole, and each skip was logged.
- Real time: a pulse of 2 minutes (1 ms late), a wait of 100 s (38 ms late), and durations and
  patiences just past where a 32-bit or 64-bit timer would wrap. Nothing ended early. Beside seven
  channels that skip without pause, a cutoff came about 1 ms late. A run that was suspended past
  both a pulse's end and another channel's patience granted the current, and didn't skip.
- A signal while the programs are being read, from large files or a pipe that nobody writes to. The
  command ended by that signal within 0.2 s, and wrote no files.
- Odd paths for programs and `--out`, one pipe given twice, files that are empty, joined together
  or cut short in the header, and sheets with 16,384 columns or a million blank rows.

### For the owner to decide
Each of these follows the rules as they're written. A row is `current_ua,duration_ms` and any third
column, and the limit is 1000 unless another is given.

1. **Two ditto marks in a column of notes drop steps without a word.** Take the rows `600,20,pair`
   `-600,20,"` `600,20,"` `-600,20,last`, typed by hand. In CSV, all that's between the two quotes
   is one note, so the third step is lost. Both kinds of run print `3 ran, 0 skipped, finished` and
   exit with 0, and the cell keeps -12000 nC. `planned` is -12000 nC too, so comparing it with
   `charge` shows nothing. A single ditto mark is refused. Should a note be refused if one of its
   lines looks like a step?
2. **A pair with unequal halves doesn't balance in a real run, even with no wait or skip.** Take 400
   pairs of `400,1,` `-100,4,yes`, which rehearse to 0 nC. Each real pulse ran about 0.06 ms over,
   which counts for more at the larger current. By its trace, the cell kept about 8000 nC, or 5% of
   what went in. The exit code is 0, and a real run's summary gives no charge. Should it?
3. **A program that rehearses within the cutoff can be cut off in a real run.** Take `50000,134`
   `-50000,134` with `--limit 50000 --cutoff 4191`. Rehearsed, both steps run. In five real runs of
   five, the first ran up to 0.24 ms late and was cut off, with exit code 1, so its other half never
   ran. NOTES.md names this gap. Should README.md say to leave a margin below the cutoff?
4. **One channel's joined steps can cost another half of its pair.** Take 50 pairs of `600,20,yes`
   `-600,20,yes` on channel 1, and `500,20` `-500,20` on channel 2, with `--patience 1990ms`.
   Channel 2 skips its first half, runs its second, and keeps -10000 nC. NOTES.md names this gap.
5. **A real run rounds the patience up to a whole millisecond,** and a rehearsal doesn't. `1500us`
   waits about 2.06 ms. With `10us`, 100,000 skipped steps take 107 s, though they rehearse to 1 s.
   `0s` doesn't wait at all. Should NOTES.md say so, or such a patience be refused?
