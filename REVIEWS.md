# Reviews

## 2027-01-07, after joined steps (c7ff236)
**No bug found.**

### What I tried
- 4,000 random rehearsals with joins, ties and cutoffs, against a model of my own. The reports,
  logs, traces and exit codes agreed. No step waited at `no waits from`, and one did at 1 µA less.
- 500 random real runs, checked by their traces. None passed the limit, skipped early, made a joined
  step wait that was no larger, or began another channel's pulse between two steps that were joined.
- Odd programs and options: byte-order marks, line endings, quotes, notes of several lines, short
  rows, odd marks and numbers, times at the clock's limit, pipes, and a trace given as a program.
- INT, TERM and HUP in a joined step, `nohup`, a suspended run, a file size limit, a full or closed
  output, three runs into one folder, a linked folder, and results removed or replaced in mid-run.
  Whenever output was lost, the exit code was 3.
- Eight programs of 100,000 steps rehearse in 0.7 s, or 5 s with `--out`. A million each take 7 s.

### For the owner to decide
These follow the rules as they're written, but each leaves a cell with a charge that wasn't planned.
Each exits with 0, and shows as a skip in the summary. All use `--limit 1000 --patience 50ms`, and a
row is `current_ua,duration_ms,joined`.

1. **A joined rest gives the pair's current away.** Take `600,20,` `0,5,yes` `-600,20,yes` on
   channel 1, and `700,100,` on channel 2. Channel 2 gets in during the rest, the second half is
   skipped, and the cell keeps 12000 nC, just as in the ticket. This is NOTES.md's first question:
   any pulse after a rest is larger than the one before it. Should joined steps hold their largest
   current until the last of them ends?
2. **A column headed `Joined` is ignored without a word.** With that heading, the ticket's own pair
   is split and leaves 12000 nC. So it is with `JOINED`, `join`, or `joined` and a no-break space.
   A misspelt heading for either other column is refused. Should a near miss be refused here too?
3. **A pair's second half runs alone if its first half is skipped.** Take `700,60,` on channel 1,
   and `600,20,` `-600,20,yes` on channel 2, which is left with -12000 nC. The ticket asks for this.
   Should a skip take its joined steps with it?
4. **A rehearsal can show no wait where the real run splits a pair.** Take `300,1050,`
   `-900,350,yes` on channel 1, and 1,000 rows of `700,1,yes` on channel 2. Rehearsed, nothing
   waits. In the real run each step was about 0.12 ms late, so channel 2 ended at 1124 ms and not
   1000, and the second half was skipped. NOTES.md says that lateness adds up, but README.md offers
   a rehearsal as the check for a split. Should it say to leave a margin?
5. **The order of the files can decide whether a pair is split.** Take `300,30,` `-900,10,yes` as
   a.csv, `700,30,` as b.csv and `800,100,` as c.csv. As `a b c`, the joined step asks just before
   b's pulse ends at the same instant, waits behind c, and is skipped, leaving 9000 nC. As `b a c`,
   it runs. This is NOTES.md's second question: at the front of the line, it would run either way.

One more gap that NOTES.md names is as large as it says. With `--limit 1000 --cutoff 100`, a pulse
of `1000,1000,` that was suspended for a second stayed on until its cell had settled at 110 mV. It
was recorded as cut off.

### What the proofs leave out
In a copy, I made these seven slips together, and `stet prove` still proved all 133 claims:
- A rehearsal leaves a cell on after its pulse.
- A rehearsal uses a higher cutoff than it was given.
- A rehearsal asks for half of a step's current, unless the step is joined.
- A rehearsal releases the current that a joined step has just been given, and asks again.
- A rehearsal's `peak` is always 0.
- A real pulse's `end_mv` is read for the time of its start, and that's compared with the cutoff.
- No step lasts over 5 ms, since the claims share `Step.duration` with the code.
