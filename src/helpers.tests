// Programs for the tests to run, and plain ways to work out what a run should have done.
import ./program { Mark, Step }
import ./records { TraceRow }
import ./runs { Programs, Settings }
import ./supply { Current, Demand }

pub fn steps(pairs: [(Int, Int)]) -> List<Step> {
  pairs.map(((current, duration_ms)) => Step { current, duration_ms })
}

// Every step has the mark, which means nothing on the first.
pub fn joined(program: [Step]) -> List<Step> { program.map(step => Step { ..step, joined: :yes }) }

pub fn exactly(current: Current) -> Demand { Demand { current, amount: current.abs() } }

// Every channel has work, and together they want more than three times a supply of 1000 µA. The
// second steps are tried joined and not.
pub fn crowded() -> Programs {
  are_joined = each(false, true)
  List.filled_by(8, channel => {
    pair = steps([(100 * (channel + 1), 20), (-100 * (8 - channel), 10)])
    if are_joined { joined(pair) } else { pair }
  })
}

// These sizes make pulses compete for 1000 µA, fill it exactly, exceed it and end at the same time.
// The cutoffs stop some pulses partway, and keep others from beginning.
type Hundreds = Int where -11 <= it <= 11
type Ticks = Int where 1 <= it <= 4
type Plan = List<(Hundreds, Ticks, Mark?)> where it.size <= 5
pub type PatienceTicks = Int where 0 <= it <= 8
pub type LowCutoff = Int where 1 <= it <= 50
pub const tick = 10ms

pub data Experiment { plans: [Plan; 8], patience_ticks: PatienceTicks, cutoff: LowCutoff? }

pub fn Experiment.programs(self) -> Programs {
  @plans.map(plan => plan.map(((hundreds, ticks, mark)) => {
    Step { current: hundreds * 100, duration_ms: ticks * tick.ms(), joined: mark }
  }))
}

pub fn Experiment.patience(self) -> Duration { tick * @patience_ticks }

pub fn Experiment.settings(self) -> Settings { Settings { patience: @patience(), cutoff: @cutoff } }

// The largest current, by size, of a step and the rest of its group, found by looking ahead.
pub fn plain_need(program: [Step], index: Int) -> Int {
  var end = index + 1
  while program.get(end)?.joined == :yes { end += 1 }
  program[index..end].map(step => step.current.abs()).max() else panic("a group has a step")
}

fn running_at(rows: [TraceRow], time: MonotonicTime) -> List<TraceRow> {
  rows.filter(row => row.reading.start <= time < row.reading.end)
}

// What the traces say that the cells drew at this time, without asking the supply.
pub fn drawn_at(rows: [TraceRow], time: MonotonicTime) -> Int {
  running_at(rows, time).sum(row => row.reading.drawn.abs())
}

// What the traces and the programs say that the running steps had reserved at this time.
pub fn reserved_at(rows: [TraceRow], time: MonotonicTime, programs: Programs) -> Int {
  running_at(rows, time).sum(row => plain_need(programs[row.place.channel], row.place.number - 1))
}
