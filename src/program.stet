// A channel's pulse program: its steps, and the current that each reserves for its group.
import csv
import ./supply { Current, Microamps }

pub type Milliseconds = Int where it >= 1, "must be at least 1"

pub type Mark = yes | no

pub data Step { current: Current, duration_ms: Milliseconds, joined: Mark? = none }

// This names the columns that program_file.stet reads.
pub Step is csv.Csv { current as "current_ua" }

pub fn Step.duration(self) -> Duration { Duration.from_ms(@duration_ms) }

// A step and all the joined steps straight after it are a group.
pub fn Step.is_joined(self) -> Bool { @joined is some(:yes) }

// Whether `later` is the step at `at`, or one of the rest of its group.
spec fn is_in_rest_of_group(steps: [Step], at: Int, later: Int) -> Bool {
  0 <= at <= later < steps.size and every each in at + 1..later + 1 { steps[each].joined == :yes }
}

pub spec fn is_largest_in_rest_of_group(steps: [Step], at: Int, amount: Int) -> Bool {
  (every later in 0..steps.size {
    if is_in_rest_of_group(steps, at, later) { steps[later].current.abs() <= amount }
  })
    and any later in 0..steps.size {
      is_in_rest_of_group(steps, at, later) and steps[later].current.abs() == amount
    }
}

proof fn largest_with_one_more(steps: [Step], at: Int, rest: Int) {
  require 0 <= at < steps.size
  require if steps.get(at + 1)?.joined == :yes {
    is_largest_in_rest_of_group(steps, at + 1, rest)
  } else {
    rest == 0
  }

  claim is_largest_in_rest_of_group(steps, at, max(steps[at].current.abs(), rest))
}

pub fn amounts_to_reserve(steps: [Step]) -> List<Microamps> {
  claim result.size == steps.size
  claim every at in 0..steps.size { is_largest_in_rest_of_group(steps, at, result[at]) }

  // A joined step never needs current that the step before it doesn't already hold.
  claim every at in 1..steps.size {
    if steps[at].joined == :yes { result[at] <= result[at - 1] }
  }

  var amounts = List<Microamps>.filled(steps.size, 0), needed_later: Microamps = 0
  for at, step in reverse steps {
    invariant needed_later == if steps.get(at)?.joined == :yes { amounts[at] } else { 0 }
    invariant every each in at..steps.size {
      is_largest_in_rest_of_group(steps, each, amounts[each])
    }

    invariant every each in at + 1..steps.size {
      if steps[each].joined == :yes { amounts[each] <= amounts[each - 1] }
    }

    proof largest_with_one_more(steps, at, needed_later)
    amounts[at] = max(step.current.abs(), needed_later)
    needed_later = if step.is_joined() { amounts[at] } else { 0 }
  }

  amounts
}
