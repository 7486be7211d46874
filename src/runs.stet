// What real runs and rehearsals have in common: what they're given, and what they give back.
import ./cells { Millivolts }
import ./program { Step }
import ./records { Outcome }
import ./supply

pub type Programs = List<List<Step>> where it.size <= supply.channel_count

pub data Settings { patience: Duration, cutoff: Millivolts? = none }

pub type Ending = finished | cut_off | stopped | write_failed(Text)

pub table Ending.text(self) -> Str {
  :finished        => "finished"
  :cut_off         => "cut off"
  :stopped         => "stopped"
  :write_failed(_) => "failed to write"
}

// How one channel's program went.
pub data Summary { ran: Int = 0, skipped: Int = 0, ending: Ending = :finished }

// Counts a step whose row has been written.
pub fn Summary.count(edit self, outcome: Outcome) {
  match outcome {
    :ran => @ran += 1
    :skipped => @skipped += 1
    :cut_off => @ending = :cut_off
    :stopped => @ending = :stopped
  }
}
