// Lays out a channel's program as the places that a real run or a rehearsal goes through.
import ./program { Step }
import ./records { Place }
import ./supply { Channel, Demand, Microamps }

pub type Schedule {
  pub readonly steps: [Step],
  amounts: List<Microamps>,  // What each step reserves.
}

pub fn Schedule.new(steps: [Step]) -> Schedule {
  Schedule { steps, amounts: program.amounts_to_reserve(steps) }
}

// `index` counts from 0, and a place's number from 1.
pub fn Schedule.place(self, channel: Channel, index: Int) -> Place {
  demand = Demand { current: @steps[index].current, amount: @amounts[index] }
  Place { channel, number: index + 1, demand }
}

fn index_of(place: Place) -> Int { place.number - 1 }

pub fn Schedule.duration(self, place: Place) -> Duration { @steps[index_of(place)].duration() }

// Returns the next step's place, unless this one is the last.
pub fn Schedule.after(self, place: Place) -> Place? {
  next = index_of(place) + 1
  if next < @steps.size { @place(place.channel, next) } else { none }
}

pub fn Schedule.is_next_joined(self, place: Place) -> Bool {
  @steps.get(index_of(place) + 1) is some(next) and next.is_joined()
}

// Returns the next step's place, if that step is joined to this one.
pub fn Schedule.joined_after(self, place: Place) -> Place? {
  if @is_next_joined(place) { @after(place) } else { none }
}
