// A plain model of a rehearsal, which rehearsal.tests compares with the real one. It follows the
// rules word for word, with no Ledger, Rack, Schedule or agenda. Times are in µs.
import ./helpers { plain_need }
import ./program { Step }
import ./runs { Programs, Settings }

pub type PlainState = asking | waiting | pulsing | ended

pub data PlainChannel {
  steps: List<Step>,
  done: Int = 0,
  state: PlainState,
  due: Int = 0,
  asked_at: Int = 0,
  began_at: Int = 0,
  layer_mv: F64 = 0.0,
  layer_at: Int = 0,
  waited: Int = 0,
  picocoulombs: Int = 0,
  rows: List<Text> = [],
}

fn PlainChannel.current(self) -> Int { @steps[@done].current }

fn PlainChannel.need(self) -> Int { plain_need(@steps, @done) }

fn PlainChannel.duration(self) -> Int { @steps[@done].duration_ms * 1000 }

// Whether the step that comes next is joined to the one that was just recorded.
fn PlainChannel.is_in_mid_group(self) -> Bool { @steps.get(@done)?.joined == :yes }

fn plain_layer_mv(from: F64, current: Int, micros: Int) -> F64 {
  left = (-F64(micros) / 100_000.0).exp()
  from * left + F64(current) / 10.0 * (1.0 - left)
}

fn PlainChannel.pass(edit self, current: Int, now: Int) {
  @layer_mv = plain_layer_mv(@layer_mv, current, now - @layer_at)
  @layer_at = now
}

fn PlainChannel.is_past(self, cutoff: Int?, micros: Int) -> Bool {
  mv = F64(@current()) / 100.0 + plain_layer_mv(@layer_mv, @current(), micros)
  cutoff is some(edge) and mv.abs() > F64(edge)
}

fn PlainChannel.begin(edit self, now: Int, cutoff: Int?) {
  @pass(0, now)
  var length = 0
  if not @is_past(cutoff, 0) {
    for stride in [1000, 30, 1] {
      while length < @duration() and not @is_past(cutoff, length + stride) { length += stride }
    }
  }

  @state = :pulsing
  @began_at = now
  @due = now + length
}

fn PlainChannel.record(edit self, outcome: Str, drawn: Int) {
  waited = @began_at - @asked_at
  @rows.push("{@done + 1} {outcome} {drawn} {waited} {@began_at} {@due}")
  @waited += waited
  @picocoulombs += drawn * (@due - @began_at)
  @done += 1
  @state = if outcome == "cut_off" or @done == @steps.size { :ended } else { :asking }
}

// Records the pulse, and returns whether it ran whole.
fn PlainChannel.end_pulse(edit self, now: Int) -> Bool {
  (length, current) = (now - @began_at, @current())
  is_whole = length == @duration()
  @pass(current, now)
  @record(if is_whole { "ran" } else { "cut_off" }, if length > 0 { current } else { 0 })
  is_whole
}

pub data PlainRun {
  limit: Int,
  settings: Settings,
  channels: List<PlainChannel>,
  now: Int = 0,
  line: List<Int> = [],  // The channel that has waited longest comes first.
  log: List<Text> = [],
  peak: Int = 0,
}

fn PlainRun.total(self) -> Int {
  @channels.sum(each => if each.state is :pulsing { each.need() } else { 0 })
}

fn PlainRun.fits(self, at: Int) -> Bool { @total() + @channels[at].need() <= @limit }

fn PlainRun.note(edit self, at: Int, step: Int, event: Str) {
  @log.push("{@now} {at} {step} {event} {@total()}")
}

fn PlainRun.next_time(self) -> Int? {
  @channels.filter(each => each.state is not :ended).map(each => each.due).min()
}

fn PlainRun.first_due(self) -> Int {
  for state in [PlainState.pulsing, :waiting, :asking] {
    if @channels.find_where(each => each.state == state and each.due == @now) is some(at) {
      return at
    }
  }

  panic("something is due at the earliest time")
}

fn PlainRun.ask(edit self, at: Int) {
  fits = @fits(at)
  edit channel = @channels[at]
  channel.asked_at = @now
  if fits {
    channel.begin(@now, @settings.cutoff)
  } else {
    channel.state = :waiting
    channel.due = @now + @settings.patience.micros()
    @line.push(at)
    @note(at, channel.done + 1, "waiting")
  }
}

// Begins the waiting steps that fit, oldest first, and returns their channels.
fn PlainRun.serve_line(edit self) -> List<Int> {
  var granted = List<Int>()
  for at in copy @line {
    if @fits(at) {
      @channels[at].begin(@now, @settings.cutoff)
      granted.push(at)
    }
  }

  @line.retain(at => not granted.has(at))
  granted
}

fn PlainRun.end_pulse(edit self, at: Int) {
  edit channel = @channels[at]
  step = channel.done + 1
  is_whole = channel.end_pulse(@now)

  // A joined step never waits, and begins before the waiting requests are served.
  if is_whole and channel.is_in_mid_group() {
    channel.asked_at = @now
    channel.begin(@now, @settings.cutoff)
  }

  granted = @serve_line()
  if not is_whole { @note(at, step, "cut_off") }
  for other in granted { @note(other, @channels[other].done + 1, "granted") }
}

// The rest of the step's group is skipped as part of this, with no wait.
fn PlainRun.give_up(edit self, at: Int) {
  @line.retain(other => other != at)
  loop {
    edit channel = @channels[at]
    channel.began_at = @now
    channel.record("skipped", 0)
    channel.asked_at = @now
    (step, has_more) = (channel.done, channel.is_in_mid_group())
    @note(at, step, "skipped")
    if not has_more { return }
  }
}

pub fn plain_run(programs: Programs, limit: Int, settings: Settings) -> PlainRun {
  channels = programs.map(steps => {
    PlainChannel { steps, state: if steps.is_empty() { :ended } else { :asking } }
  })

  var plain = PlainRun { limit, settings, channels }
  while plain.next_time() is some(now) {
    plain.now = now
    at = plain.first_due()
    match plain.channels[at].state {
      :pulsing => plain.end_pulse(at)
      :waiting => plain.give_up(at)
      :asking => plain.ask(at)
      :ended => panic("a channel that has ended is never due")
    }

    plain.peak = max(plain.peak, plain.total())
  }

  plain
}
