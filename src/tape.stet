// Keeps the unfiltered samples that the spectrum is made from.
import ./detector { Detection }
import ./points { seconds_before_peak, wiggle_seconds }
import ./samples { Rate, Sample, Tick }

// An event's noise begins this long before its onset.
const noise_lead_seconds = 30

// That, and time for the filter's delay.
const kept_seconds = noise_lead_seconds + 1

// Each is as long as a wiggle.
pub data Clips { wiggle: List<i32>, noise: List<i32> }

pub type Tape {
  rate: Rate,
  // The latest unbroken samples, which are just before `next_tick`.
  samples: Deque<i32> = Deque(),
  next_tick: Tick = 0,
  // An event can go on for any time, so its noise is cut out as it begins.
  noise: List<i32> = [],
  // One for each listed event, oldest first.
  pub readonly events: List<Clips> = [],
}

pub fn Tape.new(rate: Rate) -> Tape { Tape { rate } }

pub fn Tape.push(edit self, sample: Sample) {
  if sample.tick != @next_tick { @samples.clear() }
  if @samples.size == kept_seconds * @rate { @samples.pop_front() }
  @samples.push_back(sample.value)
  @next_tick = sample.tick + 1
}

// Cuts out an event's noise as it begins, and its wiggle as it ends. One event may do both at once.
// `current` and `ended` are what the detector has after the motion at `now`.
pub fn Tape.cut_clips(edit self, now: Tick, current: Detection?, ended: Detection?) {
  if (ended?.onset else current?.onset) == now { @noise = @clip(now - noise_lead_seconds * @rate) }
  if ended is some(event) {
    wiggle = @clip(event.peak + 1 - seconds_before_peak * @rate)
    @events.push(Clips { wiggle, noise: replace(edit @noise, []) })
  }
}

// Returns none if there are too few samples since the start or the last gap.
pub fn Tape.latest(self) -> List<i32>? {
  if @samples.size < @clip_size() { none } else { @clip(@next_tick - @clip_size()) }
}

fn Tape.clip_size(self) -> Size { wiggle_seconds * @rate }

fn Tape.clip(self, first: Int) -> List<i32> {
  List.filled_by(@clip_size(), i => @samples[@samples.size - (@next_tick - first) + i])
}
