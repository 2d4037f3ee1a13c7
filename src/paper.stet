// The trace, as much of it as the screen can show: the lowest and highest motion in each fifth of
// a second. That's 3.5 MB a day at any rate, and a gap takes nothing.

const slot_ms = 200

// The noise is judged from the first five minutes, so that the drum's scale soon holds still.
const noise_slots = 5 * 60_000 / slot_ms

// In counts.
pub data Swing { low: F32, high: F32 }

fn Swing.joined(self, other: Swing) -> Swing {
  Swing { low: min(@low, other.low), high: max(@high, other.high) }
}

// Slots are counted from 1970, and a Stretch has a swing for each of an unbroken run of them.
type Stretch { first: Int, swings: List<Swing> }

fn Stretch.end(self) -> Int { @first + @swings.size }

fn slot_at(moment: Moment) -> Int { moment.micros().floor_div(slot_ms * 1000) }
fn start_of(slot: Int) -> Moment { Moment.from_ms(slot * slot_ms) }

pub type Paper { stretches: List<Stretch> = [] }

pub fn Paper.new() -> Paper { Paper {} }

pub fn Paper.is_blank(self) -> Bool { @stretches.is_empty() }

// Begins the recording with nothing drawn, so that the time until its first motion is a gap.
pub fn Paper.begin_with_gap(edit self, moment: Moment) {
  require @is_blank()

  @stretches.push(Stretch { first: slot_at(moment), swings: [] })
}

// Motion has to be drawn in order of time.
pub fn Paper.draw(edit self, moment: Moment, counts: F64) {
  slot = slot_at(moment)
  swing = Swing { low: F32(counts), high: F32(counts) }
  if edit @stretches.last() is some(stretch) and slot <= stretch.end() {
    if slot == stretch.end() {
      stretch.swings.push(swing)
    } else {
      edit drawn = stretch.swings[slot - stretch.first]
      drawn = drawn.joined(swing)
    }
  } else {
    @stretches.push(Stretch { first: slot, swings: [swing] })
  }
}

// Returns the times of the first and last slots, or none if it's blank.
pub fn Paper.extent(self) -> (Moment, Moment)? {
  first = (try @stretches.first()).first
  (start_of(first), start_of(max((try @stretches.last()).end() - 1, first)))
}

// Returns the range of the motion in the slots that `from..to` touches, or none if they're blank.
pub fn Paper.swing(self, from: Moment, to: Moment) -> Swing? {
  (first, end) = (slot_at(from), slot_at(to - 1us) + 1)
  var widest: Swing? = none
  for stretch in @stretches[@stretches.partition_point(each => each.end() <= first)..] {
    if stretch.first >= end { break }
    for slot in max(first, stretch.first)..min(end, stretch.end()) {
      swing = stretch.swings[slot - stretch.first]
      widest = swing.joined(widest else swing)
    }
  }

  widest
}

// Whether any of `from..to` is in a gap. The time before and after the recording isn't one.
pub fn Paper.has_gap(self, from: Moment, to: Moment) -> Bool {
  next = max(@stretches.partition_point(each => each.first <= slot_at(from)), 1)
  next < @stretches.size and @stretches[next - 1].end() <= slot_at(to - 1us)
}

// Returns how far the background usually swings from its middle, in counts. It's at least 1.
pub fn Paper.noise(self) -> F64 {
  var heights = List<F64>()
  for stretch in @stretches {
    if heights.size == noise_slots { break }
    for swing in stretch.swings.first_items(noise_slots - heights.size) {
      heights.push(F64(swing.high - swing.low) / 2.0)
    }
  }

  median = heights.sorted_by(height => height).get(heights.size / 2) else return 1.0
  max(median, 1.0)
}
