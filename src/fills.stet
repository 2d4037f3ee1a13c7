// Takes out what a recorder wrote in place of lost samples, which leaves a gap like any other.
//
// A fill is known by how long it lasts, so each run of equal samples is held back until it ends.
import ./samples { Rate, Sample, Tick }

// This value is a fill wherever it appears.
const missing = i32.min_value()

// Fewer zeros than this can't be told from the ground.
const min_zeros = 5

// The ticks `first..end` all have this value.
pub data Run { first: Tick, end: Tick, value: i32 }

pub type Fills {
  rate: Rate,
  // The run that the latest sample is in.
  pub readonly run: Run = Run { first: 0, end: 0, value: 0 },
  // The unbroken ground just before that run, up to a second of it.
  ground: Deque<i32> = Deque(),
}
  claim @run.first <= @run.end

pub fn Fills.new(rate: Rate) -> Fills { Fills { rate } }

// Whether the latest second has no gap in it, as far as can be told yet.
pub fn Fills.is_unbroken(self) -> Bool { @ground.size == @rate and not @is_in_fill() }

// Returns the run that ended before this sample, if one did and it wasn't a fill.
pub fn Fills.push(edit self, sample: Sample) -> Run? {
  proved require sample.tick >= @run.end

  claim @run.end == sample.tick + 1 and @run.first >= old @run.first
  claim if result is some(run) { run == old @run and run.end <= @run.first }

  is_next = sample.tick == @run.end
  if is_next and sample.value == @run.value {
    @run.end += 1
    return none
  }

  is_fill = @is_in_fill()
  ended = replace(edit @run, Run { first: sample.tick, end: sample.tick + 1, value: sample.value })
  if is_fill or not is_next {
    @ground.clear()
  } else {
    for _ in ended.first..ended.end {
      if @ground.size == @rate { @ground.pop_front() }
      @ground.push_back(ended.value)
    }
  }

  if is_fill { none } else { ended }
}

// Whether the latest sample is known to be part of a fill.
pub fn Fills.is_in_fill(self) -> Bool {
  count = @run.end - @run.first

  // The ground is never still for a second.
  count >= @rate
    or @run.value == missing
    or (@run.value == 0 and count >= min_zeros and @is_far_from_zero())
}

// Whether a drop to zero is more than twice every step in the unbroken second before it.
fn Fills.is_far_from_zero(self) -> Bool {
  if @ground.size < @rate { return false }
  drop = Int(@ground[@rate - 1]).abs()
  every i in 1..@rate { drop > 2 * (Int(@ground[i]) - @ground[i - 1]).abs() }
}
