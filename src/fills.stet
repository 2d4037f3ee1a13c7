// Takes out what a recorder wrote in place of lost samples, which leaves a gap like any other.
//
// A fill is known by how long it lasts, so each run of equal samples is held back until it ends.
import ./samples { Rate, Sample, Tick, Track }

// This value is a fill wherever it appears.
const missing = i32.min_value()

// Fewer zeros than this can't be told from the ground.
const min_zeros = 5

// The ticks `first..end` all have this value.
pub data Run { first: Tick, end: Tick, value: i32 }

pub type Fills {
  pub readonly rate: Rate,
  // The run that the latest sample is in.
  pub readonly run: Run = Run { first: 0, end: 0, value: 0 },
  // The unbroken ground just before that run, up to a second of it.
  ground: Deque<i32> = Deque(),
  pub readonly arrived: ProofOnly<Track> = proof_only(SpecMap()),
  // The samples in the runs that it has returned.
  pub readonly kept: ProofOnly<Track> = proof_only(SpecMap()),
}
  // Each run that has ended was kept whole unless it's a fill, and then none of it was.
  claim every run: Run {
    if run.end <= @run.first and is_run(@arrived, run) {
      every tick in run.first..run.end { @kept.has(tick) == not is_fill(run, @kept, @rate) }
    }
  }

  // Nothing else was kept.
  claim every tick, value in @kept { tick < @run.first and @arrived.get(tick) == value }

  // The fields are as their comments say.
  claim every tick, _ in @arrived { 0 <= tick < @run.end }
  claim @run.first <= @run.end and (@run.end == 0 or is_run(@arrived, @run))
  claim @ground.size == @rate
    or (@ground.size < @rate and not @kept.has(@run.first - @ground.size - 1))
  claim every tick in @run.first - @ground.size..@run.first {
    @kept.get(tick) == @ground[tick - @run.first + @ground.size]
  }

// Whether these are all the samples in a row that have this value.
pub spec fn is_run(track: Track, run: Run) -> Bool {
  run.first < run.end
    and track.get(run.first - 1) != run.value
    and track.get(run.end) != run.value
    and every tick in run.first..run.end { track.get(tick) == run.value }
}

// The three kinds of fill in README.md. `kept` has the earlier samples that aren't part of one.
pub spec fn is_fill(run: Run, kept: Track, rate: Int) -> Bool {
  run.value == -2147483648
    or run.end - run.first >= rate
    or (run.value == 0 and run.end - run.first >= 5 and is_sudden_drop(kept, run.first, rate))
}

spec fn is_sudden_drop(kept: Track, at: Int, rate: Int) -> Bool {
  kept.get(at - 1) is some(last) and every tick in at - rate + 1..at {
    kept.get(tick - 1) is some(from)
      and kept.get(tick) is some(to)
      and last.abs() > 2 * (to - from).abs()
  }
}

pub spec fn with_run(track: Track, first: Tick, end: Tick, value: i32) -> Track {
  decreases end

  claim every tick: Int {
    result.get(tick) == if first <= tick < end { Int(value) } else { track.get(tick) }
  }

  if end <= first {
    track
  } else {
    with_run(track, first, end - 1, value).with_entry(end - 1, value)
  }
}

pub fn Fills.new(rate: Rate) -> Fills { Fills { rate } }

// Whether the latest second has no gap in it, as far as can be told yet.
pub fn Fills.is_unbroken(self) -> Bool { @ground.size == @rate and not @is_in_fill() }

// Returns the run that ended before this sample, if one did and it wasn't a fill.
pub fn Fills.push(edit self, sample: Sample) -> Run? {
  proved require sample.tick >= @run.end

  claim @run.end == sample.tick + 1 and @run.first >= old @run.first
  claim if result is some(run) { run == old @run and run.end <= @run.first }
  claim identical(@arrived, (old @arrived).with_entry(sample.tick, sample.value))
    and @rate == old @rate
  claim identical(
    @kept,
    if result is some(run) {
      with_run(old @kept, run.first, run.end, run.value)
    } else {
      old @kept
    },
  )

  is_next = sample.tick == @run.end
  if is_next and sample.value == @run.value {
    @run.end += 1
    @arrived = proof_only(@arrived.with_entry(sample.tick, sample.value))
    return none
  }

  was_fill = @is_in_fill()
  @arrived = proof_only(@arrived.with_entry(sample.tick, sample.value))
  ended = replace(edit @run, Run { first: sample.tick, end: sample.tick + 1, value: sample.value })
  if was_fill or not is_next {
    @ground.clear()
  } else {
    for tick in ended.first..ended.end {
      invariant @ground.size == min(old @ground.size + tick - ended.first, @rate)
      invariant every earlier in tick - @ground.size..tick {
        with_run(@kept, ended.first, ended.end, ended.value).get(earlier)
          == @ground[earlier - tick + @ground.size]
      }

      if @ground.size == @rate { @ground.pop_front() }
      @ground.push_back(ended.value)
    }
  }

  if was_fill { return none }
  @kept = proof_only(with_run(@kept, ended.first, ended.end, ended.value))
  ended
}

// Whether the latest sample is known to be part of a fill.
pub fn Fills.is_in_fill(self) -> Bool {
  claim result == is_fill(@run, @kept, @rate)

  count = @run.end - @run.first

  // The ground is never still for a second.
  count >= @rate
    or @run.value == missing
    or (@run.value == 0 and count >= min_zeros and @is_far_from_zero())
}

// Whether a drop to zero is more than twice every step in the unbroken second before it.
fn Fills.is_far_from_zero(self) -> Bool {
  claim result == is_sudden_drop(@kept, @run.first, @rate)

  if @ground.size < @rate { return false }
  drop = Int(@ground[@rate - 1]).abs()
  every i in 1..@rate { drop > 2 * (Int(@ground[i]) - @ground[i - 1]).abs() }
}
