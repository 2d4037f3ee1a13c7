// Making an event larger never changes its family. The claims come first, and then their lemmas.
part of station

import ../bands { Weight }
import ../detector {
  Detection, are_outdone, height_at, is_event, is_largest, is_outdone, reach, total_energy,
}
import ../families { Families }
import ../filter { level_at, total, weighted }
import ../samples { Track, is_unbroken }

// Multiplying by `up / down`, about any middle, such as the sensor's offset. It begins as far
// before the tick `first` as the filter reads, so that's the first motion that it scales exactly.
pub data Scale { up: Int, down: Int, offset: Int, first: Int }

spec fn is_scaled(small: Track, large: Track, first: Int, last: Int, scale: Scale) -> Bool {
  scale.up > 0 and scale.down > 0 and every tick in first..=last {
    (large.get(tick) else 0) * scale.down == (small.get(tick) else 0) * scale.up + scale.offset
  }
}

// Whether the large station has a scaled copy of this event of the small one's. Nothing is asked of
// the events that it lists, or of when it triggers.
spec fn has_larger_copy(small: Stages, large: Stages, event: Detection, scale: Scale) -> Bool {
  rate = small.timeline.rate()
  (background, recent) = (event.onset + 1 - 31 * rate, event.onset + 1 - rate)
  large.timeline.rate() == rate
    and large.detector.trigger_ratio == small.detector.trigger_ratio
    // It takes in the event's samples, as README.md gives them.
    and background <= scale.first <= min(event.peak - 11 * rate + rate / 4, recent)
    and is_scaled(
      small.fills.arrived,
      large.fills.arrived,
      scale.first - small.filter.behind(),
      event.end + rate / 4,
      scale,
    )
    // No tall step just before that takes its onset. This asks nothing if it began far enough back.
    and are_outdone(large.filter.given, event.since, scale.first, rate)
    // It has no gap, and its background has grown no more than the event has.
    and is_unbroken(large.filter.given, background, event.end)
    and total_energy(large.filter.given, background, recent) * (scale.down * scale.down)
      <= total_energy(small.filter.given, background, recent) * (scale.up * scale.up)
}

spec fn is_larger_copy(small: Station, large: Station, number: Int, scale: Scale) -> Bool {
  small.stages is some(a)
    and large.stages is some(b)
    and large.settings.band == small.settings.band
    and a.detector.given.get(number) is some(event)
    and has_larger_copy(a, b, event, scale)
}

// The tick of each listed event's largest swing.
spec fn peaks(station: Station) -> [Int] {
  stages = station.stages else return []
  stages.detector.given.map(event => event.peak)
}

// A larger copy of an event is listed too, with the same largest swing and the same shape.
pub proof fn larger_copy_is_listed(small: Station, large: Station, number: Size, scale: Scale) {
  require is_larger_copy(small, large, number, scale)

  claim peaks(large).has(peaks(small)[number])
  claim every place, peak in peaks(large) {
    if peak == peaks(small)[number] {
      identical(large.findings.events[place].shape, small.findings.events[number].shape)
    }
  } by {
    same_peak_has_the_same_shape(small, large, number, place, scale)
  }

  if small.stages is some(a) and large.stages is some(b) {
    (event, ratio) = (a.detector.given[number], a.detector.trigger_ratio)
    motion_keeps_scale(a, b, event, scale)
    copy_is_an_event(a.detector.arrived, b.detector.arrived, event, a.timeline.rate(), ratio, scale)
  }
}

// If each event in a file is multiplied by a factor of its own, and no new event comes of that,
// the families are the same.
pub proof fn size_never_changes_the_families(small: Station, large: Station, scales: [Scale]) {
  require small.findings.families.min_likeness == large.findings.families.min_likeness
  require small.findings.events.size == scales.size and large.findings.events.size == scales.size
  require every number, scale in scales { is_larger_copy(small, large, number, scale) }

  claim large.findings.families == small.findings.families

  prove every number, peak in peaks(small) { peaks(large).has(peak) } by {
    larger_copy_is_listed(small, large, number, scales[number])
  }

  same_ticks(peaks(small), peaks(large))
  prove every number, scale in scales {
    identical(large.findings.events[number].shape, small.findings.events[number].shape)
  } by {
    same_peak_has_the_same_shape(small, large, number, number, scale)
  }
}

// Only proofs call this.
fn families_after(
  findings: Findings,
  detection: Detection,
  timeline: Timeline,
  gain: Size,
) -> Families {
  var next = copy findings
  next.add(detection, timeline, gain)
  next.families
}

// An event whose motion is `up / down` times another's is sorted just as that one is. The claims
// above are about a copy at the same time, but this asks nothing of its time or its background.
pub proof fn scaled_motion_is_sorted_alike_at_any_time(
  findings: Findings,
  timeline: Timeline,
  gain: Size,
  small: Detection,
  large: Detection,
  up: Int,
  down: Int,
) {
  require small.levels.size == 2 * reach(timeline.rate()) + 1
  require up > 0 and down > 0 and shape.is_scaled(small.levels, large.levels, up, down)

  claim if families_after(findings, small, timeline, gain) returns with_small {
    if families_after(findings, large, timeline, gain) returns with_large {
      with_large == with_small
    }
  }

  shape.size_is_ignored(small.levels, large.levels, up, down, timeline.rate())
}

spec fn has_scaled_motion(small: Track, large: Track, first: Int, last: Int, scale: Scale) -> Bool {
  scale.up > 0 and scale.down > 0 and every tick in first..=last {
    (large.get(tick) else 0) * scale.down == (small.get(tick) else 0) * scale.up
  }
}

proof fn motion_keeps_scale(small: Stages, large: Stages, event: Detection, scale: Scale) {
  spec rate = small.timeline.rate()

  require has_larger_copy(small, large, event, scale)
  require identical(large.filter.weights, small.filter.weights)
  require is_event(event, small.detector.arrived, rate, small.detector.trigger_ratio)
  require event.end == max(event.peak + reach(rate), event.onset)

  claim has_scaled_motion(small.filter.given, large.filter.given, scale.first, event.end, scale)

  (a, b) = (small.filter, large.filter)
  prove every tick in scale.first..=event.end {
    (b.given.get(tick) else 0) * scale.down == (a.given.get(tick) else 0) * scale.up
  } by {
    prove a.given.has(tick) and b.given.has(tick)
    prove is_scaled(a.arrived, b.arrived, tick - a.behind(), tick + rate / 4, scale)
    if a.weights is some(weights) {
      weighted_keeps_scale(
        a.arrived,
        b.arrived,
        weights.values,
        tick + 1 - weights.values.size,
        scale,
      )
    } else {
      level_keeps_scale(a.arrived, b.arrived, tick, rate / 4, scale)
    }
  }
}

// The copy is still loud at the same onset, and the search from there takes the same steps.
proof fn copy_is_an_event(
  small: Track,
  large: Track,
  event: Detection,
  rate: Rate,
  ratio: TriggerRatio,
  scale: Scale,
) {
  spec background = event.onset + 1 - 31 * rate
  spec recent = event.onset + 1 - rate

  require is_event(event, small, rate, ratio)
    and event.end == max(event.peak + reach(rate), event.onset)
  require has_scaled_motion(small, large, scale.first, event.end, scale)
  require scale.first <= min(event.peak - reach(rate), recent)
  require is_unbroken(large, background, event.end)
  require are_outdone(large, event.since, scale.first, rate)
  require total_energy(large, background, recent) * (scale.down * scale.down)
    <= total_energy(small, background, recent) * (scale.up * scale.up)

  claim is_event(event, large, rate, ratio)

  energy_keeps_scale(small, large, recent, event.onset + 1, scale)
  stays_loud(
    total_energy(small, recent, event.onset + 1),
    total_energy(small, background, recent),
    total_energy(large, recent, event.onset + 1),
    total_energy(large, background, recent),
    ratio,
    scale.up * scale.up,
    scale.down * scale.down,
  )
  largest_keeps_its_place(small, large, event.since + reach(rate), recent, event.onset, scale)
  largest_keeps_its_place(
    small,
    large,
    event.peak,
    event.peak - reach(rate),
    event.peak + reach(rate),
    scale,
  )
  prove every tick in max(event.since, scale.first)..event.peak {
    is_outdone(large, tick, rate)
  } by {
    prove every later in tick..=tick + reach(rate) {
      if height_at(small, later) > height_at(small, tick) {
        height_at(large, later) > height_at(large, tick)
      }
    } by {
      heights_keep_order(small, large, tick, later, scale)
    }
  }
}

proof fn largest_keeps_its_place(
  small: Track,
  large: Track,
  peak: Int,
  first: Int,
  last: Int,
  scale: Scale,
) {
  require has_scaled_motion(small, large, first, last, scale)
    and is_largest(small, peak, first, last)

  claim is_largest(large, peak, first, last)

  prove every tick in first..=last {
    height_at(large, tick) <= height_at(large, peak) - if tick < peak { 1 } else { 0 }
  } by {
    heights_keep_order(small, large, tick, peak, scale)
  }
}

proof fn heights_keep_order(small: Track, large: Track, a: Int, b: Int, scale: Scale) {
  require has_scaled_motion(small, large, a, a, scale)
    and has_scaled_motion(small, large, b, b, scale)

  claim (height_at(large, a) < height_at(large, b)) == (height_at(small, a) < height_at(small, b))
}

proof fn energy_keeps_scale(small: Track, large: Track, first: Int, end: Int, scale: Scale) {
  require first <= end and has_scaled_motion(small, large, first, end - 1, scale)
  decreases end - first

  claim total_energy(large, first, end) * (scale.down * scale.down)
    == total_energy(small, first, end) * (scale.up * scale.up)

  if first < end {
    energy_keeps_scale(small, large, first, end - 1, scale)
    (level, larger) = (small.get(end - 1) else 0, large.get(end - 1) else 0)
    prove larger * scale.down == level * scale.up
    prove total_energy(small, first, end) == total_energy(small, first, end - 1) + level * level
    prove total_energy(large, first, end) == total_energy(large, first, end - 1) + larger * larger
  }
}

proof fn stays_loud(
  recent: Int,
  background: Int,
  larger_recent: Int,
  larger_background: Int,
  ratio: Int,
  up: Int,
  down: Int,
) {
  require up > 0 and down > 0 and ratio > 0 and 30 * recent > ratio * background
  require larger_recent * down == recent * up and larger_background * down <= background * up

  claim 30 * larger_recent > ratio * larger_background

  prove 30 * recent * up > ratio * background * up
}

// Two events that peak at the same tick of scaled motion have the same shape.
proof fn same_peak_has_the_same_shape(
  small: Station,
  large: Station,
  number: Size,
  place: Size,
  scale: Scale,
) {
  require is_larger_copy(small, large, number, scale)
  require peaks(large).get(place) == peaks(small)[number]

  claim identical(large.findings.events[place].shape, small.findings.events[number].shape)

  if small.stages is some(a) and large.stages is some(b) {
    (event, larger) = (a.detector.given[number], b.detector.given[place])
    motion_keeps_scale(a, b, event, scale)
    prove shape.is_scaled(event.levels, larger.levels, scale.up, scale.down)
    shape.size_is_ignored(event.levels, larger.levels, scale.up, scale.down, a.timeline.rate())
  }
}

spec fn is_rising(ticks: [Int]) -> Bool {
  every later, tick in ticks {
    every earlier in 0..later { ticks[earlier] < tick }
  }
}

// If one rising list has all of another's ticks and is no longer, they're the same.
proof fn same_ticks(small: [Int], large: [Int]) {
  require is_rising(small) and is_rising(large) and every tick in small { large.has(tick) }
  decreases large.size

  claim small.size < large.size or small == large

  if small.size > 0 {
    (last, rest) = (large[large.size - 1], large[..large.size - 1])
    if small[small.size - 1] == last {
      same_ticks(small[..small.size - 1], rest)
    } else {
      same_ticks(small, rest)
    }
  }
}

// The filter keeps the factor, and takes the offset out.
proof fn level_keeps_scale(small: Track, large: Track, tick: Int, side: Size, scale: Scale) {
  require is_scaled(small, large, tick - side, tick + side, scale)

  claim level_at(large, tick, side) * scale.down == level_at(small, tick, side) * scale.up

  total_keeps_scale(small, large, tick - side, tick + side + 1, scale)
}

proof fn total_keeps_scale(small: Track, large: Track, first: Int, end: Int, scale: Scale) {
  require first <= end and is_scaled(small, large, first, end - 1, scale)
  decreases end - first

  claim total(large, first, end) * scale.down
    == total(small, first, end) * scale.up + (end - first) * scale.offset

  if first < end { total_keeps_scale(small, large, first, end - 1, scale) }
}

// So does a band, whose weights add up to zero.
proof fn weighted_keeps_scale(
  small: Track,
  large: Track,
  weights: [Weight],
  first: Int,
  scale: Scale,
) {
  require is_scaled(small, large, first, first + weights.size - 1, scale)
  decreases weights.size

  claim weighted(large, weights, first) * scale.down
    == weighted(small, weights, first) * scale.up + weights.sum() * scale.offset

  if weights.size > 0 {
    (rest, last) = (weights[..weights.size - 1], weights[weights.size - 1])
    (value, larger) = (small.get(first + rest.size) else 0, large.get(first + rest.size) else 0)
    weighted_keeps_scale(small, large, rest, first, scale)
    prove larger * scale.down == value * scale.up + scale.offset
    prove weighted(small, weights, first) == weighted(small, rest, first) + last * value
    prove weighted(large, weights, first) == weighted(large, rest, first) + last * larger
  }
}
