// Why the detector's running sums are the energy in its windows, and why it misses no event.
part of detector

// What one more motion does to the energy of the ticks `first..end`, which come before it.
proof fn energy_slides(before: Track, motion: Motion, first: Int, end: Int) {
  require first <= end <= motion.tick

  spec after = before.with_entry(motion.tick, motion.level)
  claim total_energy(after, first, end) == total_energy(before, first, end)
  claim total_energy(after, first, end + 1)
    == total_energy(before, first, end) + energy_at(after, end)
  claim total_energy(after, first + 1, end + 1)
    == total_energy(after, first, end + 1) - energy_at(after, first)
}

// Whether the search for this event's peak has got as far as `now`.
spec fn is_under_way(event: Detection, levels: Track, now: Int, rate: Rate, ratio: Int) -> Bool {
  is_set_off(event, levels, rate, ratio)
    and event.onset <= now <= event.end
    and are_outdone(levels, event.since, event.peak, rate)
    and is_largest(levels, event.peak, event.since, now)
    and event.height == height_at(levels, event.peak)
    and event.end == max(event.peak + reach(rate), event.onset)
}

// Whether each search that was set off before `end` has met a gap by `now`, or come to a swing that
// nothing outdid.
spec fn are_closed(levels: Track, end: Int, now: Int, rate: Rate, ratio: Int) -> Bool {
  every event: Detection {
    event.onset >= end or not is_open(event, levels, now, rate, ratio)
  }
}

spec fn is_open(event: Detection, levels: Track, now: Int, rate: Rate, ratio: Int) -> Bool {
  is_set_off(event, levels, rate, ratio)
    and event.onset <= now
    and is_unbroken(levels, event.onset, now)
    and are_outdone(levels, event.since, now + 1 - reach(rate), rate)
}

// One more motion changes nothing that could be told without it.
proof fn past_is_kept(before: Track, motion: Motion, event: Detection, rate: Rate, ratio: Int) {
  require every tick, _ in before { tick < motion.tick }
  require event.onset < motion.tick

  spec after = before.with_entry(motion.tick, motion.level)
  claim is_set_off(event, after, rate, ratio) == is_set_off(event, before, rate, ratio)

  energy_slides(before, motion, event.onset + 1 - rate, event.onset + 1)
  energy_slides(before, motion, event.onset + 1 - 31 * rate, event.onset + 1 - rate)
}

proof fn outdone_is_kept(before: Track, motion: Motion, first: Int, end: Int, rate: Rate) {
  require every tick, _ in before { tick < motion.tick }
  require end <= motion.tick

  spec after = before.with_entry(motion.tick, motion.level)
  claim if are_outdone(before, first, end, rate) { are_outdone(after, first, end, rate) }
  claim if end + reach(rate) <= motion.tick and are_outdone(after, first, end, rate) {
    are_outdone(before, first, end, rate)
  }
}

proof fn event_is_kept(before: Track, motion: Motion, event: Detection, rate: Rate, ratio: Int) {
  require every tick, _ in before { tick < motion.tick }
  require max(event.onset, event.peak + reach(rate)) < motion.tick

  spec after = before.with_entry(motion.tick, motion.level)
  claim is_event(event, after, rate, ratio) == is_event(event, before, rate, ratio)

  past_is_kept(before, motion, event, rate, ratio)
  outdone_is_kept(before, motion, event.since, event.peak, rate)
}

// What `Detector.push` knows once a motion has arrived, before it looks for a new event.
proof fn past_events_are_kept(
  before: Track,
  motion: Motion,
  given: [Detection],
  rate: Rate,
  ratio: Int,
) {
  require every tick, _ in before { tick < motion.tick }
  require every event in given {
    is_event(event, before, rate, ratio) and is_cut_from(event, before, rate)
  }

  require has_every_event(given, before, rate, ratio)

  spec after = before.with_entry(motion.tick, motion.level)
  claim every event in given {
    is_event(event, after, rate, ratio) and is_cut_from(event, after, rate)
  } by {
    event_is_kept(before, motion, event, rate, ratio)
  }

  claim every event: Detection {
    if is_event(event, after, rate, ratio)
        and max(event.onset, event.peak + reach(rate)) != motion.tick {
      is_given(event, given)
    }
  }
}

// A search that has stopped stays stopped, and can't lead to an event that ends later.
proof fn searches_stay_closed(before: Track, motion: Motion, end: Int, rate: Rate, ratio: Int) {
  require end <= motion.tick and every tick, _ in before { tick < motion.tick }
  require not before.has(motion.tick - 1) or are_closed(before, end, motion.tick - 1, rate, ratio)

  spec after = before.with_entry(motion.tick, motion.level)
  claim every event: Detection {
    if event.onset < end {
      not is_open(event, after, motion.tick, rate, ratio)
        and (event.peak + reach(rate) != motion.tick or not is_event(event, after, rate, ratio))
    }
  } by {
    past_is_kept(before, motion, event, rate, ratio)
    outdone_is_kept(before, motion, event.since, motion.tick - reach(rate), rate)
  }
}

// A loud second whose largest swing is within reach of an event that's over can only lead to that.
proof fn tail_leads_back(
  levels: Track,
  last: Detection,
  swing: Int,
  now: Int,
  rate: Rate,
  ratio: Int,
) {
  require is_event(last, levels, rate, ratio) and swing <= last.peak + reach(rate) < now
  require is_largest(levels, swing, now + 1 - rate, now)

  claim every event: Detection {
    if event.onset == now and is_set_off(event, levels, rate, ratio) {
      not is_open(event, levels, now, rate, ratio)
        and (event.peak == last.peak or not is_event(event, levels, rate, ratio))
    }
  } by {
    prove event.since + reach(rate) == swing
    prove not is_outdone(levels, last.peak, rate)
  }
}

// Whatever else sets off a search while one is under way, it leads to the same peak.
proof fn searches_meet(levels: Track, current: Detection, now: Int, rate: Rate, ratio: Int) {
  require is_under_way(current, levels, now, rate, ratio)

  claim every event: Detection {
    if is_event(event, levels, rate, ratio)
        and max(event.onset, event.peak + reach(rate)) == now
        and event.onset >= current.onset {
      event.peak == current.peak and current.end == now
    }
  } by {
    prove if event.onset == now { current.since <= event.since }
    prove if event.onset == current.onset { current.since == event.since }
    prove not is_outdone(levels, event.peak, rate)
    prove event.peak >= current.peak
    prove if current.end == now { not is_outdone(levels, current.peak, rate) }
  }

  claim every event: Detection {
    if current.end == now and event.onset >= current.onset {
      not is_open(event, levels, now, rate, ratio)
    }
  } by {
    prove not is_outdone(levels, current.peak, rate)
    prove if event.onset == current.onset and is_set_off(event, levels, rate, ratio) {
      current.since == event.since
    }
  }
}

// How the search moves on with one more motion.
proof fn search_goes_on(
  before: Track,
  motion: Motion,
  event: Detection,
  next: Detection,
  rate: Rate,
  ratio: Int,
) {
  require every tick, _ in before { tick < motion.tick }
  require is_under_way(event, before, motion.tick - 1, rate, ratio) and motion.tick <= event.end
  require next.onset == event.onset and next.since == event.since
  require if motion.level.abs() > event.height {
    next.peak == motion.tick
      and next.end == next.peak + reach(rate)
      and next.height == motion.level.abs()
  } else {
    next == event
  }

  spec after = before.with_entry(motion.tick, motion.level)
  claim is_under_way(next, after, motion.tick, rate, ratio)

  past_is_kept(before, motion, event, rate, ratio)
  outdone_is_kept(before, motion, event.since, event.peak, rate)
}
