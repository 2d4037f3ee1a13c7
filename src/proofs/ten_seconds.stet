// Events last ten seconds, and are ten seconds apart.
part of station

import ../samples { end_of_time, time_keeps_order }

// Whatever the file holds, each listed event lasts at least ten seconds from its largest
// swing. The next begins after it has ended, and has its largest swing over ten seconds later.
pub proof fn events_are_ten_seconds_apart(station: Station, earlier: Size, later: Size) {
  spec events = station.findings.events

  require earlier <= later < events.size and events[later].end < end_of_time

  // That's counted in samples.
  claim station.stages is some(stages)
    and lists_all(station.findings, stages.detector, stages.timeline)
    and are_apart(stages.detector.given, earlier, later, stages.timeline.rate())

  // No drift puts their times out of order, and without one it's so by the clock too.
  claim if earlier < later { events[later].onset >= events[earlier].end }
  claim if station.stages is some(stages) and stages.timeline.marks.is_empty() {
    events[later].end - events[later].peak >= 10s
      and if earlier < later {
        events[later].onset > events[earlier].end
          and events[later].peak - events[earlier].peak > 10s
      }
  }

  if station.stages is some(stages) {
    (first, second) = (stages.detector.given[earlier], stages.detector.given[later])
    ticks_keep_order(stages, second.peak, second.end)
    if earlier < later {
      ticks_keep_order(stages, second.onset, second.end)
      ticks_keep_order(stages, first.end, second.onset)
      ticks_keep_order(stages, first.peak, second.peak)
    }
  }
}

spec fn are_apart(events: [Detection], earlier: Size, later: Size, rate: Rate) -> Bool {
  earlier <= later < events.size
    and events[later].end - events[later].peak >= 10 * rate
    and if earlier < later {
      events[later].onset > events[earlier].end
        and events[later].peak - events[earlier].peak > 10 * rate
    }
}

proof fn ticks_keep_order(stages: Stages, earlier: Tick, later: Tick) {
  spec timeline = stages.timeline
  spec wait = timeline.time_of(later) - timeline.time_of(earlier)

  require stages.detector.arrived.has(earlier) and stages.detector.arrived.has(later)
  require earlier <= later and timeline.time_of(later) < end_of_time

  claim wait >= 0s
  claim if timeline.marks.is_empty() {
    (earlier == later or wait > 0s)
      and (later - earlier < 10 * timeline.rate() or wait >= 10s)
      and (later - earlier <= 10 * timeline.rate() or wait > 10s)
  }

  prove stages.fills.arrived.has(earlier) and stages.fills.arrived.has(later)
  (first, last) = (timeline.stamp_of(earlier), timeline.stamp_of(later))
  if first < last { time_keeps_order(timeline.channel, first, last) }
}
