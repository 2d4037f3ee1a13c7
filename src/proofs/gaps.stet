// No listed event touches a gap.
part of station

import ../fills { Run }

// Whatever the file holds, a listed event has no gap in it or in the 31 seconds before it. Each
// tick there has a sample that was read from the file, and isn't part of a fill.
pub proof fn no_event_touches_a_gap(station: Station, number: Size) {
  require number < station.findings.events.size

  claim station.stages is some(stages)
    and stages.detector.given.get(number) is some(event)
    and is_listed_as(event, stages.timeline, station.findings.events[number])
    and every tick in event.onset + 1 - 31 * stages.timeline.rate() - stages.filter.behind()
        ..=event.end + stages.timeline.rate() / 4 {
          is_ground(station.reader.given, stages.fills, tick)
        }

  // The filter read each of those ticks for some motion that the event needed.
  if station.stages is some(stages) {
    (event, rate) = (stages.detector.given[number], stages.timeline.rate())
    prove every tick in event.onset + 1 - 31 * rate - stages.filter.behind()
        ..=event.end + rate / 4 {
      is_ground(station.reader.given, stages.fills, tick)
    } by {
      prove stages.filter.given.has(min(max(tick, event.onset + 1 - 31 * rate), event.end))
      kept_sample_is_ground(stages.fills, tick)
    }
  }
}

spec fn is_ground(samples: Track, check: Fills, tick: Int) -> Bool {
  samples.has(tick) and every run: Run {
    if fills.is_run(samples, run) and run.first <= tick < run.end {
      not fills.is_fill(run, check.kept, check.rate)
    }
  }
}

proof fn kept_sample_is_ground(check: Fills, tick: Int) {
  require check.kept.has(tick)

  claim is_ground(check.arrived, check, tick)
}
