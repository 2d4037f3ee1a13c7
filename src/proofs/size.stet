// Why a larger copy of an event's samples gives the same shape.
part of station

proof fn larger_copy_has_the_same_shape(
  small: Station,
  large: Station,
  number: Size,
  scale: Scale,
) {
  require is_larger_copy(small, large, number, scale)

  claim identical(large.catalog.events[number].shape, small.catalog.events[number].shape)

  if small.stages is some(a) and large.stages is some(b) {
    (event, larger, rate) = (a.detector.given[number], b.detector.given[number], a.channel.rate)
    (first, last) =
      (min(event.peak, larger.peak) + 1 - 3 * rate, max(event.peak, larger.peak) + 5 * rate)
    prove every tick in first..=last {
      if a.filter.given.get(tick) is some(level)
          and b.filter.given.get(tick) is some(larger_level) {
        larger_level * scale.down == level * scale.up
      }
    } by {
      prove is_scaled(a.filter.arrived, b.filter.arrived, tick - rate / 4, tick + rate / 4, scale)
      level_keeps_scale(a.filter.arrived, b.filter.arrived, tick, rate / 4, scale)
    }

    prove every peak in [event.peak, larger.peak] {
      (b.detector.arrived.get(peak) else 0) * scale.down
        == (a.detector.arrived.get(peak) else 0) * scale.up
    }

    peak_keeps_its_place(
      event, a.detector.arrived, larger, b.detector.arrived, rate, scale.up, scale.down,
    )
    prove shape.is_scaled(event.wiggle, larger.wiggle, scale.up, scale.down)
    shape.size_is_ignored(event.wiggle, larger.wiggle, scale.up, scale.down, rate)
  }
}

// If each event's search covered the other's peak, a larger copy has its peak at the same tick.
proof fn peak_keeps_its_place(
  event: Detection,
  small: Track,
  larger: Detection,
  large: Track,
  rate: Rate,
  up: Int,
  down: Int,
) {
  require has_peak(event, small, event.end, rate) and has_peak(larger, large, larger.end, rate)
  require event.since <= larger.peak <= event.end and larger.since <= event.peak <= larger.end
  require up > 0 and down > 0
  require (large.get(event.peak) else 0) * down == (small.get(event.peak) else 0) * up
  require (large.get(larger.peak) else 0) * down == (small.get(larger.peak) else 0) * up

  claim larger.peak == event.peak

  prove (large.get(event.peak) else 0).abs() * down == event.height * up
}

// The filter keeps the factor, and takes the offset out.
proof fn level_keeps_scale(small: Track, large: Track, tick: Int, side: Size, scale: Scale) {
  require is_scaled(small, large, tick - side, tick + side, scale)

  claim level_at(large, tick, side) * scale.down == level_at(small, tick, side) * scale.up

  total_keeps_scale(small, large, tick - side, tick + side + 1, scale)
}

proof fn total_keeps_scale(small: Track, large: Track, first: Int, end: Int, scale: Scale) {
  require first <= end and is_scaled(small, large, first, end - 1, scale)
  decreases end - first

  claim total(large, first, end) * scale.down
    == total(small, first, end) * scale.up + (end - first) * scale.offset

  if first < end { total_keeps_scale(small, large, first, end - 1, scale) }
}
