import ./slist { Reader }

test "the valley writes good SLIST, with a gap for each outage" {
  var valley = Valley.new(1, Moment.epoch()), text = valley.record(10)
  valley.outage_end = 15
  text.add(valley.record(10))

  var reader = Reader.new(), ticks = List<Int>()
  for byte in text.bytes {
    if reader.push(byte) is some(reading) { ticks.push(reading.sample.tick) }
  }

  expect reader.skipped is none
  expect ticks == List.filled_by(1000, i => i) + List.filled_by(500, i => 1500 + i)
}

test "each source repeats" {
  var valley = Valley.new(1, Moment.epoch())
  valley.outage_end = 6000
  _ = valley.record(6000)
  for source in 0..habits.size {
    expect valley.quakes.count(quake => quake.source == source) >= 2
  }
}
