test "the blocks in timing.stet's example are placed as it says" {
  channel = Channel { name: "", rate: 10, origin: Moment.epoch() }
  var timing = Timing.new(), due = 0
  for (time, tick, slip, lead) in [
    (0s, 0, 0, 0),
    (10.03s, 100, 0, 300_000),
    (20.06s, 200, 1, -400_000),
    (30.09s, 300, 1, -100_000),
    (45.12s, 450, 1, 200_000),
    (54.11s, 540, 1, 100_000),
  ] {
    timing.start_block(channel, channel.origin + time, due)
    expect timing.next_tick == tick and timing.slip == slip and timing.lead == lead
    for _ in 0..100 { due = timing.take_tick() + 1 }
  }
}

test "a stamp's time leads back to the stamp" (rate: Rate, stamp: u32) {
  channel = Channel { name: "", rate, origin: Moment.epoch() }
  var timing = Timing.new()
  timing.start_block(channel, channel.time_of(stamp), due: 0)
  expect timing.next_tick == stamp and timing.slip == 0
}
