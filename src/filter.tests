import math { tau }

fn filtered(rate: Rate, samples: [Sample]) -> List<Motion> {
  var filter = Filter.new(rate), motions = List<Motion>()
  for sample in samples {
    if filter.push(sample) is some(motion) { motions.push(motion) }
  }

  motions
}

// Returns the share of a wave's height that's left, when it rides on a large offset.
fn gain_at(hertz: F64) -> F64 {
  wave = List.filled_by(1000, tick => {
    height = 1_000_000.0 + 10_000.0 * (tau * hertz * F64(tick) / 100.0).sin()
    Sample { tick, value: i32(height.to_int() else panic("it's finite")) }
  })

  peak = filtered(100, wave).map(motion => motion.level.abs()).max() else 0
  to_counts(peak, 100) / 10_000.0
}

expect gain_at(0.0) == 0.0
expect gain_at(0.2) < 0.02
expect 0.9 < gain_at(7.0) < 1.1

test "it agrees with a sum that's worked out afresh" (steps: List<(u8, i32)>) {
  var samples = List<Sample>(), tick = 0
  for (roll, value) in steps {
    tick += if roll % 16 == 15 { 2 } else { 1 }
    samples.push(Sample { tick, value })
  }

  var expected = List<Motion>()
  for end in 5..=samples.size {
    five = samples[end - 5..end]
    if five[4].tick - five[0].tick != 4 { continue }
    level = 5 * Int(five[2].value) - five.sum(sample => Int(sample.value))
    expected.push(Motion { tick: five[2].tick, level })
  }

  expect filtered(10, samples) == expected
}

test "the widest swing at the highest rate fits" {
  samples = List.filled_by(501, tick => {
    Sample { tick, value: if tick == 250 { i32.max_value() } else { i32.min_value() } }
  })

  expect filtered(1000, samples) == [Motion { tick: 250, level: 500 * 0xffff_ffff }]
}
