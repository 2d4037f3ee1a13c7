// Repeats of one quake share a family and two sources don't, starting from the samples in the file.
import random
import ./catalog { Catalog }
import ./recordings { Speed, Wave, block, swing }
import ./samples { Rate }
import ./station { Station }

// Each quake has a block of its own, with slight noise and with its time counted from the 32nd
// second.
fn catalog_of(quakes: [List<Wave>], rate: Rate) -> Catalog {
  var rng = random.new(1), station = Station.new(recordings.settings)
  for number, waves in quakes {
    var values = List<Int>()
    for tick in -32 * rate..24 * rate {
      values.push(rng.between(-10, 10) + swing(waves, F64(tick) / F64(rate)))
    }

    station.read(block(values, number * 100 * rate, rate))
  }

  station.catalog
}

table Fading | decay: F64 {
  quick      | 0.15
  usual      | 0.5
  slow       | 2.5
}

// One voice has about the same height at any rate and pitch, and nothing in common with another.
data Voice { fading: Fading, pitch: u8 }

fn Voice.wave(self, is_high: Bool, start: F64, height: F64, rate: Rate) -> Wave {
  top = if rate < 40 { 0.2 * F64(rate) + 2.0 } else { min(F64(rate), 100.0) / 8.0 }
  hertz = top * ((if is_high { 1.0 } else { 0.45 }) - 0.01 * F64(@pitch % 8))
  Wave { start, height: 10_000.0 * height, hertz, decay: @fading.decay }
}

// From two seconds to ten.
fn lag_of(drawn: u8) -> F64 { 10.0 - F64(Int(drawn) * 29 % 81) / 10.0 }

test "clear repeats are one family and are lined up, whichever of two waves is the taller" (
  voices: (Voice, Voice),
  lag: u8,
  delay: u8,
  is_first_taller: Bool,
  speed: Speed,
) {
  // The repeat comes part of a sample later, where the rate is high enough to show its waves well.
  rate = speed.rate
  late = if rate < 40 { 0.0 } else { F64(delay % 8) / 8.0 / F64(rate) }
  heights = if is_first_taller { (1.3, 0.8) } else { (0.8, 1.3) }
  quakes = [(0.0, heights.0), (late, heights.1)].map(
    ((start, height)) => copy [
      voices.0.wave(true, start, height, rate),
      voices.1.wave(false, start + lag_of(lag), 1.0, rate),
    ][..]
  )

  found = catalog_of(quakes, rate)
  expect found.families.of_event == [0, 0]

  // The shift makes up for where each one's largest swing is, to within a swing.
  shift = 1s * (found.events[1].closest?.fit.shift else panic("it has an earlier event")) / rate
  expect (found.events[1].peak - 100s - found.events[0].peak - shift).abs() < 250ms
}

test "events that hold quakes from two sources never draw them into one family" (
  voices: (Voice, Voice),
  mixes: [(u8, Bool, u8); 2],
  order: u8,
  speed: Speed,
) {
  rate = speed.rate
  (high, low) = (voices.0.wave(true, 0.0, 1.0, rate), voices.1.wave(false, 0.0, 1.0, rate))
  var quakes: List<List<Wave>> = [[high], [high], [low], [low]]
  for i, (lag, is_high_first, height) in mixes {
    // The same two quakes at the same lag would be a source of their own.
    apart = lag_of(lag) / 2.0 + F64(i) * 6.0 - 1.0
    (first, second) = if is_high_first { (high, low) } else { (low, high) }
    quakes.push([
      first,
      Wave { ..second, start: apart, height: 5000.0 + 1000.0 * F64(height % 16) },
    ])
  }

  var rng = random.new(Int(order))
  rng.shuffle(edit quakes)
  families = catalog_of(quakes, rate).families.of_event
  expect families.size == 6
  (a, b) = (quakes.find([high]) else panic("it's there"), quakes.find([low]) else panic("so is it"))
  for i, waves in quakes {
    if waves.size == 1 {
      expect families[i] is not none and (families[i] == families[a]) == (waves[0] == high)
    }
  }

  expect families[a] != families[b]
}
