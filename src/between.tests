import math { tau }

// Its pitch is any up to a third of a cycle an item.
data Tone { pitch: u8, phase: u8, height: u8 }

// These tones at any place, swelling to the 80th item and fading after it.
fn curve(tones: [Tone], place: Int) -> F64 {
  at = F64(place) / F64(steps) - 80.0
  (-at * at / 800.0).exp() * tones.sum(tone => {
    turns = at * (1.0 - F64(Int(tone.pitch) * 37 % 256) / 256.0) / 3.0 + F64(tone.phase) / 17.0
    (1.0 + F64(tone.height)) * (tau * turns).cos()
  })
}

test "the highest point is found, wherever it lies between two items" (tones: [Tone; 3]) {
  crest = highest(List.filled_by(160, i => curve(tones, i * steps)))
  error = 0.01 * tones.sum(tone => 1.0 + F64(tone.height))
  expect (crest.height - curve(tones, crest.place)).abs() < error
  for place in 40 * steps..120 * steps { expect curve(tones, place) < crest.height + error }
}

test "no wave of any pitch comes out taller than it is" {
  for pitch in 0..=500 {
    for phase in 0..16 {
      numbers = List.filled_by(16, i => (tau * (F64(pitch * i) / 1000.0 + F64(phase) / 16.0)).cos())
      expect highest(numbers).height <= 1.0
    }
  }
}

test "the points from any place are on the curve" (tones: [Tone; 3], place: u8) {
  numbers = List.filled_by(
    160,
    i => i16((10.0 * curve(tones, i * steps)).round().to_int_clamped(-9999, 9999)),
  )
  first = Int(place) - 100
  for i, point in points_from(numbers, first, 180) {
    expect (F64(point) / 10.0 - curve(tones, first + i * steps)).abs()
      < 0.1 + 0.01 * tones.sum(tone => 1.0 + F64(tone.height))
  }
}

test "a low crest is found among deep troughs" {
  tones = [
    Tone { pitch: 0, phase: 0, height: 0 },
    Tone { pitch: 0, phase: 3, height: 2 },
    Tone { pitch: 249, phase: 127, height: 2 },
  ]
  expect highest(List.filled_by(160, i => curve(tones, i * steps))).height > 0.72
}
