import math { tau }

test "a band is two whole numbers, of which the second is at least twice the first" {
  expect Band.read("3-15") == Band { low: 3, high: 15 } and "{Band { low: 1, high: 2 }}" == "1-2"
  expect Band.read("5-10") is not none and Band.read("1-9223372036854775807") is not none
  text = each("15-3", "0-10", "5-9", "2.5-10", "3", "", "3-", "-3-15", "+3-15", "3-15-30", "3- 15")
  expect Band.read(text) is none
}

test "a band fits if its top is under half the rate, or the rate isn't known" {
  band = Band { low: 10, high: 50 }
  expect band.fits(101) and not band.fits(100) and band.fits(none)
}

// The share of a steady tone's height that's left.
fn kept(weights: Weights, hertz: F64, rate: Rate) -> F64 {
  (cos, sin) = ((tau * hertz / F64(rate)).cos(), (tau * hertz / F64(rate)).sin())
  var x = 0.0, y = 0.0
  for weight in weights.values {
    (x, y) = (x * cos - y * sin + F64(weight), x * sin + y * cos)
  }

  (x * x + y * y).sqrt() / F64(gain)
}

// Tries tones at `steps` even steps in each of the ranges that README.md gives.
fn expect_response(band: Band, rate: Rate, steps: Size) {
  weights = Weights.new(band, rate, extra_seconds * rate + rate / 4)
  (low, high, top) = (F64(band.low), F64(band.high), F64(rate) / 2.0)
  expect kept(weights, (low * high).sqrt(), rate) >= 0.95
  expect 0.6 <= kept(weights, low, rate) <= 0.8 and 0.6 <= kept(weights, high, rate) <= 0.8
  for step in 0..=steps {
    share = F64(step) / F64(steps)
    expect kept(weights, share * 0.2, rate) <= 0.005
    expect kept(weights, share * low / 2.0, rate) <= 0.1
    if 2.0 * high <= top {
      expect kept(weights, 2.0 * high + share * (top - 2.0 * high), rate) <= 0.1
    }

    // Any ripple is tallest just inside an edge.
    for hertz in [share * top, low + share * 2.0, high - share * 2.0] {
      expect kept(weights, hertz, rate) <= 1.05
    }
  }

  // No samples can make a level that's more than eight times their own size.
  expect weights.values.sum(weight => Int(weight).abs()) < 8 * gain
}

test "every band keeps its own tones and no others, at the slower rates" {
  rate = each(10..=25)
  for high in 2..=(rate - 1) / 2 {
    for low in 1..=high / 2 { expect_response(Band { low, high }, rate, 40) }
  }
}

// An odd rate lets a band come within half a hertz of its half, where it rings for longest.
test "the narrowest and the widest bands keep their own tones and no others, at the faster rates" {
  rate = each(99, 100, 999, 1000)
  top = (rate - 1) / 2
  (low, high) = each((1, 2), (1, top), (top / 2, top), (1, rate / 4), (3, 15))
  expect_response(Band { low, high }, rate, 40)
}

test "any band keeps its own tones and no others, at any rate" (rate: Rate, top: u16, bottom: u16) {
  high = 2 + Int(top) % ((rate - 1) / 2 - 1)
  expect_response(Band { low: 1 + Int(bottom) % (high / 2), high }, rate, 10)
}

// The bands that a key leads through from no band, until it's back there.
fn lap(direction: Direction, given: Band?, rate: Rate?) -> List<Text> {
  var names = List<Text>(), at: Band? = none
  while step(at, direction, given, rate) is some(next) {
    names.push("{next}")
    at = next
  }

  names
}

test "the ring has the usual bands and the given one in order, less those that don't fit" {
  (given, rate, expected) = each<(Text, Rate?, Text)>(
    ("", none, "1-4 2-8 3-15 5-20 10-40"),
    ("", 20, "1-4 2-8"),
    ("", 80, "1-4 2-8 3-15 5-20"),
    ("3-15", 81, "1-4 2-8 3-15 5-20 10-40"),
    ("4-16", 100, "1-4 2-8 3-15 4-16 5-20 10-40"),
    ("3-9", 100, "1-4 2-8 3-9 3-15 5-20 10-40"),
    ("1-49", 100, "1-4 1-49 2-8 3-15 5-20 10-40"),
    ("1-50", 100, "1-4 2-8 3-15 5-20 10-40"),
  )
  expect lap(:forward, Band.read(given), rate).join(" ") == expected
  expect lap(:back, Band.read(given), rate).reversed().join(" ") == expected
}

test "a step from a band that doesn't fit goes on from its place in the ring" {
  given = Band.read("2-50")
  expect step(given, :forward, given, 100) == Band.read("3-15")
  expect step(given, :back, given, 100) == Band.read("2-8")
}
