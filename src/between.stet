// Reads a list of numbers between its items, as the smooth curve that they were sampled from.
// That's right to within 1% for waves of up to a third of a cycle an item.
import math { pi }

// A place in a list is counted in this many steps to an item.
pub const steps = 8

// The curve at a place comes from this many items on each side.
pub const side = 5

// For each step past an item, the weights of the items around it. They follow a sinc in a Hamming
// window, which is lowered just enough that no wave comes out taller than it is.
const weights: List<List<F64>> = List.filled_by(steps, step => List.filled_by(2 * side, i => {
  angle = pi * (F64(i + 1 - side) - F64(step) / F64(steps))
  sinc = if angle == 0.0 { 1.0 } else { angle.sin() / angle }
  0.996 * sinc * (0.54 + 0.46 * (angle / F64(side)).cos())
}))

pub fn nearest_item(place: Int) -> Int { (place + steps / 2).floor_div(steps) }

pub data Crest { place: Int, height: F64 }

// Returns the curve's highest point. Within `side` of the list's ends, only the items count.
pub simd fn highest(numbers: [F64]) -> Crest {
  top = numbers.find_max_by(number => number) else panic("there are numbers")
  var best = Crest { place: top * steps, height: numbers[top] }
  for at in side..numbers.size - side {
    if numbers[at] < max(0.5 * numbers[top], max(numbers[at - 1], numbers[at + 1])) { continue }

    // It climbs by half an item, a quarter and an eighth. That far from its crest, the fastest wave
    // still has this share of its height, so a point that's any lower can't beat the top item.
    var crest = Crest { place: at * steps, height: numbers[at] }
    for (stride, share) in [(4, 0.5), (2, 0.86), (1, 0.96)] {
      if crest.height < share * numbers[top] { break }
      for place in [crest.place - stride, crest.place + stride] {
        height = math.dot(weights[place % steps], numbers[place / steps + 1 - side..][..2 * side])
        if height > crest.height { crest = Crest { place, height } }
      }
    }

    if crest.height > best.height { best = crest }
  }

  best
}

// Returns `count` points of the curve, an item apart, from `place` on. It's flat past the list.
pub simd fn points_from(numbers: [i16], place: Int, count: Size) -> List<F32> {
  var points = List.filled(count, F32(0))
  for i, weight in weights[place.floor_mod(steps)] {
    offset = place.floor_div(steps) + i + 1 - side
    first = (-offset).clamp(0, count)
    for at in first..min(count, numbers.size - offset) {
      points[at] += F32(weight) * F32(numbers[at + offset])
    }
  }

  points
}
