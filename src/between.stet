// Reads a list of numbers between its items, as the smooth curve that they were sampled from.
// That's right to within 1% for waves of up to a third of a cycle an item.
import math { pi }

// A place in a list is counted in this many steps to an item.
pub const steps = 8

// The curve at a place comes from this many items on each side.
pub const side = 5

// For each step past an item, the weights of the items around it. They follow a sinc in a Hamming
// window, which is lowered just enough that no wave comes out taller than it is.
const weights: List<List<F64>> = List.filled_by(steps, step => List.filled_by(2 * side, i => {
  angle = pi * (F64(i + 1 - side) - F64(step) / F64(steps))
  sinc = if angle == 0.0 { 1.0 } else { angle.sin() / angle }
  0.996 * sinc * (0.54 + 0.46 * (angle / F64(side)).cos())
}))

pub fn nearest_item(place: Int) -> Int { (place + steps / 2).floor_div(steps) }

pub data Crest { place: Int, height: F64 }

// Returns the curve's highest point. Within `side` of the list's ends, only the items count.
pub simd fn highest(numbers: [F64]) -> Crest {
  // The curve halfway between items, from just before the item number `side`.
  halves = List.filled_by(max(numbers.size + 1 - 2 * side, 0), at => {
    height_from(numbers[at..][..2 * side], steps / 2)
  })

  top = numbers.find_max_by(number => number) else panic("there are numbers")
  var best = Crest { place: top * steps, height: numbers[top] }

  // A quarter of an item from its crest, the fastest wave has dropped by 14% of its size. So no
  // crest that's higher than the top item is near a point that's lower than this.
  depth = -(numbers.min_by(number => number) else panic("there are numbers"))
  lowest = best.height - 0.14 * max(best.height, depth)
  for i, half in halves {
    at = i + side - 1
    if max(numbers[at], half) < lowest { continue }
    var crest = if i > 0 and numbers[at] >= max(halves[i - 1], half) {
      Crest { place: at * steps, height: numbers[at] }
    } else if half >= max(numbers[at], numbers[at + 1]) {
      Crest { place: at * steps + steps / 2, height: half }
    } else {
      continue
    }

    for stride in [steps / 4, steps / 8] {
      for place in [crest.place - stride, crest.place + stride] {
        height = height_from(numbers[place / steps + 1 - side..][..2 * side], place % steps)
        if height > crest.height { crest = Crest { place, height } }
      }
    }

    if crest.height > best.height { best = crest }
  }

  best
}

inline fn height_from(around: [F64], step: Size) -> F64 {
  require around.size == 2 * side

  var height = 0.0
  for i in 0..2 * side { height += weights[step][i] * around[i] }
  height
}

// Returns `count` points of the curve, an item apart, from `place` on. It's flat past the list.
pub simd fn points_from(numbers: [i16], place: Int, count: Size) -> List<F32> {
  var points = List.filled(count, F32(0))
  for i, weight in weights[place.floor_mod(steps)] {
    offset = place.floor_div(steps) + i + 1 - side
    first = (-offset).clamp(0, count)
    for at in first..min(count, numbers.size - offset) {
      points[at] += F32(weight) * F32(numbers[at + offset])
    }
  }

  points
}
