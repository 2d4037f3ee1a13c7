// Slides one list of numbers along another, by a fast Fourier transform. Doing that directly takes
// time in proportion to the square of the rate, which is many minutes for a busy day at the
// fastest. The same transform says how much of each frequency a list has.
//
// A list is read as a polynomial, and its transform is that polynomial's values at the `n` roots of
// x^n = i. Since x^n is i there, a list can have 2n numbers, with the later ones as imaginary
// parts. One that's longer comes round to the start, with its signs changed.
import math { pi }

const max_size = 8192

// The transform splits x^n - i into x^(n/2) - w and x^(n/2) + w, and so on down. This is the angle
// of each split's `w`. The first is number 1, and the two below number `k` are `2k` and `2k + 1`.
fn angle_of(split: Size) -> F64 {
  if split <= 1 { pi / 4.0 } else { (angle_of(split / 2) + pi * F64(split % 2)) / 2.0 }
}

// The four factors that are left after two rounds of splits go side by side, to use vector
// instructions. So a row has a complex number for each of them.
const lanes = 4

data Row { real: [F64; lanes] = [0.0; lanes], imaginary: [F64; lanes] = [0.0; lanes] }

inline fn row_of(lane_at: fn(Size) -> (F64, F64)) -> Row {
  var row = Row {}
  for k in 0..lanes { (row.real[k], row.imaginary[k]) = lane_at(k) }
  row
}

inline fn Row.plus(self, other: Row) -> Row {
  row_of(k => (@real[k] + other.real[k], @imaginary[k] + other.imaginary[k]))
}

inline fn Row.minus(self, other: Row) -> Row {
  row_of(k => (@real[k] - other.real[k], @imaginary[k] - other.imaginary[k]))
}

inline fn Row.times(self, other: Row) -> Row {
  row_of(
    k => (
      @real[k] * other.real[k] - @imaginary[k] * other.imaginary[k],
      @real[k] * other.imaginary[k] + @imaginary[k] * other.real[k],
    )
  )
}

inline fn Row.conjugate(self) -> Row { row_of(k => (@real[k], -@imaginary[k])) }

fn turned_by(angle: F64) -> (F64, F64) { (angle.cos(), angle.sin()) }

// The `w` of each factor's splits, which are numbered from 1 in the same way.
const roots: List<Row> = List.filled_by(max_size / lanes, split => {
  round = 1 << max(split.bit_width() - 1, 0)
  row_of(k => turned_by(angle_of((lanes + k - 1) * round + split)))
})

// In a factor of `m` rows, x^m is a constant. These are its powers, for each eighth of a list.
const powers: List<Row> = List.filled_by(2 * lanes, eighth => {
  row_of(k => turned_by(2.0 * angle_of(lanes + k) * F64(eighth)))
})

pub type Transform { rows: List<Row> }

// `max_lag` is the furthest that `slide` may then be asked to slide it, either way.
pub fn Transform.of(numbers: [i16], max_lag: Size) -> Transform {
  require numbers.size + max_lag < 2 * max_size

  // The zeros after the numbers keep what's slid off one end from coming round to the other.
  var size = lanes
  while 2 * size <= numbers.size + max_lag { size *= 2 }
  transform(size / lanes, numbers.map(number => F64(number)))
}

// Takes up to eight numbers for each of `count` rows, which is a power of two.
simd fn transform(count: Size, numbers: [F64]) -> Transform {
  var rows = List.filled(count, Row {})
  for eighth, piece in numbers.chunks(count).list() {
    power = powers[eighth]
    for i, number in piece {
      rows[i] = rows[i].plus(row_of(k => (number * power.real[k], number * power.imaginary[k])))
    }
  }

  var splits = 1
  while splits < count {
    half = count / splits / 2
    for split in 0..splits {
      root = roots[splits + split]
      for i in 2 * split * half..(2 * split + 1) * half {
        (low, high) = (rows[i], rows[i + half].times(root))
        (rows[i], rows[i + half]) = (low.plus(high), low.minus(high))
      }
    }

    splits *= 2
  }

  Transform { rows }
}

// Returns the size of the list's Fourier sum in the middle of each of many equal steps, from no
// frequency to half a cycle a number.
pub fn strengths(numbers: [F64]) -> List<F64> {
  require numbers.size <= 2 * max_size

  var found = List.filled(max_size, 0.0)
  count = max_size / lanes
  for i, row in transform(count, numbers).rows {
    for k in 0..lanes {
      // A root below the real axis stands for its mirror image, since the numbers are real.
      angle = 2.0 * angle_of(max_size + k * count + i)
      step = (min(angle, 2.0 * pi - angle) / pi * F64(max_size)).floor().to_int()
        else panic("it's finite")
      found[step] = row.real[k].hypot(row.imaginary[k])
    }
  }

  found
}

// For each lag from `-max_lag` to `max_lag`, returns the sum of this list's number `i` times the
// other's number `i + lag`. With numbers up to 1000, the floats are out by far less than a half,
// so the sums are exact.
pub simd fn Transform.slide(self, other: Transform, max_lag: Size) -> List<F64> {
  require other.rows.size == @rows.size and max_lag < lanes * @rows.size

  count = @rows.size
  var rows = List.filled_by(count, i => @rows[i].conjugate().times(other.rows[i]))

  // This undoes the splits, but leaves everything `count` times as large.
  var splits = count / 2
  while splits > 0 {
    half = count / splits / 2
    for split in 0..splits {
      root = roots[splits + split].conjugate()
      for i in 2 * split * half..(2 * split + 1) * half {
        (low, high) = (rows[i], rows[i + half])
        (rows[i], rows[i + half]) = (low.plus(high), low.minus(high).times(root))
      }
    }

    splits /= 2
  }

  // The negative lags come round to the end of the list, with their signs changed.
  var sums = List<F64>()
  sums.reserve(2 * max_lag + 1)
  for eighth in -lanes..lanes {
    power = powers[eighth.floor_mod(2 * lanes)]
    scale = (if eighth < 0 { -1.0 } else { 1.0 }) / F64(lanes * count)
    first = (-max_lag - eighth * count).clamp(0, count)
    for row in rows[first..(max_lag + 1 - eighth * count).clamp(first, count)] {
      parts = row.times(power.conjugate()).real
      sums.push(((parts[0] + parts[1] + (parts[2] + parts[3])) * scale + 0.5).floor())
    }
  }

  sums
}
