// Slides one list of numbers along another, by a fast Fourier transform. Doing that directly takes
// time in proportion to the square of the rate, which is many minutes for a busy day at the
// fastest. The same transform says how much of each frequency a list has.
//
// A list is read as a polynomial, and its spectrum is that polynomial's values at the `n` roots of
// x^n = i. Since x^n is i there, a list can have 2n numbers, with the later ones as imaginary
// parts.
import math { pi }

const max_size = 8192

data Complex { real: F64, imaginary: F64 }

fn Complex.plus(self, other: Complex) -> Complex {
  Complex { real: @real + other.real, imaginary: @imaginary + other.imaginary }
}

fn Complex.minus(self, other: Complex) -> Complex {
  Complex { real: @real - other.real, imaginary: @imaginary - other.imaginary }
}

fn Complex.times(self, other: Complex) -> Complex {
  Complex {
    real: @real * other.real - @imaginary * other.imaginary,
    imaginary: @real * other.imaginary + @imaginary * other.real,
  }
}

fn Complex.conjugate(self) -> Complex { Complex { real: @real, imaginary: -@imaginary } }

// The transform splits x^n - i into x^(n/2) - w and x^(n/2) + w, and so on down. This has the `w`
// of each split. The first is number 1, and the two below number `k` are `2k` and `2k + 1`.
const roots: List<Complex> = List.filled_by(max_size, split => {
  Complex { real: angle_of(split).cos(), imaginary: angle_of(split).sin() }
})

fn angle_of(split: Size) -> F64 {
  if split <= 1 { pi / 4.0 } else { (angle_of(split / 2) + pi * F64(split % 2)) / 2.0 }
}

pub type Spectrum { values: List<Complex> }

// `reach` is the furthest that `slide` may then be asked to slide it, either way.
pub fn Spectrum.of(numbers: [i16], reach: Size) -> Spectrum {
  require numbers.size + reach < 2 * max_size

  // The zeros after the numbers keep what's slid off one end from coming round to the other.
  var size = 1
  while 2 * size <= numbers.size + reach { size *= 2 }
  transform(size, i => F64(numbers.get(i) else 0))
}

// Takes `2 * size` numbers, where the size is a power of two.
fn transform(size: Size, number_at: fn(Size) -> F64) -> Spectrum {
  var values =
    List.filled_by(size, i => Complex { real: number_at(i), imaginary: number_at(size + i) })

  var splits = 1
  while splits < size {
    half = size / splits / 2
    for split in 0..splits {
      root = roots[splits + split]
      for i in 2 * split * half..(2 * split + 1) * half {
        (low, high) = (values[i], values[i + half].times(root))
        (values[i], values[i + half]) = (low.plus(high), low.minus(high))
      }
    }

    splits *= 2
  }

  Spectrum { values }
}

// Returns the size of the list's Fourier sum in the middle of each of many equal steps, from no
// frequency to half a cycle a number.
pub fn strengths(numbers: [F64]) -> List<F64> {
  require numbers.size <= 2 * max_size

  var found = List.filled(max_size, 0.0)
  for i, value in transform(max_size, at => numbers.get(at) else 0.0).values {
    // A root below the real axis stands for its mirror image, since the numbers are real.
    angle = 2.0 * angle_of(max_size + i)
    step =
      (min(angle, 2.0 * pi - angle) / pi * F64(max_size)).floor().to_int() else panic("it's finite")
    found[step] = value.real.hypot(value.imaginary)
  }

  found
}

// For each shift from `-reach` to `reach`, returns the sum of this list's number `i` times the
// other's number `i + shift`. With numbers up to 1000, the floats are out by far less than a half,
// so the sums are exact.
pub fn Spectrum.slide(self, other: Spectrum, reach: Size) -> List<Int> {
  require other.values.size == @values.size and reach < @values.size

  size = @values.size
  var values = List.filled_by(size, i => @values[i].conjugate().times(other.values[i]))

  // This undoes the splits, but leaves everything `size` times as large.
  var splits = size / 2
  while splits > 0 {
    half = size / splits / 2
    for split in 0..splits {
      root = roots[splits + split].conjugate()
      for i in 2 * split * half..(2 * split + 1) * half {
        (low, high) = (values[i], values[i + half])
        (values[i], values[i + half]) = (low.plus(high), low.minus(high).times(root))
      }
    }

    splits /= 2
  }

  List.filled_by(2 * reach + 1, i => {
    shift = i - reach
    sum = if shift < 0 { -values[size + shift].imaginary } else { values[shift].real }
    (sum / F64(size)).round().to_int() else panic("a sum is finite")
  })
}
