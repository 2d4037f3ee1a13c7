import random

fn slid(a: [i16], b: [i16], max_lag: Size) -> List<F64> {
  Transform.of(a, max_lag).slide(Transform.of(b, max_lag), max_lag)
}

fn plain_sum(a: [i16], b: [i16], lag: Int) -> F64 {
  var sum = 0
  for i, number in a { sum += Int(number) * (b.get(i + lag) else 0) }
  F64(sum)
}

type Number = i16 where -1000 <= it <= 1000
type Pairs = List<(Number, Number)> where it.size <= 80

test "the sums are exactly those of sliding one list along the other" (pairs: Pairs, far: u8) {
  (a, b) = (pairs.map(pair => i16(pair.0)), pairs.map(pair => i16(pair.1)))
  max_lag = Int(far) % (pairs.size + 1)
  expect slid(a, b, max_lag) == List.filled_by(2 * max_lag + 1, i => plain_sum(a, b, i - max_lag))
}

test "the sums are exact for the longest and fullest lists" {
  var rng = random.new(1)
  lowest = each(-1000, 1000)
  a = List.filled_by(8000, _ => i16(rng.between(lowest, 1000)))
  b = List.filled_by(8000, _ => i16(rng.between(lowest, 1000)))
  sums = slid(a, b, 3000)
  for lag in -3000..=3000 by 25 { expect sums[3000 + lag] == plain_sum(a, b, lag) }
}

test "the strengths are those of the textbook sum" (numbers: [i16; 9], at: u16) {
  step = Int(at) * 37 % 8192
  var real = 0.0, imaginary = 0.0
  for i, number in numbers {
    angle = pi * (F64(step) + 0.5) / 8192.0 * F64(i)
    (real, imaginary) = (real + F64(number) * angle.cos(), imaginary + F64(number) * angle.sin())
  }

  expect (strengths(numbers[..].map(number => F64(number)))[step] - real.hypot(imaginary)).abs()
    < 1e-6
}
