// Why a shape doesn't depend on its wiggle's size.
part of shape

proof fn peak_keeps_scale(small: [Level], large: [Level], up: Int, down: Int) {
  require up > 0 and down > 0 and is_scaled(small, large, up, down)

  claim peak_of(large) * down == peak_of(small) * up

  prove every i in 0..small.size { large[i].abs() * down == small[i].abs() * up }
}

// Equal fractions round to the same whole number.
proof fn same_quotient(a: Int, a_peak: Int, b: Int, b_peak: Int, up: Int, down: Int) {
  require up > 0 and down > 0 and a_peak > 0
  require b * down == a * up and b_peak * down == a_peak * up

  claim b_peak > 0 and b * full_height / b_peak == a * full_height / a_peak

  prove b_peak > 0

  // The factor cancels, so the two fractions are equal.
  prove b * a_peak == a * b_peak
}

proof fn normalizing_removes_scale(small: [Level], large: [Level], up: Int, down: Int) {
  require up > 0 and down > 0 and is_scaled(small, large, up, down)

  claim normalized(large) == normalized(small)

  peak_keeps_scale(small, large, up, down)
  if peak_of(small) > 0 {
    prove every i in 0..small.size {
      large[i] * full_height / peak_of(large) == small[i] * full_height / peak_of(small)
    } by {
      same_quotient(small[i], peak_of(small), large[i], peak_of(large), up, down)
    }
  }
}
