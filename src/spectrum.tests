import math { tau }

// Eight seconds of a tone of 200 counts, on an offset and a storm's swell.
fn spectrum_of(hertz: F64, rate: Rate, offset: Int = 4000, swell: F64 = 6000.0) -> Spectrum {
  samples = List.filled_by(8 * rate, tick => {
    turns = tau * F64(tick) / F64(rate)
    height = 200.0 * (hertz * turns + 1.0).sin() + swell * (0.2 * turns).sin()
    i32(offset + (height.round().to_int() else panic("it's finite")))
  })

  Spectrum.of(samples, rate)
}

test "a tone is named to the nearest hertz, and has its own height" (
  rate: Rate,
  pitch: u16,
  offset: i16,
) {
  whole = 2 + Int(pitch) / 3 % (rate / 2 - 2)
  hertz = F64(whole) + [0.0, -0.45, 0.45][pitch % 3]
  spectrum = spectrum_of(hertz, rate, 60_000 * Int(offset))
  expect spectrum.strongest() == whole
  expect 190.0 < spectrum.tallest(hertz - 0.1, hertz + 0.1) < 210.0
}

test "the spectrum runs from 1 Hz to half the rate" {
  rate = each(10, 100, 1000)
  expect spectrum_of(1.0, rate).strongest() == 1
  expect spectrum_of(F64(rate) / 2.0, rate).strongest() == rate / 2
}

test "a tone and an offset leave other frequencies alone" {
  spectrum = spectrum_of(30.0, 100, 2_000_000_000, swell: 0.0)
  expect spectrum.tallest(1.0, 28.0) < 0.5 and spectrum.tallest(32.0, 50.0) < 0.5
}
