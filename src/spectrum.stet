// The spectrum that `s` shows: how tall each frequency is in some unfiltered samples.
import math { pi }
import ./fourier
import ./samples { Rate }

pub const lowest_hertz = 1.0

// The heights are in counts, for equal steps from no frequency to half the rate.
pub type Spectrum { rate: Rate, heights: List<F64> }

// A steady tone comes out at its own height.
pub fn Spectrum.of(samples: [i32], rate: Rate) -> Spectrum {
  require not samples.is_empty()

  // The samples fade in and out (a Hann window), or the ocean's swell would leak into every step.
  size = F64(samples.size)
  fades = List.filled_by(samples.size, i => (pi * (F64(i) + 0.5) / size).sin().powi(2))
  offset = F64(samples.sum(sample => Int(sample))) / size
  faded = List.filled_by(samples.size, i => fades[i] * (F64(samples[i]) - offset))
  Spectrum { rate, heights: fourier.strengths(faded).map(strength => strength * 4.0 / size) }
}

fn Spectrum.step_hertz(self) -> F64 { F64(@rate) / 2.0 / F64(@heights.size) }

// Half the rate is in the last step.
fn Spectrum.step_of(self, hertz: F64) -> Size {
  (hertz / @step_hertz()).to_int_clamped(0, @heights.size - 1)
}

// The greatest height from one frequency to another.
pub fn Spectrum.tallest(self, from: F64, to: F64) -> F64 {
  @heights[@step_of(from)..=@step_of(to)].max_by(height => height) else panic("it has a step")
}

// The strongest frequency from 1 Hz up, to the nearest hertz.
pub fn Spectrum.strongest(self) -> Int {
  first = @step_of(lowest_hertz)
  step = first + (@heights[first..].find_max_by(height => height) else panic("it has a step"))
  ((F64(step) + 0.5) * @step_hertz()).round().to_int() else panic("it's finite")
}
