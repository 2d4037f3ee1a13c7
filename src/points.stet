// What both ways of comparing events share: a shape's points, its wiggle, and how far it's slid.
import ./between { Crest, steps }
import ./detector
import ./samples { Rate }

// Every shape's largest swing is this high.
pub const full_height = 1000

// A shape has one for every sample. Any fewer would lose or garble a high-pitched quake.
pub type Point = i16 where -full_height <= it <= full_height

// A wiggle is cut around a swing. The whole event would take in too much noise.
pub const seconds_before_peak = 3
pub const wiggle_seconds = 8

// The wiggle around the largest swing is the points from `wiggle_start` up to `wiggle_end`.
pub fn wiggle_start(rate: Rate) -> Size { detector.reach(rate) + 1 - seconds_before_peak * rate }
pub fn wiggle_end(rate: Rate) -> Size { wiggle_start(rate) + wiggle_seconds * rate }

// At a lag, point `i` of one event lines up with point `i + lag` of the other. A Shift is finer,
// since a repeat may arrive between two samples. Its eighths of a point are between.stet's steps.
pub data Shift { eighths: Int }

// The shift of a crest in a list that has a number for each lag from `first_lag` on.
pub fn Shift.of(crest: Crest, first_lag: Int) -> Shift {
  Shift { eighths: first_lag * steps + crest.place }
}

pub fn Shift.nearest_lag(self) -> Int { between.nearest_item(@eighths) }

// The same shift, as the other event sees it.
pub fn Shift.reversed(self) -> Shift { Shift { eighths: -@eighths } }

pub fn energy_of(points: [i16]) -> F64 { F64(points.sum(point => Int(point) * point)) }

pub fn correlation(product: F64, energy: F64, other_energy: F64) -> F64 {
  if product <= 0.0 { 0.0 } else { product / (energy * other_energy).sqrt() }
}
