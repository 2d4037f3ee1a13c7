// The names, colors and short forms that the parts of the screen share.
import time
import extra/tui { Color, Style }
import ./samples { Rate }
import ./shape { Likeness }

pub const muted = Style { color: :numbered(244) }
pub const warning = Style { color: :red, bold: true }
pub const band_style = Style { color: :green, bold: true }

// A to Z, and then AA, AB and so on.
pub fn family_name(family: Size) -> Text {
  letter = Char(u8('A' + family % 26))
  if family < 26 { "{letter}" } else { "{family_name(family / 26 - 1)}{letter}" }
}

// An event goes by its family's name, or by a dot if it has none.
pub fn event_name(family: Size?) -> Text { family.map(number => family_name(number)) else "•" }

// Each hue is a golden angle on from the last, which keeps it far from those before it. An event
// with no family has the terminal's own color.
pub fn family_color(family: Size?) -> Color {
  number = family else return :usual
  hue = (F64(number) * 0.381_966 + 0.09).floor_mod(1.0)
  paleness = [0.2, 0.45, 0.0][number / 5 % 3]
  :rgb(tint(hue, paleness), tint(hue - 1.0 / 3.0, paleness), tint(hue - 2.0 / 3.0, paleness))
}

// How much red, green or blue there is in a hue that's `turns` around the wheel from it.
fn tint(turns: F64, paleness: F64) -> u8 {
  strength = ((turns.floor_mod(1.0) * 6.0 - 3.0).abs() - 1.0).clamp(0.0, 1.0)
  u8((50.0 + 205.0 * (paleness + (1.0 - paleness) * strength)).to_int_clamped(0, 255))
}

pub fn hour_and_minute(moment: Moment) -> Text {
  clock = time.time_of_day(moment)
  "{clock.hour.zero_pad(2)}:{clock.minute.zero_pad(2)}"
}

pub fn clock_time(moment: Moment) -> Text {
  "{hour_and_minute(moment)}:{time.time_of_day(moment).second.zero_pad(2)}"
}

pub fn month_and_day(moment: Moment) -> Text {
  date = time.date(moment)
  "{date.month.zero_pad(2)}-{date.day.zero_pad(2)}"
}

// This is rounded down, so that an event that just misses never seems to have matched.
pub fn percent_alike(likeness: Likeness) -> Int { likeness / 10 }

pub fn half_rate(rate: Rate) -> Text { "{F64(rate) / 2.0} Hz" }

// The two largest units, as in 9m05s or 3h20m.
pub fn short_duration(duration: Duration) -> Text {
  seconds = duration.seconds()
  if seconds < 60 { return "{seconds}s" }
  if seconds < 3600 { return two_units(seconds, 60, "m", "s") }
  if seconds < 86_400 { return two_units(seconds / 60, 60, "h", "m") }
  two_units(seconds / 3600, 24, "d", "h")
}

fn two_units(count: Int, per_large: Int, large: Str, small: Str) -> Text {
  rest = if count % per_large == 0 { "" } else { "{(count % per_large).zero_pad(2)}{small}" }
  "{count / per_large}{large}{rest}"
}

// At most five characters, as in 9870, 12.3k or 450k.
pub fn short_counts(counts: F64) -> Text {
  if counts < 9999.5 { return counts.to_fixed(0) }
  (scaled, unit) = if counts < 999_500.0 { (counts / 1e3, "k") } else { (counts / 1e6, "M") }
  "{scaled.to_fixed(if scaled < 99.95 { 1 } else { 0 })}{unit}"
}

test short_counts {
  9870.2    => "9870"
  12_340.0  => "12.3k"
  999_600.0 => "1.0M"
  4.2e9     => "4200M"
}

test family_name {
  0   => "A"
  25  => "Z"
  26  => "AA"
  702 => "AAA"
}

test short_duration {
  59s  => "59s"
  545s => "9m05s"
  1h   => "1h"
  200m => "3h20m"
  49h  => "2d01h"
}

test "the first 300 families each have their own color" {
  colors = List.filled_by(300, family => family_color(family))
  expect colors.all(color => colors.count(other => other == color) == 1)
}
