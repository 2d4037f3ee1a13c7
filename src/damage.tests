// Damaged files, from their bytes to the screen. `stet test --thorough` doesn't damage the bytes
// that a test gives to a station, so these tests do their own damage.
import ./app { App }
import ./harness { app_of, read_again, render }
import ./labels
import ./recordings { block, block_at, noise, one_quake, quakes, rate, start }

// A wide screen with an event chosen, so that every panel is drawn.
fn wide_screen(edit app: App) -> Text { render(edit app, "[", (120, 24)).text() }

// The blocks of a file with three quakes, samples that were sent twice, a gap and each kind of
// fill.
fn eventful_blocks() -> List<List<u8>> {
  values = quakes([1, 1, 2]).map(value => value + 4000)
  fills = List.filled(5, 0) + values[..rate] + [-2147483648] + List.filled(rate, 77)
  blocks = [
    block(values[..1000]),
    block(values[990..1500], 990),
    block(values[1510..1550] + fills, 1510),
    block(values[1596..], 1596),
  ]
  blocks.map(text => copy text.bytes)
}

test "the file that gets damaged has every part of the format" {
  var app = app_of(eventful_blocks().join([]))
  screen = wide_screen(edit app)
  expect screen.contains("3 events, 1 family") and screen.contains("% alike")
  expect screen.contains("╌") and screen.contains("Skipped 10,")
}

table Word | text: Str {
  keyword  | "TIMESERIES "
  new_line | "\n"
  comma    | ","
  escape   | "\x1b[2J"
  highest  | " 2147483647 "
  lowest   | " -2147483648 "
  too_high | " 99999999999999999999 "
}

type Harm = overwrite(u8) | digit(u8) | insert(Word) | junk(u8) | remove(u8) | cut_off | swap_blocks
data Damage { harm: Harm, block: u8, is_in_header: Bool, at: u16 }
type Damages = List<Damage> where 1 <= it.size <= 6

fn do_damage(edit blocks: [List<u8>], damage: Damage) {
  number = Int(damage.block) % blocks.size
  edit bytes = blocks[number]
  size = if damage.is_in_header { bytes.find_or_end('\n') } else { bytes.size }
  at = Int(damage.at) * 37 % (size + 1)
  (count, replacement): (Int, List<u8>) = match damage.harm {
    :overwrite(byte) => (1, [byte])
    :digit(digit) => (1, ['0' + digit % 10])
    :insert(word) => (0, copy word.text.bytes)
    :junk(byte) => (0, List.filled(3000, byte))
    :remove(length) => (1 + Int(length), [])
    :cut_off => (bytes.size, [])
    :swap_blocks => return blocks.swap(number, Int(damage.at) % blocks.size)
  }

  bytes = bytes[..at] + replacement + bytes[min(at + count, bytes.size)..]
}

test "a damaged file is read and drawn without a panic" (damages: Damages) {
  var blocks = eventful_blocks()
  for damage in damages { do_damage(edit blocks, damage) }
  var app = app_of(blocks.join([]))
  screen = wide_screen(edit app)
  events = app.station.findings.events
  expect every i in 1..events.size { events[i].onset > events[i - 1].end }
  expect not screen.has('\x1b')

  // A long name pushes the count off the title.
  if (app.station.reader.channel?.name.size else 0) <= 50 {
    expect screen.contains(" {events.size.with_noun("event", "events")},")
  }
}

test "a damaged file is read with a band and its spectrum is drawn, without a panic" (
  damages: Damages,
) {
  var blocks = eventful_blocks(), app = app_of("")
  for damage in damages { do_damage(edit blocks, damage) }
  app.step_band(:forward)
  app.shows_spectrum = true
  read_again(edit app, blocks.join([]))
  expect wide_screen(edit app).contains("Spectrum")
}

test "the first and last years that a header can have are read and drawn" {
  first = block(quakes([1])).replace("2027-01-09T06", "0000-01-01T00")
  last = block(quakes([1])).replace("2027-01-09T06:00", "9999-12-31T23:59")
  var app = app_of(first + last)
  expect wide_screen(edit app).contains("2 events, 1 family")
}

test "a spoiled number is reported, and costs only an event that needed it" (at: u16, byte: u8) {
  values = quakes([1])
  tick = Int(at) * 37 % values.size
  spoiled = concat([block(values[..tick]), "1", [byte | 0x40], "2\n"])
  var app = app_of(spoiled + concat([values[tick + 1..].map(value => "{value}\n").join("")]))
  expect wide_screen(edit app).contains("Skipped 1, last at line {tick + 2}:")

  // The filter needs a quarter of a second on each side of the 31 before the onset and the ten
  // after.
  event = app_of(block(values)).station.findings.events[0]
  is_needed = event.onset - 31s - 250ms < start + 1s * tick / rate <= event.end + 250ms
  if is_needed {
    expect app.station.findings.events.all(other => other.onset > event.onset)
  } else {
    expect app.station.findings.events == [event]
  }
}

test "a writer that was cut off at any byte and restarted sets nothing off" {
  (before, lost) = (noise(40), block([3, -12], 40 * rate))
  torn = lost.first_bytes(each(0..lost.size)) + each("", "\x00".repeat(4096))

  // The sensor comes back an hour later, with another offset.
  after = quakes([1]).map(value => value + 9000)
  var app = app_of(block(before) + torn + block(after, 3600 * rate))
  expect app.station.findings.events.size == 1
  expect (app.station.findings.events[0].onset - (start + 61m)).abs() < 500ms
  expect wide_screen(edit app).contains("╌")
}

test "a clock that was set back sets nothing off, wherever a number is spoiled" {
  var words = noise(30, seed: 2).map(value => "{value + 9000}\n")
  words[each(0..10)] = "?\n"
  app = app_of(block(noise(40)) + block([], 40 * rate - 5) + words.join(""))
  expect app.station.findings.events.is_empty()
}

fn onsets(app: App) -> List<Text> {
  app.station.findings.events.map(event => labels.clock_time(event.onset))
}

fn plain_block(hour: Int) -> Text { block_at(one_quake(), start + 1h * hour, 100) }

test "the samples after a spoiled keyword aren't taken for the end of the block before" {
  spoiled = plain_block(1).replace("TIMESERIES", "TIMESERIEX")
  var app = app_of(plain_block(0) + spoiled + plain_block(2))
  expect onsets(app) == ["06:00:59", "08:00:59"]
  expect wide_screen(edit app)
    .contains("Skipped 30,010, last at line 60002: a comma or a NUL byte ended the block")
}

// Two blocks, with `words` in place of the first one's samples from 10 s up to 18 s.
fn with_hole(words: Str) -> Text {
  values = one_quake()
  rest = values[1800..].map(value => "{value}\n").join("")
  block(values[..1000], sps: 100) + words + rest + plain_block(1)
}

test "the samples after a hole of NUL bytes aren't dated early" {
  var app = app_of(with_hole("\x00".repeat(3999) + "\n"))
  expect onsets(app) == ["07:00:59"]
  expect wide_screen(edit app).contains("Skipped 28,201, last at line 29202: a comma or a NUL")
}

test "any other bad word stands for one sample" {
  expect onsets(app_of(with_hole("nan\n".repeat(800)))) == ["06:00:59", "07:00:59"]
}
