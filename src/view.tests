import extra/tui { Frame }
import ./bands { Band }
import ./catalog
import ./follow
import ./harness { app_of, append, read_again, render }
import ./recordings {
  add_wave, block, dropouts, noise, noisy_quakes, one_quake, quakes, quiet_ground, rate, with_din,
}
import ./samples { Rate }

fn screen_of(text: Text) -> Text {
  var app = app_of(text)
  render(edit app).text()
}

test "an empty file shows that it's waiting" {
  expect screen_of("").contains("Waiting for samples")
}

test "the trace wraps, and each event is named above it" {
  lines = screen_of(block(quakes([1, 2, 1, 3, 2, 1, 1, 1, 1, 1, 2]))).lines().map(line => copy line)
  expect lines[0].starts_with(" WATCHING  XX_TEST  2027-01-09 06:11:29 UTC  11 events, 2 families")
  expect lines[3].starts_with("06:00") and lines[5].starts_with("06:10")
  expect lines[5].char_list()[18] == '◀'

  // The tenth quake is at 06:10 exactly, and the filter spreads it back onto the first line.
  expect names_in(lines[2]) == "ABA•BAAAAA" and names_in(lines[4]) == "B"
}

fn names_in(line: Str) -> Text {
  var names = ""
  for char in line.chars {
    if char is 'A'..='Z' | '•' { names.push_char(char) }
  }

  names
}

test "the trace has each family's color, and no other's" {
  var app = app_of(block(quakes([1, 2, 1, 2])))
  colors =
    render(edit app).runs()[3].map(run => run.style.color).filter(color => color is :rgb(_, _, _))
  (a, b) = (labels.family_color(0), labels.family_color(1))
  expect colors == [a, b, a, b]
}

test "even a gap of one sample is marked, and what was skipped is reported" {
  expect not screen_of(block(noise(100))).contains("╌")
  screen = screen_of(block(noise(100)) + "oops\n" + block(noise(100), 100 * rate + 1))
  expect screen.contains("╌") and screen.contains("Skipped 1, last at line 2002: not a 32-bit")
}

fn gap_count(screen: Str) -> Int { screen.words().list().count(word => word.contains("╌")) }

test "a gap in the middle of a quake is marked, since it's why the quake isn't listed" {
  var values = quiet_ground()
  add_wave(edit values, 6000, 3000, 7)
  screen = screen_of(block(values[..6100], sps: 100) + block(values[6110..], 6110, 100))
  expect screen.contains(" 0 events") and gap_count(screen) == 1
}

test "a dropout that the recorder filled is marked as a gap, and isn't a quake" {
  (value, count) = each((0, 30), (0, 5), (-2147483648, 1))
  screen = screen_of(block(dropouts(value, count), sps: 100))
  expect screen.contains(" 0 events, 0 families") and gap_count(screen) == 3
}

test "a fill at the very start of the file is marked as a gap" {
  fill = each<List<Int>>(List.filled(rate, 0), [-2147483648], [5, -2147483648])
  expect screen_of(block(fill)).starts_with(" SETTLING  XX_TEST  2027-01-09 06:00:00")
  expect gap_count(screen_of(block(fill + noise(60)))) == 1
}

// The screen once there have been 30 zeros and then a wave, with the wave's event chosen.
fn zeros_then_wave(take ground: List<Int>, zeros_tick: Size, wave_tick: Size) -> Text {
  var values = ground
  for edit value in values[zeros_tick..zeros_tick + 30] { value = 0 }
  add_wave(edit values, wave_tick, 1000, 7)
  var app = app_of(block(values, sps: 100))
  render(edit app, left).text()
}

test "detection carries on after a filled dropout" {
  screen = zeros_then_wave(quiet_ground(), 6000, 10_000)
  expect screen.contains(" 1 event,") and screen.contains("06:01:39  size 897")
  expect gap_count(screen) == 1
}

test "zeros at a quiet station that's centered on zero aren't a gap" {
  screen = zeros_then_wave(quiet_ground(middle: 0), 5000, 6000)
  expect screen.contains(" 1 event,") and screen.contains("06:00:59  size 897")
  expect gap_count(screen) == 0
}

test "a new quality code is the same channel, and the title keeps the first name" {
  var text = ""
  for i, name in ["XX_T__HHZ_R", "XX_T__HHZ_D", "XX_T__HHN_D"] {
    text.add(block(one_quake(), 30_000 * i, 100).replace("XX_TEST", name))
  }

  var app = app_of(text)
  expect app.station.findings.events.map(event => labels.clock_time(event.onset))
    == ["06:00:59", "06:05:59"]
  screen = render(edit app).text()
  expect screen.contains(" XX_T__HHZ_R ") and screen.contains(" 2 events, 1 family")
  expect gap_count(screen) == 0
  expect screen.contains("Skipped 30,001, last at line 90003: the block is for another channel")
}

const up = "\x1b[A"
const down = "\x1b[B"
const left = "\x1b[D"
const right = "\x1b[C"
const page_up = "\x1b[5~"
const page_down = "\x1b[6~"
const home = "\x1b[H"
const end = "\x1b[F"

fn top_time(edit app: App, keys: Str, rows: Int = 35) -> Text {
  render(edit app, keys, (80, rows)).text().lines()[3].first_bytes(5)
}

test "the drum scrolls within the recording, and is held until it's back at the end" {
  var app = app_of(block(noise(10)) + block(noise(10), 5 * 3600 * rate))
  expect top_time(edit app, "") == "09:30"
  expect top_time(edit app, "{up}{up}{down}") == "09:20"
  append(edit app, block(noise(10), 6 * 3600 * rate))
  expect top_time(edit app, "") == "09:20" and render(edit app).text().contains("HELD")
  expect top_time(edit app, page_up.repeat(9) + down) == "06:10"
  expect top_time(edit app, down.repeat(40)) == "10:30" and app.held_at is none
  expect top_time(edit app, home) == "06:00"
  expect top_time(edit app, "lzzzzzz") == "11:51"
  expect top_time(edit app, "xxxxxxxxx") == "06:00"
}

test "Home holds the drum at its start, and Page Down and End lead back to the pen" {
  set_time_limit(120s)
  var app = app_of(recordings.two_hours(10s))
  first = render(edit app)
  expect top_time(edit app, "", rows: 24) == "01:10"
  expect top_time(edit app, home, rows: 24) == "00:00" and title_of(edit app).starts_with(" HELD ")
  expect top_time(edit app, page_down, rows: 24) == "00:50"
  expect top_time(edit app, page_down, rows: 24) == "01:10"
  expect title_of(edit app).starts_with(" WATCHING ")
  expect render(edit app, "{left}{home}{end}").runs() == first.runs()
}

test "= raises the gain just as + does" {
  set_time_limit(120s)
  var app = app_of(recordings.two_hours(10s)), other = copy app
  before = render(edit app).text()
  raised = render(edit app, "==").text()
  expect raised != before and raised == render(edit other, "++").text()
}

test "the list of families is shown with 17 rows, and not with 16" {
  set_time_limit(120s)
  var app = app_of(recordings.two_hours(10s))
  expect render(edit app, "", (80, 17)).text().contains("Families")
  expect not render(edit app, "", (80, 16)).text().contains("Families")
}

test "the gain changes how far the pen swings" {
  var app = app_of(block(quakes([1])))
  expect not render(edit app).text().lines()[4].is_blank()
  expect render(edit app, "-".repeat(12)).text().lines()[4].is_blank()
}

test "the title says what the detector is doing" {
  expect screen_of(block(noise(20))).starts_with(" SETTLING")
  expect screen_of(block(quakes([1])[..62 * rate])).starts_with(" SHAKING")
  expect screen_of(block(noise(60) + List.filled(20 * rate, 0))).starts_with(" SETTLING")
}

test "each family is listed with its count, its usual wait and its usual size" {
  var app = app_of(block(quakes([1, 1, 2, 3, 1, 2, 1])))
  rows = render(edit app)
    .text()
    .lines()[16..18]
    .map(line => line.trim_prefix("│").words().list()[..3].join(" "))
  expect rows == ["A 4 2m", "B 2 3m"]
}

test "the chart shows the family that repeated last, until another is chosen" {
  var app = app_of(block(quakes([1, 1, 2, 2])))
  expect render(edit app).text().contains("Family B")
  expect render(edit app, "f").text().contains("Family A")
  append(edit app, block(quakes([2]), 600 * rate))
  expect render(edit app).text().contains("Family A")
  expect render(edit app, "l").text().contains("Family B")
  expect render(edit app, "FF").text().contains("Family B")
}

test "the chart has a stem for each size, and a point for each wait" {
  var app = app_of(block(quakes([1, 1, 2, 3, 1]))), frame = Frame.new((26, 5))
  charts.draw_chart(edit frame, app)
  expect frame.text().lines() == [
    "   796┐    ⡀           ⢸",
    "  size│⡆   ⡇           ⢸",
    "    3m┐         ⣀⣀⣠⠤⠤⠖⠒●",
    "  wait│    ●⠒⠚⠉⠉⠁",
    "      └01-09 06:01 ─ 06:05",
  ]
}

test "one large event doesn't flatten the others in the chart" {
  var values = quakes([1, 1]), frame = Frame.new((26, 9))
  recordings.add_quake(edit values, 120, 1, 5000)
  charts.draw_chart(edit frame, app_of(block(values)))

  // The smaller is a twentieth of the larger, and its stem is a fifth as high.
  expect frame.text().lines()[3].char_list()[7] == '⡇'
}

test "the arrows step through all events, and the brackets through one family's" {
  (keys, event) = each<(Text, Size)>(
    (left, 4),
    (left.repeat(2), 3),
    (left.repeat(9) + right, 1),
    (right.repeat(9), 4),
    ("[[", 0),
    ("[[[]", 3),
    ("f{left}", 2),
    ("f[[", 1),
  )
  var app = app_of(block(quakes([1, 2, 2, 1, 3])))
  expect render(edit app, keys).text().contains("Event {event + 1} ")
    and app.chosen_event() == event
}

test "the chart and the brackets follow a chosen event into the family that it joins later" {
  var app = app_of(block(quakes([1, 1, 2])))
  _ = render(edit app, left)
  append(edit app, block(quakes([2, 1]), 600 * rate))
  expect render(edit app, "", (120, 24)).text().contains("Family B")
  expect render(edit app, "]").text().contains("Event 4 ")
}

test "a repeat is drawn above its closest" {
  var app = app_of(block(quakes([2, 1, 3, 1])))
  lines = render(edit app, left).text().lines().map(line => line.split_text("││").last() else "")
  expect lines[15].starts_with("A 01-09 06:0") and lines[18].contains("99% alike")
}

test "choosing an old event brings it onto the drum" {
  var app = app_of(block(quakes([1])) + block(noise(10), 86_400 * rate))
  expect render(edit app, left).text().lines()[3].starts_with("06:00")
  expect ui.highlighted_text(render(edit app)).contains("•")
}

const all_keys: List<Text> = [
  up,
  down,
  left,
  right,
  page_up,
  home,
  "f",
  "F",
  "[",
  "]",
  "l",
  "+",
  "-",
  "z",
  "x",
  "s",
  "b",
  "B",
]

type Keys = List<u8> where it.size <= 12

test "any keys work while events arrive, and after the file is replaced" (
  choices: Keys,
  columns: u8,
) {
  var app = app_of(""), minutes = 0
  for choice in choices {
    if choice % 3 == 0 {
      append(edit app, block(quakes([Int(choice) % 2]), minutes * 60 * rate))
      minutes += 7
    }

    if choice % 16 == 15 { app.receive(:replaced, :starting) }
    _ = render(edit app, all_keys[choice % all_keys.size], (columns, 24))
    _ = app.take_rewind()
    expect app.chosen_event().map(event => event < app.station.findings.events.size) != false
  }
}

type Happening = quake(u8) | key(u8)
type Happenings = List<Happening> where it.size <= 12

test "a chosen event's family is the one that's shown, whatever arrives and is pressed" (
  happenings: Happenings,
) {
  var app = app_of(block(quakes([0, 0, 1])))
  _ = render(edit app, left)
  for number, happening in happenings {
    match happening {
      :quake(source) => {
        text = block(quakes([Int(source) % 3]), (number + 1) * 300 * rate)
        append(edit app, text)
      }
      :key(choice) => _ = render(edit app, all_keys[choice % all_keys.size])
    }

    _ = app.take_rewind()
    event = app.chosen_event() else continue
    family = app.station.findings.families.of_event[event] else continue
    expect app.shown_family() == family
  }
}

test "the first and last dates that a file can have are drawn" {
  date = each("0000-01-01T00:00:00", "9999-12-31T23:59:59")
  expect screen_of(block(quakes([1, 1])).replace("2027-01-09T06:00:00", date)).contains("2 events")
}

test "the screen fits any terminal" (columns: u8, rows: u8) {
  var app = app_of(block(quakes([1, 1])), each(none, Band.read("1-9")))
  expect render(edit app, each<Text>("", left, "s", "s{left}"), (columns, rows % 70)).rows
    == rows % 70
}

fn title_of(edit app: App, keys: Str = "", columns: Int = 80) -> Text {
  copy render(edit app, keys, (columns, 24)).text().lines()[0]
}

test "the title shows the band, and leaves out the date if there's no room for both" {
  text = block(noisy_quakes([180, 180, 180]), sps: 100).replace("XX_TEST", "XX_RIFT_00_HHZ_D")
  var app = app_of(text, Band { low: 10, high: 49 })
  expect title_of(edit app, columns: 90)
    .starts_with(" WATCHING  10-49 Hz  XX_RIFT_00_HHZ_D  2027-01-09 06:04:59 UTC  ")
  app = app_of(text, Band { low: 3, high: 15 })
  expect title_of(edit app)
    == " WATCHING  3-15 Hz  XX_RIFT_00_HHZ_D  06:04:59 UTC  3 events, 1 family"
  app = app_of(text.replace("XX_RIFT", "X".repeat(100)), Band { low: 3, high: 15 })
  expect title_of(edit app).contains(" 3-15 Hz ")
}

fn yellow_lines(frame: Frame) -> List<Text> {
  frame.runs()[1..]
    .flat_map(row => row.filter(run => run.style.color is :yellow))
    .map(run => copy run.text.trim())
}

test "a band is in use until the rate is known not to fit, and then a yellow line says so" {
  var app = app_of("", Band { low: 10, high: 50 })
  expect title_of(edit app).contains(" 10-50 Hz ") and yellow_lines(render(edit app)).is_empty()
  append(edit app, block(noisy_quakes([180, 180, 180]), sps: 100))
  expect title_of(edit app) == " WATCHING  XX_TEST  2027-01-09 06:04:59 UTC  3 events, 0 families"
  expect yellow_lines(render(edit app))
    == ["The band 10-50 doesn't fit the rate of 100 sps: HIGH must be under 50 Hz"]
}

test "the given band stays in the ring, even once the file has been replaced" {
  var app = app_of("", Band { low: 4, high: 16 })
  expect title_of(edit app, "b").contains(" 5-20 Hz ")
  read_again(edit app, "")
  app.receive(:replaced, :starting)
  expect title_of(edit app).contains(" 5-20 Hz ")
  expect title_of(edit app, "B").contains(" 4-16 Hz ")
  expect title_of(edit app, "B").contains(" 3-15 Hz ")
}

test "bands that don't fit are passed over, even before the file has been read again" {
  var app = app_of(block(noise(5)))
  expect title_of(edit app, "b").starts_with(" READING 0%  1-4 Hz ")
  expect title_of(edit app, "b").contains(" 2-8 Hz ")
  expect not title_of(edit app, "b").contains("Hz")
}

test "the rate is forgotten if the file turns out to have none" {
  var app = app_of(block(noise(5)))
  _ = render(edit app, "bb")
  read_again(edit app, "")
  app.receive(each<follow.Arrival>(:nothing, :replaced), :starting)
  expect title_of(edit app, "b").contains(" 3-15 Hz ")
}

test "b leads on from a band that doesn't fit, and the yellow line goes" {
  text = block(noise(5), sps: 100)
  var app = app_of(text, Band { low: 10, high: 50 })
  _ = render(edit app, "b")
  read_again(edit app, text)
  expect not title_of(edit app).contains("Hz") and yellow_lines(render(edit app)).is_empty()
}

test "a change of band drops the choice, and a held drum stays at its time" {
  text =
    block(noise(10)) + block(quakes([1, 1]), 3 * 3600 * rate) + block(noise(10), 6 * 3600 * rate)
  var app = app_of(text)
  expect top_time(edit app, "z{each<Text>(left, "{left}f")}") == "08:35"
  _ = render(edit app, "b")
  read_again(edit app, text)
  expect top_time(edit app, "") == "08:35" and title_of(edit app).starts_with(" HELD ")
  expect app.chosen_event() is none and app.chosen_family() is none
}

test "every key's reminder is visible at 80 columns, and in full on a wider screen" {
  var app = app_of("")
  expect render(edit app).text().lines()[23]
    == "←→ event f fam [] rep ↑↓ scroll +- gain zx zoom bB band s spectrum l live q quit"
  expect render(edit app, "", (100, 24)).text().lines()[23]
    == "←→ event  f family  [] repeat  ↑↓ scroll  +- gain  zx zoom  bB band  s spectrum  l live  q quit"
}

fn noisy_app() -> App {
  values = with_din(with_din(noisy_quakes([20_000, 20_000, 20_000]), :hum), :swell)
  app_of(block(values, sps: 100), Band { low: 3, high: 15 })
}

// The rows inside the panel that's in the chart's place, from its names to its axis.
fn chart_rows(frame: Frame) -> List<Text> {
  frame.text().lines()[15..22].map(line => copy (line.split_text("││").get(1) else ""))
}

fn colors_of_curves(frame: Frame) -> List<tui.Color> {
  var colors = List<tui.Color>()
  for row in frame.runs()[15..22] {
    for run in row {
      if run.text.chars.any(char => char is '⠁'..='⣿') { colors.push_unique(run.style.color) }
    }
  }

  colors
}

test "the spectrum has the latest ground's curve, and marks the band's edges" {
  var app = noisy_app()
  frame = render(edit app, "s")
  rows = chart_rows(frame)
  expect rows[0].starts_with("strongest: ground 30 Hz  ") and colors_of_curves(frame) == [:cyan]

  // The scale has 38 columns for 1 to 50 Hz, so 3, 15 and 30 Hz are in the 11th, 27th and 34th.
  expect rows[1] == "   201┐          ┊               ┊     ⢰⡇          │"
  expect rows[6] == " 1 Hz └──────2──3▲────5──────10──▲15───────── 50 Hz│"
}

test "with an event chosen, the spectrum has the event's curve and its noise's, at any width" {
  var app = noisy_app()
  columns = each(80, 110, 130)
  frame = render(edit app, "s{left}", (columns, 24))
  expect chart_rows(frame)[0].starts_with("strongest: event 7 Hz  noise 30 Hz ")
  expect colors_of_curves(frame).has(:cyan) and colors_of_curves(frame).has(:magenta)
  expect frame.text().contains("and its closest") == (columns >= 110)
  screen = render(edit app, "ls", (columns, 24)).text()
  expect screen.contains("Family A") and not screen.contains("Spectrum")
}

test "the spectrum's two curves are on one logarithmic scale" {
  var app = noisy_app()
  rows = chart_rows(render(edit app, "s{left}"))

  // The hum's 200 counts are 70% of the way up from 0.67 to 2203, which is in the second row.
  expect rows[1] == "  2203┐          ┊     ⢀⣠⠞⠹⣄     ┊                 │"
  expect rows[2].char_list()[40] == '⡄' and rows[5].starts_with("  0.67┤")
}

test "hiding the spectrum brings back the wiggles whose place it took" {
  var app = app_of(block(quakes([1, 1])))
  before = render(edit app, left).text()
  expect render(edit app, "s").text() != before and render(edit app, "s").text() == before
}

test "the spectrum says so if there are too few samples" {
  text = each(
    "",
    block(noisy_quakes([])[..500], sps: 100),
    block(noise(60)) + block(noise(7), 61 * rate),
  )
  var app = app_of(text, Band.read("3-9"))
  expect render(edit app, "s").text().contains("too few samples")
}

test "the spectrum stays through a change of band, and when the file is replaced" {
  text = block(noise(20))
  var app = app_of(text)
  expect not render(edit app, "s").text().contains("▲")
  _ = render(edit app, "b")
  read_again(edit app, text)
  expect chart_rows(render(edit app))[6] == " 1 Hz └▲1─────────2──────────▲4──5─────────── 10 Hz│"
  app.receive(:replaced, :starting)
  expect render(edit app).text().contains("Spectrum")
}

test "both edges of any band are marked and named at 80 columns, at any rate" (
  sps: Rate,
  top: u16,
  bottom: u16,
) {
  high = (sps - 1) / 2 - Int(top) % ((sps - 1) / 2 - 1)
  low = high / 2 - Int(bottom) % (high / 2)
  var app = app_of(block(noise(410)[..8 * sps + 9], sps: sps), Band { low, high })
  axis = chart_rows(render(edit app, "s"))[6]
  expect axis.count("▲") == 2
  expect [low, high].all(edge => axis.contains("{edge}▲") or axis.contains("▲{edge}"))
}

test "a band's top edge is named in place of the axis's end, if it has no other room" {
  (sps, low, high, ending) = each<(Rate, Int, Int, Text)>(
    (937, 234, 468, "234▲──▲468 Hz   │"),
    (873, 154, 308, "154▲──▲308 Hz     │"),
    (936, 233, 467, "233▲467▲ 468 Hz│"),
  )
  var app = app_of(block(noise(410)[..8 * sps + 9], sps: sps), Band { low, high })
  expect chart_rows(render(edit app, "s"))[6].ends_with(ending)
}

type Sources = List<u8> where it.size <= 8

test "each line of the catalog says what the screen does about that event" (sources: Sources) {
  var app =
    app_of(block(quakes(sources.map(source => Int(source) % 4))), each(none, Band.read("2-8")))
  rows = catalog.text(app.station.findings, app.band()).lines()[1..].map(line => copy line)
  expect title_of(edit app).contains(" {rows.size} event")
  for row in reverse rows {
    [event, onset, _, size, family, closest, alike, band] =
      row.split(',').list() else panic("there are eight fields")
    lines = render(edit app, left).text().lines().map(line => copy line)
    expect lines[0].contains(" {band} Hz ") == (band != "")
    expect lines[14].contains("Event {event} and its closest")
    name: Str = if family == "" { "•" } else { family }
    expect lines[15].contains("│{name} {onset[5..10]} {onset[11..19]}  size {size} ")
    if closest.to_int() is some(number) {
      its_onset = rows[number - 1].split(',').list()[1]
      expect lines[18].contains(" {its_onset[11..19]} ") and lines[18].contains(" {alike}% alike")
    } else {
      expect lines[18].contains("no earlier event") and alike == ""
    }
  }
}
