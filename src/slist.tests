import ./recordings { block_at }

fn header(seconds: Str, rate: Str = "100", name: Str = "AF_RIFT__HHZ_D") -> Text {
  "TIMESERIES {name}, 3 samples, {rate} sps, 2027-01-09T06:00:{seconds}, SLIST, INTEGER, Counts\n"
}

// Returns the tick and value of each sample, and what was skipped.
fn read_all(bytes: [u8]) -> (List<(Int, Int)>, Skipped?) {
  var reader = Reader.new(), found = List<(Int, Int)>()
  for byte in bytes {
    if reader.push(byte) is some(Reading { sample, .. }) { found.push((sample.tick, sample.value)) }
  }

  (found, reader.skipped)
}

fn expect_read(text: Str, expected: List<(Int, Int)>, skipped: Skipped? = none) {
  expect read_all(text) == (expected, skipped)
}

test "a file as ObsPy writes it" {
  text =
    "TIMESERIES BW_RJOB__EHZ_D, 4 samples, 200 sps, 2009-08-24T00:20:03.000000, SLIST, INTEGER, \n"
      + "288\t-300\t+7\r\n-2147483648\n"
  expect_read(text, [(0, 288), (1, -300), (2, 7), (3, -2147483648)])

  var reader = Reader.new()
  for byte in text.bytes { _ = reader.push(byte) }
  origin = Moment.from_seconds(1_251_073_203)
  expect reader.channel == Channel { name: "BW_RJOB__EHZ_D", rate: 200, origin }
}

test "a number isn't read until it has ended" { expect_read("{header("00")}1 23", [(0, 1)]) }

test "a block carries on from the last, despite jitter in the clock" {
  start = each("00.02", "00.016", "00.024Z")
  expect_read("{header("00")}1 2\n{header(start, "100.000")}3\n", [(0, 1), (1, 2), (2, 3)])
}

test "a late block leaves a gap" {
  expect_read("{header("00")}1\n{header("02.5")}2\n", [(0, 1), (250, 2)])
}

test "a damaged sample leaves a gap" {
  word = each<Text>("x", "1.5", "nan", "2147483648", "1".repeat(30), "x" + "0".repeat(5000))
  skipped = Skipped { count: 1, line: 2, problem: :bad_sample }
  expect_read("{header("00")}1 {word} 3\n", [(0, 1), (2, 3)], skipped)
}

test "samples that are sent twice are read once" {
  skipped = Skipped { count: 2, line: 4, problem: :out_of_order }
  expect_read("{header("00")}1 2\n{header("00")}1 2 3\n", [(0, 1), (1, 2), (2, 3)], skipped)
}

test "a clock that was set back leaves a gap" {
  skipped = Skipped { count: 3, line: 4, problem: :out_of_order }
  expect_read("{header("00")}1 2\n{header("00")}3 4 5 6\n", [(0, 1), (1, 2), (3, 6)], skipped)
}

test "a word with a comma or a NUL byte anywhere in it ends its block" {
  word = each<Text>(",", "2,", "2,5", "\x00", "2\x005", "," + "0".repeat(5000))
  skipped = Skipped { count: 3, line: 3, problem: :broken_block }
  expect_read("{header("00")}1 {word} 3\n4\n{header("01")}5\n", [(0, 1), (100, 5)], skipped)
}

test "a header is found after a torn write" {
  junk = each<Text>("-12", "\x00".repeat(4096))
  skipped = Skipped { count: 1, line: 2, problem: :bad_sample }
  expect_read("{header("00")}1 {junk}{header("01")}2\n", [(0, 1), (100, 2)], skipped)
}

test "a header is found after a torn header, and doesn't take that one's time" {
  torn = each("TIMESERIES ", "TIMESERIES AF_RI", header("00.01").trim_suffix("nts\n"))
  skipped = Skipped { count: 1, line: 3, problem: :bad_header }
  expect_read("{header("00")}1\n{torn}{header("01")}2\n", [(0, 1), (100, 2)], skipped)
}

test "a channel may have the keyword in its name" {
  expect_read("{header("00", name: each("TIMESERIES", "A_TIMESERIES_Z"))}1\n", [(0, 1)])
}

test "two names are one channel only if they differ in nothing but the fifth of five parts" {
  (first, second, is_same) = each(
    ("XX_T__HHZ_R", "XX_T__HHZ_D", true),
    ("XX_T_00_HHZ_", "XX_T_00_HHZ_QC", true),
    ("XX_T__HHZ_R", "XX_T__HHN_R", false),
    ("XX_T__HHZ_R", "XX_T__HHZ", false),
    ("XX_T__HHZ", "XX_T__HHN", false),
    ("XX_T__HHZ_R_1", "XX_T__HHZ_R_2", false),
  )
  (found, _) = read_all("{header("00", name: first)}1\n{header("01", name: second)}2\n")
  expect found.size == if is_same { 2 } else { 1 }
}

test "a block that can't be used is skipped whole" {
  (bad, problem) = each<(Text, Problem)>(
    (header("xx"), :bad_header),
    ("TIMESERIES AF_RIFT\n", :bad_header),
    (header("01", name: "A".repeat(2000)), :bad_header),
    (header("01").replace("Counts", "Co\x00\x0012"), :bad_header),
    (header("01").replace("INTEGER", "FLOAT"), :other_layout),
    (header("01").replace("SLIST", "TSPAIR"), :other_layout),
    (header("01", "99.5"), :bad_rate),
    (header("01", "9"), :bad_rate),
    (header("01", "1001"), :bad_rate),
    (header("01", "50"), :other_channel),
    (header("01", name: "AF_RIFT__HHN_D"), :other_channel),
  )
  skipped = Skipped { count: 3, line: 4, problem }
  expect_read("{header("00")}1\n{bad}2 3\n{header("02")}4\n", [(0, 1), (200, 4)], skipped)
}

test "samples on a header's own line aren't dropped in silence" {
  text = header("00").replace("\n", " 1 2\n") + "3\n{header("01")}4\n"
  expect_read(text, [(0, 4)], Skipped { count: 2, line: 2, problem: :bad_header })
}

test "samples need a header" {
  expect_read("1 2\n", [], Skipped { count: 2, line: 1, problem: :no_header })
}

test "time only goes forward" (blocks: List<(u8, List<i8>)>) {
  var text = ""
  for (start, values) in blocks {
    text.add(header("00.{(start % 20).zero_pad(2)}"))
    for value in values { text.add("{value}\n") }
  }

  (found, skipped) = read_all(text)
  expect every i in 1..found.size { found[i - 1].0 < found[i].0 }
  expect found.size + (skipped?.count else 0) == blocks.sum(block => block.1.size)
}

table Space | text: Str {
  line      | "\n"
  dos_line  | "\r\n"
  old_line  | "\r"
  blank     | " "
  tab       | "\t"
}

test "every sample is read or something is reported, whatever white space comes before each" (
  samples: List<(Space, i32)>,
  has_units: Bool,
) {
  var text: Text = header("00").trim_suffix(if has_units { "\n" } else { "Counts\n" })
  for (space, value) in samples { text += "{space.text}{value}" }
  (found, skipped) = read_all(text + "\n")
  if skipped is none {
    expect found == List.filled_by(samples.size, i => (i, Int(samples[i].1)))
  } else {
    expect found.is_empty() and not samples[0].0.text.has('\n')
  }
}

// A disk leaves NUL bytes where it lost a write, and a header isn't seen if its keyword is spoiled.
type Wound = hole(at: u16, length: u8, is_long: Bool) | keyword(block: u8, at: u8, byte: u8)
type Wounds = List<Wound> where 1 <= it.size <= 4

test "every sample that's read has its true time, wherever there's a hole or a spoiled keyword" (
  wounds: Wounds,
) {
  // The blocks are a second apart, and each sample's value is its tick.
  blocks = List.filled_by(4, second => {
    block_at(List.filled_by(30, i => 100 * second + i), recordings.start + 1s * second, 100)
  })

  // The first block is left whole, since the ticks count from it.
  var bytes = copy blocks[1..].join("").bytes, padding = 0
  for wound in wounds {
    match wound {
      :hole(at, length, is_long) => {
        for edit lost in bytes[Int(at) * 37 % bytes.size..].first_items(1 + Int(length) % 40) {
          lost = 0
        }

        if is_long { padding = 2000 }
      }
      :keyword(block, at, byte) => {
        // never part of a number
        bytes[Int(block) % 3 * blocks[1].size + Int(at) % 10] = byte | 0x40
      }
    }
  }

  damaged = bytes.replace([0, 0], List.filled(2 + padding, 0))
  (found, skipped) = read_all(concat([blocks[0], damaged, "\n"]))
  expect found.all(((tick, value)) => tick == value)
  expect found.size == 120 or skipped is not none
}

// What comes before a block. A restart loses a sample or more, and its `phase` is how many
// hundredths of a sample it adds to that.
type Join = follows | resent(u8) | lost(u8) | restarted(lost: u8, phase: u8)

// Any two headers are less than half a sample out with each other.
type Jitter = Int where -24 <= it <= 24
type Joins = List<(Join, Jitter)> where it.size <= 20

test "there are gaps just where samples were lost, whatever the clock's phase and jitter" (
  joins: Joins,
  rate: Rate,
) {
  // Each sample's value is its number, and times are in hundredths of a sample.
  var text = "", sent = List<Int>(), hundredths = List<Int>(), next = 0, phase = 0
  for (join, jitter) in joins {
    var first = next
    match join {
      :follows => {}
      :resent(count) => first -= min(Int(count) % 4, sent.size)
      :lost(count) => first += 1 + Int(count) % 3
      :restarted(count, added) => {
        first += 1 + Int(count) % 3
        phase += Int(added) * 13 % 100
      }
    }

    values = List.filled_by(5, i => first + i)
    moment = recordings.start + 10ms * (100 * first + phase + jitter) / rate
    text.add(block_at(values, moment, rate))
    for value in max(first, next)..first + 5 {
      sent.push(value)
      hundredths.push(100 * value + phase)
    }

    next = first + 5
  }

  (found, _) = read_all(text)
  expect found.map(((_, value)) => value) == sent
  for i in 1..found.size {
    expect (found[i].0 == found[i - 1].0 + 1) == (sent[i] == sent[i - 1] + 1)
    expect (100 * found[i].0 - (hundredths[i] - hundredths[0])).abs() <= 100
  }
}
