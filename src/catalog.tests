import ./harness { findings_of }
import ./recordings {
  add_wave, block_at, midnight, noisy_ground, noisy_quakes, quiet_ground, three_quakes_csv,
  with_din,
}

fn csv_for(values: [Int], band: Band? = none, start: Moment = midnight) -> Text {
  text(findings_of(block_at(values, start, 100), band), band)
}

test "with no events, there's just the first line" {
  expect csv_for([]) == "event,onset,peak,size,family,closest,alike,band\n"
}

test "each event has a line, oldest first" {
  expect csv_for(noisy_quakes([320, 320, 320])) == three_quakes_csv
}

test "a field with nothing to give is empty" {
  expect csv_for(noisy_quakes([320, 320, 320])[..10_000]).lines()[1..]
    == ["1,2027-01-09T00:01:00.530Z,2027-01-09T00:01:00.610Z,295,,,,"]
}

test "a size is never shortened" {
  expect csv_for(noisy_quakes([320, 320, 320_000]))
    .ends_with("\n3,2027-01-09T00:03:40.260Z,2027-01-09T00:03:40.530Z,285967,A,1,95,\n")
}

test "each line gives the band" {
  values = with_din(noisy_quakes([320, 320, 320]), :hum)
  expect csv_for(values, Band { low: 3, high: 15 }) == recordings.humming_csv
}

test "times are rounded down, even before 1970" {
  (start, date) =
    each<(Moment, Text)>((midnight, "2027-01-09"), (Moment.epoch() - 24h, "1969-12-31"))
  expect csv_for(noisy_quakes([320])[..10_000], start: start + 999us).lines()[1]
    == "1,{date}T00:01:00.530Z,{date}T00:01:00.610Z,295,,,,"
}

test "without a band, a size depends on the pitch" {
  var values = noisy_ground(30_000)
  for i, hertz in [1, 3, 7] { add_wave(edit values, 6000 + 8000 * i, 10_000, hertz, 0.5) }
  sizes_and_families =
    csv_for(values).lines()[1..].map(line => line.split(',').list()[3..5].join(","))
  expect sizes_and_families == ["3353,", "10679,", "10162,"]
}

test "an onset can come after its peak" {
  var values = quiet_ground()
  add_wave(edit values, 6000, 200, 20, 40.0)
  add_wave(edit values, 6990, 60, 7, 0.5)
  expect csv_for(values).lines()[1..]
    == ["1,2027-01-09T00:01:10.230Z,2027-01-09T00:01:00.010Z,115,,,,"]
}
