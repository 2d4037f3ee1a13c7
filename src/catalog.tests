import ./harness { findings_of }
import ./recordings { block_at, midnight, noisy_quakes, three_quakes_csv, with_din }

fn csv_for(values: [Int], band: Band? = none, start: Moment = midnight) -> Text {
  text(findings_of(block_at(values, start, 100), band), band)
}

test "with no events, there's just the first line" {
  expect csv_for([]) == "event,onset,peak,size,family,closest,alike,band\n"
}

test "each event has a line, oldest first" {
  expect csv_for(noisy_quakes([320, 320, 320])) == three_quakes_csv
}

test "a field with nothing to give is empty" {
  expect csv_for(noisy_quakes([320, 320, 320])[..10_000]).lines()[1..]
    == ["1,2027-01-09T00:01:00.530Z,2027-01-09T00:01:00.610Z,295,,,,"]
}

test "a size is never shortened" {
  expect csv_for(noisy_quakes([320, 320, 320_000]))
    .ends_with("\n3,2027-01-09T00:03:40.260Z,2027-01-09T00:03:40.530Z,285967,A,1,95,\n")
}

test "each line gives the band" {
  values = with_din(noisy_quakes([320, 320, 320]), :hum)
  expect csv_for(values, Band { low: 3, high: 15 }) == recordings.humming_csv
}

test "times are rounded down, even before 1970" {
  (start, date) =
    each<(Moment, Text)>((midnight, "2027-01-09"), (Moment.epoch() - 24h, "1969-12-31"))
  expect csv_for(noisy_quakes([320])[..10_000], start: start + 999us).lines()[1]
    == "1,{date}T00:01:00.530Z,{date}T00:01:00.610Z,295,,,,"
}
