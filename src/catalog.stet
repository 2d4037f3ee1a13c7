// The catalog as the text of a CSV file. No field can hold a comma or a quote, so none is quoted.
import time
import ./bands { Band }
import ./findings { Findings }
import ./labels

// A file that begins like this is taken for a catalog.
pub const opening = "event,onset,"

const header = "{opening}peak,size,family,closest,alike,band"

// `band` is the one that's in use.
pub fn text(findings: Findings, band: Band?) -> Text {
  var csv = "{header}\n"
  for number in 0..findings.events.size { csv.add("{fields(findings, number, band).join(",")}\n") }

  csv
}

fn fields(findings: Findings, number: Size, band: Band?) -> List<Text> {
  event = findings.events[number]
  [
    "{number + 1}",
    time.format_ms(event.onset),
    time.format_ms(event.peak),
    event.counts.to_fixed(0),
    findings.families.of_event[number].map(family => labels.family_name(family)) else "",
    event.closest.map(closest => "{closest.event + 1}") else "",
    event.closest.map(closest => "{labels.percent_alike(closest.fit.likeness)}") else "",
    band.map(in_use => "{in_use}") else "",
  ]
}
