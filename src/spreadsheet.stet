// Every sample as a row of CSV, oldest first, for a spreadsheet.
import csv
import ./bench { Bench }
import ./charges { Charge }
import ./rig { Reactor, reactor_count }
import ./samples { Sample }
import ./wording

type Hours = Decimal(2)

const heading = "sample,drawn,reactor,catalyst,charge,hours,conversion,yield,carbon,status\n"

pub fn text(bench: Bench) -> Text {
  begun = List.filled_by(reactor_count, i => charges.begun(bench.setup, bench.log, Reactor(i + 1)))
  var lines = Text(heading)
  for sample in bench.samples {
    csv.add_exact_row(edit lines, fields(sample, begun), ',', :lf)
  }

  lines
}

// `begun` has each reactor's charges.
fn fields(sample: Sample, begun: [List<Charge>]) -> List<Text> {
  source: List<Text> = if sample.owner() is some(reactor) {
    drawn = sample.stamp().moment
    number = charge_number(begun[reactor - 1], drawn)
    charge = begun[reactor - 1][number - 1]
    ["{reactor}", charge.name, "{number}", "{hours(drawn - charge.start.moment)}"]
  } else {
    ["", "", "", ""]
  }

  figures: List<Text> = if sample.figures() is some(found) {
    [wording.percent(found.conversion), wording.percent(found.yield), "{found.carbon}"]
  } else {
    ["", "", ""]
  }

  var row: List<Text> = [sample.id, sample.record.drawn?.written else ""]
  row.append(source)
  row.append(figures)
  row.push(wording.status(sample).word)
  row
}

// Counts from 1, as a reactor's page does.
fn charge_number(begun: [Charge], drawn: Moment) -> Size {
  begun.partition_point(charge => charge.start.moment <= drawn)
}

fn hours(age: Duration) -> Hours {
  Hours.from_ratio(age.micros(), 1h.micros(), :half_up) else panic("any age fits, in hours")
}
