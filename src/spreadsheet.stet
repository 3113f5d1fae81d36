// Every sample as a row of CSV, oldest first, for a spreadsheet.
import csv
import ./bench { Bench }
import ./charges
import ./samples { Sample }
import ./wording

type AgeHours = Decimal(2)

const heading = "sample,drawn,reactor,catalyst,charge,hours,conversion,yield,carbon,status\n"

pub fn text(bench: Bench) -> Text {
  var lines = Text(heading)
  for sample in bench.samples {
    csv.add_exact_row(edit lines, fields(sample, bench), ',', :lf)
  }

  lines
}

fn fields(sample: Sample, bench: Bench) -> List<Text> {
  proved require any listed in bench.samples { identical(listed, sample) }

  // A sample's row has the charge that was in its reactor at the draw, and no other.
  claim if sample.owner() is some(reactor) {
    any i, charge in charges.begun(bench.setup, bench.log, reactor) {
      charge.reactor == reactor
        and charge.holds(sample.stamp().moment)
        and result[3] == charge.name
        and result[4] == "{i + 1}"
        and result[5] == "{hours(sample.stamp().moment - charge.start.moment)}"
    }
  } else {
    every i in 2..6 { result[i] == "" }
  }

  source: List<Text> = if sample.owner() is some(reactor) {
    charge = bench.charge_of(sample)
    ["{reactor}", charge.name, "{charge.number}", "{hours(sample.stamp().moment - charge.start)}"]
  } else {
    ["", "", "", ""]
  }

  figures: List<Text> = if sample.figures() is some(found) {
    [wording.percent(found.conversion), wording.percent(found.yield), "{found.carbon}"]
  } else {
    ["", "", ""]
  }

  var row: List<Text> = [sample.id, sample.record.drawn?.written else ""]
  row.append(source)
  row.append(figures)
  row.push(wording.status(sample).word)
  row
}

fn hours(age: Duration) -> AgeHours {
  // A hundredth of an hour is 36 seconds, and a half is rounded up.
  claim if age >= 0s {
    -18_000_000 <= age.micros() - result.units * 36_000_000 < 18_000_000
  }

  AgeHours.from_ratio(age.micros(), 1h.micros(), :half_up) else panic("any age fits, in hours")
}
