// Every sample as a row of CSV, oldest first, for a spreadsheet.
import csv
import ./bench { Bench }
import ./charges { Charge }
import ./rig { Reactor, reactor_count }
import ./samples { Sample }
import ./wording

type Hours = Decimal(2)

const heading = "sample,drawn,reactor,catalyst,charge,hours,conversion,yield,carbon,status\n"

pub fn text(bench: Bench) -> Text {
  begun = List.filled_by(reactor_count, i => charges.begun(bench.setup, bench.log, Reactor(i + 1)))
  var lines = Text(heading)
  for sample in bench.samples {
    csv.add_exact_row(edit lines, fields(sample, begun), ',', :lf)
  }

  lines
}

// Each charge is this reactor's, and lasts until the next begins.
spec fn is_succession(begun: [Charge], reactor: Int) -> Bool {
  (every i, charge in begun {
    charge.reactor == reactor and charge.end == begun.get(i + 1)?.start.moment
  })
    and every later in 0..begun.size {
      every earlier in 0..later { begun[earlier].start.moment <= begun[later].start.moment }
    }
}

// `begun` has each reactor's charges.
fn fields(sample: Sample, begun: [List<Charge>]) -> List<Text> {
  proved require every i, each in begun { is_succession(each, i + 1) }

  // A sample's row has the charge that was in its reactor at the draw, and no other.
  claim if sample.owner() is some(reactor) {
    any i, charge in begun[reactor - 1] {
      charge.reactor == reactor
        and charge.holds(sample.stamp().moment)
        and result[3] == charge.name
        and result[4] == "{i + 1}"
        and result[5] == "{hours(sample.stamp().moment - charge.start.moment)}"
    }
  } else {
    every i in 2..6 { result[i] == "" }
  }

  source: List<Text> = if sample.owner() is some(reactor) {
    drawn = sample.stamp().moment
    number = charge_number(begun[reactor - 1], drawn)
    charge = begun[reactor - 1][number - 1]
    ["{reactor}", charge.name, "{number}", "{hours(drawn - charge.start.moment)}"]
  } else {
    ["", "", "", ""]
  }

  figures: List<Text> = if sample.figures() is some(found) {
    [wording.percent(found.conversion), wording.percent(found.yield), "{found.carbon}"]
  } else {
    ["", "", ""]
  }

  var row: List<Text> = [sample.id, sample.record.drawn?.written else ""]
  row.append(source)
  row.append(figures)
  row.push(wording.status(sample).word)
  row
}

// Counts from 1, as a reactor's page does.
fn charge_number(begun: [Charge], drawn: Moment) -> Size {
  begun.partition_point(charge => charge.start.moment <= drawn)
}

fn hours(age: Duration) -> Hours {
  // A hundredth of an hour is 36 seconds, and a half is rounded up.
  claim if age >= 0s {
    -18_000_000 <= age.micros() - result.units * 36_000_000 < 18_000_000
  }

  Hours.from_ratio(age.micros(), 1h.micros(), :half_up) else panic("any age fits, in hours")
}
