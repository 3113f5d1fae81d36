import extra/term_ui as ui
import ./app { App }
import ./fixtures { bench_of, example_setup, minute, setup_with, short_run }
import ./rig { Reactor }
import ./setup
import ./view

test "each sample has a row, oldest first, with what it lacks left empty" {
  expect text(bench_of([])) == heading
  expect text(bench_of(short_run + ["160 result z A=1 B=1", "5 sample n0", "6 result n0 A=1"]))
    == """
      sample,drawn,reactor,catalyst,charge,hours,conversion,yield,carbon,status
      n0,1970-01-01T00:05:00.000Z,1,Nickel,1,0.08,,,,no figures
      n1,1970-01-01T00:10:00.000Z,1,Nickel,1,0.17,80.00,80.00,100.00,counted
      n2,1970-01-01T01:10:00.000Z,1,Nickel,1,1.17,78.00,78.00,100.00,counted
      n3,1970-01-01T01:40:00.000Z,1,Nickel,1,1.67,50.00,45.00,90.00,carbon miss
      n4,1970-01-01T02:10:00.000Z,1,Nickel,1,2.17,76.00,76.00,100.00,counted
      u1,1970-01-01T02:12:00.000Z,,,,,,,,not flushed
      c1,1970-01-01T02:20:00.000Z,2,Cobalt #2,1,2.33,39.39,39.00,99.00,counted
      c2,1970-01-01T02:30:00.000Z,2,Cobalt #2,1,2.50,,,,in analyzer
      z,,,,,,,,,no reactor

      """
}

test "a field is quoted for a comma or a quote, and is otherwise unchanged" {
  lines = short_run[..3] + ["6 sample a,b", `7 sample "c`, "8 sample =é;'"]
  bench = bench_of(lines, setup_with(`charge 1: 1970-01-01T00:00:00Z Ni, 5% "B"`))
  expect text(bench).lines()[1..] == [
    `"a,b",1970-01-01T00:06:00.000Z,1,"Ni, 5% ""B""",1,0.10,,,,in analyzer`,
    `"""c",1970-01-01T00:07:00.000Z,1,"Ni, 5% ""B""",1,0.12,,,,in analyzer`,
    `=é;',1970-01-01T00:08:00.000Z,1,"Ni, 5% ""B""",1,0.13,,,,in analyzer`,
  ]
}

test "hours have two decimals, with halves rounded up" {
  expect [0s, 18s - 1us, 18s, 90s, 1h + 18s, 10h - 18s, 24h * 500].map(age => "{hours(age)}")
    == ["0.00", "0.00", "0.01", "0.03", "1.01", "10.00", "12000.00"]
}

type Minute = Int where 0 <= it < 200
type Pair = Int where 1 <= it <= 2
type Id = Int where 0 <= it < 12

type Happening =
  | valve(Pair)
  | charge(Pair)
  | draw(Id)
  | result(Id, a: u8, b: u8)
  | good_sample(Id, b: u8)
  | reject(Id)

type Happenings = List<(Minute, Happening)> where it.size <= 20

// The rows of the table at s, oldest first and without the statuses' marks.
fn table_rows(bench: Bench) -> List<Text> {
  var app = App { bench, page: :all_samples }, session = ui.Session.new((100, 40))
  frame = session.render((edit provider) => with ui.View = edit provider { view.show(edit app) })
  rows = frame.text().lines()[2..].first_items(bench.samples.size).reversed()
  rows.map(row => {
    var words = row.words().list()
    words.remove(
      words.find_last_where(word => wording.Status.all.any(each => each.mark == word))
        else panic("every row has a status")
    )
    words.join(" ")
  })
}

test "every row agrees with the table at s, and with a plain count of the charges" (
  happenings: Happenings,
  has_break_in: Bool,
) {
  var lines = short_run[..3].map(line => Text(line)), rejected = Set<Text>()
  var charged: [Set<Int>; 2] = [Set(), Set()]
  for (at, happening) in happenings {
    match happening {
      :valve(reactor) => lines.push("{at} valve {reactor}")
      :charge(reactor) => charged[reactor - 1].add(at)
      :draw(id) => lines.push("{at} sample s{id}")
      :result(id, a, b) => lines.push("{at} result s{id} A={a} B={b}")
      :good_sample(id, b) => {
        lines.push("{at} sample s{id}")
        lines.push("{at + 7} result s{id} A={100.0 - F64(b) / 8.0} B={F64(b) / 8.0}")
      }
      :reject(id) => rejected.add("s{id}")
    }
  }

  var more_setup = Text(if has_break_in { "break-in: 0.5\n" } else { "" })
  for i, starts in charged {
    for at in starts { more_setup.add("charge {i + 1}: {minute(at)} From {at}\n") }
  }

  var bench = bench_of(lines.map(line => line[..]), setup_with(more_setup))
  bench.set_rejected(rejected)
  (rows, shown) = (csv.rows(text(bench), ',')[1..], table_rows(bench))
  expect rows.size == bench.samples.size

  for i, row in rows {
    time = if row[1] == "" { "unknown" } else { row[1][5..19].replace("T", " ") }
    as_shown = "{row[0]} {time} {if row[2] == "" { "-" } else { row[2] }} {row[6..].join(" ")}"
    expect as_shown.words().list().join(" ") == shown[i]

    reactor = row[2].to_int() else {
      expect row[3..9].all(field => field == "")
      continue
    }

    // Both reactors' first flow lines are at minute 0.
    drawn = (bench.samples[i].stamp().moment - minute(0)) / 1m
    later_starts = charged[reactor - 1].keys().filter(at => 0 < at <= drawn)
    start = later_starts.max() else 0
    name: Text = if charged[reactor - 1].has(start) {
      "From {start}"
    } else {
      bench.setup.catalyst(Reactor(reactor))
    }

    expect row[3..6] == [name, "{later_starts.size + 1}", (F64(drawn - start) / 60.0).to_fixed(2)]
  }
}

type Exact = Decimal(12)
type Rounded = Decimal(2)
type Hundredths = Int where -10_000 <= it <= 20_000
type Distance = Int where -9 <= it <= 9
type Power = Int where 0 <= it <= 6

// These flows leave readings that can be written exactly, with 8 mL/min of carbon going in.
test "a figure on or near a half is exported as exact arithmetic rounds it" (
  below: Hundredths,
  distance: Distance,
  power: Power,
) {
  (flow, thousandths) = each(("12.5", 640), ("25", 320), ("31.25", 256), ("32", 250), ("40", 200))
  billionths = below * 10_000_000 + 5_000_000 + distance * 10.pow(power)
  (left, made) = (
    Exact.units((100_000_000_000 - billionths) * thousandths),
    Exact.units(billionths * thousandths),
  )

  bench = bench_of(
    [
      "0 flow 1 in=50 out={flow}",
      "0 valve 1",
      "20 sample a",
      "25 result a CO2={left} CH4={made} CO=0",
    ],
    setup.parse(example_setup),
  )
  nearest = Rounded.units(billionths.sign() * ((billionths.abs() + 5_000_000) / 10_000_000))
  expect text(bench).ends_with(",{nearest},{nearest},100.00,counted\n")
}
