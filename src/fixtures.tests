// What the tests of several modules share.
import ./bench { Bench }
import ./figures { Figure, Figures, Percent }
import ./log { Log }
import ./setup { CarbonPercent, Setup }

pub const example_setup: Str = embed "../example/setup.txt"

// A feed of pure A turns into B. With equal flows, the yield is B, and the carbon balance is A + B.
pub const setup_text = """
  reactor 1: Nickel
  reactor 2: Cobalt #2
  flush volume: 60
  carbon tolerance: 5
  readings: A B
  carbon_in = flow_in * 100
  carbon_out = flow_out * (A + B)
  yield = flow_out * B / flow_in
  conversion = 100 * B / (A + B)
  """

pub fn simple_setup() -> Setup { setup_with("") }

pub fn setup_with(more_lines: Str) -> Setup {
  setup.parse("{setup_text}\n{more_lines}") catch e { panic("{e.reason}") }
}

pub fn figures_of(conversion: Percent, yield: Percent, carbon: CarbonPercent) -> Figures {
  Figures { conversion: exactly(conversion), yield: exactly(yield), carbon }
}

fn exactly(value: Percent) -> Figure {
  Figure { value, shown: figures.ShownPercent.from_decimal(value, :half_up) else panic("it fits") }
}

pub fn minute(n: Int) -> Moment { Moment.epoch() + 1m * n }

// Turns lines such as "5 valve 1", which begin with a count of minutes, into a log's text.
pub fn log_text(lines: [Str]) -> Text {
  var text = ""
  for line in lines {
    if line.cut(' ') is (first, some(rest)) and first.to_int() is some(minutes) {
      text.add("{minute(minutes)} {rest}\n")
    } else {
      text.add("{line}\n")
    }
  }

  text
}

pub fn log_of(lines: [Str]) -> Log {
  var read = Log.new()
  read.add_lines(log_text(lines))
  read
}

pub fn bench_of(lines: [Str], take chosen: Setup = simple_setup()) -> Bench {
  var bench = Bench.new(chosen)
  bench.add_lines(log_text(lines))
  bench
}

// Nickel's yield falls by 2 points an hour. Sample n3 is a carbon miss, u1 was drawn too early, and
// c2 is still in the analyzer. The pipe takes a minute to flush.
pub const short_run: [Str] = [
  "0 flow 1 in=60 out=60",
  "0 flow 2 in=60 out=60",
  "0 valve 1",
  "10 sample n1",
  "15 result n1 A=20 B=80",
  "70 sample n2",
  "75 result n2 A=22 B=78",
  "100 sample n3",
  "105 result n3 A=45 B=45",
  "130 sample n4",
  "132 valve 2",
  "132 sample u1",
  "135 result n4 A=24 B=76",
  "137 result u1 A=30 B=70",
  "140 sample c1",
  "145 result c1 A=60 B=39",
  "150 sample c2",
]
