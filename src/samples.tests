import random
import ./fixtures { bench_of, figures_of, log_of, minute, setup_with, simple_setup }
import ./wording

// The pipe takes a minute to flush. The valve is on reactor 1 from minute 0, and on 2 from 10.
const bench: [Str] = ["0 flow 1 in=60 out=60", "0 flow 2 in=60 out=60", "0 valve 1", "10 valve 2"]

fn assessed(lines: [Str]) -> List<Sample> { assess_all(log_of(lines), simple_setup(), Set()) }

fn only_sample(lines: [Str]) -> Sample {
  [sample] = assessed(bench + lines) else panic("expected one sample")
  sample
}

test "a late result belongs to the reactor that its sample was drawn from" {
  sample = only_sample(["9 sample a", "15 result a A=60 B=40"])
  expect sample.owner() == 1
  expect sample.outcome == :balanced(figures_of(40, 40, 100))
}

test "it's calculated with that reactor's flows at the draw" {
  sample = only_sample([
    "8 flow 1 in=60 out=30",
    "9 sample a",
    "10 flow 1 in=60 out=1",
    "15 result a A=120 B=80",
  ])
  expect sample.outcome == :balanced(figures_of(40, 40, 100))
}

test "another reactor's flows are never used" {
  sample = only_sample(["11 flow 2 in=30 out=15", "20 sample a", "25 result a A=120 B=80"])
  expect sample.flows == Flows { flow_in: 30, flow_out: 15 }
  expect sample.outcome == :balanced(figures_of(40, 40, 100))
}

test "results that overtake each other keep their reactors" {
  all = assessed(
    bench + ["12 sample b", "9 sample a", "13 result b A=9 B=91", "30 result a A=60 B=40"]
  )
  expect all.map(sample => (sample.id, sample.owner(), sample.figures()?.yield.value))
    == [("a", 1, 40), ("b", 2, 91)]
}

test "samples are in the order of drawing, whatever the order of their ids, lines and results" {
  all = assessed(
    bench + ["7 sample 10", "8 result 10 A=1", "6 result 99 A=1", "5 sample 9", "20 result 9 A=1"]
  )
  expect all.map(sample => sample.id) == ["9", "99", "10"]
}

test "a sample from an unflushed pipe counts for nobody" {
  sample = only_sample(["10 sample a", "15 result a A=60 B=40"])
  expect sample.origin == :drawn_from(:mixed(2, 0)) and sample.outcome == :nobodys
}

test "a valve change that's logged late moves the samples after it" {
  expect only_sample(["9 sample a", "5 valve 2"]).owner() == 2
}

test "an unreadable valve change doesn't credit the reactor before it" {
  expect only_sample(["20 valve 1O", "25 sample a"]).origin == :drawn_from(:valve_unknown)
}

test "nor does one that was cut short within its time" {
  torn = "1970-01-01T00:21970-01-01T00:22:00Z result z A=1"
  expect only_sample([torn, "25 sample a"]).origin == :drawn_from(:valve_unknown)
}

test "nor does one that a cut line runs into, when either of them is logged late" {
  torn = each("9 sample {minute(20)} valve 1", "30 flow 1 in={minute(20)} valve 1")

  expect only_sample([torn, "25 sample a"]).origin == :drawn_from(:valve_unknown)
}

test "nor does one with no time, below a line whose year is mistyped" {
  above: [Str] = ["2072-01-01T00:12:00Z flow 1 in=60 out=60", "15 flow 1 in=60 out=60"]
  expect only_sample(above + ["2O valve 1", "25 sample a"]).origin == :drawn_from(:valve_unknown)
}

test "nor does one that runs into a comment with no newline" {
  joined = "# changed the argon cylinder{minute(20)} valve 1"
  expect only_sample([joined, "25 sample a"]).origin == :drawn_from(:valve_unknown)
}

test "a reading that overflowed spoils no other sample" {
  expect only_sample(["10 result z A=overflow B=40", "25 sample a"]).owner() == 2
}

test "a result that can't be tied to one draw counts for nobody" {
  expect only_sample(["5 result a A=60 B=40"]).origin == :never_drawn
  expect only_sample(["5 result a A=60 B=40", "6 sample a"]).origin == :analyzed_before_drawn
  expect only_sample(["5 sample a", "15 sample a", "20 result a A=60 B=40"]).origin == :contradicted
}

test "a result that's sent twice goes by its earlier time, whichever line comes first" {
  (early, late) = ("3 result a A=60 B=40", "9 result a A=60 B=40")
  expect only_sample(each([early, "5 sample a", late], [late, "5 sample a", early])).origin
    == :analyzed_before_drawn
}

test "a result that's sent again with its readings in another order still counts" {
  expect only_sample(["5 sample a", "9 result a A=60 B=40", "12 result a B=40 A=60"]).outcome
    == :balanced(figures_of(40, 40, 100))
}

test "a sample that isn't usable keeps its reactor and its figures" {
  expect only_sample(["5 sample a"]).outcome == :waiting
  expect only_sample(["5 sample a", "6 result a A=1"]).outcome
    == :incalculable("there's no value for B")

  leaky = only_sample(["5 sample a", "6 result a A=40 B=40"])
  expect leaky.owner() == 1
  expect leaky.outcome == :unbalanced(figures_of(50, 40, 80))
}

fn outcome_at(drawn: Moment, readings: Str, more_setup: Str) -> Outcome {
  log = log_of(bench + ["{drawn} sample a", "{drawn + 1h} result a {readings}"])
  assess_all(log, setup_with(more_setup), Set())[0].outcome
}

test "a break-in runs from the start of the sample's own charge to its draw" {
  figures = figures_of(40, 40, 100)
  lines = "break-in: 0.5\ncharge 2: {minute(100)}\ncharge 1: {minute(200)}"
  for end in [minute(30), minute(130)] {
    expect outcome_at(end - 1us, "A=60 B=40", lines) == :breaking_in(figures)
    expect outcome_at(end, "A=60 B=40", lines) == :balanced(figures)
  }

  expect outcome_at(minute(99), "A=60 B=40", lines) == :balanced(figures)
  expect outcome_at(minute(210), "A=60 B=40", lines) == :balanced(figures)
  expect outcome_at(minute(210), "A=60 B=40", "break-in: 90000000000000000") is :breaking_in(_)
}

test "only a sample that would count is a break-in" {
  expect outcome_at(minute(20), "A=1 B=1", "break-in: 1") is :unbalanced(_)
  expect outcome_at(minute(20), "A=1", "break-in: 1") is :incalculable(_)
  expect outcome_at(minute(10), "A=60 B=40", "break-in: 1") is :nobodys
}

test "the order of the log's lines makes no difference" (seed: u64) {
  lines = bench + [
    "5 sample a",
    "10 sample b",
    "11 sample c",
    "12 flow 2 in=60 out=30",
    "13 sample d",
    "14 result a A=60 B=40",
    "15 result b A=1 B=99",
    "16 result d A=60 B=40",
    "17 result e A=1",
  ]

  var shuffled = copy lines, rng = random.new(seed)
  rng.shuffle(edit shuffled)
  expect assessed(shuffled) == assessed(lines)
}

// Sample a counts, b is in the analyzer, c wasn't flushed, and there's no d.
const three_samples: [Str] = [
  "5 sample a",
  "6 sample b",
  "10 sample c",
  "20 result a A=60 B=40",
  "21 result c A=60 B=40",
]

type Id = a | b | c | d
type Lead = nothing | comment | cut_flow | cut_kind | cut_time
type Start = good_time | mistyped_time | no_zone | spaced_time | no_time
type Ending = whole | extra_word | next_write | cut_reading

test "however a draw or a result is damaged, the sample that it names doesn't count, and no other changes" (
  id: Id,
  is_draw: Bool,
  lead: Lead,
  start: Start,
  ending: Ending,
) {
  (time, next) = ("{minute(30)}", "{minute(31)} valve 1")
  before: Text = match lead {
    :nothing => ""
    :comment => "# sample a was odd"
    :cut_flow => "{time} flow 1 in=6"
    :cut_kind => "{time} sam"
    :cut_time => time[..9]
  }

  written: Text = match start {
    :good_time => time
    :mistyped_time => time.replace(":30", ":3O")
    :no_zone => time.replace("Z", "")
    :spaced_time => time.replace("T", " ")
    :no_time => ""
  }

  after: Text = match ending {
    :whole => ""
    :extra_word => " x"
    :next_write => " {next}"
    :cut_reading => " C={next}"
  }

  // Only a time shows where a later write begins.
  if lead is not :nothing and start is :spaced_time | :no_time { return }
  event = if is_draw { "sample {id}" } else { "result {id} A=60 B=40" }
  damaged = bench_of(bench + three_samples + ["{before}{written} {event}{after}"])
  is_readable = lead is :nothing and start is :good_time and ending is :whole
  if is_readable or lead is :comment and damaged.log.problems.is_empty() { return }

  (all, undamaged) = (damaged.samples, assessed(bench + three_samples))
  expect all.map(sample => sample.id) == ["a", "b", "c"]
  for i, sample in all {
    if sample.id != id.name or not is_draw and undamaged[i].owner() is none {
      expect (sample.origin, sample.outcome) == (undamaged[i].origin, undamaged[i].outcome)
    } else {
      status = wording.status(sample)
      expect status == if is_draw { :unassigned } else { :incalculable }
      expect sample.owner() == if is_draw { none } else { 1 }
      expect wording.explanation(sample, damaged).contains("line 10 ")
    }
  }
}

test "an id that runs straight into the next write names no sample" {
  cut = "{minute(30)} {each("sample", "result")} 1970"
  next = each("{minute(31)} sample x", "1970-01{minute(31)} sample x", "# note")
  lines = ["5 sample 1970", "20 result 1970 A=60 B=40", "{cut}{next}"]
  expect only_sample(lines.map(line => line[..])).outcome is :balanced(_)
}
