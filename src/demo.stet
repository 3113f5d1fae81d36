// A simulated rig, which writes the log that a real one would for example/setup.txt, with a
// break-in and a second charge.
import random
import ./rig { Reactor, reactor_count }
import ./setup { Setup }

const setup_text: Str = embed "../example/setup.txt"
const start = Moment.from_seconds(1_799_308_800)  // 2027-01-07T08:00:00Z

// These are in minutes. A result comes after the valve has moved on.
const visit_length = 8
const usual_draw = 6
const early_draw = 1
const analysis_time = 7

// A new charge takes a while to reach its full effect. One reactor gets a second, at this minute.
const break_in_hours = 1.0
const recharged: Reactor = 3
const recharge_minute = 7 * 60 + 30

// In mL/min.
const feed = 50.0
const feed_co2 = 8.0

// `fresh` is the share of the CO2 that reacts at first, which falls by the share `decay` an hour.
data Catalyst { fresh: F64, decay: F64, selectivity: F64 }

table catalyst(reactor: Reactor) -> Catalyst {
  1 => Catalyst { fresh: 0.78, decay: 0.022, selectivity: 0.96 }
  2 => Catalyst { fresh: 0.86, decay: 0.005, selectivity: 0.99 }
  3 => Catalyst { fresh: 0.70, decay: 0.060, selectivity: 0.88 }
  4 => Catalyst { fresh: 0.74, decay: 0.012, selectivity: 0.93 }
  5 => Catalyst { fresh: 0.91, decay: 0.002, selectivity: 0.99 }
  6 => Catalyst { fresh: 0.83, decay: 0.009, selectivity: 0.98 }
  7 => Catalyst { fresh: 0.88, decay: 0.038, selectivity: 0.81 }
  8 => Catalyst { fresh: 0.55, decay: 0.016, selectivity: 0.95 }
}

const second_catalyst = Catalyst { fresh: 0.80, decay: 0.028, selectivity: 0.94 }

// Returns what's in a reactor at this minute, and for how many hours it has been there.
fn charge_at(reactor: Reactor, minute: Int) -> (Catalyst, F64) {
  if reactor == recharged and minute >= recharge_minute {
    (second_catalyst, F64(minute - recharge_minute) / 60.0)
  } else {
    (catalyst(reactor), F64(minute) / 60.0)
  }
}

// What leaves a reactor, in mL/min.
data Outlet { co2: F64, methane: F64, co: F64, total: F64 }

fn outlet(reactor: Reactor, minute: Int, activity: F64 = 1.0) -> Outlet {
  (Catalyst { fresh, decay, selectivity }, hours) = charge_at(reactor, minute)
  readiness = 0.7 + 0.3 * min(hours / break_in_hours, 1.0)
  reacted = feed_co2 * activity * readiness * fresh * (-decay * hours).exp()
  (methane, co) = (reacted * selectivity, reacted * (1.0 - selectivity))

  // Hydrogen is used up, and the water that it makes is trapped.
  Outlet { co2: feed_co2 - reacted, methane, co, total: feed - 4.0 * methane - co }
}

pub type DemoRig {
  rng: random.Rng = random.new(7),
  minute: Size = 0,
  draw_offset: Int = usual_draw,
  // The minute at which each result is due, and its line.
  analyzing: Deque<(Int, Text)> = Deque(),
}

pub fn demo_setup() -> Setup {
  charge = "charge {recharged}: {start + 1m * recharge_minute} Ni/ZrO2"
  setup.parse("{setup_text}break-in: {break_in_hours}\n{charge}\n") catch _ {
    panic("the example is valid")
  }
}

pub fn DemoRig.new() -> DemoRig { DemoRig {} }

// Returns what the rig logs in its next few minutes.
pub fn DemoRig.run(edit self, minutes: Size) -> Text {
  var lines = ""
  for _ in 0..minutes {
    for event in @events() { lines.add("{start + 1m * @minute} {event}\n") }
    @minute += 1
  }

  lines
}

fn DemoRig.events(edit self) -> List<Text> {
  var events = List<Text>()
  (visit, offset) = (@minute / visit_length, @minute % visit_length)
  connected: Reactor = visit % reactor_count + 1
  if offset == 0 {
    for reactor in 1..=reactor_count {
      events.push("flow {reactor} in={feed} out={outlet(reactor, @minute).total.to_fixed(2)}")
    }

    events.push("valve {connected}")
    @draw_offset = if @rng.below(20) == 0 { early_draw } else { usual_draw }
  } else {
    events.push("flow {connected} in={feed} out={outlet(connected, @minute).total.to_fixed(2)}")
  }

  if offset == @draw_offset {
    events.push("sample {visit + 1}")
    result = "result {visit + 1} {@analyze(connected)}"
    @analyzing.push_back((@minute + analysis_time, result))
  }

  if @analyzing.first() is some((due, line)) and due == @minute {
    events.push(line)
    _ = @analyzing.pop_front()
  }

  events
}

// Now and then air leaks in, which the carbon balance catches, or the furnace dips, which only a
// chemist would.
fn DemoRig.analyze(edit self, reactor: Reactor) -> Text {
  dilution = if @rng.below(14) == 0 { 0.88 } else { 1.0 }
  activity = if @rng.below(40) == 0 { 0.85 } else { 1.0 }
  gas = outlet(reactor, @minute, activity)
  metered = outlet(reactor, @minute).total

  var readings = List<Text>()
  for (name, flow) in [("CO2", gas.co2), ("CH4", gas.methane), ("CO", gas.co)] {
    noise = 1.0 + (@rng.float() - 0.5) * 0.03
    readings.push("{name}={(100.0 * flow / metered * dilution * noise).to_fixed(3)}")
  }

  readings.join(" ")
}
