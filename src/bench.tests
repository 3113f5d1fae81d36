import ./fixtures { bench_of, log_text, minute, setup_with }

fn Bench.yields(self, reactor: Reactor) -> List<Int> {
  @points(reactor).map(point => point.figures.yield.value.to_int(:down))
}

test "the points follow the log and the rejections" {
  var bench = bench_of(["0 flow 1 in=60 out=60", "0 valve 1", "2 sample a", "4 sample b"])
  expect bench.yields(1) == []

  bench.add_lines(log_text(["5 result a A=60 B=40", "7 result b A=70 B=30"]))
  expect bench.yields(1) == [40, 30]

  bench.set_rejected(Set.of(["a"]))
  expect bench.yields(1) == [30] and bench.samples.size == 2

  bench.set_rejected(Set())
  bench.add_lines(log_text(["3 valve off"]))
  expect bench.yields(1) == [40] and bench.samples.size == 2

  bench.clear_log()
  expect bench.samples.is_empty()
}

type Tick = Int where 0 <= it < 30
type Few = Int where 1 <= it <= 2
type Event = turn(Tick, Few) | flow(Tick, Few, is_flowing: Bool) | charge(Tick, Few)

// When a charge began, and the minutes at which its counted samples were drawn.
type ModelCharge = (Int, List<Int>)

// The model lives through half an hour, in which a good sample is drawn every minute. The pipe
// takes two minutes of flow to flush.
fn model_charges(events: [Event], reactor: Few, break_in_minutes: Int) -> List<ModelCharge> {
  var found = List<ModelCharge>(), connected = 0, is_flowing = false, flushed_for = 0
  for now in 0..30 {
    if is_flowing { flushed_for += 1 }
    var is_charged = false
    for event in events {
      match event {
        :turn(at, to) if at == now and to != connected => (connected, flushed_for) = (to, 0)
        :flow(at, of, flows) if at == now and of == reactor => {
          is_flowing = flows
          if found.is_empty() { is_charged = true }
        }
        :charge(at, of) if at == now and of == reactor => (is_charged, flushed_for) = (true, 0)
        else => {}
      }
    }

    if is_charged { found.push((now, [])) }

    // With no flow, no carbon comes out.
    if connected == reactor and flushed_for >= 2 and is_flowing {
      edit current = found[found.size - 1]
      if now - current.0 >= break_in_minutes { current.1.push(now) }
    }
  }

  found
}

test "each charge has the samples that a minute-by-minute account gives it" (
  more: List<Event>,
  is_busy: Bool,
  has_break_in: Bool,
) {
  usual: List<Event> = [:flow(3, 1, true), :flow(5, 2, true), :turn(4, 1), :turn(18, 2)]
  events = if is_busy { usual + more } else { more }
  var lines = List<Text>(), charges = Set<Text>()
  for event in events {
    match event {
      :turn(at, to) => lines.push("{at} valve {to}")
      :flow(at, of, flows) => lines.push("{at} flow {of} in=30 out={if flows { 30 } else { 0 }}")
      :charge(at, of) => charges.add("charge {of}: {minute(at)}\n")
    }
  }

  for now in 0..30 {
    lines.extend(["{now} sample {now}", "{now} result {now} A=50 B=50"])
  }

  break_in = if has_break_in { "break-in: 0.05" } else { "" }
  bench = bench_of(lines.map(line => line[..]), setup_with(charges.keys().join("") + break_in))

  for reactor in 1..=2 {
    found = bench.series(reactor).map(
      series => (
        (series.charge.start.moment - minute(0)) / 1m,
        series.points.map(point => (point.drawn - minute(0)) / 1m),
      )
    )

    expect found == model_charges(events, reactor, if has_break_in { 3 } else { 0 })
  }
}
