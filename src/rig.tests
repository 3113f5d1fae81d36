import ./log_line { Stamp }
import ./schedule { ChargeLine }

fn second(n: Int) -> Moment { Moment.from_seconds(n) }

// Each charge is a second and a reactor.
fn charged(charges: [(Int, Int)]) -> Schedules {
  var schedules = [Schedule("", []); reactor_count]
  for reactor in 1..=reactor_count {
    moments = charges.filter(each => each.1 == reactor).map(each => second(each.0))
    lines = moments.map(moment => ChargeLine { start: Stamp { moment, written: "" }, name: "" })
    schedules[reactor - 1] = Schedule("", lines)
  }

  schedules
}

const uncharged = charged([])

fn Rig.turn(edit self, at: Int, position: Position) {
  @valve.add(second(at), position)
  @settle()
}

fn Rig.set_flow(edit self, at: Int, reactor: Reactor, flow_out: Flow) {
  @meters[reactor - 1].add(second(at), Flows { flow_in: 1000, flow_out })
  @settle()
}

// Reactors 1 and 2 each give 1 mL a second. The valve goes to 1 at 100 s, and to 2 at 200 s.
fn two_visits() -> Rig {
  var rig = Rig {}
  rig.set_flow(0, 1, 60)
  rig.set_flow(0, 2, 60)
  rig.turn(100, :connected(1))
  rig.turn(200, :connected(2))
  rig
}

test "gas is a reactor's from the moment the flush ends until the valve turns" {
  rig = two_visits()
  expect rig.gas_at(second(99), 30, uncharged) == :valve_unknown
  expect rig.gas_at(second(100), 30, uncharged) == :mixed(1, 0)
  expect rig.gas_at(second(130) - 1us, 30, uncharged) == :mixed(1, 99)
  expect rig.gas_at(second(130), 30, uncharged) == :pure(1)
  expect rig.gas_at(second(200) - 1us, 30, uncharged) == :pure(1)
  expect rig.gas_at(second(200), 30, uncharged) == :mixed(2, 0)
  expect rig.gas_at(second(230), 30, uncharged) == :pure(2)
}

test "a flow that drops during the flush makes it take longer" {
  var rig = two_visits()
  rig.set_flow(110, 1, 30)
  expect rig.gas_at(second(149), 30, uncharged) == :mixed(1, 98)
  expect rig.gas_at(second(150), 30, uncharged) == :pure(1)
}

test "a blocked, backward or unknown flow never flushes the pipe" {
  var rig = two_visits()
  rig.meters[1].add(second(150), each(none, Flows { flow_in: 60, flow_out: each(0, -60) }))
  expect rig.gas_at(second(1_000_000), 30, uncharged) == :mixed(2, 0)
}

test "reporting the same position again doesn't restart the flush" {
  var rig = two_visits()
  rig.turn(120, :connected(1))
  expect rig.gas_at(second(130), 30, uncharged) == :pure(1)
}

test "even the briefest turn away restarts the flush" {
  var rig = two_visits()
  rig.turn(150, each(Position.connected(2), :closed, :unknown))
  rig.turn(150, :connected(1))
  expect rig.gas_at(second(179), 30, uncharged) == :mixed(1, 96)
  expect rig.gas_at(second(180), 30, uncharged) == :pure(1)
}

test "a charge restarts its own reactor's flush, and no other's" {
  (rig, schedules) = (two_visits(), charged([(150, 1), (185, 2)]))
  expect rig.gas_at(second(150) - 1us, 30, schedules) == :pure(1)
  expect rig.gas_at(second(150), 30, schedules) == :mixed(1, 0)
  expect rig.gas_at(second(180) - 1us, 30, schedules) == :mixed(1, 99)
  expect rig.gas_at(second(180), 30, schedules) == :pure(1)
  expect rig.gas_at(second(190), 30, schedules) == :pure(1)
  expect rig.gas_at(second(215), 30, schedules) == :mixed(2, 50)
}

test "the largest flow over the longest time doesn't overflow" {
  var rig = Rig {}
  rig.set_flow(-500_000_000_000, 8, Flow.units(Int.max_value()))
  rig.turn(-500_000_000_000, :connected(8))
  expect rig.gas_at(second(500_000_000_000), Milliliters.units(Int.max_value()), uncharged)
    == :pure(8)
}

type Tick = Int where 0 <= it < 20
type Few = Int where 1 <= it <= 2
type Report = turn(Tick, Few) | close(Tick) | flow(Tick, Few, per_second: u8) | charge(Tick, Few)

// The model lives through each second in turn, with a pipe that empties whenever the valve moves or
// the connected reactor is charged.
test "agrees with a pipe that's followed second by second" (reports: List<Report>, flush: Few) {
  var rig = Rig {}, charges = List<(Int, Int)>()
  for report in reports {
    match report {
      :turn(at, reactor) => rig.turn(at, :connected(reactor))
      :close(at) => rig.turn(at, :closed)
      :flow(at, reactor, per_second) => rig.set_flow(at, reactor, Flow(Int(per_second % 3) * 60))
      :charge(at, reactor) => charges.push((at, reactor))
    }
  }

  schedules = charged(charges)
  gases =
    rig.gases_at(List.filled_by(25, i => second(i * 7 % 25)), Milliliters(flush * 2), schedules)
  var connected = 0, in_pipe = 0, rates = [0, 0, 0]
  for now in 0..25 {
    in_pipe += rates[connected]
    for report in reports {
      match report {
        :turn(at, reactor) if at == now and reactor != connected =>
          (connected, in_pipe) = (reactor, 0)
        :close(at) if at == now => (connected, in_pipe) = (0, 0)
        :flow(at, reactor, per_second) if at == now => rates[reactor] = per_second % 3
        :charge(at, reactor) if at == now and reactor == connected => in_pipe = 0
        else => {}
      }
    }

    owner = if rig.gas_at(second(now), Milliliters(flush * 2), schedules) is :pure(reactor) {
      reactor
    } else {
      0
    }

    expect owner == if in_pipe >= flush * 2 { connected } else { 0 }
    expect gases.get(second(now)) == rig.gas_at(second(now), Milliliters(flush * 2), schedules)
  }
}
