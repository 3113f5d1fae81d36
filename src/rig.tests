fn second(n: Int) -> Moment { Moment.from_seconds(n) }

fn Rig.turn(edit self, at: Int, position: Position) {
  @valve.add(second(at), position)
  @settle()
}

fn Rig.set_flow(edit self, at: Int, reactor: Reactor, flow_out: Flow) {
  @meters[reactor - 1].add(second(at), Flows { flow_in: 1000, flow_out })
  @settle()
}

// Reactors 1 and 2 each give 1 mL a second. The valve goes to 1 at 100 s, and to 2 at 200 s.
fn two_visits() -> Rig {
  var rig = Rig {}
  rig.set_flow(0, 1, 60)
  rig.set_flow(0, 2, 60)
  rig.turn(100, :connected(1))
  rig.turn(200, :connected(2))
  rig
}

test "gas is a reactor's from the moment the flush ends until the valve turns" {
  rig = two_visits()
  expect rig.gas_at(second(99), 30) == :valve_unknown
  expect rig.gas_at(second(100), 30) == :mixed(1, 0)
  expect rig.gas_at(second(130) - 1us, 30) == :mixed(1, 99)
  expect rig.gas_at(second(130), 30) == :pure(1)
  expect rig.gas_at(second(200) - 1us, 30) == :pure(1)
  expect rig.gas_at(second(200), 30) == :mixed(2, 0)
  expect rig.gas_at(second(230), 30) == :pure(2)
}

test "a flow that drops during the flush makes it take longer" {
  var rig = two_visits()
  rig.set_flow(110, 1, 30)
  expect rig.gas_at(second(149), 30) == :mixed(1, 98)
  expect rig.gas_at(second(150), 30) == :pure(1)
}

test "a blocked, backward or unknown flow never flushes the pipe" {
  var rig = two_visits()
  rig.meters[1].add(second(150), each(none, Flows { flow_in: 60, flow_out: each(0, -60) }))
  expect rig.gas_at(second(1_000_000), 30) == :mixed(2, 0)
}

test "reporting the same position again doesn't restart the flush" {
  var rig = two_visits()
  rig.turn(120, :connected(1))
  expect rig.gas_at(second(130), 30) == :pure(1)
}

test "even the briefest turn away restarts the flush" {
  var rig = two_visits()
  rig.turn(150, each(Position.connected(2), :closed, :unknown))
  rig.turn(150, :connected(1))
  expect rig.gas_at(second(179), 30) == :mixed(1, 96)
  expect rig.gas_at(second(180), 30) == :pure(1)
}

test "the largest flow over the longest time doesn't overflow" {
  var rig = Rig {}
  rig.set_flow(-500_000_000_000, 8, Flow.units(Int.max_value()))
  rig.turn(-500_000_000_000, :connected(8))
  expect rig.gas_at(second(500_000_000_000), Milliliters.units(Int.max_value())) == :pure(8)
}

type Tick = Int where 0 <= it < 20
type Few = Int where 1 <= it <= 2
type Report = turn(Tick, Few) | close(Tick) | flow(Tick, Few, per_second: u8)

// The model lives through each second in turn, with a pipe that empties whenever the valve moves.
test "agrees with a pipe that's followed second by second" (reports: List<Report>, flush: Few) {
  var rig = Rig {}
  for report in reports {
    match report {
      :turn(at, reactor) => rig.turn(at, :connected(reactor))
      :close(at) => rig.turn(at, :closed)
      :flow(at, reactor, per_second) => rig.set_flow(at, reactor, Flow(Int(per_second % 3) * 60))
    }
  }

  gases = rig.gases_at(List.filled_by(25, i => second(i * 7 % 25)), Milliliters(flush * 2))
  var connected = 0, in_pipe = 0, rates = [0, 0, 0]
  for now in 0..25 {
    in_pipe += rates[connected]
    for report in reports {
      match report {
        :turn(at, reactor) if at == now and reactor != connected =>
          (connected, in_pipe) = (reactor, 0)
        :close(at) if at == now => (connected, in_pipe) = (0, 0)
        :flow(at, reactor, per_second) if at == now => rates[reactor] = per_second % 3
        else => {}
      }
    }

    owner = if rig.gas_at(second(now), Milliliters(flush * 2)) is :pure(reactor) {
      reactor
    } else {
      0
    }

    expect owner == if in_pipe >= flush * 2 { connected } else { 0 }
    expect gases.get(second(now)) == rig.gas_at(second(now), Milliliters(flush * 2))
  }
}
