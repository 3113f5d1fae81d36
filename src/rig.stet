// What the valve and the flow meters did, and so whose gas was in the shared pipe at any moment.
import ./timeline { Change, Timeline }

pub const reactor_count = 8

// Reactors are numbered as on the bench.
pub type Reactor = Int where 1 <= it <= reactor_count

// In mL/min. A meter that's at rest can read a little below zero.
pub type Flow = Decimal(3)
pub type Milliliters = Decimal(3) where it > 0

// What's fed to a reactor, and what leaves it for the valve.
pub data Flows { flow_in: Flow, flow_out: Flow }

pub type Position = connected(Reactor) | closed | unknown

pub type Gas =
  | pure(Reactor)
  // The pipe still holds some earlier gas. The flush has got this far, in percent.
  | mixed(Reactor, percent: Int)
  | valve_closed
  | valve_unknown

pub data Rig {
  valve: Timeline<Position> = Timeline.new(),
  // One for each reactor. A value of none means that its flows aren't known from then on.
  meters: [Timeline<Flows?>; reactor_count] = [Timeline.new(); reactor_count],
}

// Volumes are counted exactly, as a Flow's units times microseconds.
const micros_per_minute = 60_000_000

pub fn Rig.flows_at(self, reactor: Reactor, moment: Moment) -> Flows? {
  try @meters[reactor - 1].value_at(moment)
}

// Says whose gas was at the analyzer's end of the pipe. A reactor's gas is pure once `flush` of it
// has gone through since the valve turned to it.
pub fn Rig.gas_at(self, moment: Moment, flush: Milliliters) -> Gas {
  count = @valve.count_by(moment)
  if count == 0 { return :valve_unknown }

  match @valve.changes[count - 1].value {
    :closed => :valve_closed
    :unknown => :valve_unknown
    :connected(reactor) => {
      since = @valve.changes[visit_start(@valve.changes, count - 1)].at
      needed = i128(flush.units) * micros_per_minute
      passed = volume_up_to(needed, @meters[reactor - 1], since, moment)
      if passed == needed { :pure(reactor) } else { :mixed(reactor, Int(passed * 100 / needed)) }
    }
  }
}

// Returns the change that brought the valve to where `latest` has it. A report of the position
// that it's already in doesn't start the flush again.
fn visit_start(changes: [Change<Position>], latest: Size) -> Size {
  require latest < changes.size

  var first = latest
  while first > 0 and changes[first - 1].value == changes[latest].value { first -= 1 }
  first
}

// A flow that's unknown or backward flushes nothing.
fn flushing_rate(flows: Flows?) -> Int {
  if flows is some(known) and known.flow_out > 0 { known.flow_out.units } else { 0 }
}

// Returns the volume that left a reactor between two moments, or `limit` if that's less. Stopping
// at the limit keeps this quick when the valve stays on one reactor for days.
fn volume_up_to(limit: i128, meter: Timeline<Flows?>, from: Moment, to: Moment) -> i128 {
  var volume: i128 = 0, end = to, count = meter.count_by(to)
  while count > 0 and from < end and volume < limit {
    reading = meter.changes[count - 1]
    start = max(reading.at, from)
    volume += i128(flushing_rate(reading.value)) * (end.micros() - start.micros())
    (end, count) = (start, count - 1)
  }

  min(volume, limit)
}
