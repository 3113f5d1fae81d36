// What the valve and the flow meters did, and so whose gas was in the shared pipe at any moment.
import ./schedule { Schedule }
import ./timeline { Change, Timeline, reports_for }

pub const reactor_count = 8

// Reactors are numbered as on the bench.
pub type Reactor = Int where 1 <= it <= reactor_count

pub fn parse_reactor(word: Str) -> Reactor? { Reactor.of(try word.to_int()) }

// In mL/min. A meter that's at rest can read a little below zero.
pub type Flow = Decimal(3)
pub type Milliliters = Decimal(3)
pub type FlushVolume = Milliliters where it > 0

// What's fed to a reactor, and what leaves it for the valve.
pub data Flows { flow_in: Flow, flow_out: Flow }

// The charge lines of each reactor.
pub type Schedules = [Schedule; reactor_count]

pub type Position = connected(Reactor) | closed | unknown

pub type Gas =
  | pure(Reactor)
  // The pipe still holds some earlier gas. The flush has got this far, in percent.
  | mixed(Reactor, percent: Int)
  | valve_closed
  | valve_unknown

pub data Rig {
  valve: Timeline<Position> = Timeline.new(),
  // One for each reactor. A value of none means that its flows aren't known from then on.
  meters: [Timeline<Flows?>; reactor_count] = [Timeline.new(); reactor_count],
}

pub spec fn is_settled(rig: Rig) -> Bool {
  rig.valve.unsettled.size == 0 and every meter in rig.meters { meter.unsettled.size == 0 }
}

// Puts all that's been reported into effect.
pub fn Rig.settle(edit self) {
  claim is_settled(self)
  claim every moment: Moment {
    reports_for(@valve, moment) == reports_for(old @valve, moment)
  }

  claim every i in 0..reactor_count {
    every moment: Moment {
      reports_for(@meters[i], moment) == reports_for((old @meters)[i], moment)
    }
  }

  @valve.settle()
  for edit meter in @meters { meter.settle() }
}

// Volumes are counted exactly, as a Flow's units times microseconds.
const micros_per_minute = 60_000_000

// The volume that left a reactor between two times in microseconds. Each reading holds until the
// next one, and only a known, forward flow counts.
spec fn volume_between(readings: [Change<Flows?>], from: Int, to: Int) -> Int {
  claim result >= 0
  claim if to <= from { result == 0 }

  last = readings.last() else return 0
  start = min(max(last.at.micros(), from), to)
  rate = if last.value is some(flows) { max(flows.flow_out.units, 0) } else { 0 }
  volume_between(readings[..readings.size - 1], from, start) + rate * (to - start)
}

// The valve's change number `first` connected this reactor, and none up to `moment` moved it away.
spec fn stayed_on(turns: [Change<Position>], first: Int, reactor: Int, moment: Moment) -> Bool {
  0 <= first < turns.size and turns[first].at <= moment and every i in first..turns.size {
    turns[i].at > moment or turns[i].value is :connected(other) and other == reactor
  }
}

// The valve had been on this reactor, without a break, for long enough to pass `flush` of its gas.
// As much had passed since each of its charge lines so far.
pub spec fn is_flushed_by(
  rig: Rig,
  reactor: Reactor,
  moment: Moment,
  flush: FlushVolume,
  schedules: Schedules,
) -> Bool {
  (turns, readings) = (rig.valve.changes, rig.meters[reactor - 1].changes)
  needed = flush.units * micros_per_minute
  since_turn = any first in 0..turns.size {
    stayed_on(turns, first, reactor, moment)
      and volume_between(readings, turns[first].at.micros(), moment.micros()) >= needed
  }

  since_turn and every line in schedules[reactor - 1].lines {
    line.start.moment > moment
      or volume_between(readings, line.start.moment.micros(), moment.micros()) >= needed
  }
}

proof fn earlier_start_passes_more(readings: [Change<Flows?>], early: Int, late: Int, to: Int) {
  require early <= late
  claim volume_between(readings, early, to) >= volume_between(readings, late, to)
}

proof fn volumes_add_up(readings: [Change<Flows?>], from: Int, middle: Int, to: Int) {
  require from <= middle <= to
  claim volume_between(readings, from, to)
    == volume_between(readings, from, middle) + volume_between(readings, middle, to)

  if readings.last() is some(last) {
    start = min(max(last.at.micros(), from), to)
    volumes_add_up(readings[..readings.size - 1], from, min(middle, start), start)
  }
}

proof fn later_readings_are_ignored(readings: [Change<Flows?>], count: Int, from: Int, to: Int) {
  require 0 <= count <= readings.size
  require every i in count..readings.size { readings[i].at.micros() > to }
  claim volume_between(readings, from, to) == volume_between(readings[..count], from, to)

  if count < readings.size {
    later_readings_are_ignored(readings[..readings.size - 1], count, from, to)
  }
}

// What this reactor's own meter last reported by this moment, and never a later report.
pub spec fn flows_in_force(rig: Rig, reactor: Reactor, moment: Moment) -> Flows? {
  readings = rig.meters[reactor - 1].changes
  readings[try readings.find_last_where(reading => reading.at <= moment)].value
}

pub fn Rig.flows_at(self, reactor: Reactor, moment: Moment) -> Flows? {
  claim result == flows_in_force(self, reactor, moment)

  try @meters[reactor - 1].value_at(moment)
}

// A reactor's gas is pure once `flush` of it has gone through since the valve turned to it, and
// since it was last charged.
pub spec fn is_gas_at(
  gas: Gas,
  rig: Rig,
  moment: Moment,
  flush: FlushVolume,
  schedules: Schedules,
) -> Bool {
  follows_rule = every reactor: Reactor {
    (gas == :pure(reactor)) == is_flushed_by(rig, reactor, moment, flush, schedules)
  }

  // Nobody is credited with another reactor's gas, or with what was there as the valve turned or
  // the reactor was charged.
  follows_rule
    and if gas is :pure(reactor) {
      rig.valve.value_at(moment) == :connected(reactor)
        and rig.valve.value_at(moment - 1us) == :connected(reactor)
        and every line in schedules[reactor - 1].lines { line.start.moment != moment }
    }
}

// Says whose gas was at the analyzer's end of the pipe.
pub fn Rig.gas_at(self, moment: Moment, flush: FlushVolume, schedules: Schedules) -> Gas {
  claim is_gas_at(result, self, moment, flush, schedules)

  var pipe = Pipe {}
  pipe.advance(self, moment, flush, schedules)
}

// The same for many moments, in one pass through the rig's history.
pub fn Rig.gases_at(
  self,
  moments: [Moment],
  flush: FlushVolume,
  schedules: Schedules,
) -> Map<Moment, Gas> {
  claim every moment in moments { result.has(moment) }
  claim every moment, gas in result { is_gas_at(gas, self, moment, flush, schedules) }

  var pipe = Pipe {}, gases = Map<Moment, Gas>()
  for moment in moments.sorted() { gases[moment] = pipe.advance(self, moment, flush, schedules) }

  gases
}

// The shared pipe, as it's followed forward in time.
type Pipe {
  // How many of the valve's changes have happened, and where they've left it.
  turn_count: Size = 0,
  position: Position = :unknown,
  // The change that brought the valve there.
  first_turn: ProofOnly<Int> = proof_only(0),
  // The volume that had passed by `at`, which stops at the flush volume.
  at: Moment = Moment.epoch(),
  passed: i128 = 0,
}

spec fn flush_start(turned: Moment, schedule: Schedule, moment: Moment) -> Moment {
  max(turned, schedule.last_start(moment) else turned)
}

spec fn is_pipe_of(pipe: Pipe, rig: Rig, flush: FlushVolume, schedules: Schedules) -> Bool {
  (turns, count, first) = (rig.valve.changes, pipe.turn_count, pipe.first_turn)
  if count > turns.size { return false }
  if pipe.position != (turns[..count].last()?.value else Position.unknown) { return false }
  :connected(reactor) = pipe.position else return true

  0 <= first < count
    and (every i in first..count { turns[i].value == pipe.position })
    and (first == 0 or turns[first - 1].value != pipe.position)
    and turns[first].at <= pipe.at
    and pipe.passed == min(
      volume_between(
        rig.meters[reactor - 1].changes,
        flush_start(turns[first].at, schedules[reactor - 1], pipe.at).micros(),
        pipe.at.micros(),
      ),
      flush.units * micros_per_minute,
    )
}

// Returns the gas that's in the pipe at this moment.
fn Pipe.advance(
  edit self,
  rig: Rig,
  moment: Moment,
  flush: FlushVolume,
  schedules: Schedules,
) -> Gas {
  proved require is_pipe_of(self, rig, flush, schedules)
  proved require @turn_count == 0
    or @at <= moment and rig.valve.changes[@turn_count - 1].at <= moment
  claim is_pipe_of(self, rig, flush, schedules) and is_gas_at(result, rig, moment, flush, schedules)
  claim @turn_count == 0 or @at <= moment and rig.valve.changes[@turn_count - 1].at <= moment

  while rig.valve.changes.get(@turn_count) is some(turn) and turn.at <= moment {
    invariant is_pipe_of(self, rig, flush, schedules)

    // A report of the position that the valve is already in doesn't start the flush again.
    if turn.value != @position {
      (@position, @at, @passed) = (turn.value, turn.at, 0)
      @first_turn = proof_only(@turn_count)
    }

    @turn_count += 1
  }

  var from = replace(edit @at, moment)
  match @position {
    :closed => :valve_closed
    :unknown => :valve_unknown
    :connected(reactor) => {
      // After a charge, the pipe still holds the old catalyst's gas.
      if schedules[reactor - 1].last_start(moment) is some(charged) and from < charged {
        (from, @passed) = (charged, 0)
      }

      needed = i128(flush.units) * micros_per_minute
      @passed += volume_up_to(needed - @passed, rig.meters[reactor - 1], from, moment)

      spec readings = rig.meters[reactor - 1].changes
      spec since = flush_start(rig.valve.changes[@first_turn].at, schedules[reactor - 1], moment)
      proof volumes_add_up(readings, since.micros(), from.micros(), moment.micros())
      prove every other: Moment {
        (from_other, from_since) = (
          volume_between(readings, other.micros(), moment.micros()),
          volume_between(readings, since.micros(), moment.micros()),
        )

        if since <= other { from_other <= from_since } else { from_since <= from_other }
      } by {
        earlier_start_passes_more(
          readings,
          min(since, other).micros(),
          max(since, other).micros(),
          moment.micros(),
        )
      }

      if @passed == needed { :pure(reactor) } else { :mixed(reactor, Int(@passed * 100 / needed)) }
    }
  }
}

// A flow that's unknown or backward flushes nothing.
fn flushing_rate(flows: Flows?) -> Int {
  if flows is some(known) and known.flow_out > 0 { known.flow_out.units } else { 0 }
}

// Returns the volume that left a reactor between two moments, or `limit` if that's less.
fn volume_up_to(limit: i128, meter: Timeline<Flows?>, from: Moment, to: Moment) -> i128 {
  require from <= to
  claim result == min(volume_between(meter.changes, from.micros(), to.micros()), limit)

  var volume: i128 = 0, end = to, count = meter.count_by(to)
  proof later_readings_are_ignored(meter.changes, count, from.micros(), to.micros())
  while count > 0 and from < end and volume < limit {
    invariant count == 0 or meter.changes[count - 1].at <= end
    invariant volume_between(meter.changes, from.micros(), to.micros())
      == volume + volume_between(meter.changes[..count], from.micros(), end.micros())

    reading = meter.changes[count - 1]
    start = max(reading.at, from)
    volume += i128(flushing_rate(reading.value)) * (end.micros() - start.micros())
    (end, count) = (start, count - 1)
  }

  min(volume, limit)
}
