// Divides a reactor's run into charges, in each of which it held one new or regenerated catalyst.
import ./log { Log }
import ./log_line { Stamp }
import ./rig { Reactor }
import ./schedule { ChargeLine }
import ./setup { Setup }

pub data Charge {
  reactor: Reactor,
  name: Text,
  start: Stamp,
  // When the next charge began, if one has.
  end: Moment?,
}

pub fn Charge.holds(self, moment: Moment) -> Bool {
  @start.moment <= moment and (@end is not some(end) or moment < end)
}

// Which of a reactor's charges a sample was drawn from. `number` counts from 1.
pub data ChargeInPlace { number: Size, name: Str, start: Moment }

// A charge begins at each charge line that the log has reached, and at the reactor's earliest flow
// line unless a charge line is as early.
pub spec fn began_at(setup: Setup, log: Log, reactor: Reactor, moment: Moment) -> Bool {
  lines = setup.schedules[reactor - 1].lines
  is_reached = log.times.latest is some(now) and moment <= now.moment
  is_reached and (any line in lines { line.start.moment == moment })
    or log.first_flows[reactor - 1]?.moment == moment
      and every line in lines { moment < line.start.moment }
}

// Returns the reactor's charges that have begun, oldest first.
pub fn begun(setup: Setup, log: Log, reactor: Reactor) -> List<Charge> {
  claim every charge in result {
    charge.reactor == reactor and began_at(setup, log, reactor, charge.start.moment)
  }

  claim every moment: Moment {
    if began_at(setup, log, reactor, moment) {
      any charge in result { charge.start.moment == moment }
    }
  }

  // Each lasts until the next begins.
  claim every i, charge in result { charge.end == result.get(i + 1)?.start.moment }
  claim every later in 0..result.size {
    every earlier in 0..later { result[earlier].start.moment <= result[later].start.moment }
  }

  schedule = setup.schedules[reactor - 1]
  var starts = List<ChargeLine>()
  if start_without_line(setup, log, reactor) is some(first) {
    starts.push(ChargeLine { start: first, name: setup.catalyst(reactor) })
  }

  if log.times.latest is some(now) {
    starts.extend(schedule.lines[..schedule.count_by(now.moment)])
  }

  List.filled_by(starts.size, i => Charge {
    reactor,
    name: starts[i].name,
    start: starts[i].start,
    end: starts.get(i + 1)?.start.moment,
  })
}

// Returns the charge that was in the reactor at this moment. A sample's break-in, its account, its
// row in a table and its row in an export all go by this.
pub fn in_place(setup: Setup, log: Log, reactor: Reactor, moment: Moment) -> ChargeInPlace? {
  spec is_reached = log.times.latest is some(now) and moment <= now.moment
  claim if result is some(found) { found.start <= moment }
  claim if is_reached and result is some(found) { began_at(setup, log, reactor, found.start) }
  claim every other: Moment {
    if began_at(setup, log, reactor, other) and other <= moment {
      result is some(found) and other <= found.start
    }
  }

  // It's the one with that number among those that the pages and the ranking show.
  claim if is_reached and result is some(found) {
    begun(setup, log, reactor).get(found.number - 1) is some(charge)
      and charge.holds(moment)
      and charge.name == found.name
      and charge.start.moment == found.start
  }

  schedule = setup.schedules[reactor - 1]
  first = start_without_line(setup, log, reactor)
  count = schedule.count_by(moment)
  if count > 0 {
    line = schedule.lines[count - 1]
    number = if first is none { count } else { count + 1 }
    return ChargeInPlace { number, name: line.name, start: line.start.moment }
  }

  start = (try first).moment
  if moment < start { return none }
  ChargeInPlace { number: 1, name: setup.catalyst(reactor), start }
}

// Returns the start of the reactor's first charge, if that has no charge line.
fn start_without_line(setup: Setup, log: Log, reactor: Reactor) -> read Stamp? {
  first = try log.first_flows[reactor - 1]
  if setup.schedules[reactor - 1].lines.first() is some(line)
      and line.start.moment <= first.moment {
    return none
  }

  first
}
