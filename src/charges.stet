// Divides a reactor's run into charges, in each of which it held one new or regenerated catalyst.
import ./log { Log }
import ./log_line { Stamp }
import ./rig { Reactor }
import ./schedule { ChargeLine }
import ./setup { Setup }

pub data Charge {
  reactor: Reactor,
  name: Text,
  start: Stamp,
  // When the next charge began, if one has.
  end: Moment?,
}

pub fn Charge.holds(self, moment: Moment) -> Bool {
  @start.moment <= moment and (@end is not some(end) or moment < end)
}

// A charge begins at each charge line that the log has reached, and at the reactor's earliest flow
// line unless a charge line is as early.
pub spec fn began_at(setup: Setup, log: Log, reactor: Reactor, moment: Moment) -> Bool {
  lines = setup.schedules[reactor - 1].lines
  is_reached = log.times.latest is some(now) and moment <= now.moment
  is_reached and (any line in lines { line.start.moment == moment })
    or log.first_flows[reactor - 1]?.moment == moment
      and every line in lines { moment < line.start.moment }
}

// Returns the reactor's charges that have begun, oldest first.
pub fn begun(setup: Setup, log: Log, reactor: Reactor) -> List<Charge> {
  claim every charge in result {
    charge.reactor == reactor and began_at(setup, log, reactor, charge.start.moment)
  }

  claim every moment: Moment {
    if began_at(setup, log, reactor, moment) {
      any charge in result { charge.start.moment == moment }
    }
  }

  // Each lasts until the next begins.
  claim every i, charge in result { charge.end == result.get(i + 1)?.start.moment }
  claim every later in 0..result.size {
    every earlier in 0..later { result[earlier].start.moment <= result[later].start.moment }
  }

  schedule = setup.schedules[reactor - 1]
  var starts = List<ChargeLine>()
  if log.first_flows[reactor - 1] is some(first) and schedule.count_by(first.moment) == 0 {
    starts.push(ChargeLine { start: first, name: setup.catalyst(reactor) })
  }

  if log.times.latest is some(now) {
    starts.extend(schedule.lines[..schedule.count_by(now.moment)])
  }

  List.filled_by(starts.size, i => Charge {
    reactor,
    name: starts[i].name,
    start: starts[i].start,
    end: starts.get(i + 1)?.start.moment,
  })
}

// Returns when the charge that was in the reactor at this moment began.
pub fn start_at(setup: Setup, log: Log, reactor: Reactor, moment: Moment) -> Moment? {
  claim if result is some(start) { start <= moment }
  claim if log.times.latest is some(now) and moment <= now.moment and result is some(start) {
    began_at(setup, log, reactor, start)
  }

  claim every other: Moment {
    if began_at(setup, log, reactor, other) and other <= moment {
      result is some(start) and other <= start
    }
  }

  if setup.schedules[reactor - 1].last_start(moment) is some(start) { return start }
  first = try log.first_flows[reactor - 1]
  if first.moment <= moment { first.moment } else { none }
}
