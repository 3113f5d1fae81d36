// Puts every charge that has begun in order of how long it lasts.
import ./bench { Bench }
import ./charges { Charge }
import ./figures { Figure }
import ./half_life { HalfLife, low_end }
import ./rig { Reactor, reactor_count }
import ./trend { Measure, Series }

pub data Standing { charge: Charge, fitted_count: Size, latest: Figure?, half_life: HalfLife }

fn standing(series: Series, measure: Measure) -> Standing {
  claim result.charge == series.charge
  claim result.half_life == half_life.fit(series.points, measure).half_life
  claim result.fitted_count == half_life.fit(series.points, measure).fitted_count

  decay = half_life.fit(series.points, measure)
  Standing {
    charge: series.charge,
    fitted_count: decay.fitted_count,
    latest: series.points.last().map(point => measure.figure(point.figures)),
    half_life: decay.half_life,
  }
}

spec fn outlasts(one: HalfLife, other: HalfLife) -> Bool {
  one is :no_decline and other is not :no_decline
    or one is not :too_few and other is :too_few
    or low_end(one) is some(longer) and low_end(other) is some(shorter) and longer > shorter
}

spec fn may_precede(one: Standing, other: Standing) -> Bool {
  wins_tie = one.charge.reactor < other.charge.reactor
    or one.charge.reactor == other.charge.reactor
      and one.charge.start.moment <= other.charge.start.moment

  outlasts(one.half_life, other.half_life)
    or wins_tie and not outlasts(other.half_life, one.half_life)
}

// Returns the longest lasting first.
pub fn standings(bench: Bench, measure: Measure) -> List<Standing> {
  // Each is worked out from one charge's own points, and no charge is left out.
  claim every row in result {
    any series in bench.series(row.charge.reactor) { row == standing(series, measure) }
  }

  claim every reactor: Reactor {
    every series in bench.series(reactor) { result.has(standing(series, measure)) }
  }

  claim every later in 0..result.size {
    every earlier in 0..later { may_precede(result[earlier], result[later]) }
  }

  var rows = List<Standing>()
  for reactor in 1..reactor_count + 1 {
    rows.append(bench.series(reactor).map(series => standing(series, measure)))
  }

  rows.sort_by(row => sort_key(row))
  rows
}

fn sort_key(row: Standing) -> (Int, Int, Int, Moment) {
  (group, length) = match row.half_life {
    :no_decline => (0, 0)
    :about(_, low, _) | :over(low) | :under(low) => (1, low.units)
    :too_few => (2, 0)
  }

  (group, -length, row.charge.reactor, row.charge.start.moment)
}
