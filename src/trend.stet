// Which samples shape a catalyst's trend, and the straight line through them.
import ./charges { Charge }
import ./figures { Figure, Figures, Percent }
import ./rig { Reactor }
import ./samples { Sample }

pub type Measure = conversion | yield

// Returns the number that's graphed and fitted, which has more decimals than are shown.
pub fn Measure.trend_value(self, figures: Figures) -> Percent { @figure(figures).value }

// Returns the whole figure, which also has the number that's shown.
pub fn Measure.figure(self, figures: Figures) -> Figure {
  match self {
    :conversion => figures.conversion
    :yield => figures.yield
  }
}

pub data Point { drawn: Moment, figures: Figures }

pub spec fn is_good_for(sample: Sample, reactor: Reactor) -> Bool {
  sample.origin == :drawn_from(:pure(reactor))
    and sample.record.drawn is not none
    and sample.outcome is :balanced(_)
    and not sample.is_rejected
}

pub spec fn is_point_of(point: Point, sample: Sample) -> Bool {
  sample.record.drawn is some(drawn)
    and point.drawn == drawn.moment
    and sample.outcome == :balanced(point.figures)
}

pub fn points(samples: [Sample], reactor: Reactor) -> List<Point> {
  // There's one point for each good sample, and no other.
  spec good = samples.filter(sample => is_good_for(sample, reactor))
  claim result.size == good.size and every i in 0..good.size { is_point_of(result[i], good[i]) }

  samples.filter_map(sample => point_for(sample, reactor))
}

fn point_for(sample: Sample, reactor: Reactor) -> Point? {
  if sample.owner() != reactor or sample.is_rejected { return none }
  :balanced(figures) = sample.outcome else return none
  Point { drawn: (try sample.record.drawn).moment, figures }
}

// What one charge's trends are fitted to.
pub data Series { charge: Charge, points: List<Point> }

// Picks a charge's points from all of its reactor's. It searches for them, since a reactor may have
// had very many charges.
pub fn series_of(take charge: Charge, all: [Point]) -> Series {
  proved require every later in 0..all.size {
    every earlier in 0..later { all[earlier].drawn <= all[later].drawn }
  }

  claim result.charge == old charge
  claim result.points == all.filter(point => result.charge.holds(point.drawn))

  rest = all[all.partition_point(point => point.drawn < charge.start.moment)..]
  count = rest.partition_point(point => charge.holds(point.drawn))
  Series { charge, points: rest[..count] }
}

pub data Line {
  start: Moment,
  // The value at `start`.
  level: F64,
  // It's negative for a catalyst that's losing its effect.
  per_hour: F64,
  // The standard error of `per_hour`, which takes at least three points.
  error: F64?,
}

pub fn hours_between(start: Moment, end: Moment) -> F64 { (end - start).float_seconds() / 3600.0 }

pub fn Line.value_at(self, moment: Moment) -> F64 {
  @level + @per_hour * hours_between(@start, moment)
}

// Misses that are less than this share of the values come from the arithmetic, and not from the
// samples. Without it, a perfect fit would have an error such as 0.0000000000000012.
const perfect_fit_share = 1e-9

// Fits by least squares, in percentage points. Returns none unless the points were drawn at two or
// more moments.
pub fn fit(points: [Point], measure: Measure) -> Line? {
  fit_weighted(points.map(point => Observation {
    at: point.drawn,
    value: F64(measure.trend_value(point.figures)),
    weight: 1.0,
  }))
}

pub data Observation { at: Moment, value: F64, weight: F64 }

pub fn fit_weighted(all: [Observation]) -> Line? {
  claim (result is none) == every each in all { each.at == all[0].at }

  start = (try all.first()).at
  if all.all(each => each.at == start) { return none }

  terms = all.map(each => (hours_between(start, each.at), each.value, each.weight))
  weight = total(terms, (_, _) => 1.0)
  mean_x = total(terms, (x, _) => x) / weight
  mean_y = total(terms, (_, y) => y) / weight
  spread = total(terms, (x, _) => (x - mean_x).powi(2))
  per_hour = total(terms, (x, y) => (x - mean_x) * (y - mean_y)) / spread
  level = mean_y - per_hour * mean_x
  misses = total(terms, (x, y) => (y - level - per_hour * x).powi(2))
  is_perfect = misses < perfect_fit_share.powi(2) * total(terms, (_, y) => y * y)
  scatter = if is_perfect { 0.0 } else { misses }
  error: F64? = if all.size > 2 { (scatter / F64(all.size - 2) / spread).sqrt() } else { none }
  Line { start, level, per_hour, error }
}

fn total(terms: [(F64, F64, F64)], term: fn(F64, F64) -> F64) -> F64 {
  var sum = 0.0
  for (x, y, weight) in terms { sum += weight * term(x, y) }
  sum
}
