// How long a charge takes to lose half of its effect, if it declines exponentially.
import ./figures { Percent }
import ./trend { Line, Measure, Observation, Point }

// A half-life is ranked as it's shown, so it's only kept to that precision.
pub type HalfLifeHours = Decimal(1)

pub type HalfLife =
  | about(estimate: HalfLifeHours, low: HalfLifeHours, high: HalfLifeHours)
  | over(low: HalfLifeHours)
  // It fell to below half within this time, which the fit doesn't show.
  | under(HalfLifeHours)
  | no_decline
  | too_few

// Smaller values are mostly noise.
const least_value: Percent = 2
const least_count = 5
const least_to_halve: Percent = 4
const longest_hours = 100_000.0

// The fitted values, from the first sample that was fitted to the last.
pub data Curve { logarithm: Line, end: Moment }

pub fn Curve.value_at(self, moment: Moment) -> F64 { @logarithm.value_at(moment).exp() }

pub data Decay { fitted_count: Size, curve: Curve?, half_life: HalfLife }

// What it's ranked by.
pub spec fn low_end(found: HalfLife) -> HalfLifeHours? {
  if found is :about(_, low, _) | :over(low) | :under(low) { low } else { none }
}

// The first value is at least 4, and from this one on, every value is below half of that.
spec fn is_halved_from(points: [Point], measure: Measure, from: Int) -> Bool {
  if not 0 <= from < points.size { return false }
  first = measure.trend_value(points[0].figures)
  first >= 4 and every i in from..points.size {
    2 * measure.trend_value(points[i].figures).units < first.units
  }
}

spec fn halves_at(points: [Point], measure: Measure, from: Int) -> Bool {
  is_halved_from(points, measure, from) and not is_halved_from(points, measure, from - 1)
}

// A tenth of an hour is 360 seconds.
spec fn squares_with(found: HalfLife, micros_to_halve: Int) -> Bool {
  match found {
    :no_decline => false
    :about(_, low, _) | :over(low) => low.units * 360_000_000 <= 2 * micros_to_halve
    :under(hours) => (hours.units * 360_000_000 - micros_to_halve).abs() <= 180_000_000
    :too_few => true
  }
}

// The points are in the order of drawing.
pub fn fit(points: [Point], measure: Measure) -> Decay {
  spec large = points.filter(point => measure.trend_value(point.figures) >= 2)
  claim result.fitted_count == large.size
  claim (result.half_life is :too_few)
    == (large.size < 5 or every point in large { point.drawn == large[0].drawn })

  // A charge that has halved never reads as steady, or as lasting over twice as long as it did.
  claim every from in 1..points.size {
    if halves_at(points, measure, from) {
      squares_with(result.half_life, points[from].drawn.micros() - points[0].drawn.micros())
    }
  }

  claim if result.half_life is :under(_) {
    any from in 1..points.size { halves_at(points, measure, from) }
  }

  fitted = points.filter(point => measure.trend_value(point.figures) >= least_value)

  // The logarithm of a small value is far less certain, which these weights make up for.
  observations = fitted.map(point => {
    value = F64(measure.trend_value(point.figures))
    Observation { at: point.drawn, value: value.ln(), weight: value * value }
  })

  if fitted.size >= least_count and trend.fit_weighted(observations) is some(line) {
    found = from_rate(-line.per_hour, line.error else panic("five samples have an error"))
    Decay {
      fitted_count: fitted.size,
      curve: Curve { logarithm: line, end: fitted[fitted.size - 1].drawn },
      half_life: if time_to_halve(points, measure) is some(taken) {
        found.held_to(taken)
      } else {
        found
      },
    }
  } else {
    Decay { fitted_count: fitted.size, curve: none, half_life: :too_few }
  }
}

// Returns how long the values took to fall below half of the first for good, if they have.
fn time_to_halve(points: [Point], measure: Measure) -> Duration? {
  claim every from in 1..points.size {
    if halves_at(points, measure, from) { result == points[from].drawn - points[0].drawn }
  }

  claim result is none or any from in 1..points.size { halves_at(points, measure, from) }

  first = measure.trend_value((try points.first()).figures)
  if first < least_to_halve { return none }

  half = first.div(2, :up)
  last_high = points.find_last_where(point => measure.trend_value(point.figures) >= half)
    else panic("the first value is one")
  prove last_high + 1 == points.size or halves_at(points, measure, last_high + 1)
  (try points.get(last_high + 1)).drawn - points[0].drawn
}

// The fit hardly sees a sudden fall, as it gives small values little weight or none.
fn HalfLife.held_to(self, taken: Duration) -> HalfLife {
  claim squares_with(result, taken.micros()) and result is not :too_few

  twice_in_tenths = taken.micros().floor_div(1h.micros() / 20)
  if self is :about(_, low, _) | :over(low) and low.units <= twice_in_tenths { return self }

  :under(
    HalfLifeHours.from_ratio(taken.micros(), 1h.micros(), :half_up)
      else panic("any time fits, in hours")
  )
}

fn from_rate(rate: F64, error: F64) -> HalfLife {
  low = hours_to_halve(rate + 2.0 * error) else return :no_decline
  high = hours_to_halve(rate - 2.0 * error) else return :over(low)
  :about(hours_to_halve(rate) else panic("it's between the two ends"), low, high)
}

// Returns none for an end that's open.
fn hours_to_halve(rate: F64) -> HalfLifeHours? {
  hours = 2.0.ln() / rate
  if 0.0 < hours <= longest_hours { HalfLifeHours.from_float(hours, :half_even) } else { none }
}
