import ./fixtures { figures_of, minute }

fn point(drawn: Moment, conversion: Percent) -> Point {
  Point { drawn, figures: figures_of(conversion, 10, 100) }
}

fn hourly(values: [Percent]) -> Decay {
  fit(List.filled_by(values.size, i => point(minute(60 * i), values[i])), :conversion)
}

test "a half-life has both ends of its range, the low one or neither" {
  expect hourly([80, 40, 20, 10, 5]).half_life == :about(1.0, 1.0, 1.0)
  expect hourly([80, 78, 77, 74, 73]).half_life == :about(29.4, 24.9, 36.0)
  expect hourly([80, 70, 60, 50, 40]).half_life == :about(4.2, 3.8, 4.8)
  expect hourly([60, 66, 54, 66, 57]).half_life == :over(9.5)
  expect hourly([50, 50, 50, 50, 50]).half_life == :no_decline
  expect hourly([5, 10, 20, 40, 80]).half_life == :no_decline
}

test "it takes five values of at least 2, from two moments" {
  decay = hourly([32, 16, 8, 4, 2, 1.9999, 0, -0.6])
  expect decay.fitted_count == 5 and decay.half_life == :about(1.0, 1.0, 1.0)
  expect decay.curve is some(curve)
    and curve.end == minute(240)
    and (curve.value_at(minute(120)) - 8.0).abs() < 1e-9

  expect hourly([16, 8, 4, 2, 1.9999])
    == Decay { fitted_count: 4, curve: none, half_life: :too_few }

  at_once = List.filled(5, point(minute(0), 80))
  expect fit(at_once + [point(minute(60), 1)], :conversion).half_life == :too_few
  expect fit(at_once + [point(minute(60), 40)], :conversion).half_life == :about(1.0, 1.0, 1.0)
}

test "an end is open past 100,000 hours" {
  expect from_rate(2.0.ln() / 99_999.0, 0.0) == :about(99_999, 99_999, 99_999)
  expect from_rate(2.0.ln() / 99_999.0, 1e-10) == :over(99_996.1)
  expect from_rate(each(2.0.ln() / 100_001.0, 0.0, -0.0), 0.0) == :no_decline
}

test "a steady value never reads as a decline" (value: u32, gaps: [u32; 4]) {
  var points = [point(minute(0), Percent.units(Int(value) + 20_000)); 5]
  for i, gap in gaps { points[i + 1].drawn = points[i].drawn + 1us * (Int(gap) + 1) }
  expect fit(points, :conversion).half_life == :no_decline
}

test "any figures at any times have an answer, whose range holds it" (
  all: List<(Moment, Percent)>,
) {
  // Drawn values alone seldom give a range.
  declining = List.filled_by(each(0, 5), i => (minute(60 * i), Percent(80 - 2 * i)))
  points =
    (all + declining).map(((drawn, value)) => point(drawn, value)).sorted_by(each => each.drawn)
  if fit(points, :conversion).half_life is :about(estimate, low, high) {
    expect 0 <= low <= estimate <= high <= 100_000
  }
}

// This solves the normal equations from plain sums, where `fit` works from the means.
test "agrees with the textbook's sums" (scattered: List<(u8, u8)>) {
  all = (scattered + [(0, 250), (60, 200), (120, 150), (180, 99), (240, 9)]).sorted()
  var n = 0.0, w = 0.0, wt = 0.0, wy = 0.0, wtt = 0.0, wty = 0.0, wyy = 0.0
  for (minutes, value) in all {
    if value < 2 { continue }
    (t, y, weight) = (F64(minutes) / 60.0, F64(value).ln(), F64(value).powi(2))
    (n, w, wt, wy) = (n + 1.0, w + weight, wt + weight * t, wy + weight * y)
    (wtt, wty, wyy) = (wtt + weight * t * t, wty + weight * t * y, wyy + weight * y * y)
  }

  spread = wtt - wt * wt / w
  slope = (wty - wt * wy / w) / spread
  error = ((wyy - wy * wy / w - slope * slope * spread) / (n - 2.0) / spread).sqrt()

  decay = fit(all.map(((at, value)) => point(minute(at), Percent(Int(value)))), :conversion)
  line = decay.curve?.logarithm else panic("there are five")
  expect F64(decay.fitted_count) == n and (line.per_hour - slope).abs() < 1e-9
  expect line.error is some(found) and (found - error).abs() < 1e-9
}

type Level = Int where 4 <= it <= 100
type Remnant = Int where -5 <= it < 50

test "however a charge falls to below half, it reads at most twice as long as that took" (
  level: Level,
  more_hours: u8,
  last: Remnant,
  remnants: List<Remnant>,
) {
  held = List.filled(5 + Int(more_hours), Percent(level))
  fallen = (remnants + [last]).map(share => Percent.units(level * share * 100))
  found = hourly(held + fallen).half_life
  expect found is not (:no_decline | :too_few)
  if found is :about(_, low, _) | :over(low) { expect low <= HalfLifeHours(2 * held.size) }
  if found is :under(hours) { expect hours == HalfLifeHours(held.size) }
}

test "exactly half isn't below half" {
  (first, last) = (point(minute(0), 4), point(minute(9), 2))
  expect time_to_halve([first, last], :conversion) is none
  expect time_to_halve([first, point(minute(9), 1.9999)], :conversion) == 9m
  expect time_to_halve([point(minute(0), 4.0001), last], :conversion) == 9m
}

test "a low end of exactly twice the time to halve stays, and the time is rounded to a tenth" {
  found = each(HalfLife.over(10.1), HalfLife.about(20, 10.1, 30))
  expect found.held_to(5h + 3m) == found
  expect found.held_to(5h + 3m - 1us) == :under(5.0)
  expect HalfLife.no_decline.held_to(5h + 3m) == :under(5.1)
}

test "the time to halve runs from the first sample, and leaves the curve alone" {
  held: [Percent] = [80, 80.2, 80.4, 80.6, 80.8]
  expect hourly(held + [1.5, 0.4, 0]) == Decay { ..hourly(held), half_life: :under(5.0) }
  expect hourly([1] + held + [0]).half_life == :no_decline
}
