import ./fixtures { figures_of, log_of, minute, simple_setup }

fn point(minutes: Int, conversion: Percent) -> Point {
  Point { drawn: minute(minutes), figures: figures_of(conversion, 10, 100) }
}

fn fitted(points: [Point], measure: Measure = :conversion) -> Line {
  fit(points, measure) else panic("there's no line")
}

fn is_near(a: F64, b: F64) -> Bool { (a - b).abs() < 1e-6 }

test "a fit agrees with one done by hand" {
  scattered = [point(0, 80), point(60, 77), point(120, 77), point(180, 72)]
  line = fitted(scattered)
  expect is_near(line.per_hour, -2.4) and is_near(line.value_at(minute(60)), 77.7)
  expect line.error is some(error) and is_near(error, 0.42.sqrt())
  expect fitted(scattered, :yield).per_hour == 0.0
}

test "a line takes two moments, and an error takes three points" {
  expect fit([], :conversion) is none
  expect fit([point(5, 80), point(5, 70)], :conversion) is none
  expect fitted([point(0, 80), point(30, 70)])
    == Line { start: minute(0), level: 80.0, per_hour: -20.0, error: none }
}

test "a steady decline is found at any date, from points in any order" (
  first: u32,
  hours: List<u8>,
  loss: u8,
) {
  steady =
    (hours + [0, 1]).map(hour => point(Int(first) + Int(hour) * 60, Percent(90 - Int(hour) * loss)))
  expect is_near(fitted(steady).per_hour, -F64(loss))
  expect (fitted(steady).error else 0.0) == 0.0
}

// A line is the least-squares one exactly if its misses add up to nothing, and show no slope.
test "no straight line is closer to scattered points" (scattered: List<(u8, u8)>) {
  all = (scattered + [(0, 50), (1, 50)]).map(
    ((minutes, value)) => point(minutes, Percent(Int(value)))
  )
  line = fitted(all)
  var sum = 0.0, tilt = 0.0
  for each in all {
    miss = F64(each.figures.conversion.value) - line.value_at(each.drawn)
    sum += miss
    tilt += miss * (each.drawn - minute(0)).float_seconds() / 3600.0
  }

  expect is_near(sum, 0.0) and is_near(tilt, 0.0)
}

test "only a reactor's own good samples are its points" {
  log = log_of([
    "0 flow 1 in=60 out=60",
    "0 flow 2 in=60 out=60",
    "0 valve 1",
    "10 valve 2",
    "0 sample unflushed",
    "2 sample good",
    "3 sample leaky",
    "4 sample doubtful",
    "5 sample waiting",
    "12 sample other",
    "20 result unflushed A=99 B=1",
    "20 result good A=60 B=40",
    "20 result leaky A=60 B=2",
    "20 result doubtful A=97 B=3",
    "20 result other A=96 B=4",
  ])

  all = samples.assess_all(log, simple_setup(), Set.of(["doubtful"]))
  expect points(all, 1).map(each => (each.drawn, each.figures.yield.value)) == [(minute(2), 40)]
  expect points(all, 2).map(each => (each.drawn, each.figures.yield.value)) == [(minute(12), 4)]
  expect points(all, 3).is_empty()
}
