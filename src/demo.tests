import ./bench { Bench }
import ./half_life
import ./trend

fn after_a_day() -> Bench {
  var bench = Bench.new(demo_setup()), simulated = DemoRig.new()
  bench.add_lines(simulated.run(24 * 60))
  bench
}

test "each of a day's samples goes to the reactor that made it, unless it was drawn early" {
  bench = after_a_day()
  expect bench.log.problems.is_empty() and bench.samples.size == 180
  for visit, sample in bench.samples {
    is_early = (sample.stamp().moment - start) / 1m % visit_length == early_draw
    expect (sample.owner() else 0) == if is_early { 0 } else { visit % reactor_count + 1 }
  }

  expect bench.samples.any(sample => sample.outcome is :nobodys)
  expect bench.samples.any(sample => sample.outcome is :unbalanced(_))
  expect bench.samples.any(sample => sample.outcome is :breaking_in(_))
}

test "the rates and half-lives find the decline that each charge was given" {
  bench = after_a_day()
  expect bench.series(recharged).map(series => series.charge.name) == ["Ni/SiO2", "Ni/ZrO2"]
  for reactor in 1..=reactor_count {
    for series in bench.series(reactor) {
      began = series.charge.start.moment
      (Catalyst { fresh, decay, .. }, _) = charge_at(reactor, (began - start) / 1m)
      end = trend.hours_between(began, series.charge.end else (start + 24h))
      lost = (-decay * break_in_hours).exp() - (-decay * end).exp()
      average = -100.0 * fresh * lost / (end - break_in_hours)
      expect trend.fit(series.points, :conversion) is some(line)
        and (line.per_hour - average).abs() < 0.2

      // The ends of the range are rounded to one decimal.
      expect half_life.fit(series.points, :conversion).half_life is :about(_, low, high)
        and F64(low) - 0.05 <= 2.0.ln() / decay <= F64(high) + 0.05
    }
  }
}
