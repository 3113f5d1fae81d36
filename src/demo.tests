import ./bench { Bench }
import ./trend

fn after_a_day() -> Bench {
  var bench = Bench.new(demo_setup()), simulated = DemoRig.new()
  bench.add_lines(simulated.run(24 * 60))
  bench
}

test "each of a day's samples goes to the reactor that made it, unless it was drawn early" {
  bench = after_a_day()
  expect bench.log.problems.is_empty() and bench.samples.size == 180
  for visit, sample in bench.samples {
    is_early = (sample.stamp().moment - start) / 1m % visit_length == early_draw
    expect (sample.owner() else 0) == if is_early { 0 } else { visit % reactor_count + 1 }
  }

  expect bench.samples.any(sample => sample.outcome is :nobodys)
  expect bench.samples.any(sample => sample.outcome is :unbalanced(_))
}

test "the trends find the decline that each catalyst was given" {
  bench = after_a_day()
  for reactor in 1..=reactor_count {
    Catalyst { fresh, decay, .. } = catalyst(reactor)
    average = 100.0 * fresh * ((-decay * 24.0).exp() - 1.0) / 24.0
    expect trend.fit(bench.points(reactor), :conversion) is some(line)
      and (line.per_hour - average).abs() < 0.2
  }
}
