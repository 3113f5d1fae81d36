import ./fixtures { log_text, simple_setup }

fn Bench.yields(self, reactor: Reactor) -> List<Int> {
  @points(reactor).map(point => point.figures.yield.to_int(:down))
}

test "the points follow the log and the rejections" {
  var bench = Bench.new(simple_setup())
  bench.add_lines(log_text(["0 flow 1 in=60 out=60", "0 valve 1", "2 sample a", "4 sample b"]))
  expect bench.yields(1) == []

  bench.add_lines(log_text(["5 result a A=60 B=40", "7 result b A=70 B=30"]))
  expect bench.yields(1) == [40, 30]

  bench.set_rejected(Set.of(["a"]))
  expect bench.yields(1) == [30] and bench.samples.size == 2

  bench.set_rejected(Set())
  bench.add_lines(log_text(["3 valve off"]))
  expect bench.yields(1) == [40] and bench.samples.size == 2

  bench.clear_log()
  expect bench.samples.is_empty()
}
