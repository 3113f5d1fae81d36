import ./fixtures { log_of, log_text, minute }

fn Log.record(self, id: Str) -> Record { @records.get(id) else panic("there's no such sample") }

test "a draw and its result are paired, in either order" {
  read = log_of(["9 result a A=1", "5 sample a", "6 sample b", "10 result b A=2"])
  for id in ["a", "b"] {
    expect read.record(id).drawn is not none and read.record(id).analysis is not none
  }

  expect read.times.latest?.moment == minute(10) and read.problems.is_empty()
}

test "comments and blank lines are skipped, but keep their numbers from one batch to the next" {
  var read = log_of(["\u{feff}# valve log", " \r", ""])
  read.add_lines("")
  read.add_lines(log_text(["oops"]))
  expect read.problems.map(problem => (problem.line_number, problem.line)) == [(4, "oops")]
}

test "a line that's sent again changes nothing" {
  read = log_of(["5 sample a", "5 sample a", "9 result a A=1", "12 result a A=1"])
  expect not read.record("a").is_contradicted and read.problems.is_empty()
}

test "an id that's used for two draws or two results is reported" {
  read = log_of(["5 sample a", "9 result a A=1", each("20 sample a", "20 result a A=2")])
  expect read.record("a").is_contradicted and read.problems.map(each => each.line_number) == [3]
}

test "after an unreadable valve change, the valve is unknown until the next" {
  read = log_of(["0 valve 1", "10 sample a", each("10 valve two", "1O valve 2"), "20 valve 3"])
  expect read.rig.valve.value_at(minute(9)) == :connected(1)
  expect read.rig.valve.value_at(minute(10)) == :unknown
  expect read.rig.valve.value_at(minute(20)) == :connected(3)
}

test "an unreadable flow hides only that reactor's" {
  read = log_of(["0 valve 1", "0 flow 1 in=5 out=5", "0 flow 2 in=5 out=5", "10 flow 2 in=?"])
  expect read.rig.flows_at(2, minute(9)) is not none and read.rig.flows_at(2, minute(10)) is none
  expect read.rig.flows_at(1, minute(10)) is not none
  expect read.rig.valve.value_at(minute(10)) == :connected(1)
}
