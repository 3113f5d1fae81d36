const noon = "1970-01-01T12:00:00Z"

fn event(rest: Str) -> Event { parse("{noon} {rest}").event }

test "each kind of line is read" {
  expect event("valve 8") == :valve(:connected(8))
  expect event("valve off") == :valve(:closed)
  expect event("flow 2\tin=5e1  out=-0.0236\r") == :flow(2, Flows { flow_in: 50, flow_out: -0.024 })
  expect event("sample GC-17") == :sample("GC-17")
  expect event("result 17 A=1.5 B=0")
    == :result("17", [Reading { name: "A", value: 1.5 }, Reading { name: "B", value: 0.0 }])
}

test "a time's offset is honored, and required" {
  expect parse("1970-01-01T13:00:00+01:00 valve 1").stamp.moment == Moment.epoch() + 12h
  expect parse("1970-01-01T13:00:00 valve 1") fails :bad_time
}

test "a line that's nearly right is refused" {
  expect event(each("valve", "valve 0", "valve 9", "valve 1 2")) fails :bad_valve
  expect event(
    each("flow 1 in=5", "flow 1 out=5 in=5", "flow 1 in=nan out=5", "flow 1 in=5 out=1e99")
  ) fails :bad_flow
  expect event("flow 9 in=5 out=5") fails :bad_flow
  expect event("sample") fails :bad_sample
  expect event(each("result A=1", "result 1 A", "result 1 A=inf")) fails :bad_result
  expect event("result 1 A=1 A=2") fails :repeated_reading
  expect event("vlave 1") fails :bad_kind
  expect parse([0xff]) fails :bad_text
}
