import ./fixtures { example_setup, figures_of, setup_text, simple_setup }

const equal_flows = Flows { flow_in: 50, flow_out: 50 }

fn gas(a: F64, b: F64) -> List<Reading> {
  [Reading { name: "A", value: a }, Reading { name: "B", value: b }]
}

test "the example's formulas agree with a sum done by hand" {
  // 8 mL/min of CO2 goes in. 2 of CO2, 5.2 of methane and 0.6 of CO come out.
  readings =
    [("CO2", 5.0), ("CH4", 13.0), ("CO", 1.5)].map(((name, value)) => Reading { name, value })
  expect calculate(setup.parse(example_setup), readings, Flows { flow_in: 50, flow_out: 40 })
    == figures_of(75, 65, 97.5)
}

test "the tolerance is the same on both sides, and includes its ends" {
  (b, is_balanced) = each((24.99, false), (25.0, true), (35.0, true), (35.01, false), (-1e9, false))
  expect calculate(simple_setup(), gas(70.0, b), equal_flows).is_balanced(5) == is_balanced
}

test "a float's rounding error doesn't push carbon over the tolerance" {
  flows = Flows { flow_in: 0.3, flow_out: 0.315 }
  expect calculate(simple_setup(), gas(33.3, 66.7), flows).is_balanced(5)
}

fn refusal(readings: [Reading], flows: Flows?) -> Text {
  _ = calculate(simple_setup(), readings, flows) catch e { return e.reason }
  "calculated"
}

test "what can't be calculated says why" {
  expect refusal(gas(1.0, 1.0)[..1], equal_flows) == "there's no value for B"
  expect refusal(gas(1.0, 1.0), none) == "there's no value for flow_in"
  expect refusal(gas(0.0, 0.0), equal_flows) == "conversion divides by zero"
  expect refusal(gas(1e200, 0.0), equal_flows) == "carbon_out is too large"
  expect refusal(gas(1e308, 1e308), equal_flows) == "carbon_out is too large"
  expect refusal(gas(70.0, 30.0), Flows { flow_in: 0.0, flow_out: 50 }) == "yield divides by zero"
  expect refusal(gas(70.0, 30.0), Flows { flow_in: -1, flow_out: -1 }) == "no carbon went in"
}

test "a reading can't pose as a flow" {
  expect refusal(gas(70.0, 30.0) + [Reading { name: "flow_in", value: 50.0 }], none)
    == "there's no value for flow_in"
}

test "readings that the setup doesn't name change nothing, however many there are" (
  extra: List<F64>,
) {
  others = List.filled_by(extra.size, i => Reading { name: "gas{i}", value: extra[i] })
  expect calculate(simple_setup(), others + gas(70.0, 30.0), equal_flows) == figures_of(30, 30, 100)
}

test "formulas that use no flows don't need any" {
  without_flows = setup.parse(setup_text.replace("flow_in", "1").replace("flow_out", "1"))
  expect calculate(without_flows, gas(70.0, 30.0), none).conversion.value == 30
}

fn shown(answer: F64) -> Text { "{(Figure.from_answer(answer) else panic("it fits")).shown}" }

test shown {
  0.005             => "0.01"
  -0.005            => "-0.01"
  -0.004            => "0.00"
  80.78499999999997 => "80.79"
  80.7849999999     => "80.78"
  98765.43499999997 => "98765.44"
  900000000000000.0 => "900000000000000.00"
}
