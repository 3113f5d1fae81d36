import ./fixtures { log_of, minute, setup_with }

// Each of reactor 1's charges as its name and the minutes at which it began and ended.
fn described(log: [Str], charges: [(Int, Str)]) -> List<Text> {
  lines = charges.map(((at, name)) => "charge 1: {minute(at)} {name}")
  begun(setup_with(lines.join("\n")), log_of(log), 1).map(charge => {
    end = charge.end.map(moment => "{(moment - minute(0)) / 1m}") else ""
    "{charge.name} {(charge.start.moment - minute(0)) / 1m}-{end}"
  })
}

const flows: [Str] = ["20 flow 1 in=1 out=1", "10 flow 1 in=0 out=0", "5 flow 2 in=1 out=1"]

test "the first charge begins at the earliest flow line, unless a charge line is as early" {
  expect described(flows, []) == ["Nickel 10-"]
  expect described(flows, [(11, "Tin")]) == ["Nickel 10-11", "Tin 11-"]
  expect described(flows, [(10, "Tin")]) == ["Tin 10-"]
  expect described(flows, [(9, "")]) == ["Nickel 9-"]
}

test "a line that can't be read begins no charge" {
  expect described(["1 oops", "2 flow 1 in=?"], []) == []
  expect described(flows + ["1 oops", "2 flow 1 in=?"], []) == ["Nickel 10-"]
}

test "a charge hasn't begun until the log reaches its time" {
  expect described([], [(0, "Tin")]) == []
  expect described(["0 valve off"], [(0, "Tin")]) == ["Tin 0-"]
  expect described(flows, [(21, "Lead"), (20, "Tin")]) == ["Nickel 10-20", "Tin 20-"]
}
