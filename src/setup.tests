import ./fixtures { setup_text }

fn refusal(text: Str) -> Text {
  _ = parse(text) catch e { return e.reason }
  "accepted"
}

test "a setup gives names, limits and formulas" {
  read =
    parse(each(setup_text, "\u{feff}# From Windows\r\n\r\n" + setup_text.replace("\n", "\r\n")))
  expect [read.catalyst(1), read.catalyst(2), read.catalyst(8)]
    == ["Nickel", "Cobalt #2", "unnamed"]
  expect read.flush == 60 and read.tolerance == 5 and read.readings == ["A", "B"]
  expect read.definitions.map(each => each.name)
    == ["carbon_in", "carbon_out", "yield", "conversion"]
}

test "nothing that decides a result has a default" {
  expect refusal(setup_text.replace("flush", "#")) == "there's no flush volume"
  expect refusal(setup_text.replace("carbon tol", "#")) == "there's no carbon tolerance"
  expect refusal(setup_text.replace("yield", "other")) == "there's no formula for yield"
}

test "a mistake is reported with its line" {
  expect refusal("\nreactor 9: Tin") == "line 2: reactors are 1 to 8"
  expect refusal("flush time: 9") == "line 1: there's no setting called flush time"
  expect refusal("hello") == "line 1: expected SETTING: VALUE or NAME = FORMULA"
  expect refusal("x = x + 1") == "line 1: x isn't a reading, a flow or an earlier formula"
  expect refusal("readings: n-C4").starts_with(`line 1: "n-C4" can't be a name`)
  expect refusal("flush volume: {each("0", "-1", "9 mL")}")
    .starts_with("line 1: expected a number of mL")
  expect refusal("carbon tolerance: {each("-1", "5%", "1.005")}")
    .starts_with("line 1: expected a number from 0")
}

test "nothing can be given twice" {
  key = each("reactor 1", "flush volume", "carbon tolerance")
  expect refusal("{setup_text}\n{key}: 1") == "line 10: {key} is given twice"

  name = each("A", "flow_in", "yield")
  expect refusal("{setup_text}\n{name} = 1") == "line 10: the name {name} is already taken"
}
